// The passing of the tides.
part of game

// Time passes only while nobody is waiting for an order.
pub fn Game.is_running(self) -> Bool {
  not @is_over() and not @needs_orders(:pip) and not @needs_orders(:juno)
}

// The game once it has to wait for an order, or is over.
pub fn after_tides(take game: Game) -> Game {
  claim if not (old game).is_running() { result == old game }
  claim not result.is_running()

  while game.is_running() { game.pass_tide() }
  game
}

pub fn Game.pass_tide(edit self) {
  claim every who: Who {
    @shrimp(who).stage.width >= (old self).shrimp(who).stage.width
  }

  claim every who: Who {
    if @shrimp(who).is_molt_due { (old self).shrimp(who).is_molt_due }
  }

  // The only exits that a shrimp loses are those that were listed for the molt that it ate for.
  claim every who: Who {
    every door: Door {
      spec before = (old self).shrimp(who)
      (fits(before.stage, door) and not fits(@shrimp(who).stage, door))
        == (before.is_molt_due
          and not @shrimp(who).is_molt_due
          and doors.exits_lost(before.stage).has(door))
    }
  }

  // Each tide brings a shrimp that's outside, or at work, one nearer to being home and free.
  claim every who: Who {
    spec before = (old self).shrimp(who)
    if (old self).is_running() and before.activity is not :idle | :resting {
      @shrimp(who).tides_to_go() == before.tides_to_go() - 1
    }
  }

  // Time alone buys nothing, and takes nothing from the sea.
  claim @home == old @home and @patches == old @patches and @sea == old @sea

  // A door is plugged just when the crab is still sitting in it as its year or their youth ends,
  // and then it stays plugged.
  claim @crab == old @crab
  claim every door: Door {
    (@visit_to(door) == :plugged)
      == ((old self).visit_to(door) == :plugged
        or ((old self).visit_to(door) == :sitting and @year() > (old self).year())
        or (@is_settled() and @is_shut(door) and @crab.will_keep(door)))
  }

  // The forecast holds all year, as errands end and shells come off.
  claim if @year() == (old self).year() { @future() == (old self).future() }
  claim @shortfall() == (old self).shortfall()

  claim if (old self).is_running() {
    @tide == old @tide + 1 and @moves_left() < (old self).moves_left()
  } else {
    identical(self, old self)
  }

  // A rest goes on only while the partner has an errand, so two rests can't idle the years away.
  claim every who: Who {
    if (old self).is_running() and @shrimp(who).activity == :resting {
      @shrimp(who.partner()).activity is not :idle | :resting
    }
  }

  // When the crab takes a door, an adult that was resting can shoo it at once, unless its partner
  // has a molt yet to pay for. Then they'll both be asked before they can settle.
  claim every who: Who {
    spec before = (old self).shrimp(who)
    every door: Door {
      if before.stage == :adult
          and before.activity == :resting
          and (old self).visit_to(door) == :coming
          and @visit_to(door) == :sitting {
        @accepts(who, :shoo) or @shrimp(who.partner()).coming_stage() != :adult
      }
    }
  }

  // Nothing else but a molt cuts a rest short. Old saves have their orders at the tides that this
  // gives.
  claim every who: Who {
    spec before = (old self).shrimp(who)
    spec partner = @shrimp(who.partner())
    if before.activity == :resting and @shrimp(who).activity != :resting {
      before.is_molt_due
        or partner.is_idle()
        or (before.stage == :adult and partner.coming_stage() == :adult and any door: Door {
          (old self).visit_to(door) == :coming and @visit_to(door) == :sitting
        })
    }
  }

  claim never panics
  claim terminates

  if not @is_running() { return }
  (pip, juno) = (@pair[0], @pair[1])
  @tide += 1
  @larder += @pair[0].pass_tide()
  @larder += @pair[1].pass_tide()
  @keep_resting(:pip, pip)
  @keep_resting(:juno, juno)
}

// A rest goes on until the partner is free, unless it has just ended in a molt or the crab ends it.
fn Game.keep_resting(edit self, who: Who, before: Shrimp) {
  was_resting = before.activity == :resting and not before.is_molt_due
  if was_resting
      and @shrimp(who).is_idle()
      and not @shrimp(who.partner()).is_idle()
      and not @is_woken_by_crab(who) {
    @pair[Int(who)].rest()
  }
}

// If an adult rested through its partner's last errand, they'd settle before it could shoo a crab
// that has just come.
fn Game.is_woken_by_crab(self, who: Who) -> Bool {
  @shrimp(who).stage == :adult
    and @shrimp(who.partner()).coming_stage() == :adult
    and @crab.arrives_at(@tide)
}

// Every tide, and every order that's accepted, lowers this. So no game goes on forever.
spec fn Game.moves_left(self) -> Int {
  claim result >= 0

  5 * (11 * 24 - @tide) + orders_left(@pair[0]) + orders_left(@pair[1])
}

// Between two tides, a shrimp can take at most an order to molt and an errand.
spec fn orders_left(shrimp: Shrimp) -> Int {
  if not shrimp.is_idle() { 0 } else if shrimp.is_molt_due { 1 } else { 2 }
}
