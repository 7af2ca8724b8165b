// The passing of the tides.
part of game

// Time passes only while nobody is waiting for an order.
pub fn Game.is_running(self) -> Bool {
  not @is_over() and not @needs_orders(:pip) and not @needs_orders(:juno)
}

// The game once it has to wait for an order, or is over.
pub fn after_tides(take game: Game) -> Game {
  claim if not (old game).is_running() { result == old game }
  claim not result.is_running()

  while game.is_running() { game.pass_tide() }
  game
}

// Changes nothing unless the tides are running. tide_specs.stet spells out the rules that its
// claims name.
pub fn Game.pass_tide(edit self) {
  claim if (old self).is_running() {
    @tide == old @tide + 1 and @moves_left() < (old self).moves_left()
  } else {
    identical(self, old self)
  }

  // Time alone buys nothing, so the forecast holds all year, as errands end and shells come off.
  claim @home == old @home and @patches == old @patches and @sea == old @sea
  claim if @year() == (old self).year() { @future() == (old self).future() }
  claim @shortfall() == (old self).shortfall()

  // Growing.
  claim every who: Who { does_not_shrink(old self, self, who) }
  claim every who: Who { brings_on_no_molt(old self, self, who) }
  claim every who: Who { closes_just_the_doors_listed(old self, self, who) }

  // Errands and rests.
  claim every who: Who { brings_an_errand_nearer_its_end(old self, self, who) }
  claim every who: Who { rests_only_while_its_partner_works(old self, self, who) }
  claim every who: Who { lets_a_resting_adult_shoo(old self, self, who) }
  claim every who: Who { ends_a_rest_only_for_a_reason(old self, self, who) }

  // The crab.
  claim @crab == old @crab
  claim every door: Door { plugs_just_when_due(old self, self, door) }

  claim never panics
  claim terminates

  if not @is_running() { return }
  (pip, juno) = (@pair[0], @pair[1])
  @tide += 1
  @larder += @pair[0].pass_tide()
  @larder += @pair[1].pass_tide()
  @keep_resting(:pip, pip)
  @keep_resting(:juno, juno)
}

// A rest goes on until the partner is free, unless it has just ended in a molt or the crab ends it.
fn Game.keep_resting(edit self, who: Who, before: Shrimp) {
  was_resting = before.activity == :resting and not before.is_molt_due
  if was_resting
      and @shrimp(who).is_idle()
      and not @shrimp(who.partner()).is_idle()
      and not @is_woken_by_crab(who) {
    @pair[Int(who)].rest()
  }
}

// If an adult rested through its partner's last errand, they'd settle before it could shoo a crab
// that has just come.
fn Game.is_woken_by_crab(self, who: Who) -> Bool {
  @shrimp(who).stage == :adult
    and @shrimp(who.partner()).coming_stage() == :adult
    and @crab.arrives_at(@tide)
}

// Every tide, and every order that's accepted, lowers this. So no game goes on forever.
spec fn Game.moves_left(self) -> Int {
  claim result >= 0

  5 * (11 * 24 - @tide) + orders_left(@pair[0]) + orders_left(@pair[1])
}

// Between two tides, a shrimp can take at most an order to molt and an errand.
spec fn orders_left(shrimp: Shrimp) -> Int {
  if not shrimp.is_idle() { 0 } else if shrimp.is_molt_due { 1 } else { 2 }
}
