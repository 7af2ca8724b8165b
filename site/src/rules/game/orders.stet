// What an order costs, and what it does.
part of game

pub const clearing_cost = 2

pub fn Game.cost(self, who: Who, order: Order) -> Int {
  match order {
    :clear(_) => clearing_cost
    :tend => 3 * @home.health - 5
    :molt => @shrimp(who).stage.molt_cost
    :visit(_) | :rest | :shoo => 0
  }
}

// The food that this shrimp would bring back from a patch.
pub fn Game.haul(self, who: Who, patch: Patch) -> Int {
  min(@food_at(patch), @shrimp(who).stage_outside().load)
}

// The trip that this shrimp would make if it set out now, or none if it can't get out.
pub fn Game.trip_to(self, who: Who, site: Site) -> Trip? {
  @shrimp(who).trip_to(site, @crab, @tide)
}

// Whether this trip or job can be ordered, but would keep them from settling before their last
// year. An adult's job holds nobody up.
pub fn Game.is_too_late_for(self, who: Who, order: Order) -> Bool {
  if @obstacle(who, order) is not none or @shrimp(who).stage == :adult { return false }
  tides = match order {
    :visit(site) => @trip_to(who, site)?.tides() else return false
    :clear(_) => clearing_tides
    :tend => tending_tides
    :molt | :rest | :shoo => return false
  }

  @tide + tides >= (life_years - 1) * tides_per_year
}

// Returns false, and changes nothing, if the order is refused.
pub fn Game.give(edit self, who: Who, order: Order) -> Bool {
  claim result == ((old self).refusal(who, order) is none)
  claim if result {
    @larder == old @larder - (old self).cost(who, order)
  } else {
    identical(self, old self)
  }

  claim every anyone: Who { @shrimp(anyone).stage == (old self).shrimp(anyone).stage }

  // Only an order to molt brings on a molt.
  claim every anyone: Who {
    @shrimp(anyone).is_molt_due
      == ((old self).shrimp(anyone).is_molt_due or (result and anyone == who and order == :molt))
  }

  // Food leaves a patch only for a shrimp that's sent there, which takes all that it can carry.
  claim every patch: Patch {
    spec before = (old self).food_at(patch)
    if result and order == :visit(:patch(patch)) {
      @shrimp(who).food == min(before, @shrimp(who).stage_outside().load)
        and @food_at(patch) == before - @shrimp(who).food
    } else {
      @food_at(patch) == before
    }
  }

  // An order adds to their home just what it was for, and only by a shrimp that's up to the job.
  claim @home.health == old @home.health + if result and order == :tend { 1 } else { 0 }
  claim if result and order is :clear(door) {
    @home.cleared == old @home.cleared + [door] and door.width > @shrimp(who).stage.width
  } else {
    @home.cleared == old @home.cleared
  }

  claim if result and order is :visit(:find(find)) {
    @home.furnishings == old @home.furnishings + [find]
      and find.weight <= @shrimp(who).stage_outside().load
  } else {
    @home.furnishings == old @home.furnishings
  }

  // A trip takes the tides that were foretold, and no order holds up a shrimp that's busy.
  claim if result and order is :visit(site) {
    (old self).trip_to(who, site) is some(trip)
      and @shrimp(who).activity == :leaving(trip)
      and @shrimp(who).tides_to_go() == trip.tides()
  }

  claim every anyone: Who {
    if not (old self).shrimp(anyone).is_idle() { @shrimp(anyone) == (old self).shrimp(anyone) }
  }

  // A trip or a job was called too late just if a shrimp that has yet to grow up won't be free
  // before year 12.
  claim if result and order is :visit(_) | :clear(_) | :tend {
    (old self).is_too_late_for(who, order)
      == (@shrimp(who).stage != :adult and @tide + @shrimp(who).tides_to_go() >= 11 * 24)
  }

  // Only a shoo moves the crab. It takes 3 tides, and opens the crab's own door just as it ends.
  claim if result and order == :shoo {
    (old self).crab_door() is some(taken)
      and @shrimp(who).activity == :shooing(taken)
      and @shrimp(who).tides_to_go() == 3
      and every door: Door {
        every tide: Int {
          @crab.shuts(door, tide, 1)
            == ((old @crab).shuts(door, tide, 1) and not (door == taken and tide >= @tide + 3))
        }
      }
  } else {
    @crab == old @crab
  }

  claim @has_crab() == (old self).has_crab()
  claim every door: Door {
    (@visit_to(door) == :plugged) == ((old self).visit_to(door) == :plugged)
  }

  // The forecast has already allowed for molts and rests.
  claim if order is :molt | :rest {
    @future() == (old self).future() and @shortfall() == (old self).shortfall()
  }

  claim @tide == old @tide and @sea == old @sea
  claim if result { @moves_left() < (old self).moves_left() }
  claim never panics
  claim terminates

  if @refusal(who, order) is not none { return false }
  @larder -= @cost(who, order)

  match order {
    :visit(site) => {
      trip = @trip_to(who, site) else panic("only an adult has no way out")
      match site {
        :patch(patch) => {
          haul = @haul(who, patch)
          @patches[Int(patch)] -= u8(haul)
          @pair[Int(who)].set_out(trip, haul)
        }
        :find(find) => {
          @home.furnishings.push(find)
          @pair[Int(who)].set_out(trip, 0)
        }
      }
    }
    :clear(door) => {
      @home.cleared.push(door)
      @pair[Int(who)].clear(door)
    }
    :tend => {
      @home.health += 1
      @pair[Int(who)].tend()
    }
    :molt => @pair[Int(who)].eat_for_molt()
    :rest => @pair[Int(who)].rest()
    :shoo => {
      door = @crab_door() else panic("a shoo is refused when there's no crab")
      @crab.shoo(door, @tide)
      @pair[Int(who)].shoo(door)
    }
  }

  true
}
