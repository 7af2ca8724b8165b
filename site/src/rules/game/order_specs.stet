// The rules that `Game.give` claims to keep, in full and in the same order.
part of game

// An order, and the game that it's tried in. Each rule below is about the game that comes `after`.
spec data Attempt { before: Game, who: Who, order: Order }

spec fn Attempt.is_given(self) -> Bool { @before.accepts(@who, @order) }

// Food leaves a patch only for a shrimp that's sent there, which takes all that it can carry.
spec fn Attempt.takes_just_a_full_load(self, after: Game) -> Bool {
  shrimp = after.shrimp(@who)
  every patch: Patch {
    if @is_given() and @order == :visit(:patch(patch)) {
      shrimp.food == min(@before.food_at(patch), shrimp.stage_outside().load)
        and after.food_at(patch) == @before.food_at(patch) - shrimp.food
    } else {
      after.food_at(patch) == @before.food_at(patch)
    }
  }
}

// The forecast has already allowed for molts and rests.
spec fn Attempt.keeps_the_forecast_if_a_molt_or_rest(self, after: Game) -> Bool {
  if @order is :molt | :rest {
    after.future() == @before.future() and after.shortfall() == @before.shortfall()
  }
}

// An order adds to their home just what it was for, and only by a shrimp that's up to the job.
spec fn Attempt.adds_just_the_health_ordered(self, after: Game) -> Bool {
  after.home.health == @before.home.health + if @is_given() and @order == :tend { 1 } else { 0 }
}

spec fn Attempt.clears_just_the_door_ordered(self, after: Game) -> Bool {
  if @is_given() and @order is :clear(door) {
    after.home.cleared == @before.home.cleared + [door]
      and door.width > after.shrimp(@who).stage.width
  } else {
    after.home.cleared == @before.home.cleared
  }
}

spec fn Attempt.adds_just_the_find_ordered(self, after: Game) -> Bool {
  if @is_given() and @order is :visit(:find(find)) {
    after.home.furnishings == @before.home.furnishings + [find]
      and find.weight <= after.shrimp(@who).stage_outside().load
  } else {
    after.home.furnishings == @before.home.furnishings
  }
}

spec fn Attempt.keeps_their_sizes(self, after: Game) -> Bool {
  every anyone: Who { after.shrimp(anyone).stage == @before.shrimp(anyone).stage }
}

spec fn Attempt.brings_on_just_the_molt_ordered(self, after: Game) -> Bool {
  every anyone: Who {
    after.shrimp(anyone).is_molt_due
      == (@before.shrimp(anyone).is_molt_due
        or (@is_given() and anyone == @who and @order == :molt))
  }
}

spec fn Attempt.leaves_a_busy_shrimp_alone(self, after: Game) -> Bool {
  every anyone: Who {
    if not @before.shrimp(anyone).is_idle() { after.shrimp(anyone) == @before.shrimp(anyone) }
  }
}

spec fn Attempt.starts_the_trip_foretold(self, after: Game) -> Bool {
  if @is_given() and @order is :visit(site) {
    @before.trip_to(@who, site) is some(trip)
      and after.shrimp(@who).activity == :leaving(trip)
      and after.shrimp(@who).tides_to_go() == trip.tides()
  }
}

// A trip or a job was called ruinous just if a shrimp that has yet to grow up won't be free before
// year 12.
spec fn Attempt.was_ruinous_just_if_called_so(self, after: Game) -> Bool {
  shrimp = after.shrimp(@who)
  if @is_given() and @order is :visit(_) | :clear(_) | :tend {
    (@before.prospect(@who, @order) == :ruinous)
      == (shrimp.stage != :adult and after.tide + shrimp.tides_to_go() >= 11 * 24)
  }
}

// A shoo takes 3 tides, and opens the crab's own door just as it ends.
spec fn Attempt.moves_the_crab_only_by_a_shoo(self, after: Game) -> Bool {
  if @is_given() and @order == :shoo {
    @before.crab_door() is some(taken)
      and after.shrimp(@who).activity == :shooing(taken)
      and after.shrimp(@who).tides_to_go() == 3
      and every door: Door {
        every tide: Int {
          after.crab.shuts(door, tide, 1)
            == (@before.crab.shuts(door, tide, 1)
              and not (door == taken and tide >= after.tide + 3))
        }
      }
  } else {
    after.crab == @before.crab
  }
}

spec fn Attempt.keeps_the_plugs(self, after: Game) -> Bool {
  every door: Door {
    (after.visit_to(door) == :plugged) == (@before.visit_to(door) == :plugged)
  }
}
