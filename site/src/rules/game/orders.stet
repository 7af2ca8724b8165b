// What an order costs, and what it does.
part of game

pub const clearing_cost = 2

pub fn Game.cost(self, who: Who, order: Order) -> Int {
  match order {
    :clear(_) => clearing_cost
    :tend => 3 * @home.health - 5
    :molt => @shrimp(who).stage.molt_cost
    :visit(_) | :rest | :shoo => 0
  }
}

// The food that this shrimp would bring back from a patch.
pub fn Game.haul(self, who: Who, patch: Patch) -> Int {
  min(@food_at(patch), @shrimp(who).stage_outside().load)
}

// The trip that this shrimp would make if it set out now, or none if it can't get out.
pub fn Game.trip_to(self, who: Who, site: Site) -> Trip? {
  @shrimp(who).trip_to(site, @crab, @tide)
}

// Returns false, and changes nothing, if the order is refused. The claims on `attempt` are spelled
// out in order_specs.stet.
pub fn Game.give(edit self, who: Who, order: Order) -> Bool {
  spec attempt = Attempt { before: old self, who, order }

  claim result == ((old self).refusal(who, order) is none)
  claim if not result { identical(self, old self) }

  // The food.
  claim if result { @larder == old @larder - (old self).cost(who, order) }
  claim attempt.takes_just_a_full_load(self)
  claim attempt.keeps_the_forecast_if_a_molt_or_rest(self)

  // Their home.
  claim attempt.adds_just_the_health_ordered(self)
  claim attempt.clears_just_the_door_ordered(self)
  claim attempt.adds_just_the_find_ordered(self)

  // The shrimp.
  claim attempt.keeps_their_sizes(self)
  claim attempt.brings_on_just_the_molt_ordered(self)
  claim attempt.leaves_a_busy_shrimp_alone(self)
  claim attempt.starts_the_trip_foretold(self)
  claim attempt.was_ruinous_just_if_called_so(self)

  // The crab.
  claim attempt.moves_the_crab_only_by_a_shoo(self)
  claim attempt.keeps_the_plugs(self)
  claim @has_crab() == (old self).has_crab()

  // Time stands still, but the game gets nearer to its end.
  claim @tide == old @tide and @sea == old @sea
  claim if result { @moves_left() < (old self).moves_left() }
  claim never panics
  claim terminates

  if @refusal(who, order) is not none { return false }
  @larder -= @cost(who, order)

  match order {
    :visit(site) => {
      trip = @trip_to(who, site) else panic("only an adult has no way out")
      match site {
        :patch(patch) => {
          haul = @haul(who, patch)
          @patches[Int(patch)] -= u8(haul)
          @pair[Int(who)].set_out(trip, haul)
        }
        :find(find) => {
          @home.furnishings.push(find)
          @pair[Int(who)].set_out(trip, 0)
        }
      }
    }
    :clear(door) => {
      @home.cleared.push(door)
      @pair[Int(who)].clear(door)
    }
    :tend => {
      @home.health += 1
      @pair[Int(who)].tend()
    }
    :molt => @pair[Int(who)].eat_for_molt()
    :rest => @pair[Int(who)].rest()
    :shoo => {
      door = @crab_door() else panic("a shoo is refused when there's no crab")
      @crab.shoo(door, @tide)
      @pair[Int(who)].shoo(door)
    }
  }

  true
}
