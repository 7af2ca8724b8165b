// What their home will bring: the forecast while they're young, and the broods once they've
// settled.
part of game

// Their home as it counts toward the broods, without the doors that the crab has stopped.
pub fn Game.working_home(self) -> Home {
  claim result.health == @home.health and result.furnishings == @home.furnishings

  // A cleared door counts unless it's shut with no end in sight.
  claim every door: Door {
    result.cleared.has(door)
      == (@home.cleared.has(door) and not (@is_shut(door) and @crab.will_keep(door)))
  }

  claim every door: Door { result.cleared.count(other => other == door) <= 1 }

  @crab.spoil(@home, @year())
}

// The years that they'd live if they finished their errands and their molts, did nothing else, and
// were shut in this year.
pub fn Game.future(self) -> List<Year> {
  // Once they've settled, these are their real broods, and the first gets the whole larder.
  claim if @is_settled() { result == live_out(@sea, @working_home(), @larder, @year()) }
  claim every leftovers: Int {
    if leftovers == max(@food_toward_growing() - 2 * 28, 0) {
      result == live_out(@sea, @working_home(), leftovers, @year())
    }
  }

  live_out(@sea, @working_home(), max(food_once_grown(@larder, @pair), 0), @year())
}

// The food that they still have to gather before both can finish growing.
pub fn Game.shortfall(self) -> Int {
  claim result == max(2 * 28 - @food_toward_growing(), 0)

  max(-food_once_grown(@larder, @pair), 0)
}

// What they've eaten for molts, have in the larder or are fetching. Growing up takes 28 each.
spec fn Game.food_toward_growing(self) -> Int {
  food_eaten(@pair[0]) + food_eaten(@pair[1]) + @larder + @pair[0].food + @pair[1].food
}
