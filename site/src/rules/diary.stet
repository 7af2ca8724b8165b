// A saved game is just its sea, whether it has the crab, and its orders. Loading plays them again,
// so even a save that's been edited by hand can't break a rule.
import json { Json }
import ./game { Game, Order, Who }
import ./sea { SeaNumber }

pub data Entry { who: Who, order: Order }
pub data Diary { sea: SeaNumber = 1, has_crab: Bool = false, entries: List<Entry> = [] }
pub Diary is Json

// The game as it was just after its latest order.
pub fn Diary.replay(self) -> Game {
  claim never panics
  claim terminates

  var game = Game(@sea, @has_crab)
  for entry in @entries {
    while game.is_running() { game.pass_tide() }
    _ = game.give(entry.who, entry.order)
  }

  game
}

// The most young that have been raised in each sea.
pub data Scores { by_sea: Map<Int, Int> = Map() }
pub Scores is Json

pub fn Scores.record(edit self, sea: SeaNumber, young: Int) {
  claim @by_sea.get(sea) == max((old @by_sea).get(sea) else 0, young)

  // No best score is ever lost or lowered, and no other sea's is touched.
  claim every number, best in old @by_sea { @by_sea.get(number) is some(kept) and kept >= best }
  claim every other: Int {
    other == sea or @by_sea.get(other) == (old @by_sea).get(other)
  }

  @by_sea[sea] = max(@by_sea.get(sea) else 0, young)
}
