// A saved game is just its sea and its orders. Loading plays them again, so even a save that's been
// edited by hand can't break a rule.
import json { Json }
import ./game { Game, Order, Who }
import ./sea { SeaNumber }

pub data Entry { who: Who, order: Order }
pub data Diary { sea: SeaNumber = 1, entries: List<Entry> = [] }
pub Diary is Json

// The game as it was just after its latest order.
pub fn Diary.replay(self) -> Game {
  claim never panics
  claim terminates

  var game = Game(@sea)
  for entry in @entries {
    while game.is_running() { game.pass_tide() }
    _ = game.give(entry.who, entry.order)
  }

  game
}

// The most young that have been raised in each sea.
pub data Scores { by_sea: Map<Int, Int> = Map() }
pub Scores is Json
