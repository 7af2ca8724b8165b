// A saved game is just its sea, whether it has the crab, and its orders. Loading plays them again,
// so even a save that's been edited by hand can't break a rule.
import json { Json }
import ./doors { Door }
import ./game { Game, Order, Who }
import ./sea { SeaNumber }

pub data Entry { who: Who, order: Order }

// `asked_again` is the shrimp whose order was taken back, until the next order is given.
pub data Diary {
  sea: SeaNumber = 1,
  has_crab: Bool = false,
  entries: List<Entry> = [],
  asked_again: Who? = none,
}

pub Diary is Json

pub fn Diary.add(edit self, entry: Entry) {
  @entries.push(entry)
  @asked_again = none
}

// The game as it was just after its latest order, or just before the one that was taken back.
pub fn Diary.replay(self) -> Game {
  claim never panics
  claim terminates

  var game = Game(@sea, @has_crab)
  for entry in @entries {
    game = after_tides(game)
    _ = game.give(entry.who, entry.order)
  }

  if @asked_again is none { game } else { after_tides(game) }
}

// The game once it has to wait for an order, or is over.
pub fn after_tides(take game: Game) -> Game {
  while game.is_running() { game.pass_tide() }
  game
}

// An order, its place among a diary's entries, and the game that it was given in.
pub data Given { entry: Entry, position: Size, before: Game }

// An entry that's refused isn't an order, though only a save that's been edited has any.
pub fn Diary.latest_order(self) -> Given? {
  var game = Game(@sea, @has_crab), latest: Given? = none
  for position, entry in @entries {
    before = after_tides(game)
    game = copy before
    if game.give(entry.who, entry.order) { latest = Given { entry, position, before } }
  }

  latest
}

// What can't be undone.
pub type Barrier = ended | molted(Who) | plugged(Door)

// Why this order can't be taken back once the game has got as far as `now`, or none if it can.
pub fn Given.barrier(self, now: Game) -> Barrier? {
  if now.is_over() { return :ended }
  for who in Who.all {
    if now.shrimp(who).stage != @before.shrimp(who).stage { return :molted(who) }
  }

  for door in Door.all {
    if now.visit_to(door) == :plugged and @before.visit_to(door) != :plugged {
      return :plugged(door)
    }
  }

  none
}

// Returns false, and changes nothing, if there's no order that can be taken back.
pub fn Diary.take_back(edit self, now: Game) -> Bool {
  given = @latest_order() else return false
  if given.barrier(now) is not none { return false }
  @entries.truncate(given.position)
  @asked_again = given.entry.who
  true
}

// The most young that have been raised in each sea.
pub data Scores { by_sea: Map<Int, Int> = Map() }
pub Scores is Json

pub fn Scores.record(edit self, sea: SeaNumber, young: Int) {
  claim @by_sea.get(sea) == max((old @by_sea).get(sea) else 0, young)

  // No best score is ever lost or lowered, and no other sea's is touched.
  claim every number, best in old @by_sea { @by_sea.get(number) is some(kept) and kept >= best }
  claim every other: Int {
    other == sea or @by_sea.get(other) == (old @by_sea).get(other)
  }

  @by_sea[sea] = max(@by_sea.get(sea) else 0, young)
}
