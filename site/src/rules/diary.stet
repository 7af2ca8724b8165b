// A saved game is just its sea, whether it has the crab, and its orders. Loading plays them again,
// so even a save that's been edited by hand can't break a rule. So does taking one back.
import json { Json }
import ./doors { Door }
import ./game { Game, Order, Who, after_tides }
import ./sea { SeaNumber }

pub data Entry { who: Who, order: Order }

// `asked_again` is the shrimp whose order was taken back, until the next order is given.
pub data Diary {
  sea: SeaNumber = 1,
  has_crab: Bool = false,
  entries: List<Entry> = [],
  asked_again: Who? = none,
}

pub Diary is Json

pub fn Diary.add(edit self, entry: Entry) {
  @entries.push(entry)
  @asked_again = none
}

// The game as it was just after its latest order, or just before the one that was taken back.
pub fn Diary.replay(self) -> Game {
  claim result
    == if @asked_again is none {
      game_after(@sea, @has_crab, @entries)
    } else {
      after_tides(game_after(@sea, @has_crab, @entries))
    }

  claim never panics
  claim terminates

  var game = Game(@sea, @has_crab)
  for entry in @entries { game = after_entry(after_tides(game), entry) }

  if @asked_again is none { game } else { after_tides(game) }
}

spec fn game_after(sea: SeaNumber, has_crab: Bool, entries: [Entry]) -> Game {
  last = entries.last() else return Game(sea, has_crab)
  after_entry(after_tides(game_after(sea, has_crab, entries[..entries.size - 1])), last)
}

// The game that the entry at this position finds, once the tides have run.
spec fn Diary.game_before(self, position: Int) -> Game {
  after_tides(game_after(@sea, @has_crab, @entries[..position]))
}

spec fn Diary.is_order(self, position: Int) -> Bool {
  @game_before(position).refusal(@entries[position].who, @entries[position].order) is none
}

fn after_entry(take game: Game, entry: Entry) -> Game {
  _ = game.give(entry.who, entry.order)
  game
}

// An order, its place among a diary's entries, and the game that it was given in.
pub data Given { entry: Entry, position: Size, before: Game }

// An entry that's refused isn't an order, though only a save that's been edited has any.
pub fn Diary.latest_order(self) -> Given? {
  claim @is_latest(result, @entries.size)
  claim never panics
  claim terminates

  var game = Game(@sea, @has_crab), latest: Given? = none
  for position, entry in @entries {
    // Both follow the entries that have been played so far.
    invariant game == game_after(@sea, @has_crab, @entries[..position])
    invariant @is_latest(latest, position)

    before = after_tides(game)
    game = after_entry(before, entry)
    if before.refusal(entry.who, entry.order) is none { latest = Given { entry, position, before } }
  }

  latest
}

// Whether this is the last order among the first `count` entries, or none if they have none.
spec fn Diary.is_latest(self, latest: Given?, count: Int) -> Bool {
  given = latest else return every position in 0..count { not @is_order(position) }
  given.position < count
    and given.entry == @entries[given.position]
    and given.before == @game_before(given.position)
    and @is_order(given.position)
    and every later in given.position + 1..count { not @is_order(later) }
}

// What can't be undone.
pub type Barrier = ended | molted(Who) | plugged(Door)

// Why this order can't be taken back once the game has got as far as `now`, or none if it can.
pub fn Given.barrier(self, now: Game) -> Barrier? {
  claim (result is none) == (not now.is_over() and undoes_nothing_lasting(now, @before))

  if now.is_over() { return :ended }
  grown = Who.all.first_where(who => now.shrimp(who).stage != @before.shrimp(who).stage)
  if grown is some(who) { return :molted(who) }
  :plugged(try now.plugged().first_where(door => @before.visit_to(door) != :plugged))
}

// Returns false, and changes nothing, if there's no order that can be taken back.
pub fn Diary.take_back(edit self, now: Game) -> Bool {
  // It's refused only when there's no order, youth is over, or something lasting would be undone.
  claim result
    == ((old self).latest_order() is some(given)
      and not now.is_over()
      and undoes_nothing_lasting(now, given.before))

  // The save loses its latest order, and goes back to the game that that was given in.
  claim if result {
    (old self).latest_order() is some(given)
      and @entries == old @entries[..given.position]
      and @replay() == given.before
      and @asked_again == given.entry.who
      and @replay().needs_orders(given.entry.who)
  } else {
    identical(self, old self)
  }

  claim if result { undoes_nothing_lasting(now, @replay()) }
  claim @sea == old @sea and @has_crab == old @has_crab
  claim never panics
  claim terminates

  given = @latest_order() else return false
  if given.barrier(now) is not none { return false }
  @entries.truncate(given.position)
  @asked_again = given.entry.who
  true
}

// Neither shrimp changes size, and no plugged door opens.
spec fn undoes_nothing_lasting(now: Game, restored: Game) -> Bool {
  keeps_sizes = every who: Who {
    restored.shrimp(who).stage.width == now.shrimp(who).stage.width
  }

  keeps_sizes and every door: Door {
    if now.visit_to(door) == :plugged { restored.visit_to(door) == :plugged }
  }
}

// Whatever had been played, giving an order and taking it back leaves the same entries, and the
// game that the order was given in. So the game plays on as if it had never been given.
pub proof fn leaves_no_trace(diary: Diary, mistake: Entry, with_mistake: Diary) {
  require after_tides(diary.replay()).refusal(mistake.who, mistake.order) is none
  require with_mistake.sea == diary.sea and with_mistake.has_crab == diary.has_crab
  require with_mistake.entries == diary.entries + [mistake]

  claim with_mistake.latest_order() is some(given)
    and given.entry == mistake
    and with_mistake.entries[..given.position] == diary.entries
    and given.before == after_tides(diary.replay())

  prove with_mistake.game_before(diary.entries.size) == after_tides(diary.replay())
}
