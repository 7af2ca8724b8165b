import random
import ./playing { entries_in, place_orders }
import ./scripts

test "a saved game comes back as it was, whenever its orders were given" (
  sea: SeaNumber,
  has_crab: Bool,
  tries: List<Entry>,
) {
  var game = Game(sea, has_crab), saved = Game(sea, has_crab), diary = Diary { sea, has_crab }
  for _ in 0..60 {
    for entry in tries {
      if game.give(entry.who, entry.order) {
        diary.entries.push(entry)
        saved = game
      }

      game.pass_tide()
    }
  }

  expect json.decode<Diary>(json.encode(diary)).replay() == saved
}

test "an order that breaks a rule is skipped, and those after it are kept" {
  entries: List<Entry> = [Entry { who: :pip, order: :molt }, Entry { who: :juno, order: :rest }]
  var expected = Game(1)
  expect expected.give(:juno, :rest)
  expect Diary { entries }.replay() == expected
}

fn barrier_after(script: Str) -> Barrier? {
  diary = Diary { has_crab: true, entries: entries_in(script) }
  given = diary.latest_order() else panic("the script has no order")
  given.barrier(after_tides(diary.replay()))
}

test "a molt that's paid for can be taken back, but not a shell that's off, a plug or the end" {
  expect barrier_after("{scripts.two_hauls}, P Molt, P Rest") is none
  expect barrier_after("{scripts.two_hauls}, P Molt, P Rest, J Rest") == :molted(:pip)
  expect barrier_after("{scripts.tide_22}, P Shoo, J Rest") is none
  expect barrier_after(scripts.year_2) == :plugged(:pinhole)
  expect barrier_after("{scripts.year_2}, P Rest, J Rest") is none
  expect barrier_after(scripts.settled_in_year_2) == :ended
}

test "an entry that was refused isn't an order to take back" {
  var diary = Diary { entries: entries_in("P Molt, J Rest, J Tend, P Tend") }
  expect diary.take_back(diary.replay())
  expect diary.replay() == Game(1) and diary.asked_again == :juno
  expect not diary.take_back(diary.replay())
}

// The model keeps a copy of the game from before each order, and never replays anything.
test "random games with orders taken back go as if those had never been given" {
  set_time_limit(2m)
  orders = place_orders + [Order.tend, :rest, :shoo, :molt, :molt, :molt]

  var rng = random.new(3), seen = Set<Text>()
  for sea in 1..=100 {
    has_crab = sea % 2 == 0
    var game = Game(sea, has_crab), diary = Diary { sea, has_crab }, past = List<(Game, Who)>()
    while not game.is_over() {
      entry = Entry { who: Who.all[rng.below(2)], order: orders[rng.below(orders.size)] }
      before = copy game
      if game.give(entry.who, entry.order) {
        diary.add(entry)
        past.push((before, entry.who))
        expect diary.replay() == game
      }

      game.pass_tide()
      while rng.below(12) == 0 {
        outcome = match past.last() {
          none => "no order"
          _ if game.is_over() => "over"
          some((was, _)) if Who.all.any(who => was.shrimp(who).stage != game.shrimp(who).stage) =>
            "molted"
          some((was, _)) if was.plugged() != game.plugged() => "plugged"
          else => if game.is_running() { "taken as the tides run" } else { "taken" }
        }

        seen.add(outcome)
        kept = copy diary
        expect diary.take_back(game) == outcome.starts_with("taken")
        if not outcome.starts_with("taken") {
          expect diary == kept
          continue
        }

        (was, who) = past.pop() else panic("an order was taken back")
        game = was
        saved = json.decode<Diary>(json.encode(diary))
        expect saved.replay() == game and saved.asked_again == who
        expect saved.entries == kept.entries[..past.size]
      }
    }
  }

  expect seen.size == 6
}
