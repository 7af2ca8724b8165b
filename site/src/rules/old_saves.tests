// A save has only its orders, so any change to the rules can change a player's old game. These
// tests pin how old games went. If one fails, mend the code, and not the saves or the figures.
import json
import random
import ./diary { Diary }
import ./game { Game, Order, Who, after_tides, with_larder }
import ./playing { carry_out, likely_order, place_orders }
import ./seafloor { Furnishing }
import ./years { total_young }

// Two whole games, as a browser would have them. Between them they have every kind of order, door
// and furnishing. They stand for players' saves, so don't edit them to suit a change.
pub const old_save_in_sea_2: Str = embed "old_saves/sea_2.json"
pub const old_save_in_sea_9999: Str = embed "old_saves/sea_9999.json"

// The best game that we have in sea 1.
pub const record_in_sea_1: Str = embed "old_saves/sea_1_record.json"

// The tide on which the pair settles, its leftovers and its broods.
fn ending(save: Str) -> (Int, Int, List<Int>) {
  game = after_tides(json.decode<Diary>(save).replay())
  expect game.is_settled()
  (game.tide, game.larder, game.future().map(year => year.young))
}

test "an old save ends as it always did" {
  expect ending(old_save_in_sea_2) == (156, 16, [276, 256, 256, 131, 381])
  expect ending(old_save_in_sea_9999) == (118, 2, [154, 152, 152, 152, 152, 233, 152])
}

test "the record that README.md gives for sea 1 can be reached" {
  diary = json.decode<Diary>(record_in_sea_1)
  (_, _, broods) = ending(record_in_sea_1)
  expect diary.sea == 1 and broods.sum() == 1809
}

test "an old save can be taken back, and ends as it always did once the order is given again" {
  save = each(old_save_in_sea_2, old_save_in_sea_9999, record_in_sea_1)
  var diary = json.decode<Diary>(save)
  last = diary.entries.last() else panic("the save has no order")
  expect not diary.take_back(after_tides(diary.replay()))
  expect diary.take_back(diary.replay())
  diary.add(last)
  expect diary == json.decode<Diary>(save) and ending(json.encode(diary)) == ending(save)
}

test "the finds and the prices are those that old saves were played with" {
  expect Furnishing.all.map(find => find.weight) == [3, 6, 6, 10, 16]

  var game = with_larder(100), prices = List<Int>()
  while game.refusal(:pip, :tend) is none {
    prices.push(game.cost(:pip, :tend))
    carry_out(edit game, :pip, :tend)
    carry_out(edit game, :juno, :rest)
  }

  expect prices == [4, 7, 10, 13, 16, 19, 22]
  expect (game.home.health, game.tide) == (10, 7 * 3)
}

// The figure was taken before there was a crab, from 300 whole games of random orders.
test "a game without the crab goes as it always did" {
  orders = place_orders + [Order.tend, :molt, :molt, :rest]

  var digest = 0, rng = random.new(1)
  for number in 1..=300 {
    var game = Game(number)
    while not game.is_over() {
      _ = game.give(Who.all[rng.below(2)], orders[rng.below(orders.size)])
      game = after_tides(game)
      for figure in [game.tide, game.larder, total_young(game.future()), game.shortfall()] {
        digest = (digest * 31 + figure) % 1_000_000_007
      }
    }
  }

  expect digest == 6_760_717
}

// The figure was taken when the crab ended no rest. A save then had no order after an adult had
// begun to rest through its partner's last errand.
test "every order in a game with the crab is given at the tide that it always was" {
  set_time_limit(2m)
  var rng = random.new(5), digest = 0
  for number in 1..=1000 {
    var game = Game(number, has_crab: true)
    while not game.is_over() {
      who = Who.all[rng.below(2)]
      if not game.give(who, likely_order(edit rng, game, who)) { continue }
      digest = (digest * 31 + game.tide) % 1_000_000_007
      if game.is_running()
          and game.pair.all(shrimp => shrimp.coming_stage() == :adult)
          and game.pair.any(shrimp => shrimp.stage == :adult and shrimp.activity == :resting) {
        break
      }

      game = after_tides(game)
    }
  }

  expect digest == 106_314_626
}
