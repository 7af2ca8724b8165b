import ../playing { carry_out, grow_up }

const whale = Order.visit(:patch(:whale_bone))

fn Game.young(self) -> Int { years.total_young(@future()) }

fn after_eleven_trips_each() -> Game {
  var game = Game(1)
  for _ in 0..11 {
    for who in Who.all { carry_out(edit game, who, whale) }
  }

  game
}

test "the forecast leaves out the food that their molts will take" {
  var game = after_eleven_trips_each()
  expect (game.tide, game.larder) == (3 * 24 + 5, 66)
  for _ in 0..4 {
    for who in Who.all {
      for order in [Order.molt, :rest] {
        expect (game.young(), game.future().size, game.shortfall()) == (6, 8, 0)
        carry_out(edit game, who, order)
      }
    }
  }

  expect game.is_settled() and game.young() == 6
}

test "the forecast counts a haul that's on its way, but the larder doesn't" {
  var game = after_eleven_trips_each()
  carry_out(edit game, :pip, whale)
  expect (game.larder, game.young(), game.future().size) == (66, 9, 8)
  carry_out(edit game, :juno, :rest)
  grow_up(edit game)
  expect game.is_settled() and game.young() == 9
}

test "the forecast comes true for shrimp of different sizes, with a cradle" {
  log = Order.visit(:patch(:sunken_log))
  errands = [
    snow, :molt, whale, :molt, whale, :molt, whale,
    :visit(:find(:cradle)), log, log, :visit(:patch(:kelp_fall)),
  ]

  var game = Game(1)
  for errand in errands {
    carry_out(edit game, :pip, errand)
    if errand != :molt { carry_out(edit game, :juno, :rest) }
  }

  expect (game.tide, game.larder) == (3 * 24 + 5, 67)
  expect (game.young(), game.future().size) == (28, 8)
  grow_up(edit game)
  expect game.is_settled() and game.young() == 28
}

test "the shortfall is just the food that keeps them from growing up" {
  (larder, shortfall) = each((0, 56), (55, 1), (56, 0), (57, 0))
  var game = with_larder(larder)
  expect (game.shortfall(), game.young()) == (shortfall, 0)
  grow_up(edit game)
  expect game.is_settled() == (shortfall == 0)
}

// Each order is followed by just one tide, so that the forecast is also read in mid-errand.
test "a pair that only molts and rests, and is shut in that year, has the broods forecast" (
  number: SeaNumber,
  has_crab: Bool,
  larder: u8,
  orders: List<(Who, Order)>,
) {
  var game = Game { ..Game(number, has_crab), larder }
  for _ in 0..10 {
    for (who, order) in orders {
      _ = game.give(who, order)
      var ending = copy game
      grow_up(edit ending)
      if ending.is_settled() and ending.year() == game.year() {
        expect game.future()
          == live_out(ending.sea, ending.working_home(), ending.larder, ending.year())
      }

      game.pass_tide()
    }
  }
}
