import ./playing { carry_out }

const snow = Order.visit(:patch(:snow_drift))

// A game in sea 1 with food that nobody fetched. Only this module's tests can make one.
pub fn with_larder(larder: Size, has_crab: Bool = false, tide: Int = 0) -> Game {
  Game { ..Game(1, has_crab), larder, tide }
}

test "time waits until both shrimp have an order" {
  var game = Game(1)
  expect game.give(:pip, snow)
  game.pass_tide()
  expect game.tide == 0
  expect game.give(:juno, :rest)
  game = after_tides(game)
  expect (game.tide, game.larder) == (5, 3)
  expect game.needs_orders(:pip) and game.needs_orders(:juno)
}

test "two shrimp at one patch share what's there" {
  var game = Game { ..Game(1), patches: [4, 0, 0, 0, 0] }
  expect game.give(:pip, snow) and game.give(:juno, snow)
  game = after_tides(game)
  expect game.larder == 4
  expect game.refusal(:pip, snow) == :picked_clean
}

test "two shrimp can't take the same job, or spend the same food" {
  var game = with_larder(4)
  expect game.give(:pip, :clear(:pinhole))
  expect game.refusal(:pip, snow) == :busy
  expect game.refusal(:juno, :clear(:pinhole)) == :already_cleared(:pinhole)
  expect game.refusal(:juno, :tend) == :too_poor
}

test "a molt on the way out makes a shrimp strong enough for a heavier find" {
  var game = with_larder(3)
  expect game.refusal(:pip, :visit(:find(:broom))) == :too_heavy(:broom)
  expect game.give(:pip, :molt)
  expect game.refusal(:pip, :molt) == :molt_due
  expect game.give(:pip, :visit(:find(:broom)))
}

test "there's no room for a fourth furnishing" {
  var game = Game { ..Game(1), home: Home { furnishings: [:broom, :anchor] } }
  expect game.give(:pip, :visit(:find(:garden)))
  expect game.refusal(:juno, :visit(:find(:lantern))) == :no_room
}

test "the last food in the sea is kept for their molts" {
  var game = Game { ..with_larder(19), patches: [0, 0, 0, 0, 40] }
  expect game.refusal(:pip, :tend) == :needed_to_grow
  expect game.give(:pip, :clear(:pinhole))
  expect game.refusal(:juno, :clear(:keyhole)) == :needed_to_grow
  expect game.give(:juno, :molt)
}

test "a door that's been outgrown can't be cleared" {
  var game = with_larder(9)
  expect game.give(:pip, :molt) and game.give(:pip, :rest) and game.give(:juno, snow)
  game = after_tides(game)
  expect game.tide == 1
  expect game.refusal(:pip, :clear(:buttonhole)) == :outgrown(:buttonhole)
  expect game.refusal(:pip, :clear(:keyhole)) is none
}

test "the pair settles once both have molted four times" {
  var game = with_larder(56)
  for _ in 0..4 {
    expect not game.is_over()
    for who in Who.all { expect game.give(who, :molt) and game.give(who, :rest) }
    game = after_tides(game)
  }

  expect game.is_settled() and game.larder == 0
  expect game.future().size == 11
}

test "a pair that never grows up has no broods" {
  var game = Game(1)
  while game.give(:pip, :rest) and game.give(:juno, :rest) { game = after_tides(game) }
  expect game.tide == 11 * 24 and not game.is_settled()
  expect game.future().is_empty()
}

fn Game.all_food(self) -> Int {
  @larder + @pair.sum(shrimp => shrimp.food) + Patch.all.sum(patch => @food_at(patch))
}

test "no food appears or vanishes, and the game never gets stuck" (
  number: SeaNumber,
  has_crab: Bool,
  orders: List<(Who, Order)>,
) {
  var game = Game(number, has_crab), unspent = game.all_food()

  // The orders are repeated, so that even a short list makes a long game.
  for _ in 0..20 {
    for (who, order) in orders {
      cost = game.cost(who, order)
      if game.give(who, order) { unspent -= cost }
      game = after_tides(game)
      expect game.all_food() == unspent
      expect game.is_over() or Who.all.any(anyone => game.refusal(anyone, :rest) is none)
    }
  }
}

test "a shrimp that's outside gets home, unless the years run out first" {
  (tides_left, is_home) = each((5, true), (4, false))
  var game = Game { ..Game(1), tide: 11 * 24 - tides_left }
  carry_out(edit game, :pip, snow)
  carry_out(edit game, :juno, :rest)
  expect game.is_over() and game.shrimp(:pip).is_idle() == is_home
}
