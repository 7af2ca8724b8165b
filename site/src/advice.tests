import ./rules/game { Order }

fn after(orders: [(Who, Order)]) -> Game {
  var game = Game(1)
  for (who, order) in orders {
    expect game.give(who, order)
    while game.is_running() { game.pass_tide() }
  }

  game
}

test "the last shrimp to fit a silted door is told so" {
  worms = Order.visit(:patch(:worm_bed))
  game = after([(:pip, worms), (:juno, worms), (:pip, :molt), (:pip, worms)])
  expect advice(game, :juno) == "Only Juno is small enough to clear the Pinhole and the Buttonhole."
}

test "a pair that dawdles is told how long it has" {
  // A hundred tides pass, and the last on which they can settle in year 5 is the 119th.
  game = after(List.filled_by(200, i => (Who.all[i % 2], Order.rest)))
  expect advice(game, :pip) == "Shut both in within 19 tides, or they'll miss the brood of year 6."
}

test "a shrimp isn't called the last to fit a door that its partner can still clear" {
  worms = Order.visit(:patch(:worm_bed))
  game = after([(:pip, worms), (:juno, worms), (:pip, :molt)])
  expect game.refusal(:pip, :clear(:pinhole)) is none
  expect not advice(game, :juno).starts_with("Only Juno")
}

test "a door is left to one shrimp just when the other won't fit it once it's free" {
  worms = Order.visit(:patch(:worm_bed))
  (who, has_eaten) = (each(Who.all), each(false, true))
  errand: Order? = each([none, some(worms), some(:rest), some(:tend), some(:clear(:keyhole))])
  var game = after(List.filled_by(4, i => (Who.all[i % 2], worms)))
  if has_eaten { expect game.give(who.partner(), :molt) }
  if errand is some(order) { expect game.give(who.partner(), order) }
  words = advice(game, who)

  if errand is not none { expect game.give(who, :rest) }
  while game.is_running() { game.pass_tide() }
  expect (words == "Only {who.label} is small enough to clear the Pinhole and the Buttonhole.")
    == (game.refusal(who.partner(), :clear(:pinhole)) == :too_big)
}
