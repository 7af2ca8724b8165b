import random
import ./playing { carry_out, place_orders }

const snow = Order.visit(:patch(:snow_drift))

fn with_larder(larder: Size) -> Game { Game { ..Game(1), larder } }

test "time waits until both shrimp have an order" {
  var game = Game(1)
  expect game.give(:pip, snow)
  game.pass_tide()
  expect game.tide == 0
  expect game.give(:juno, :rest)
  game = after_tides(game)
  expect (game.tide, game.larder) == (5, 3)
  expect game.needs_orders(:pip) and game.needs_orders(:juno)
}

test "two shrimp at one patch share what's there" {
  var game = Game { ..Game(1), patches: [4, 0, 0, 0, 0] }
  expect game.give(:pip, snow) and game.give(:juno, snow)
  game = after_tides(game)
  expect game.larder == 4
  expect game.refusal(:pip, snow) == :picked_clean
}

test "two shrimp can't take the same job, or spend the same food" {
  var game = with_larder(4)
  expect game.give(:pip, :clear(:pinhole))
  expect game.refusal(:pip, snow) == :busy
  expect game.refusal(:juno, :clear(:pinhole)) == :already_cleared(:pinhole)
  expect game.refusal(:juno, :tend) == :too_poor
}

test "a molt on the way out makes a shrimp strong enough for a heavier find" {
  var game = with_larder(3)
  expect game.refusal(:pip, :visit(:find(:broom))) == :too_heavy(:broom)
  expect game.give(:pip, :molt)
  expect game.refusal(:pip, :molt) == :molt_due
  expect game.give(:pip, :visit(:find(:broom)))
}

test "there's no room for a fourth furnishing" {
  var game = Game { ..Game(1), home: Home { furnishings: [:broom, :anchor] } }
  expect game.give(:pip, :visit(:find(:garden)))
  expect game.refusal(:juno, :visit(:find(:lantern))) == :no_room
}

test "the last food in the sea is kept for their molts" {
  var game = Game { ..with_larder(19), patches: [0, 0, 0, 0, 40] }
  expect game.refusal(:pip, :tend) == :needed_to_grow
  expect game.give(:pip, :clear(:pinhole))
  expect game.refusal(:juno, :clear(:keyhole)) == :needed_to_grow
  expect game.give(:juno, :molt)
}

test "a door that's been outgrown can't be cleared" {
  var game = with_larder(9)
  expect game.give(:pip, :molt) and game.give(:pip, :rest) and game.give(:juno, snow)
  game = after_tides(game)
  expect game.tide == 1
  expect game.refusal(:pip, :clear(:buttonhole)) == :outgrown(:buttonhole)
  expect game.refusal(:pip, :clear(:keyhole)) is none
}

test "the pair settles once both have molted four times" {
  var game = with_larder(56)
  for _ in 0..4 {
    expect not game.is_over()
    for who in Who.all { expect game.give(who, :molt) and game.give(who, :rest) }
    game = after_tides(game)
  }

  expect game.is_settled() and game.larder == 0
  expect game.future().size == 11
}

test "a pair that never grows up has no broods" {
  var game = Game(1)
  while game.give(:pip, :rest) and game.give(:juno, :rest) { game = after_tides(game) }
  expect game.tide == 11 * 24 and not game.is_settled()
  expect game.future().is_empty()
}

fn Game.all_food(self) -> Int {
  @larder + @pair.sum(shrimp => shrimp.food) + Patch.all.sum(patch => @food_at(patch))
}

test "no food appears or vanishes, and the game never gets stuck" (
  number: SeaNumber,
  has_crab: Bool,
  orders: List<(Who, Order)>,
) {
  var game = Game(number, has_crab), unspent = game.all_food()

  // The orders are repeated, so that even a short list makes a long game.
  for _ in 0..20 {
    for (who, order) in orders {
      cost = game.cost(who, order)
      if game.give(who, order) { unspent -= cost }
      game = after_tides(game)
      expect game.all_food() == unspent
      expect game.is_over() or Who.all.any(anyone => game.refusal(anyone, :rest) is none)
    }
  }
}

const whale = Order.visit(:patch(:whale_bone))

fn Game.young(self) -> Int { years.total_young(@future()) }

fn after_eleven_trips_each() -> Game {
  var game = Game(1)
  for _ in 0..11 {
    for who in Who.all { carry_out(edit game, who, whale) }
  }

  game
}

// Plays to the end with nothing but molts and rests.
fn Game.grow_up(edit self) {
  while not @is_over() {
    for who in Who.all {
      _ = @give(who, :molt)
      _ = @give(who, :rest)
    }

    self = after_tides(self)
  }
}

test "the forecast leaves out the food that their molts will take" {
  var game = after_eleven_trips_each()
  expect (game.tide, game.larder) == (3 * 24 + 5, 66)
  for _ in 0..4 {
    for who in Who.all {
      for order in [Order.molt, :rest] {
        expect (game.young(), game.future().size, game.shortfall()) == (6, 8, 0)
        carry_out(edit game, who, order)
      }
    }
  }

  expect game.is_settled() and game.young() == 6
}

test "the forecast counts a haul that's on its way, but the larder doesn't" {
  var game = after_eleven_trips_each()
  carry_out(edit game, :pip, whale)
  expect (game.larder, game.young(), game.future().size) == (66, 9, 8)
  carry_out(edit game, :juno, :rest)
  game.grow_up()
  expect game.is_settled() and game.young() == 9
}

test "the forecast comes true for shrimp of different sizes, with a cradle" {
  log = Order.visit(:patch(:sunken_log))
  errands = [
    snow, :molt, whale, :molt, whale, :molt, whale,
    :visit(:find(:cradle)), log, log, :visit(:patch(:kelp_fall)),
  ]

  var game = Game(1)
  for errand in errands {
    carry_out(edit game, :pip, errand)
    if errand != :molt { carry_out(edit game, :juno, :rest) }
  }

  expect (game.tide, game.larder) == (3 * 24 + 5, 67)
  expect (game.young(), game.future().size) == (28, 8)
  game.grow_up()
  expect game.is_settled() and game.young() == 28
}

test "the shortfall is just the food that keeps them from growing up" {
  (larder, shortfall) = each((0, 56), (55, 1), (56, 0), (57, 0))
  var game = with_larder(larder)
  expect (game.shortfall(), game.young()) == (shortfall, 0)
  game.grow_up()
  expect game.is_settled() == (shortfall == 0)
}

// Each order is followed by just one tide, so that the forecast is also read in mid-errand.
test "a pair that only molts and rests, and is shut in that year, has the broods forecast" (
  number: SeaNumber,
  has_crab: Bool,
  larder: u8,
  orders: List<(Who, Order)>,
) {
  var game = Game { ..Game(number, has_crab), larder }
  for _ in 0..10 {
    for (who, order) in orders {
      _ = game.give(who, order)
      var ending = copy game
      ending.grow_up()
      if ending.is_settled() and ending.year() == game.year() {
        expect game.future()
          == live_out(ending.sea, ending.working_home(), ending.larder, ending.year())
      }

      game.pass_tide()
    }
  }
}

test "a shrimp that's outside gets home, unless the years run out first" {
  (tides_left, is_home) = each((5, true), (4, false))
  var game = Game { ..Game(1), tide: 11 * 24 - tides_left }
  carry_out(edit game, :pip, snow)
  carry_out(edit game, :juno, :rest)
  expect game.is_over() and game.shrimp(:pip).is_idle() == is_home
}

test "the finds and the prices are those that old saves were played with" {
  expect Furnishing.all.map(find => find.weight) == [3, 6, 6, 10, 16]

  var game = with_larder(100), prices = List<Int>()
  while game.refusal(:pip, :tend) is none {
    prices.push(game.cost(:pip, :tend))
    carry_out(edit game, :pip, :tend)
    carry_out(edit game, :juno, :rest)
  }

  expect prices == [4, 7, 10, 13, 16, 19, 22]
  expect (game.home.health, game.tide) == (10, 7 * 3)
}

// The figure was taken before there was a crab, from 300 whole games of random orders.
test "a game without the crab goes as it always did" {
  orders = place_orders + [Order.tend, :molt, :molt, :rest]

  var digest = 0, rng = random.new(1)
  for number in 1..=300 {
    var game = Game(number)
    while not game.is_over() {
      _ = game.give(Who.all[rng.below(2)], orders[rng.below(orders.size)])
      game = after_tides(game)
      for figure in [game.tide, game.larder, game.young(), game.shortfall()] {
        digest = (digest * 31 + figure) % 1_000_000_007
      }
    }
  }

  expect digest == 6_760_717
}

const worms = Order.visit(:patch(:worm_bed))

fn Game.rest_until(edit self, tide: Int) {
  while @tide < tide {
    for who in Who.all { _ = @give(who, :rest) }
    self = after_tides(self)
  }
}

test "a door can't be cleared if the crab would be in it for any of the job" {
  var game = Game(1, has_crab: true)
  for who in Who.all { carry_out(edit game, who, worms) }
  expect game.refusal(:pip, :clear(:pinhole)) == :shut(:pinhole)
  game.rest_until(20)
  expect game.refusal(:pip, :clear(:keyhole)) is none
  game.rest_until(21)
  expect game.refusal(:pip, :clear(:keyhole)) == :shut(:keyhole)
  expect game.refusal(:pip, :clear(:mousehole)) is none
}

test "a trip keeps clear of the crab's door, and of the one that it's about to take" {
  (tide, out, back, tides) = each(
    (0, Door.keyhole, Door.keyhole, 5),
    (19, :keyhole, :keyhole, 5),
    (20, :keyhole, :cat_flap, 7),
    (24, :cat_flap, :cat_flap, 9),
  )

  var game = Game(1, has_crab: true)
  game.rest_until(tide)
  trip = game.trip_to(:pip, :patch(:snow_drift)) else panic("a hatchling has a way out")
  expect (trip.out.door, trip.back.door, trip.tides()) == (out, back, tides)
  carry_out(edit game, :pip, snow)
  carry_out(edit game, :juno, :rest)
  expect (game.tide, game.larder) == (tide + tides, 3)
}

test "an adult with no food to tend with is asked for orders just while it can shoo" {
  var game = Game { ..Game(1, has_crab: true), larder: 28 }
  for _ in 0..4 {
    for (who, order) in [(Who.pip, Order.molt), (:pip, :rest), (:juno, :rest)] {
      carry_out(edit game, who, order)
    }
  }

  for (tide, is_asked) in [(4, true), (21, true), (22, false), (24, true)] {
    game.rest_until(tide)
    expect game.needs_orders(:pip) == is_asked
  }

  carry_out(edit game, :pip, :shoo)
  carry_out(edit game, :juno, :rest)
  expect game.shrimp(:pip).is_idle() and not game.needs_orders(:pip)
}

test "a pair that's shut in just as a year begins loses that year's door too" {
  (tide, year, plugs) = each((19, 1, 1), (20, 2, 2))
  var game = Game { ..Game(1, has_crab: true), larder: 56, tide }
  game.grow_up()
  expect (game.tide, game.year(), game.plugged().size) == (tide + 4, year, plugs)
}
