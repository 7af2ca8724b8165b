import test_tabs
import ./helpers { open_save, play_through, words_at_rest }
import ./rules/game { Order, after_tides }
import ./rules/playing { played, played_with_crab }
import ./rules/scripts

test "the last shrimp to fit a silted door is told so" {
  game = played("{scripts.two_hauls}, P Molt, P Worm bed")
  expect advice(game, :juno) == "Only Juno is small enough to clear the Pinhole and the Buttonhole."
}

test "a pair that dawdles is told how long it has" {
  // A hundred tides pass, and the last on which they can settle in year 5 is the 119th.
  game = played(scripts.rests(100))
  expect advice(game, :pip) == "Shut both in within 19 tides, or they'll miss the brood of year 6."
}

test "a shrimp isn't called the last to fit a door that its partner can still clear" {
  game = played("{scripts.two_hauls}, P Molt")
  expect game.refusal(:pip, :clear(:pinhole)) is none
  expect not advice(game, :juno).starts_with("Only Juno")
}

test "a door is left to one shrimp just when the other won't fit it once it's free" {
  worms = Order.visit(:patch(:worm_bed))
  (who, has_eaten) = (each(Who.all), each(false, true))
  errand: Order? = each([none, some(worms), some(:rest), some(:tend), some(:clear(:keyhole))])
  var game = played("{scripts.two_hauls}, {scripts.two_hauls}")
  if has_eaten { expect game.give(who.partner(), :molt) }
  if errand is some(order) { expect game.give(who.partner(), order) }
  words = advice(game, who)

  if errand is not none { expect game.give(who, :rest) }
  game = after_tides(game)
  expect (words == "Only {who.label} is small enough to clear the Pinhole and the Buttonhole.")
    == (game.refusal(who.partner(), :clear(:pinhole)) == :outgrown(:pinhole))
}

test "the advice names no door that the crab is in, or has plugged" {
  expect advice(played_with_crab("{scripts.two_hauls}, P Molt, P Worm bed"), :juno)
    == "Only Juno is small enough to clear the Buttonhole."
  expect advice(played_with_crab("{scripts.year_2}, P Molt"), :pip)
    == "Pick an errand. Pip will molt on it, and lose the Buttonhole."
}

test "a shrimp is told to shoo only while it can" {
  expect advice(played_with_crab(scripts.tide_22), :pip)
    == "Pip is big enough to shoo the crab from the Pinhole."
  expect not advice(played_with_crab(scripts.tide_22), :juno).contains("shoo")
  expect not advice(played_with_crab("{scripts.tide_22}, P Rest, J Rest"), :pip).contains("shoo")
  expect advice(played_with_crab("{scripts.one_molt_left}, P Rest"), :juno)
    == "Juno is big enough to shoo the crab from the Keyhole."
}

test "clearing isn't suggested once the crab has the only silted door that fits" {
  grown = "{scripts.two_hauls}, P Molt, P Whale bone, J Rest, P Molt, P Whale bone, J Rest, P Molt, P Whale bone, J Rest, P Back Door, J Rest"
  var game = played_with_crab(grown)
  while game.tide < 3 * 24 {
    can_clear = game.refusal(:pip, :clear(:front_door)) is none
    if game.obstacle(:pip, :shoo) is not none {
      expect advice(game, :pip).contains("cleared doors") == can_clear
    }

    for who in Who.all { expect game.give(who, :rest) }
    game.pass_tide()
  }

  expect not advice(game, :pip).contains("clear")
}

test "hatchlings aren't told to clear a door when only the crab's are left" {
  game = played_with_crab(
    "{scripts.two_hauls}, P Keyhole, J Buttonhole, P Worm bed, J Worm bed, P Mousehole, J Porthole, P Sunken log, J Sunken log, P Cat Flap, J Back Door, P Sunken log, J Sunken log, P Front Door, J Rest"
  )
  expect game.home.cleared.size == 7 and game.refusal(:pip, :molt) is none
  expect not advice(game, :pip).contains("clear")
}

test "from year 5 on, a shrimp that has yet to grow is always told the year's deadline" {
  (has_eaten, partner_has_eaten) = (each(false, true), each(false, true))
  var game = played(scripts.two_hauls)
  while not game.is_over() {
    var asked = copy game
    if has_eaten { expect asked.give(:pip, :molt) }
    if partner_has_eaten { expect asked.give(:juno, :molt) }
    (words, left) = (advice(asked, :pip), game.year() * 24 - 1 - game.tide)
    deadline = if left == 0 { "This year is ending" } else { "within {left} tide" }
    expect words.contains(deadline) == (game.year() >= 5)
    expect words.contains("lose the Pinhole and the Buttonhole") == has_eaten

    for who in Who.all { expect game.give(who, :rest) }
    game.pass_tide()
  }
}

test "the advice goes on from the doors to the weather, and then to growing" with test_tabs {
  tab = open_save("{scripts.two_hauls}, P Pinhole, J Keyhole")
  expect words_at_rest(tab).starts_with("Once they're shut in, cleared doors bring the food.")
  play_through(tab, "P Buttonhole")
  expect words_at_rest(tab).starts_with("The bar above shows the weather to come.")
  play_through(tab, "J Moss garden")
  expect words_at_rest(tab)
    == "A bigger shrimp carries more, but has to go round by the high doors."
}
