import test_tabs
import ./helpers { open_save, play_through, tag_of, text_of, words_at_rest, words_for }
import ./rules/playing { all_sites, carry_out, place_orders }
import ./rules/scripts

const whale = Order.visit(:patch(:whale_bone))

// Juno only rests. Pip grows to this width, fills the larder, and rests until this tide.
fn late_game(width: Int, tide: Int) -> Game {
  var game = Game(1)
  while game.shrimp(:pip).stage.width < width or game.larder < 12 {
    if game.shrimp(:pip).stage.width < width { _ = game.give(:pip, :molt) }
    carry_out(edit game, :pip, whale)
    carry_out(edit game, :juno, :rest)
  }

  while game.tide < tide {
    for who in Who.all { carry_out(edit game, who, :rest) }
  }

  game
}

test "a trip that the years would cut short doesn't promise food" {
  var game = late_game(10, 11 * 24 - 4)
  carry_out(edit game, :pip, :molt)
  (promise, mark) = (explain(game, :pip, whale), tag(game, :pip, whale))

  carry_out(edit game, :pip, whale)
  carry_out(edit game, :juno, :rest)
  expect game.is_over() and game.shrimp(:pip).activity is :gathering(_)
  expect promise == "Pip wouldn't be home before year 12 begins, so they'd have no young."
  expect mark == "too late"
}

test "a trip is offered just when it gets home with time left, and otherwise leaves no young" {
  (width, is_molting) = (each(4, 6, 8, 10), each(false, true))
  for tides_left in 1..=15 {
    var late = late_game(width, 11 * 24 - tides_left)
    if is_molting { carry_out(edit late, :pip, :molt) }
    for site in all_sites.filter(site => late.refusal(:pip, :visit(site)) is none) {
      var game = copy late
      carry_out(edit game, :pip, :visit(site))
      carry_out(edit game, :juno, :rest)

      words = explain(late, :pip, :visit(site))
      expect words.contains("It takes {game.tide - late.tide} tides") == not game.is_over()
      expect words.contains("no young") == game.is_over()
      expect (tag(late, :pip, :visit(site)) == "too late") == game.is_over()
      if game.is_over() { expect game.future().is_empty() }
    }
  }
}

test "any errand warns of no young just when the years would run out on a shrimp that has to grow" {
  (width, is_molting) = (each(4, 6, 8, 10, 12), each(false, true))
  errands = place_orders + [Order.tend]

  for tides_left in 1..=6 {
    var late = late_game(width, 11 * 24 - tides_left)
    if is_molting { _ = late.give(:pip, :molt) }
    expect late.refusal(:pip, :tend) is none
    for errand in errands.filter(errand => late.refusal(:pip, errand) is none) {
      var game = copy late
      carry_out(edit game, :pip, errand)
      carry_out(edit game, :juno, :rest)

      is_ruin = game.is_over() and width < 12
      expect explain(late, :pip, errand).contains("no young") == is_ruin
      if errand is :clear(door) {
        expect tag(late, :pip, :clear(door)).contains("too late") == is_ruin
      }
    }
  }
}

test "what's been done already says so" with test_tabs {
  tab = open_save("P Snow drift, J Snow drift, P Snow drift, J Keyhole, J Moss garden")
  expect text_of(tab, ".timeline small, .larder dd") == "tide 11 of 24 | 7 food"
  expect words_for(tab, "Snow drift") == "There's no food left there."
  expect tag_of(tab, "Moss garden") == "taken"
  expect words_for(tab, "Moss garden") == "The moss garden is theirs, and grows 15 food a year."
  expect words_for(tab, "Keyhole") == "The Keyhole has been seen to."

  play_through(tab, "P Molt")
  expect tag_of(tab, "Molt") == "due"
  expect words_for(tab, "Molt") == "Pip has eaten for a molt. Now pick the errand to molt on."
  expect words_for(tab, "Rest") == "Stay home for a tide, and molt."
}

test "once they have three finds, the others say that there's no room" with test_tabs {
  tab = open_save("{scripts.two_hauls}, P Molt, P Feather broom, J Moss garden, P Sea lantern")
  expect text_of(tab, ".timeline small, .prompt em") == "tide 13 of 24 | Juno"
  for find in ["Anchor stone", "Shell cradle"] { expect tag_of(tab, find) == "no room" }
  expect words_for(tab, "Anchor stone") == "The sponge has room for only 3 furnishings."
}

test "a last trip says that the molt waits, and afterward every site is out of reach"
    with test_tabs {
  tab = open_save("P Snow drift, J Rest, {"P Molt, P Whale bone, J Rest, ".repeat(3)}P Molt")
  expect words_for(tab, "Whale bone")
    == "Bring home 16 of the 46 food here. It takes 9 tides, and the last molt waits until home."

  play_through(tab, "P Whale bone, J Rest")
  expect text_of(tab, ".timeline p, .larder dd") == "Year 2 of 12 tide 15 of 24 | 23 food"
  expect words_at_rest(tab) == "Pip is shut in, but can still tend the sponge."
  for site in all_sites { expect tag_of(tab, site.label()) == "out of reach" }
  expect tag_of(tab, "Molt") == "done" and words_for(tab, "Molt") == "Pip is fully grown."
}
