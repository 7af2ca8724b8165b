// The warnings on an errand that wouldn't end before year 12 begins.
import test_tabs { BrowserTab, css }
import ./helpers { open_save, order, text_of, words_for }
import ./rules/game { Game, Order, Who }
import ./rules/playing { all_sites, carry_out, place_orders }
import ./rules/scripts
import ./wording { explain, tag }

with test_tabs

// Both have one molt left, and the food for it and for a job. `tide` is as on the bar.
fn open_year_11(tide: Int, then: Str) -> BrowserTab {
  hauls = "P Whale bone, J Whale bone, ".repeat(11)
  molts = "P Molt, P Rest, J Molt, J Rest, ".repeat(3)
  rests = scripts.rests(10 * 24 + tide - 1 - 84)
  open_save("{hauls}P Pinhole, J Keyhole, {molts}{rests}, {then}")
}

fn marked(tab: BrowserTab) -> Text {
  tab.texts(css(".doors .order, .chores .order"))
    .filter(words => words.contains("too late"))
    .join(" | ")
}

fn young_after(tab: BrowserTab, button: Str) -> Text {
  order(tab, [button])
  if tab.is_visible("Skip to the end") { tab.click("Skip to the end") }
  text_of(tab, ".chronicle .forecast strong")
}

test "with 2 tides left, the advice says so, and tending and clearing are marked but not refused" {
  set_time_limit(2m)
  (errand, young) = each(("Rest", "5"), ("Tend", "0"))
  tab = open_year_11(22, "P Molt, P Rest, J Molt")
  expect text_of(tab, ".timeline p") == "Year 11 of 12 tide 22 of 24"
  expect text_of(tab, ".prompt p")
    == "Pick an errand. Juno will molt on it, and lose the Back Door and the Front Door. Shut both in within 2 tides, or they'll miss the brood of year 12."
  expect marked(tab) == "Back Door 11 mm · too late | Front Door 12 mm · too late | Tend too late"
  for job in ["Tend", "Back Door"] {
    expect words_for(tab, job)
      == "Juno wouldn't finish before year 12 begins, so they'd have no young."
  }

  expect young_after(tab, errand) == young
}

test "with 3 tides left, there's time to tend but not to clear" {
  set_time_limit(2m)
  tab = open_year_11(21, "P Molt, P Rest, J Molt")
  expect marked(tab) == "Back Door 11 mm · too late | Front Door 12 mm · too late"
  expect young_after(tab, "Tend") == "10"
}

test "an adult's job isn't marked, since it holds nobody up" {
  set_time_limit(2m)
  tab = open_year_11(21, "J Molt, J Rest, P Rest, P Molt, P Rest")
  expect text_of(tab, ".timeline small, .prompt em") == "tide 22 of 24 | Juno"
  expect marked(tab) == "" and young_after(tab, "Tend") == "10"
}

// Juno only rests. Pip grows to this width, fills the larder, and rests until this tide.
fn late_game(width: Int, tide: Int) -> Game {
  var game = Game(1)
  while game.shrimp(:pip).stage.width < width or game.larder < 12 {
    if game.shrimp(:pip).stage.width < width { _ = game.give(:pip, :molt) }
    carry_out(edit game, :pip, :visit(:patch(:whale_bone)))
    carry_out(edit game, :juno, :rest)
  }

  while game.tide < tide {
    for who in Who.all { carry_out(edit game, who, :rest) }
  }

  game
}

test "a trip is offered just when it gets home with time left, and otherwise leaves no young" {
  (width, is_molting) = (each(4, 6, 8, 10), each(false, true))
  for tides_left in 1..=15 {
    var late = late_game(width, 11 * 24 - tides_left)
    if is_molting { carry_out(edit late, :pip, :molt) }
    for site in all_sites.filter(site => late.refusal(:pip, :visit(site)) is none) {
      var game = copy late
      carry_out(edit game, :pip, :visit(site))
      carry_out(edit game, :juno, :rest)

      words = explain(late, :pip, :visit(site))
      expect words.contains("It takes {game.tide - late.tide} tides") == not game.is_over()
      expect words.contains("no young") == game.is_over()
      expect (tag(late, :pip, :visit(site)) == "too late") == game.is_over()
      if not game.is_over() { continue }
      expect words == "Pip wouldn't be home before year 12 begins, so they'd have no young."
      expect game.future().is_empty()

      // The shrimp stays wherever it had got to.
      trip = late.trip_to(:pip, site) else panic("the trip was accepted")
      expect (game.shrimp(:pip).activity is :gathering(_)) == (trip.out.tides == tides_left)
    }
  }
}

test "any errand warns of no young just when the years would run out on a shrimp that has to grow" {
  (width, is_molting) = (each(4, 6, 8, 10, 12), each(false, true))
  errands = place_orders + [Order.tend]

  for tides_left in 1..=6 {
    var late = late_game(width, 11 * 24 - tides_left)
    if is_molting { _ = late.give(:pip, :molt) }
    expect late.refusal(:pip, :tend) is none
    for errand in errands.filter(errand => late.refusal(:pip, errand) is none) {
      var game = copy late
      carry_out(edit game, :pip, errand)
      carry_out(edit game, :juno, :rest)

      is_ruin = game.is_over() and width < 12
      expect explain(late, :pip, errand).contains("no young") == is_ruin
      if errand is :clear(door) {
        expect tag(late, :pip, :clear(door)).contains("too late") == is_ruin
      }
    }
  }
}
