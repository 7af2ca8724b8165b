// The warnings at the end of year 11, by the cases that they were specified with.
import test_tabs { BrowserTab, css }
import ./helpers { open_save, order, text_of, words_for }
import ./rules/scripts

with test_tabs

// Both have one molt left, and the food for it and for a job. `tide` is as on the bar.
fn open_year_11(tide: Int, then: Str) -> BrowserTab {
  hauls = "P Whale bone, J Whale bone, ".repeat(11)
  molts = "P Molt, P Rest, J Molt, J Rest, ".repeat(3)
  rests = scripts.rests(10 * 24 + tide - 1 - 84)
  open_save("{hauls}P Pinhole, J Keyhole, {molts}{rests}, {then}")
}

fn marked(tab: BrowserTab) -> Text {
  tab.texts(css(".doors .order, .chores .order"))
    .filter(words => words.contains("too late"))
    .join(" | ")
}

fn young_after(tab: BrowserTab, button: Str) -> Text {
  order(tab, [button])
  if tab.is_visible("Skip to the end") { tab.click("Skip to the end") }
  text_of(tab, ".chronicle .forecast strong")
}

test "with 2 tides left, the advice says so, and tending and clearing are marked but not refused" {
  set_time_limit(2m)
  (errand, young) = each(("Rest", "5"), ("Tend", "0"))
  tab = open_year_11(22, "P Molt, P Rest, J Molt")
  expect text_of(tab, ".timeline p") == "Year 11 of 12 tide 22 of 24"
  expect text_of(tab, ".prompt p")
    == "Pick an errand. Juno will molt on it, and lose the Back Door and the Front Door. Shut both in within 2 tides, or they'll miss the brood of year 12."
  expect marked(tab) == "Back Door 11 mm · too late | Front Door 12 mm · too late | Tend too late"
  for job in ["Tend", "Back Door"] {
    expect words_for(tab, job)
      == "Juno wouldn't finish before year 12 begins, so they'd have no young."
  }

  expect young_after(tab, errand) == young
}

test "with 3 tides left, there's time to tend but not to clear" {
  set_time_limit(2m)
  tab = open_year_11(21, "P Molt, P Rest, J Molt")
  expect marked(tab) == "Back Door 11 mm · too late | Front Door 12 mm · too late"
  expect young_after(tab, "Tend") == "10"
}

test "an adult's job isn't marked, since it holds nobody up" {
  set_time_limit(2m)
  tab = open_year_11(21, "J Molt, J Rest, P Rest, P Molt, P Rest")
  expect text_of(tab, ".timeline small, .prompt em") == "tide 22 of 24 | Juno"
  expect marked(tab) == "" and young_after(tab, "Tend") == "10"
}
