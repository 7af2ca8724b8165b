import test_tabs { becomes_true, css, role, wait }
import ./helpers { open_crab_game, open_finished, open_game, open_save, order, raise_both, text_of }
import ./rules/old_saves { old_save_in_sea_2 }
import ./rules/scripts

with test_tabs

test "once both are shut in, the years run and every brood is counted" {
  set_time_limit(3m)
  tab = open_game()
  raise_both(tab)
  expect text_of(tab, ".prompt h2") == "Too big for the door"
  expect tab.count(css(".order")) == 0
  expect becomes_true(40s, () => text_of(tab, ".prompt h2") == "A small family")

  // They settle on the last tide of year 2, with a current of 9, a health of 3 and 22 food left
  // over.
  expect tab.texts(css(".chronicle li")) == [
    "Year 3 Calm water 39",
    "Year 4 A bloom brought half as much again 30",
    "Year 5 A storm silted up the Pinhole 5",
    "Year 6 Calm water 5",
    "Year 7 Calm water 5",
    "Year 8 Lean year, but they had the sea lantern 5",
    "Year 9 A bloom brought half as much again 12",
    "Year 10 Lean year, but they had the sea lantern 5",
    "Year 11 A quake left the sponge's health at 1 0",
    "Year 12 A quake left the sponge's health at 1 0",
  ]
  expect text_of(tab, ".forecast strong") == "106"
  expect tab.count(css(".timeline .bred")) == 10
}

test "the timeline counts the tides, and tells of the weather to come" {
  tab = open_game()
  order(tab, ["Snow drift", "Rest"])
  expect text_of(tab, ".timeline p") == "Year 1 of 12 tide 6 of 24"
  for _ in 0..3 { order(tab, ["Kelp fall", "Rest"]) }
  expect text_of(tab, ".timeline p") == "Year 2 of 12 tide 3 of 24"
  tab.hover(css(".weather-storm"))
  wait(1s)
  expect tab.texts(role(:tooltip)) == [
    "Year 5: Silt storm. If they settled in an earlier year, the strongest clear door silts up for good, unless they have the feather broom.",
  ]
}

test "the toast about a last molt doesn't cover Skip, on any screen" {
  tab = open_finished(old_save_in_sea_2)
  for (width, height) in [(1280, 800), (1366, 620), (844, 390), (360, 740)] {
    tab.resize(width, height)
    expect not tab.bounding_box(css(".toast")).overlaps(tab.bounding_box("Skip to the end"))
  }
}

test "a tap on a year tells of its weather" {
  tab = open_game()
  tab.resize(360, 740)
  tab.tap(css(".weather-storm"))
  wait(1s)
  expect tab.screen().contains("the strongest clear door silts up for good")
}

test "a finger and a keyboard learn all that a mouse does about each year" {
  set_time_limit(2m)
  tab = open_game()
  for number in 1..=12 {
    year = css(".timeline li:nth-child({number}) button")
    tip = tab.attribute(year, "data-tip") else panic("each year has a tooltip")
    expect tip.starts_with("Year {number}: ") and not tab.screen().contains(tip)
    tab.tap(year)
    expect tab.screen().contains(tip)
  }

  tab.reload()
  for number in 1..=12 {
    tab.press("tab")
    wait(500ms)
    expect tab.texts(role(:tooltip))
      == [tab.attribute(css(".timeline li:nth-child({number}) button"), "data-tip") else ""]
  }
}

test "a pair that arranged nothing has no young, and is told why" {
  tab = open_save(
    "{scripts.two_hauls}, P Molt, P Whale bone, J Molt, J Worm bed, J Molt, J Sunken log, P Molt, P Whale bone, J Molt, J Worm bed, P Molt, P Whale bone, J Molt, J Rest, P Molt, P Rest"
  )

  tab.click("Skip to the end")
  expect text_of(tab, ".chronicle li b") == "0 | 0 | 0 | 0 | 0 | 0 | 0 | 0 | 0 | 0"
  expect text_of(tab, ".prompt h2") == "Just the two of them"
  expect text_of(tab, ".prompt p")
    == "The sponge caught too little to feed any young. Clear more doors, and tend it, next time."
  years = tab.texts(css(".chronicle li"))
  expect years.has("Year 5 A storm found nothing to silt up 0")
  expect years.has("Year 8 A lean year halved the catch 0")
}

test "a pair that shoos twice and settles in year 2 loses no door to the crab" {
  tab = open_crab_game(
    "P Whale bone, J Sunken log, P Molt, P Whale bone, J Molt, J Whale bone, P Shoo, J Molt, J Sunken log, P Molt, P Sunken log, J Molt, J Whale bone, P Shoo, P Molt, P Worm bed, J Molt, J Whale bone, P Molt, P Rest"
  )

  tab.click("Skip to the end")
  expect text_of(tab, ".forecast strong, .plugs") == "26 | The crab plugged no door."
  expect tab.attribute(css(".timeline li:nth-child(3) button"), "data-tip")
    == "Year 3: Calm. They settled before the crab came for the Porthole."
}
