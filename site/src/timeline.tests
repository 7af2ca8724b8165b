import test_tabs { css, role, wait }
import ./helpers { open_crab_game, open_game, order, text_of }
import ./rules/scripts

with test_tabs

test "the timeline counts the tides, and tells of the weather to come" {
  tab = open_game()
  order(tab, ["Snow drift", "Rest"])
  expect text_of(tab, ".timeline p") == "Year 1 of 12 tide 6 of 24"
  for _ in 0..3 { order(tab, ["Kelp fall", "Rest"]) }
  expect text_of(tab, ".timeline p") == "Year 2 of 12 tide 3 of 24"
  tab.hover(css(".weather-storm"))
  wait(1s)
  expect tab.texts(role(:tooltip)) == [
    "Year 5: Silt storm. If they settled in an earlier year, the strongest clear door silts up for good, unless they have the feather broom.",
  ]
}

test "a tap on a year tells of its weather" {
  tab = open_game()
  tab.resize(360, 740)
  tab.tap(css(".weather-storm"))
  wait(1s)
  expect tab.screen().contains("the strongest clear door silts up for good")
}

test "a finger and a keyboard learn all that a mouse does about each year" {
  set_time_limit(2m)
  tab = open_game()
  for number in 1..=12 {
    year = css(".timeline li:nth-child({number}) button")
    tip = tab.attribute(year, "data-tip") else panic("each year has a tooltip")
    expect tip.starts_with("Year {number}: ") and not tab.screen().contains(tip)
    tab.tap(year)
    expect tab.screen().contains(tip)
  }

  tab.reload()
  for number in 1..=12 {
    tab.press("tab")
    wait(500ms)
    expect tab.texts(role(:tooltip))
      == [tab.attribute(css(".timeline li:nth-child({number}) button"), "data-tip") else ""]
  }
}

test "years 1 to 4 on the bar name the crab's doors, and tell what became of each" {
  tab = open_crab_game("{scripts.shoo_ordered}, J Rest")
  expect text_of(tab, ".timeline li small") == "Pinhole | Keyhole | Porthole | Front Door"
  tab.tap("Year 1: Calm, crab's door: Pinhole")
  expect tab.has_text(css(".toast"), "Year 1: Calm. The crab was shooed from the Pinhole.")
  tab.tap(css(".timeline li:nth-child(4)"))
  expect tab.screen()
    .contains("half as much again. The crab takes the Front Door as year 4 begins.")

  tab.click("New game")
  tab.type("Sea number", "2")
  tab.click("Start")
  expect text_of(tab, ".timeline li small") == "Pinhole | Mousehole | Porthole | Back Door"
}
