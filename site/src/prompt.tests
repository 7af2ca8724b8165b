// What the prompt says once the tides have stopped.
import test_tabs { BrowserTab, css }
import ./helpers { open_game, open_phone, text_of, wait_for_tides }

with test_tabs

const usual_advice =
  "Molt to carry twice as much, or clear a silted door so that its current feeds the sponge."

test "a press while the tides run doesn't replace the next advice, but one while time waits does" {
  second = each("r", "t", "tap")
  tab = if second == "tap" { open_phone(390, 844, "") } else { open_game() }
  tab.click("Snow drift")
  tab.hover(css("h1"))
  tab.press("r")
  if second == "tap" { tab.tap("Worm bed") } else { tab.press(second) }
  wait_for_tides(tab)
  expect text_of(tab, ".timeline small, .prompt em, .prompt p")
    == "tide 6 of 24 | Pip | {usual_advice}"
  tab.press("t")
  expect text_of(tab, ".prompt p") == "That takes 4 food, and the larder has 3."
}
