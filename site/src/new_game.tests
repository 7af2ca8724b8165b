import test_tabs
import ./helpers { open_game, order, text_of }

with test_tabs

test "a new game needs a real sea, and can be canceled" {
  tab = open_game()
  order(tab, ["Snow drift", "Rest"])
  tab.click("New game")
  for wrong in ["", "0", "10000", "two"] {
    tab.type("Sea number", wrong)
    expect tab.is_disabled("Start")
  }

  tab.click("Cancel")
  expect text_of(tab, ".larder dd") == "3 food"
  tab.click("New game")
  tab.type("Sea number", "77")
  tab.click("Start")
  expect text_of(tab, ".larder dd") == "0 food"
  tab.reload()
  tab.click("New game")
  expect tab.value("Sea number") == "77"
}

test "the crab is off for a first game, and a reload and the next New game keep the choice" {
  tab = open_game()
  expect text_of(tab, "hgroup p") == "Sea 1"
  tab.click("New game")
  expect not tab.is_checked("With the crab")
  tab.click("With the crab")
  tab.type("Sea number", "77")
  tab.click("Start")
  expect text_of(tab, "hgroup p") == "Sea 77 with the crab"

  tab.reload()
  expect text_of(tab, "hgroup p") == "Sea 77 with the crab"
  tab.click("New game")
  expect tab.is_checked("With the crab")
  tab.click("With the crab")
  tab.click("Start")
  expect text_of(tab, "hgroup p") == "Sea 77"
}
