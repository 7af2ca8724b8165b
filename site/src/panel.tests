import test_tabs { css }
import ./helpers { open_game, order, text_of }

with test_tabs

test "the stores and the forecast follow what's been arranged" {
  tab = open_game()
  expect text_of(tab, ".stores dd") == "0 food | 2 | 3 of 10 | 0 of 3"
  order(tab, ["Snow drift", "Snow drift", "Pinhole", "Tend"])
  expect text_of(tab, ".stores dd") == "0 food | 6 | 4 of 10 | 0 of 3"

  // Years 2 to 4 give 14, 14 and 26. Then a storm blocks the only door that's clear, and after
  // that only the bloom in year 9 gives any, which is 2.
  expect text_of(tab, ".forecast p") == "If both were shut in this year: 56 young over 11 years"
  expect text_of(tab, ".shortfall") == "They need 56 more food to finish growing."
}

test "the shortfall drops as they set out for food, and not as they pay for molts" {
  tab = open_game()
  steps: List<(List<Str>, Int, Int)> = [
    ([], 0, 56),
    (["Snow drift", "Snow drift"], 6, 50),
    (["Molt"], 3, 50),
    (["Worm bed"], 3, 44),
  ]

  for (buttons, larder, shortfall) in steps {
    order(tab, buttons)
    expect text_of(tab, ".larder dd") == "{larder} food"
    expect text_of(tab, ".forecast p") == "If both were shut in this year: 0 young over 11 years"
    expect text_of(tab, ".shortfall") == "They need {shortfall} more food to finish growing."
  }
}

test "a forecast with no shortfall comes true" {
  set_time_limit(3m)
  tab = open_game()
  for _ in 0..11 { order(tab, ["Whale bone", "Whale bone"]) }
  expect text_of(tab, ".forecast p") == "If both were shut in this year: 6 young over 8 years"
  expect tab.count(css(".shortfall")) == 0

  order(tab, ["Whale bone"])
  expect text_of(tab, ".larder dd") == "66 food"
  expect text_of(tab, ".forecast p") == "If both were shut in this year: 9 young over 8 years"

  order(tab, ["Rest"])
  for _ in 0..4 { order(tab, ["Molt", "Rest", "Molt", "Rest"]) }
  tab.click("Skip to the end")
  expect text_of(tab, ".forecast") == "9 young sent into the sea"
}

test "either shrimp can go first when both are free" {
  tab = open_game()
  tab.click(css(".shrimp.juno"))
  order(tab, ["Moss garden"])
  expect text_of(tab, ".shrimp > span") == "Pip Ready | Juno Off to the moss garden"
  expect tab.is_disabled(css(".shrimp.juno"))
}
