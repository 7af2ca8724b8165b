import test_tabs { css }
import ./helpers { open_game, order, text_of }

with test_tabs

test "the stores and the forecast follow what's been arranged" {
  tab = open_game()
  expect text_of(tab, ".stores dd") == "0 food | 2 | 3 of 10 | 0 of 3"
  order(tab, ["Snow drift", "Snow drift", "Pinhole", "Tend"])
  expect text_of(tab, ".stores dd") == "0 food | 6 | 4 of 10 | 0 of 3"

  // Years 2 to 4 give 14, 14 and 26. Then a storm blocks the only door that's clear, and after
  // that only the bloom in year 9 gives any, which is 2.
  expect text_of(tab, ".forecast p") == "If both were shut in this year: 56 young over 11 years"
}

test "either shrimp can go first when both are free" {
  tab = open_game()
  tab.click(css(".shrimp.juno"))
  order(tab, ["Moss garden"])
  expect text_of(tab, ".shrimp > span") == "Pip Ready | Juno Off to the moss garden"
  expect tab.is_disabled(css(".shrimp.juno"))
}
