import test_tabs { becomes_true, css }
import ./helpers { open_game, order, text_of }

with test_tabs

test "a molt lists the exits that it will close, and then closes just those" {
  tab = open_game()
  order(tab, ["Snow drift", "Snow drift", "Pinhole"])
  tab.click("Molt")
  expect tab.texts(css(".losses li")) == [
    "Pinhole, 5 mm Cleared, so its current will keep flowing.",
    "Buttonhole, 6 mm Still silted, but Pip can clear it.",
  ]
  expect tab.is_visible("Juno will grow from 4 mm to 6 mm, and carry 6 instead of 3.")
  tab.click("Eat 3 food and molt")
  expect text_of(tab, ".shrimp.juno small") == "4 mm · carries 3 · 8 exits · molt due"
  tab.hover("Worm bed")
  expect text_of(tab, ".prompt p")
    == "Bring home 6 of the 16 food here. It takes 5 tides: out by the Buttonhole, a molt, and back by the Mousehole."
  order(tab, ["Rest"])
  expect text_of(tab, ".shrimp.juno small") == "6 mm · carries 6 · 6 exits"
  expect (tab.count(css(".juno .lost")), tab.count(css(".pip .lost"))) == (2, 0)
  tab.click("Buttonhole")
  expect text_of(tab, ".prompt p") == "At 6 mm, Juno no longer fits the Buttonhole."
  expect text_of(tab, ".larder dd") == "1 food"
}

test "a molt that's declined or escaped costs nothing" {
  tab = open_game()
  tab.click("Molt")
  expect tab.count(css("dialog")) == 0
  order(tab, ["Snow drift", "Rest"])
  tab.click("Molt")
  tab.click("Not yet")
  tab.click("Molt")
  tab.press("escape")
  expect tab.count(css("dialog")) == 0
  expect text_of(tab, ".larder dd") == "3 food"
  expect text_of(tab, ".shrimp.pip small") == "4 mm · carries 3 · 8 exits"
}

test "the list warns when the partner is about to outgrow a silted door too" {
  tab = open_game()
  order(tab, ["Snow drift", "Snow drift", "Molt", "Worm bed"])
  tab.click("Molt")
  expect tab.texts(css(".last-chance")) == [
    "Still silted. After this molt, its 4 current is out of reach.",
    "Still silted. After this molt, its 2 current is out of reach.",
  ]
}

test "a shrimp on its last trip says that it's putting off its molt, and gets home" {
  tab = open_game()
  order(tab, ["Snow drift", "Rest"])
  for _ in 0..3 {
    tab.click(css(".shrimp.pip"))
    order(tab, ["Molt", "Whale bone", "Rest"])
  }

  tab.click(css(".shrimp.pip"))
  order(tab, ["Molt", "Whale bone"])
  tab.click("Rest")
  expect becomes_true(
    5s,
    () => text_of(tab, ".shrimp.pip small") == "10 mm · carries 16 · 2 exits · molt put off",
  )
  expect tab.has_text(css(".toast"), "would lock Pip out")
  expect becomes_true(5s, () => tab.has_text(css(".shrimp.pip"), "Home for good"))

  // The hauls were 3, 6, 10, 16 and 16, and the molts took 3, 5, 8 and 12.
  expect text_of(tab, ".larder dd") == "23 food"
}
