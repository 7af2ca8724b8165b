import test_tabs { becomes_true, css, wait }
import ./helpers { open_game, order, text_of }

with test_tabs

test "a molt lists the exits that it will close, and then closes just those" {
  tab = open_game()
  order(tab, ["Snow drift", "Snow drift", "Pinhole"])
  tab.click("Molt")
  expect tab.texts(css(".losses li")) == [
    "Pinhole, 5 mm Cleared, so its current will keep flowing.",
    "Buttonhole, 6 mm Still silted, but Pip can clear it.",
  ]
  expect tab.is_visible("Juno will grow from 4 mm to 6 mm, and carry 6 instead of 3.")
  tab.click("Eat 3 food and molt")
  expect text_of(tab, ".shrimp.juno small") == "4 mm · carries 3 · 8 exits · molt due"
  tab.hover("Worm bed")
  expect text_of(tab, ".prompt p")
    == "Bring home 6 of the 16 food here. It takes 5 tides: out by the Buttonhole, a molt, and back by the Mousehole."
  order(tab, ["Rest"])
  expect text_of(tab, ".shrimp.juno small") == "6 mm · carries 6 · 6 exits"
  expect (tab.count(css(".juno .lost")), tab.count(css(".pip .lost"))) == (2, 0)
  tab.click("Buttonhole")
  expect text_of(tab, ".prompt p") == "At 6 mm, Juno no longer fits the Buttonhole."
  expect text_of(tab, ".larder dd") == "1 food"
}

test "a molt that's declined or escaped costs nothing" {
  tab = open_game()
  tab.click("Molt")
  expect tab.count(css("dialog")) == 0
  order(tab, ["Snow drift", "Rest"])
  tab.click("Molt")
  tab.click("Not yet")
  tab.click("Molt")
  tab.press("escape")
  expect tab.count(css("dialog")) == 0
  expect text_of(tab, ".larder dd") == "3 food"
  expect text_of(tab, ".shrimp.pip small") == "4 mm · carries 3 · 8 exits"
}

test "the list warns when the partner is about to outgrow a silted door too" {
  tab = open_game()
  order(tab, ["Snow drift", "Snow drift", "Molt", "Worm bed"])
  tab.click("Molt")
  expect tab.texts(css(".last-chance")) == [
    "Still silted. After this molt, its 4 current is out of reach.",
    "Still silted. After this molt, its 2 current is out of reach.",
  ]
}

test "a shrimp on its last trip says that it's putting off its molt, and gets home" {
  tab = open_game()
  order(tab, ["Snow drift", "Rest"])
  for _ in 0..3 {
    tab.click(css(".shrimp.pip"))
    order(tab, ["Molt", "Whale bone", "Rest"])
  }

  tab.click(css(".shrimp.pip"))
  order(tab, ["Molt", "Whale bone"])
  tab.click("Rest")
  expect becomes_true(
    5s,
    () => text_of(tab, ".shrimp.pip small") == "10 mm · carries 16 · 2 exits · molt put off",
  )
  expect tab.has_text(css(".toast"), "would lock Pip out")
  expect becomes_true(5s, () => tab.has_text(css(".shrimp.pip"), "Home for good"))

  // The hauls were 3, 6, 10, 16 and 16, and the molts took 3, 5, 8 and 12.
  expect text_of(tab, ".larder dd") == "23 food"
}

// What each of the four molts lists, and the shrimp's card before the first and after each.
const listed = [
  "Pinhole, 5 mm | Buttonhole, 6 mm",
  "Keyhole, 7 mm | Mousehole, 8 mm",
  "Cat Flap, 9 mm | Porthole, 10 mm",
  "Back Door, 11 mm | Front Door, 12 mm",
]

const cards = [
  "4 mm · carries 3 · 8 exits",
  "6 mm · carries 6 · 6 exits",
  "8 mm · carries 10 · 4 exits",
  "10 mm · carries 16 · 2 exits",
  "12 mm · carries 24 · 0 exits",
]

// Pip grows up before Juno starts, so a list that was for the wrong shrimp would show.
test "all eight molts list their own exits, and wait for a yes" {
  set_time_limit(3m)
  tab = open_game()
  order(tab, ["Snow drift", "Rest"])
  for (name, errand) in [("pip", "Whale bone"), ("juno", "Sunken log")] {
    for i, price in [3, 5, 8, 12] {
      tab.click(css(".shrimp.{name}"))
      if i % 2 == 0 { tab.click("Molt") } else { tab.press("m") }
      expect text_of(tab, "dialog.{name} .losses b") == listed[i]
      expect (tab.count(css("dialog .lost")), tab.count(css("dialog .closing"))) == (2 * i, 2)
      expect text_of(tab, ".shrimp.{name} small") == cards[i]

      tab.click("Eat {price} food and molt")
      expect text_of(tab, ".shrimp.{name} small") == "{cards[i]} · molt due"
      order(tab, [if i < 3 { errand } else { "Rest" }, "Rest"])

      // The last molt of all ends their youth, and takes the cards away.
      if name == "pip" or i < 3 { expect text_of(tab, ".shrimp.{name} small") == cards[i + 1] }
    }
  }

  expect text_of(tab, ".prompt h2") == "Too big for the door"
}

test "neither time, a shortcut, Enter, a press outside nor a reload counts as a yes" {
  tab = open_game()
  order(tab, ["Whale bone", "Snow drift"])
  waiting = text_of(tab, ".timeline p, .shrimp, .larder dd")

  tab.press("m")
  wait(3s)
  for key in ["m", "r", "s", "t"] { tab.press(key) }
  expect text_of(tab, "dialog h2") == "Let Juno molt?"
  tab.press("enter")
  expect tab.count(css("dialog")) == 0

  tab.click("Molt")
  tab.point_at(css("dialog"), -20.0, -20.0)
  tab.pointer_down()
  tab.pointer_up()
  expect tab.count(css("dialog")) == 0
  expect text_of(tab, ".timeline p, .shrimp, .larder dd") == waiting

  tab.click("Molt")
  tab.reload()
  wait(3s)
  expect text_of(tab, ".timeline p, .shrimp, .larder dd") == waiting
}
