import test_tabs { css, wait }
import ./helpers { figures, open_game, order, text_of, words_at_rest }

with test_tabs

test "README's example goes as it says" {
  tab = open_game()
  expect text_of(tab, "hgroup p, .prompt h2") == "Sea 1 | What should Pip do?"
  order(tab, ["Worm bed", "Worm bed"])
  expect text_of(tab, ".larder dd") == "6 food"
  order(tab, ["Pinhole", "Keyhole"])
  expect figures(tab).starts_with("Year 1 of 12 tide 10 of 24 | Pip | 2 food | 9 |")
  expect words_at_rest(tab)
    == "Once they're shut in, cleared doors bring the food. The narrow ones often have the best currents."
  expect text_of(tab, ".forecast p") == "If both were shut in this year: 91 young over 11 years"
  expect text_of(tab, ".shortfall") == "They need 54 more food to finish growing."
}

test "the keys do what the help says, but not while it's open" {
  tab = open_game()
  tab.press("?")
  tab.press("r")
  tab.click("Back to the sea")
  tab.press("s")
  tab.press("r")
  expect text_of(tab, ".shrimp > span") == "Pip Ready | Juno Resting"
  tab.click("Snow drift")
  wait(3s)
  tab.press("t")
  expect text_of(tab, ".prompt p") == "That takes 4 food, and the larder has 3."
  tab.press("m")
  tab.press("m")
  expect text_of(tab, ".losses b") == "Pinhole, 5 mm | Buttonhole, 6 mm"
  expect text_of(tab, ".larder dd") == "3 food"
}

test "a press while the tides are passing is ignored" {
  tab = open_game()
  for place in ["Snow drift", "Worm bed", "Moss garden"] { tab.click(place) }
  wait(3s)
  expect text_of(tab, ".stores dd") == "6 food | 2 | 3 of 10 | 0 of 3"
}

test "no button covers another or leaves the window, on any screen" {
  (width, height) = each((1920, 1080), (1366, 620), (1000, 740), (844, 390), (360, 740))
  tab = open_game()
  tab.resize(width, height)
  expect not tab.overflows_horizontally(css("html"))
  boxes = tab.bounding_boxes(css(".order"))
  expect boxes.size == 22
  for i, box in boxes { expect not boxes[..i].any(other => other.overlaps(box)) }
}

test "sound is off until it's asked for, and then stays on" {
  tab = open_game()
  expect tab.attribute("Sound", "aria-pressed") == "false"
  tab.click("Sound")
  tab.reload()
  tab.click("Snow drift")
  expect tab.attribute("Sound", "aria-pressed") == "true"
}

test "holding R rests one shrimp, and doesn't run the years away" {
  tab = open_game()
  tab.key_down("r")
  for _ in 0..6 {
    tab.key_repeat("r")
    wait(500ms)
  }

  expect text_of(tab, ".timeline p") == "Year 1 of 12 tide 1 of 24"
  expect text_of(tab, ".shrimp > span") == "Pip Resting | Juno Ready"
}

test "a key that's held does only what it did as it went down" {
  set_time_limit(3m)
  tab = open_game()
  key = each(help.commands(false).map(command => Text(command.keys)) + ["enter"])

  // Both are free, and can afford any order twice.
  order(tab, ["Worm bed", "Worm bed", "Worm bed", "Worm bed"])
  tab.focus("Whale bone")
  before = tab.screen()
  tab.key_down(key)
  after = tab.screen()
  expect after != before
  tab.key_repeat(key)
  expect tab.screen() == after
}

test "in a narrow window, Shift+Tab doesn't take the focus under the scene" {
  tab = open_game()
  tab.resize(640, 560)
  tab.focus("Shell cradle")
  for _ in 0..13 { tab.press("shift+tab") }
  expect tab.is_focused("Whale bone")
  expect not tab.bounding_box("Whale bone").overlaps(tab.bounding_box(css(".stage")))
}

test "every button is in full view when Tab or Shift+Tab reaches it, on any screen" {
  set_time_limit(5m)
  (width, height) = each((1366, 620), (900, 700), (640, 560), (360, 740), (844, 390), (320, 256))
  is_over_scene = width >= 960
  tab = open_game()
  tab.resize(width, height)
  tab.focus("Snow drift")
  for key in ["tab", "shift+tab"] {
    for _ in 1..tab.count(css("main button")) {
      tab.press(key)
      box = tab.bounding_box(css("main :focus"))
      expect box.y > -1.0 and box.y + box.height < F64(height) + 1.0
      expect is_over_scene or not box.overlaps(tab.bounding_box(css(".stage")))
    }
  }
}

test "random presses break nothing" {
  set_time_limit(2m)
  open_game().run_random_steps(60)
}
