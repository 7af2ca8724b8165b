import json
import test_tabs { css, wait }
import ./helpers { open_crab_game, open_finished, open_game, order, raise_both, text_of }
import ./rules/old_saves { old_save_in_sea_2, old_save_in_sea_9999 }
import ./rules/scripts

with test_tabs

test "a reload in the middle of a trip loses nothing" {
  tab = open_game()
  order(tab, ["Snow drift", "Snow drift", "Molt", "Worm bed"])
  tab.click("Pinhole")
  tab.reload()
  wait(3s)
  expect text_of(tab, ".stores dd") == "1 food | 6 | 3 of 10 | 0 of 3"
  expect text_of(tab, ".shrimp.pip small") == "6 mm · carries 6 · 6 exits"
}

test "a save that can't be read gives a fresh game" {
  tab = open_game()
  tab.store(:local, "diary", `{"sea":0}`)
  tab.reload()
  expect text_of(tab, ".timeline p") == "Year 1 of 12 tide 1 of 24"
}

test "two tabs can take turns at one game" {
  set_time_limit(3m)
  (first, second) = (open_game(), open_game())
  order(first, ["Snow drift"])
  order(second, ["Moss garden"])
  order(first, ["Worm bed"])
  second.reload()
  wait(3s)
  for tab in [first, second] {
    expect text_of(tab, ".stores dd") == "3 food | 2 | 3 of 10 | 1 of 3"
    expect text_of(tab, ".shrimp > span") == "Pip At the worm bed | Juno Ready"
  }
}

test "a new game needs a real sea, and can be canceled" {
  tab = open_game()
  order(tab, ["Snow drift", "Rest"])
  tab.click("New game")
  for wrong in ["", "0", "10000", "two"] {
    tab.type("Sea number", wrong)
    expect tab.is_disabled("Start")
  }

  tab.click("Cancel")
  expect text_of(tab, ".larder dd") == "3 food"
  tab.click("New game")
  tab.type("Sea number", "77")
  tab.click("Start")
  expect text_of(tab, ".larder dd") == "0 food"
  tab.reload()
  tab.click("New game")
  expect tab.value("Sea number") == "77"
}

test "a worse game doesn't replace a sea's best, and a better one does" {
  set_time_limit(3m)
  (earlier, kept) = each((500, 500), (50, 106))
  tab = open_game()
  tab.store(:local, "best", json.fill(`{"by_sea":[[1,?],[2,900]]}`, earlier))
  raise_both(tab)
  tab.double_click("Skip to the end")
  expect text_of(tab, ".forecast strong") == "106"
  expect tab.is_visible("Your best in sea 1 is {kept}.")
  expect tab.stored(:local, "best") == json.fill(`{"by_sea":[[1,?],[2,900]]}`, kept)

  // Every order of the game was saved, so it ends the same way again.
  tab.reload()
  wait(1s)
  tab.click("Skip to the end")
  expect text_of(tab, ".forecast strong") == "106"

  tab.click("On to sea 2")
  expect text_of(tab, ".shrimp.juno small") == "4 mm · carries 3 · 8 exits"
  expect tab.stored(:local, "diary") == `{"sea":2,"has_crab":false,"entries":[]}`
}

test "a pair that only rests runs out of years" {
  tab = open_game()
  entries = List.filled_by(2 * 11 * 24, i => Entry { who: Who.all[i % 2], order: :rest })
  tab.store(:local, "diary", json.encode(Diary { entries }))
  tab.reload()
  wait(2s)
  expect text_of(tab, ".prompt h2") == "They left it too late"
  expect tab.stored(:local, "best") is none
  tab.click("Try this sea again")
  expect text_of(tab, ".prompt h2") == "What should Pip do?"
}

// The rules' own tests run as native code, and this deals the seas in the page's JavaScript.
test "an old save ends on the page with the young and the best score that it always had" {
  (save, sea, young) = each((old_save_in_sea_2, 2, "1,300"), (old_save_in_sea_9999, 9999, "1,147"))
  tab = open_finished(save)
  tab.click("Skip to the end")
  expect text_of(tab, ".forecast strong") == young
  expect tab.is_visible("Your best in sea {sea} is {young}.")
}

test "an order in a tab that was left open doesn't wipe out what's been played since" {
  set_time_limit(3m)
  (forgotten, played) = (open_game(), open_game())
  order(played, ["Snow drift", "Snow drift", "Pinhole"])
  forgotten.click("Rest")
  forgotten.reload()
  expect text_of(forgotten, ".stores dd") == "4 food | 6 | 3 of 10 | 0 of 3"
}

test "whatever a tab was doing, it takes up the game that another has saved" {
  set_time_limit(3m)
  doing = each("waiting", "tides", "molt", "years")
  tab = if doing == "years" { open_finished(old_save_in_sea_2) } else { open_game() }
  match doing {
    "tides" => for _ in 0..2 { tab.click("Whale bone") }
    "molt" => {
      order(tab, ["Snow drift", "Rest"])
      tab.click("Molt")
    }
    else => {}
  }

  garden = Entry { who: :pip, order: :visit(:find(:garden)) }
  tab.hide()
  tab.store(:local, "diary", json.encode(Diary { sea: 77, entries: [garden] }))
  tab.show()
  expect text_of(tab, ".shrimp > span") == "Pip Off to the moss garden | Juno Ready"
  expect tab.count(css("dialog")) == 0

  tab.press("r")
  rest = Entry { who: :juno, order: :rest }
  expect tab.stored(:local, "diary") == json.encode(Diary { sea: 77, entries: [garden, rest] })
}

test "a game goes on if its save is erased, spoiled or can't be written" {
  mishap = each("erased", "spoiled", "full")
  tab = open_game()
  tab.click("Moss garden")
  match mishap {
    "erased" => tab.store(:local, "diary", none)
    "spoiled" => tab.store(:local, "diary", `{"sea":0}`)
    else => tab.set_storage_full(true)
  }

  order(tab, ["Snow drift"])
  expect text_of(tab, ".stores dd") == "3 food | 2 | 3 of 10 | 1 of 3"

  // The next save that works has the whole game.
  tab.set_storage_full(false)
  tab.press("r")
  tab.reload()
  expect text_of(tab, ".stores dd") == "3 food | 2 | 3 of 10 | 1 of 3"
}

test "the crab is off for a first game, and a reload and the next New game keep the choice" {
  tab = open_game()
  expect text_of(tab, "hgroup p") == "Sea 1"
  tab.click("New game")
  expect not tab.is_checked("With the crab")
  tab.click("With the crab")
  tab.type("Sea number", "77")
  tab.click("Start")
  expect text_of(tab, "hgroup p") == "Sea 77 with the crab"

  tab.reload()
  expect text_of(tab, "hgroup p") == "Sea 77 with the crab"
  tab.click("New game")
  expect tab.is_checked("With the crab")
  tab.click("With the crab")
  tab.click("Start")
  expect text_of(tab, "hgroup p") == "Sea 77"
}

test "an ending with the crab names the plugged doors, and its buttons keep the crab" {
  (button, sea) = each(("Try this sea again", 1), ("On to sea 2", 2))
  tab = open_crab_game(scripts.settled_in_year_2)
  tab.click("Skip to the end")
  expect text_of(tab, "hgroup p") == "Sea 1 with the crab"
  expect text_of(tab, ".plugs") == "The crab plugged the Pinhole and the Keyhole."
  expect text_of(tab, ".chronicle li b") == "11 | 0 | 0 | 0 | 0 | 0 | 0 | 0 | 0 | 0"
  expect text_of(tab, ".chronicle footer > *")
    == "Try this sea again | On to sea 2 | Your best in sea 1 with the crab is 11."
  expect tab.stored(:local, "best") is none
  tab.click(button)
  expect text_of(tab, "hgroup p") == "Sea {sea} with the crab"
}

test "a pair that only rests has all four of the crab's doors plugged" {
  tab = open_crab_game(scripts.rests(11 * 24))
  expect text_of(tab, ".plugs")
    == "The crab plugged the Pinhole, the Keyhole, the Porthole and the Front Door."
}
