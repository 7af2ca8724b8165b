import json
import test_tabs { css, wait }
import ./helpers { open_finished, open_game, order, text_of }
import ./rules/old_saves { old_save_in_sea_2 }

with test_tabs

test "a reload in the middle of a trip loses nothing" {
  tab = open_game()
  order(tab, ["Snow drift", "Snow drift", "Molt", "Worm bed"])
  tab.click("Pinhole")
  tab.reload()
  wait(3s)
  expect text_of(tab, ".stores dd") == "1 food | 6 | 3 of 10 | 0 of 3"
  expect text_of(tab, ".shrimp.pip small") == "6 mm · carries 6 · 6 exits"
}

test "a save that can't be read gives a fresh game" {
  tab = open_game()
  tab.store(:local, "diary", `{"sea":0}`)
  tab.reload()
  expect text_of(tab, ".timeline p") == "Year 1 of 12 tide 1 of 24"
}

test "two tabs can take turns at one game" {
  set_time_limit(3m)
  (first, second) = (open_game(), open_game())
  order(first, ["Snow drift"])
  order(second, ["Moss garden"])
  order(first, ["Worm bed"])
  second.reload()
  wait(3s)
  for tab in [first, second] {
    expect text_of(tab, ".stores dd") == "3 food | 2 | 3 of 10 | 1 of 3"
    expect text_of(tab, ".shrimp > span") == "Pip At the worm bed | Juno Ready"
  }
}

test "an order in a tab that was left open doesn't wipe out what's been played since" {
  set_time_limit(3m)
  (forgotten, played) = (open_game(), open_game())
  order(played, ["Snow drift", "Snow drift", "Pinhole"])
  forgotten.click("Rest")
  forgotten.reload()
  expect text_of(forgotten, ".stores dd") == "4 food | 6 | 3 of 10 | 0 of 3"
}

test "whatever a tab was doing, it takes up the game that another has saved" {
  set_time_limit(3m)
  doing = each("waiting", "tides", "molt", "years")
  tab = if doing == "years" { open_finished(old_save_in_sea_2) } else { open_game() }
  match doing {
    "tides" => for _ in 0..2 { tab.click("Whale bone") }
    "molt" => {
      order(tab, ["Snow drift", "Rest"])
      tab.click("Molt")
    }
    else => {}
  }

  garden = Entry { who: :pip, order: :visit(:find(:garden)) }
  tab.hide()
  tab.store(:local, "diary", json.encode(Diary { sea: 77, entries: [garden] }))
  tab.show()
  expect text_of(tab, ".shrimp > span") == "Pip Off to the moss garden | Juno Ready"
  expect tab.count(css("dialog")) == 0

  tab.press("r")
  rest = Entry { who: :juno, order: :rest }
  expect tab.stored(:local, "diary") == json.encode(Diary { sea: 77, entries: [garden, rest] })
}

test "a game goes on if its save is erased, spoiled or can't be written" {
  mishap = each("erased", "spoiled", "full")
  tab = open_game()
  tab.click("Moss garden")
  match mishap {
    "erased" => tab.store(:local, "diary", none)
    "spoiled" => tab.store(:local, "diary", `{"sea":0}`)
    else => tab.set_storage_full(true)
  }

  order(tab, ["Snow drift"])
  expect text_of(tab, ".stores dd") == "3 food | 2 | 3 of 10 | 1 of 3"

  // The next save that works has the whole game.
  tab.set_storage_full(false)
  tab.press("r")
  tab.reload()
  expect text_of(tab, ".stores dd") == "3 food | 2 | 3 of 10 | 1 of 3"
}
