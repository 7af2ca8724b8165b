import json
import test_tabs { becomes_true, css, wait }
import ./helpers { open_crab_game, open_finished, open_game, open_save, order, raise_both, text_of }
import ./rules/diary { Diary, Entry }
import ./rules/game { Who }
import ./rules/old_saves { old_save_in_sea_2 }
import ./rules/scripts

with test_tabs

test "once both are shut in, the years run and every brood is counted" {
  set_time_limit(3m)
  tab = open_game()
  raise_both(tab)
  expect text_of(tab, ".prompt h2") == "Too big for the door"
  expect tab.count(css(".order")) == 0
  expect becomes_true(40s, () => text_of(tab, ".prompt h2") == "A small family")

  // They settle on the last tide of year 2, with a current of 9, a health of 3 and 22 food left
  // over.
  expect tab.texts(css(".chronicle li")) == [
    "Year 3 Calm water 39",
    "Year 4 A bloom brought half as much again 30",
    "Year 5 A storm silted up the Pinhole 5",
    "Year 6 Calm water 5",
    "Year 7 Calm water 5",
    "Year 8 Lean year, but they had the sea lantern 5",
    "Year 9 A bloom brought half as much again 12",
    "Year 10 Lean year, but they had the sea lantern 5",
    "Year 11 A quake left the sponge's health at 1 0",
    "Year 12 A quake left the sponge's health at 1 0",
  ]
  expect text_of(tab, ".forecast strong") == "106"
  expect tab.count(css(".timeline .bred")) == 10
}

test "the toast about a last molt doesn't cover Skip, on any screen" {
  tab = open_finished(old_save_in_sea_2)
  for (width, height) in [(1280, 800), (1366, 620), (844, 390), (360, 740)] {
    tab.resize(width, height)
    expect not tab.bounding_box(css(".toast")).overlaps(tab.bounding_box("Skip to the end"))
  }
}

test "a pair that arranged nothing has no young, and is told why" {
  tab = open_save(
    "{scripts.two_hauls}, P Molt, P Whale bone, J Molt, J Worm bed, J Molt, J Sunken log, P Molt, P Whale bone, J Molt, J Worm bed, P Molt, P Whale bone, J Molt, J Rest, P Molt, P Rest"
  )

  tab.click("Skip to the end")
  expect text_of(tab, ".chronicle li b") == "0 | 0 | 0 | 0 | 0 | 0 | 0 | 0 | 0 | 0"
  expect text_of(tab, ".prompt h2") == "Just the two of them"
  expect text_of(tab, ".prompt p")
    == "The sponge caught too little to feed any young. Clear more doors, and tend it, next time."
  years = tab.texts(css(".chronicle li"))
  expect years.has("Year 5 A storm found nothing to silt up 0")
  expect years.has("Year 8 A lean year halved the catch 0")
}

test "a pair that shoos twice and settles in year 2 loses no door to the crab" {
  tab = open_crab_game(
    "P Whale bone, J Sunken log, P Molt, P Whale bone, J Molt, J Whale bone, P Shoo, J Molt, J Sunken log, P Molt, P Sunken log, J Molt, J Whale bone, P Shoo, P Molt, P Worm bed, J Molt, J Whale bone, P Molt, P Rest"
  )

  tab.click("Skip to the end")
  expect text_of(tab, ".forecast strong, .plugs") == "26 | The crab plugged no door."
  expect tab.attribute(css(".timeline li:nth-child(3) button"), "data-tip")
    == "Year 3: Calm. They settled before the crab came for the Porthole."
}

test "a pair that only rests runs out of years" {
  tab = open_game()
  entries = List.filled_by(2 * 11 * 24, i => Entry { who: Who.all[i % 2], order: :rest })
  tab.store(:local, "diary", json.encode(Diary { entries }))
  tab.reload()
  wait(2s)
  expect text_of(tab, ".prompt h2") == "They left it too late"
  expect tab.stored(:local, "best") is none
  tab.click("Try this sea again")
  expect text_of(tab, ".prompt h2") == "What should Pip do?"
}

test "an ending with the crab names the plugged doors, and its buttons keep the crab" {
  (button, sea) = each(("Try this sea again", 1), ("On to sea 2", 2))
  tab = open_crab_game(scripts.settled_in_year_2)
  tab.click("Skip to the end")
  expect text_of(tab, "hgroup p") == "Sea 1 with the crab"
  expect text_of(tab, ".plugs") == "The crab plugged the Pinhole and the Keyhole."
  expect text_of(tab, ".chronicle li b") == "11 | 0 | 0 | 0 | 0 | 0 | 0 | 0 | 0 | 0"
  expect text_of(tab, ".chronicle footer > *")
    == "Try this sea again | On to sea 2 | Your best in sea 1 with the crab is 11."
  expect tab.stored(:local, "best") is none
  tab.click(button)
  expect text_of(tab, "hgroup p") == "Sea {sea} with the crab"
}

test "a pair that only rests has all four of the crab's doors plugged" {
  tab = open_crab_game(scripts.rests(11 * 24))
  expect text_of(tab, ".plugs")
    == "The crab plugged the Pinhole, the Keyhole, the Porthole and the Front Door."
}
