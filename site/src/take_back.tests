// Take back on the page. rules/diary.tests has its rules.
import json
import test_tabs { BrowserTab, becomes_true, css, wait }
import ./helpers {
  figures, open_crab_game, open_finished, open_game, open_save, order, tag_of, text_of,
  wait_for_tides, words_for,
}
import ./rules/diary { Diary }
import ./rules/old_saves { record_in_sea_1 }
import ./rules/playing { entries_in }
import ./rules/scripts

with test_tabs

fn is_dimmed(tab: BrowserTab) -> Bool { tab.count(css(".take-back.refused")) == 1 }

fn errands(tab: BrowserTab) -> Text { text_of(tab, ".shrimp > span") }

test "the first order can be taken back, and nothing before it" {
  tab = open_game()
  start = figures(tab)
  expect is_dimmed(tab)
  tab.click("Take back")
  expect text_of(tab, ".prompt p") == "There's no order to take back."
  expect figures(tab) == start and tab.stored(:local, "diary") is none

  tab.click("Snow drift")
  expect not is_dimmed(tab)
  expect words_for(tab, "Take back") == "Take back Pip's order to forage at the snow drift."
  tab.click("Take back")
  expect errands(tab) == "Pip Ready | Juno Ready" and text_of(tab, ".prompt em") == "Pip"
  expect words_for(tab, "Snow drift").starts_with("Bring home 3 of the 9 food here.")
  expect text_of(tab, ".shortfall") == "They need 56 more food to finish growing."
  expect is_dimmed(tab) and figures(tab) == start
}

test "the tides since an order are taken back with it, even as they run" {
  is_running = each(false, true)
  tab = open_game()
  order(tab, ["Worm bed"])
  if is_running {
    tab.set_frame_rate(6)
    tab.click("Moss garden")
    expect becomes_true(5s, () => text_of(tab, ".timeline small") == "tide 3 of 24")
    expect words_for(tab, "Take back")
      == "The tides pass… | Take back Juno's order to fetch the moss garden."
    tab.press("u")
  } else {
    order(tab, ["Moss garden"])
    expect figures(tab)
      == "Year 1 of 12 tide 6 of 24 | Pip | 3 food | 2 | 3 of 10 | 1 of 3 | 113 young"
    tab.click("Take back")
  }

  wait(1s)
  expect figures(tab)
    == "Year 1 of 12 tide 1 of 24 | Juno | 0 food | 2 | 3 of 10 | 0 of 3 | 0 young"
  expect errands(tab) == "Pip Off to the worm bed | Juno Ready"
  expect tag_of(tab, "Moss garden") == "grows food"
  order(tab, ["Worm bed"])
  expect figures(tab) == "Year 1 of 12 tide 6 of 24 | Pip | 6 food | 2 | 3 of 10 | 0 of 3 | 0 young"
}

test "a refused press isn't an order, and a reload and a second tab agree at once" {
  set_time_limit(3m)
  (second, tab) = (open_game(), open_game())
  order(tab, ["Worm bed", "Worm bed", "Pinhole", "Tend"])
  expect figures(tab)
    == "Year 1 of 12 tide 9 of 24 | Juno | 0 food | 6 | 4 of 10 | 0 of 3 | 56 young"
  tab.click("Molt")
  tab.click("Take back")
  once = "Year 1 of 12 tide 6 of 24 | Juno | 4 food | 6 | 3 of 10 | 0 of 3 | 33 young"
  expect figures(tab) == once
  tab.reload()
  expect figures(tab) == once

  tab.click("Take back")
  for shown in [tab, second] {
    expect figures(shown)
      == "Year 1 of 12 tide 6 of 24 | Pip | 6 food | 2 | 3 of 10 | 0 of 3 | 0 young"
    expect tag_of(shown, "Pinhole") == "5 mm · +4 current"
  }
}

test "a held key takes back one order, and its shrimp is asked again in every tab" {
  set_time_limit(3m)
  key = each("u", "enter")
  (tab, second) = (open_save(scripts.two_hauls), open_game())
  tab.click(css(".shrimp.juno"))
  order(tab, ["Moss garden"])
  expect text_of(tab, ".prompt em") == "Pip"
  tab.focus("Take back")
  expect text_of(tab, ".prompt p") == "Take back Juno's order to fetch the moss garden."
  tab.key_down(key)
  for _ in 0..3 { tab.key_repeat(key) }
  tab.key_up(key)
  expect text_of(tab, ".prompt p") == "Take back Juno's order to forage at the worm bed."

  tab.reload()
  for shown in [tab, second] {
    expect figures(shown)
      == "Year 1 of 12 tide 6 of 24 | Juno | 6 food | 2 | 3 of 10 | 0 of 3 | 0 young"
    expect errands(shown) == "Pip Ready | Juno Ready"
  }
}

test "a molt that's taken back needs a new yes, and U does nothing in a dialog" {
  tab = open_save(scripts.two_hauls)
  order(tab, ["Molt"])
  expect text_of(tab, ".larder dd") == "3 food"
  expect words_for(tab, "Take back") == "Take back Pip's order to molt."
  tab.click("Take back")
  expect text_of(tab, ".shrimp.pip small, .larder dd") == "4 mm · carries 3 · 8 exits | 6 food"

  before = figures(tab)
  for opener in ["Molt", "How to play", "New game"] {
    tab.click(opener)
    tab.press("u")
    expect tab.count(css("dialog")) == 1 and figures(tab) == before
    tab.press("escape")
  }

  // Neither the declined molt nor a switch is an order.
  tab.press("s")
  expect words_for(tab, "Take back") == "Take back Juno's order to forage at the worm bed."
}

test "a new year is taken back with the order that it followed" {
  tab = open_save(
    "{scripts.two_hauls}, P Pinhole, J Keyhole, {scripts.two_hauls}, P Snow drift, J Snow drift, P Kelp fall, J Kelp fall"
  )

  shown = ".timeline p, .larder dd, .forecast strong"
  expect text_of(tab, shown) == "Year 2 of 12 tide 3 of 24 | 20 food | 74 young"
  tab.click("Take back")
  expect text_of(tab, shown) == "Year 1 of 12 tide 20 of 24 | 14 food | 91 young"
  order(tab, ["Tend"])
  expect text_of(tab, shown) == "Year 1 of 12 tide 23 of 24 | 10 food | 146 young"
}

test "a shoo that's taken back leaves the crab in its door" {
  tab = open_crab_game("{scripts.shoo_ordered}, J Rest, J Pinhole")
  expect figures(tab).starts_with("Year 1 of 12 tide 10 of 24 | Pip | 1 food | 6 |")
  for named in [
    "Juno's order to clear the Pinhole",
    "Juno's order to rest",
    "Pip's order to shoo the crab",
  ] {
    expect words_for(tab, "Take back") == "Take back {named}."
    tab.click("Take back")
  }

  expect figures(tab).starts_with("Year 1 of 12 tide 7 of 24 | Pip | 3 food | 2 |")
  expect tag_of(tab, "Pinhole") == "5 mm · crab"
  tab.click("Shoo")
  expect errands(tab) == "Pip Shooing the crab | Juno Ready"
}

test "an ending has no Take back, and the next game's doesn't reach into it" {
  tab = open_finished(record_in_sea_1)
  tab.press("u")
  tab.click("Skip to the end")
  tab.press("u")
  expect text_of(tab, ".forecast strong") == "1,809" and tab.count(css(".take-back")) == 0

  tab.click("Try this sea again")
  expect is_dimmed(tab)
  tab.press("u")
  expect text_of(tab, ".prompt p") == "There's no order to take back."
  expect tab.stored(:local, "best") == `{"by_sea":[[1,1809]]}`
}

test "no shrimp is shrunk and no plug is pulled, and a press says why" {
  (script, why) = each(
    ("{scripts.two_hauls}, P Molt, P Rest, J Rest", "undo Pip's molt"),
    (scripts.year_2, "unplug the Pinhole"),
  )

  tab = open_crab_game(script)
  before = (figures(tab), text_of(tab, ".shrimp"), tab.stored(:local, "diary"))
  expect is_dimmed(tab)
  tab.tap("Take back")
  expect text_of(tab, ".prompt p")
    == "It's too late to take back Juno's order to rest, since that would {why}."
  expect (figures(tab), text_of(tab, ".shrimp"), tab.stored(:local, "diary")) == before
}

test "a tap that takes an order back doesn't go on to offer the one before" {
  tab = open_save(scripts.two_hauls)
  tab.tap("Take back")
  expect errands(tab) == "Pip Off to the worm bed | Juno Ready"
  expect text_of(tab, ".prompt p").starts_with("Ready the sponge")
}

test "the help tells of Take back and its key" {
  tab = open_game()
  tab.press("?")
  expect tab.has_text(css("dialog ul"), "Take back your latest order")
  expect tab.has_text(css("dialog dl"), "Take back the latest order")
}

test "it shares the chores' row, and no chore's words are cut off, on a short screen or a phone" {
  set_time_limit(3m)

  // With the crab, Shoo has its longest tag here.
  has_crab = each(false, true)
  tab = open_save("{scripts.tide_22}, P Rest, J Rest", has_crab: has_crab)
  for (width, height) in [(1366, 620), (390, 844), (320, 640), (844, 390)] {
    tab.resize(width, height)
    expect not tab.overflows_horizontally(css("html, .chores, .chores .order, .chores span"))
    (box, molt) = (tab.bounding_box("Take back"), tab.bounding_box("Molt"))
    expect (box.y, box.height) == (molt.y, molt.height) and box.width >= 48.0
    expect box.y + box.height < F64(height)
  }

  tab.resize(1366, 620)
  shortfall = tab.bounding_box(css(".shortfall"))
  expect shortfall.y + shortfall.height < 620.0
}

// In each of these games, a rest for Juno brings on something that can't be undone.
const points_of_no_return: List<(Text, Text)> = [
  ("{scripts.two_hauls}, P Molt, P Whale bone", "that would undo Pip's molt"),
  ("{scripts.tide_20}, P Snow drift", "that would unplug the Pinhole"),
  ("{scripts.one_molt_left}, P Whale bone", "their youth ends with it"),
]

test "it works until the shell is off, the door is plugged or the pair has settled" {
  set_time_limit(3m)
  tab = open_crab_game(each(points_of_no_return).0)
  before = (figures(tab), errands(tab))
  tab.click("Rest")
  wait(500ms)
  expect text_of(tab, ".prompt") == "The tides pass…" and not is_dimmed(tab)
  tab.press("u")
  expect (figures(tab), errands(tab)) == before
}

test "neither a reload nor a tab that's behind can undo what has happened" {
  set_time_limit(5m)
  (script, why) = each(points_of_no_return)
  (tab, follower) = (open_crab_game(script), open_game())
  follower.hide()
  tab.click("Rest")
  saved = tab.stored(:local, "diary")

  // Only the third tab sees the tides run.
  tab.hide()
  watcher = open_game()
  wait_for_tides(watcher)
  watcher.reload()
  for behind in [tab, follower, watcher] {
    behind.show()
    behind.press("u")
    expect text_of(behind, ".prompt p")
      == "The tides pass… | It's too late to take back Juno's order to rest, since {why}."
    expect is_dimmed(behind) and behind.stored(:local, "diary") == saved
  }
}

test "after a reload, it works as the tides run" {
  tab = open_save("P Worm bed")
  tab.click("Moss garden")
  tab.reload()
  tab.press("u")
  expect errands(tab) == "Pip Off to the worm bed | Juno Ready"
}

test "it's gone once year 12 has begun" {
  tab = open_save(scripts.rests(11 * 24))
  tab.press("u")
  expect text_of(tab, ".prompt h2") == "They left it too late" and tab.count(css(".take-back")) == 0
}

test "two tabs can take back each other's orders, and neither brings one back" {
  set_time_limit(3m)
  (first, second) = (open_save(scripts.two_hauls), open_game())
  wait(2s)
  first.click("Moss garden")
  second.click("Molt")
  first.press("u")
  expect second.count(css("dialog")) == 0
  second.press("u")
  order(first, ["Snow drift"])

  // Nothing is left in the save of the orders that were taken back.
  entries = entries_in("P Worm bed, J Snow drift")
  expect second.stored(:local, "diary") == json.encode(Diary { entries })
}
