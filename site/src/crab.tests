// The crab on the page. rules/crab.tests has its rules.
import test_tabs { BrowserTab, css }
import ./helpers {
  figures, open_crab_game, open_finished, open_game, order, play_through, tag_of, text_of,
  wait_for_tides, words_for,
}
import ./rules/old_saves { record_in_sea_1 }
import ./rules/scripts

with test_tabs

fn molt_list(tab: BrowserTab) -> List<Text> {
  tab.click("Molt")
  listed = tab.texts(css(".losses li"))
  expect tab.count(css("dialog .closing")) == listed.size
  tab.click("Not yet")
  listed
}

test "a game without the crab has no Shoo, by button or by key" {
  tab = open_game()
  before = tab.screen()
  tab.press("c")
  expect tab.screen() == before and not before.contains("crab")
  expect text_of(tab, ".chores b") == "Molt | Tend | Rest | Take back"
}

test "the first screen says where the crab is, and what it takes to shoo it" {
  tab = open_crab_game()
  expect text_of(tab, ".crab-notice")
    == "The crab is in the 5 mm Pinhole. Shooing it needs a shrimp 6 mm wide by tide 22."
  expect tab.texts(css(".doors small"))[..3]
    == ["5 mm · crab", "6 mm · +2 current", "7 mm · +3 current"]
  expect words_for(tab, "Snow drift")
    == "Bring home 3 of the 9 food here. It takes 5 tides, by the Keyhole."
  tab.press("c")
  expect text_of(tab, ".prompt p")
    == "At 4 mm, Pip still fits the Pinhole. Only a shrimp that's too big for it can shoo the crab."
}

test "one shrimp grows and shoos, and then the other can clear the door" {
  set_time_limit(2m)
  tab = open_crab_game(scripts.two_hauls)
  expect words_for(tab, "Pinhole") == "The crab is in the Pinhole. That door can't be cleared."
  expect molt_list(tab) == [
    "Pinhole, 5 mm The crab is in it. Still silted, and can't be cleared while the crab is there.",
    "Buttonhole, 6 mm Still silted, but Juno can clear it.",
  ]

  order(tab, ["Molt", "Rest", "Rest"])
  tab.key_down("c")
  after = tab.screen()
  tab.key_repeat("c")
  tab.key_up("c")
  expect tab.screen() == after
  expect text_of(tab, ".shrimp > span") == "Pip Shooing the crab | Juno Ready"
  expect text_of(tab, ".shrimp.juno small") == "4 mm · carries 3 · 8 exits"
  expect text_of(tab, ".crab-notice") == "The crab is in the Pinhole until the shoo ends."
  expect words_for(tab, "Shoo") == "The crab is already being shooed."
  expect words_for(tab, "Pinhole")
    == "The crab is in the Pinhole until the shoo ends. That door can't be cleared."

  order(tab, ["Rest"])
  expect text_of(tab, ".crab-notice") == "The crab takes the Keyhole as year 2 begins."
  expect words_for(tab, "Shoo") == "The crab isn't in any door now."
  tab.click(css(".shrimp.juno"))
  order(tab, ["Pinhole"])
  expect figures(tab)
    == "Year 1 of 12 tide 10 of 24 | Pip | 1 food | 6 | 3 of 10 | 0 of 3 | 33 young"
}

test "a crab that isn't shooed plugs its door, and takes the next" {
  set_time_limit(2m)
  tab = open_crab_game(scripts.tide_20)
  expect figures(tab)
    == "Year 1 of 12 tide 20 of 24 | Pip | 10 food | 5 | 3 of 10 | 0 of 3 | 22 young"
  expect words_for(tab, "Snow drift").ends_with("It takes 5 tides, by the Keyhole.")

  order(tab, ["Snow drift", "Rest"])
  expect figures(tab)
    == "Year 2 of 12 tide 1 of 24 | Pip | 13 food | 2 | 3 of 10 | 0 of 3 | 0 young"
  expect text_of(tab, ".forecast small:last-child").starts_with("Current × health brings 6 food")
  expect tab.texts(css(".doors small"))[..3]
    == ["5 mm · plugged", "6 mm · +2 current", "7 mm · crab"]
  expect text_of(tab, ".shrimp small") == "4 mm · carries 3 · 7 exits | 4 mm · carries 3 · 7 exits"
  expect tab.count(css(".pip .lost")) == 1
  expect molt_list(tab) == ["Buttonhole, 6 mm Still silted, but Juno can clear it."]
  expect words_for(tab, "Snow drift").ends_with("It takes 9 tides, by the Cat Flap.")
  expect words_for(tab, "Pinhole")
    == "The crab's shell has plugged the Pinhole for good. That door can't be cleared."
}

test "a trip that comes back by another door doesn't speak of a molt" {
  tab = open_crab_game("{scripts.tide_20}, P Rest, J Rest")
  expect words_for(tab, "Snow drift")
    .ends_with("It takes 7 tides: out by the Keyhole and back by the Cat Flap.")
}

test "a shoo on tide 22 is in time" {
  tab = open_crab_game(scripts.tide_22)
  expect molt_list(tab)[0]
    == "Keyhole, 7 mm The crab takes it in year 2. Cleared, but no current flows while the crab is there."
  order(tab, ["Shoo", "Rest"])
  tab.click(css(".shrimp.juno"))
  expect text_of(tab, ".timeline p") == "Year 2 of 12 tide 1 of 24"
  expect words_for(tab, "Pinhole")
    == "Spend 2 food and 4 tides to clear the Pinhole, for 4 more current."
}

test "the page says when it's too late to shoo, or to clear the crab's next door" {
  tab = open_crab_game("{scripts.tide_22}, P Rest, J Rest")
  expect text_of(tab, ".chores small") == "5 food | 4 food | free | too late"
  expect words_for(tab, "Shoo")
    == "It's too late. Shooing takes 3 tides, so it has to be ordered by tide 22."
  expect text_of(tab, ".crab-notice")
    == "The crab will plug the Pinhole. Shooing it needed a shrimp 6 mm wide by tide 22."

  tab.close()
  late = open_crab_game("{scripts.two_hauls}, {scripts.rests(16)}")
  expect tag_of(late, "Keyhole") == "7 mm · silted"
  expect words_for(late, "Keyhole")
    == "The crab takes the Keyhole as year 2 begins. There's no time to clear it first."
}

test "the help explains the crab, and lists its key only where it works" {
  has_crab = each(false, true)
  tab = if has_crab { open_crab_game() } else { open_game() }
  tab.press("?")
  expect tab.has_text(css("dialog"), "Shoo the crab by tide 22")
  expect tab.has_text(css("dialog dl"), "Shoo the crab") == has_crab
}

test "at 1366 by 620, the forecast's figure and the shortfall are in view" {
  set_time_limit(3m)

  // The notice has two forms, and a card's line is longer while a molt is due.
  tab = open_crab_game(
    each("", "{scripts.tide_22}, P Rest, J Rest", "{scripts.two_hauls}, P Molt, J Molt")
  )

  tab.resize(1366, 620)
  for part in [".crab-notice", ".forecast strong", ".shortfall"] {
    box = tab.bounding_box(css(part))
    expect box.y > 0.0 and box.y + box.height < 620.0
  }
}

test "with the crab, no button covers another and each door's name fits its year, on any screen" {
  set_time_limit(3m)
  tab = open_crab_game()
  for (width, height) in [(1920, 1080), (1366, 620), (1000, 740), (844, 390), (360, 740)] {
    tab.resize(width, height)
    expect not tab.overflows_horizontally(css("html"))
    boxes = tab.bounding_boxes(css(".order, header button, hgroup"))
    expect boxes.size == 23 + 15 + 1
    for i, box in boxes { expect not boxes[..i].any(other => other.overlaps(box)) }

    years = tab.bounding_boxes(css(".crab-year"))
    for i, name in tab.bounding_boxes(css(".crab-year small")) {
      expect years[i].x <= name.x and name.x + name.width <= years[i].x + years[i].width
    }
  }
}

test "the record's save ends as before, and a game with the crab then has a best of its own" {
  set_time_limit(10m)
  tab = open_finished(record_in_sea_1)
  tab.click("Skip to the end")
  expect text_of(tab, "hgroup p, .forecast strong, .plugs") == "Sea 1 | 1,809"

  tab.click("Try this sea with the crab")
  play_through(tab, scripts.year_4)
  for _ in 0..2 {
    expect figures(tab)
      == "Year 4 of 12 tide 8 of 24 | Pip | 29 food | 18 | 5 of 10 | 3 of 3 | 710 young"
    tab.reload()
    wait_for_tides(tab)
  }

  expect words_for(tab, "Shoo").starts_with("At 10 mm, Pip still fits the Front Door.")
  expect words_for(tab, "Sunken log")
    .ends_with("It takes 15 tides, round the outside by the Back Door.")

  play_through(tab, scripts.from_year_4)
  tab.click("Skip to the end")
  expect text_of(tab, ".plugs") == "The crab plugged the Front Door."
  expect text_of(tab, ".chronicle li b") == "255 | 231 | 231 | 343 | 231 | 186 | 141"
  expect tab.is_visible("Your best in sea 1 with the crab is 1,618.")
  expect tab.stored(:local, "best") == `{"by_sea":[[1,1809]]}`
  tab.click("On to sea 2")
  expect text_of(tab, "hgroup p") == "Sea 2 with the crab"
}

test "random presses break nothing in a game with the crab" {
  set_time_limit(3m)
  open_crab_game(scripts.tide_22).run_random_steps(60)
}

test "a save that ended without asking a resting adult reopens at the question, and keeps its best" {
  set_time_limit(3m)
  (answer, young, plugs) =
    each(("Shoo", 43, "the Pinhole"), ("Rest", 30, "the Pinhole and the Porthole"))

  tab = open_crab_game(scripts.on_last_errand)
  tab.store(:local, "best_with_crab", `{"by_sea":[[1,30]]}`)
  order(tab, ["Rest"])
  for _ in 0..2 {
    expect text_of(tab, ".timeline p, .prompt h2, .larder dd")
      == "Year 3 of 12 tide 1 of 24 | What should Juno do? | 15 food"
    expect tag_of(tab, "Porthole") == "10 mm · crab"
    tab.reload()
    wait_for_tides(tab)
  }

  expect tab.stored(:local, "best_with_crab") == `{"by_sea":[[1,30]]}`
  order(tab, [answer])
  tab.click("Skip to the end")
  expect text_of(tab, ".forecast strong, .plugs") == "{young} | The crab plugged {plugs}."
  expect tab.is_visible("Your best in sea 1 with the crab is {young}.")
}
