// What's in view in a dialog that's too tall for its window.
import json
import test_tabs { BrowserTab, css }
import ./helpers { load, open_phone, open_save, text_of }
import ./rules/diary { Diary }
import ./rules/old_saves { record_in_sea_1 }
import ./rules/scripts

with test_tabs

// Whether the whole of this part of the open dialog is in view.
fn shows(tab: BrowserTab, part: Str) -> Bool {
  (frame, box) = (tab.bounding_box(css("dialog")), tab.bounding_box(css("dialog {part}")))
  frame.y <= box.y and box.y + box.height <= frame.y + frame.height
}

fn shows_yes_at_all(tab: BrowserTab) -> Bool {
  tab.bounding_box(css("dialog .primary")).overlaps(tab.bounding_box(css("dialog")))
}

test "on a phone held sideways, a molt opens at its question, and scrolls past both exits to its yes" {
  set_time_limit(2m)
  (width, height, has_crab) = each((800, 280, true), (568, 260, false))
  tab = open_phone(width, height, scripts.two_hauls, has_crab: has_crab)
  tab.tap("Molt")
  expect text_of(tab, "dialog h2") == "Let Pip molt?" and shows(tab, "h2")

  var seen = Set<Text>()
  for _ in 0..12 {
    for exit in ["li:first-child", "li:last-child"] {
      if shows(tab, exit) { seen.add(text_of(tab, "dialog {exit} b")) }
    }

    if shows_yes_at_all(tab) { expect seen == Set.of(["Pinhole, 5 mm", "Buttonhole, 6 mm"]) }
    tab.scroll_by(css("dialog"), 0.0, 30.0)
  }

  expect shows(tab, ".primary")
  tab.tap("Eat 3 food and molt")
  expect text_of(tab, ".larder dd") == "3 food"
}

test "on a phone held sideways, the last molt opens by saying that it's the last" {
  tab = open_phone(844, 390, "")
  var diary = json.decode<Diary>(record_in_sea_1)
  diary.entries.truncate(diary.entries.size - 2)
  load(tab, diary)
  tab.tap("Molt")
  expect text_of(tab, "dialog h2") == "Juno's last molt" and shows(tab, "h2")
  expect text_of(tab, "dialog h2 + p").ends_with("never leave the sponge again.")
  expect shows(tab, "h2 + p")
}

const windows: List<(Int, Int)> = [
  (1366, 620), (390, 844), (360, 560), (280, 653), (844, 390), (800, 280), (568, 260), (320, 200),
]

test "every dialog opens at its start, with the focus in sight, in any window" {
  set_time_limit(3m)
  opener = each("Molt", "New game", "How to play")
  tab = open_phone(390, 844, scripts.two_hauls, has_crab: true)
  for (width, height) in windows {
    tab.resize(width, height)
    tab.tap(opener)
    expect shows(tab, "h2") and shows(tab, ":focus")
    tab.press("escape")
  }
}

test "in any window, Tab reaches both of a molt's answers, and shows each exit by the time of its yes" {
  set_time_limit(5m)

  // A first molt, one with a single exit to lose, and a last one.
  tab = open_phone(
    390,
    844,
    each(scripts.two_hauls, scripts.year_2, scripts.one_molt_left.strip_suffix(", P Molt") else ""),
    has_crab: true,
  )

  for (width, height) in windows {
    tab.resize(width, height)
    tab.press("m")
    exits = tab.count(css(".losses li"))
    var seen = Set<Int>(), answers = List<Text>()
    for _ in 0..6 {
      for exit in 1..=exits {
        if shows(tab, "li:nth-child({exit})") { seen.add(exit) }
      }

      if shows_yes_at_all(tab) { expect seen.size == exits }
      expect shows(tab, ":focus")
      answers.append(tab.texts(css("dialog button:focus")))
      if tab.is_focused(css("dialog .primary")) { break }
      tab.press("tab")
    }

    expect answers.size == 2 and answers[0] == "Not yet"
    tab.press("escape")
  }
}

test "where a dialog fits, the keys start at its first answer or its field" {
  tab = open_save(scripts.two_hauls)
  tab.click("New game")
  expect tab.is_focused("Sea number")
  for key in ["escape", "m"] { tab.press(key) }
  expect tab.is_focused("Not yet")
  for key in ["tab", "enter"] { tab.press(key) }
  expect text_of(tab, ".larder dd") == "3 food"
}
