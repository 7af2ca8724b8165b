// What's in view in a dialog that's too tall for its window.
import json
import test_tabs { BrowserTab, css }
import ./helpers { load, open_phone, text_of }
import ./rules/cases
import ./rules/diary { Diary, record_in_sea_1 }

with test_tabs

// Whether the whole of this part of the open dialog is in view.
fn shows(tab: BrowserTab, part: Str) -> Bool {
  (frame, box) = (tab.bounding_box(css("dialog")), tab.bounding_box(css("dialog {part}")))
  frame.y <= box.y and box.y + box.height <= frame.y + frame.height
}

fn shows_yes_at_all(tab: BrowserTab) -> Bool {
  tab.bounding_box(css("dialog .primary")).overlaps(tab.bounding_box(css("dialog")))
}

test "on a phone held sideways, a molt opens at its question, and scrolls past both exits to its yes" {
  set_time_limit(2m)
  (width, height, has_crab) = each((800, 280, true), (568, 260, false))
  tab = open_phone(width, height, cases.two_hauls, has_crab: has_crab)
  tab.tap("Molt")
  expect text_of(tab, "dialog h2") == "Let Pip molt?" and shows(tab, "h2")

  var seen = Set<Text>()
  for _ in 0..12 {
    for exit in ["li:first-child", "li:last-child"] {
      if shows(tab, exit) { seen.add(text_of(tab, "dialog {exit} b")) }
    }

    if shows_yes_at_all(tab) { expect seen == Set.of(["Pinhole, 5 mm", "Buttonhole, 6 mm"]) }
    tab.scroll_by(css("dialog"), 0.0, 30.0)
  }

  expect shows(tab, ".primary")
  tab.tap("Eat 3 food and molt")
  expect text_of(tab, ".larder dd") == "3 food"
}

test "on a phone held sideways, the last molt opens by saying that it's the last" {
  tab = open_phone(844, 390, "")
  var diary = json.decode<Diary>(record_in_sea_1)
  diary.entries.truncate(diary.entries.size - 2)
  load(tab, diary)
  tab.tap("Molt")
  expect text_of(tab, "dialog h2") == "Juno's last molt" and shows(tab, "h2")
  expect text_of(tab, "dialog h2 + p").ends_with("never leave the sponge again.")
  expect shows(tab, "h2 + p")
}
