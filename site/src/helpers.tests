import json
import test_tabs { BrowserTab, becomes_true, css, open_blank_tab }
import ./rules/diary { Diary }
import ./rules/playing { entries_in }
import ./rules/point { Point, point }

// Frames are slow to paint without a GPU, so tests ask for few of them.
pub fn open_game(has_touch: Bool = false) -> BrowserTab {
  tab = open_blank_tab()
  if has_touch { tab.add_touch_screen() }
  tab.set_frame_rate(2)
  tab.visit("/")
  tab
}

pub fn text_of(tab: BrowserTab, selector: Str) -> Text { tab.texts(css(selector)).join(" | ") }

// The year and the tide, who's asked, the larder, current, health and furnishings, and the
// forecast.
pub fn figures(tab: BrowserTab) -> Text {
  text_of(tab, ".timeline p, .prompt em, .stores dd, .forecast strong")
}

pub fn words_for(tab: BrowserTab, button: Str) -> Text {
  tab.hover(button)
  text_of(tab, ".prompt p")
}

pub fn tag_of(tab: BrowserTab, button: Str) -> Text {
  text_of(tab, "[aria-label='{button}'] small")
}

// What the prompt says with the mouse off the buttons.
pub fn words_at_rest(tab: BrowserTab) -> Text {
  tab.hover(css("h1"))
  text_of(tab, ".prompt p")
}

// Presses each button in turn, and lets the tides run until someone needs an order again.
pub fn order(tab: BrowserTab, buttons: [Str]) {
  for button in buttons {
    tab.click(button)
    if button == "Molt" { tab.click(css("dialog .primary")) }
    wait_for_tides(tab)
  }
}

// Gives each order of a script to the shrimp that it's for.
pub fn play_through(tab: BrowserTab, script: Str) {
  for step in script.split_text(", ") {
    tab.click(css(if step[0] == 'P' { ".shrimp.pip" } else { ".shrimp.juno" }))
    order(tab, [step[2..]])
  }
}

pub fn open_crab_game(script: Str = "") -> BrowserTab { open_save(script, has_crab: true) }

// Opens a save of sea 1, made of these orders, and waits for the tides to stop.
pub fn open_save(script: Str, has_crab: Bool = false) -> BrowserTab {
  tab = open_game()
  load(tab, Diary { has_crab, entries: entries_in(script) })
  tab
}

pub fn open_phone(width: Int, height: Int, script: Str, has_crab: Bool = false) -> BrowserTab {
  tab = open_game(has_touch: true)
  tab.resize(width, height)
  load(tab, Diary { has_crab, entries: entries_in(script) })
  tab
}

// Opens a save whose last order shuts the pair in, and waits for their years to begin.
pub fn open_finished(save: Str) -> BrowserTab {
  tab = open_game()
  tab.store(:local, "diary", save)
  tab.reload()
  expect becomes_true(10s, () => tab.is_visible("Skip to the end"))
  tab
}

pub fn load(tab: BrowserTab, diary: Diary) {
  tab.store(:local, "diary", json.encode(diary))
  tab.reload()
  wait_for_tides(tab)
}

pub fn wait_for_tides(tab: BrowserTab) {
  expect becomes_true(30s, () => tab.count(css(".prompt h2")) == 1)
}

// A whole youth in sea 1, of 47 tides. They gather 82 food, and spend 56 on molts and 4 on doors.
pub fn raise_both(tab: BrowserTab) {
  order(tab, ["Worm bed", "Worm bed", "Pinhole", "Keyhole", "Snow drift", "Snow drift"])
  order(tab, ["Molt", "Sea lantern", "Molt", "Kelp fall"])
  order(tab, ["Kelp fall", "Kelp fall"])
  for _ in 0..2 { order(tab, ["Molt", "Whale bone", "Molt", "Whale bone"]) }
  order(tab, ["Molt", "Rest", "Molt", "Rest"])
}

// Where a point of the scene is on the canvas. It's worked out apart from art/easel.stet, so that
// the tests check that too.
pub fn pixel_of(tab: BrowserTab, at: Point) -> Point {
  box = tab.bounding_box(css("canvas"))
  scale = min(box.width / 1000.0, box.height / 720.0)
  point(box.width / 2.0 + (at.x - 500.0) * scale, box.height - (720.0 - at.y) * scale)
}

pub fn tap_at(tab: BrowserTab, at: Point) {
  pixel = pixel_of(tab, at)
  tab.finger_down(css("canvas"), pixel.x, pixel.y)
  tab.finger_up()
}

// In a wide window, the buttons lie over the canvas.
pub fn click_at(tab: BrowserTab, at: Point) {
  pixel = pixel_of(tab, at)
  tab.point_at(css("main"), pixel.x, pixel.y)
  tab.pointer_down()
  tab.pointer_up()
}
