// Taps and clicks on the picture.
import test_tabs { BrowserTab, css, wait }
import ./helpers { open_phone, open_save, text_of }
import ./rules/cases
import ./rules/doors { Door }
import ./rules/point { Point, point }

with test_tabs

// Where a point of the scene is on the canvas.
fn pixel_of(tab: BrowserTab, at: Point) -> Point {
  box = tab.bounding_box(css("canvas"))
  scale = min(box.width / 1000.0, box.height / 720.0)
  point(box.width / 2.0 + (at.x - 500.0) * scale, box.height - (720.0 - at.y) * scale)
}

fn tap_at(tab: BrowserTab, at: Point) {
  pixel = pixel_of(tab, at)
  tab.finger_down(css("canvas"), pixel.x, pixel.y)
  tab.finger_up()
  wait(1s)
}

// In a wide window, the buttons lie over the canvas.
fn click_at(tab: BrowserTab, at: Point) {
  pixel = pixel_of(tab, at)
  tab.point_at(css("main"), pixel.x, pixel.y)
  tab.pointer_down()
  tab.pointer_up()
}

// Who's asked, the larder and the current.
fn figures(tab: BrowserTab) -> Text { text_of(tab, ".prompt em, .stores div:nth-child(-n+2) dd") }

const junos_back = point(540.0, 437.0)
const pips_tail = point(461.0, 490.0)

test "on a phone, a tap on a shrimp chooses it, and a tap on the door beside it clears that" {
  tab = open_phone(390, 844, cases.two_hauls)
  tap_at(tab, junos_back)
  expect figures(tab) == "Juno | 6 food | 2"
  tap_at(tab, pips_tail)
  expect figures(tab) == "Pip | 6 food | 2"
  tap_at(tab, Door.mousehole.at)
  expect figures(tab) == "Juno | 4 food | 4"
  expect text_of(tab, ".shrimp > span") == "Pip Clearing the Mousehole | Juno Ready"
}

test "in a wide window, a click on a shrimp chooses it" {
  tab = open_save(cases.two_hauls)
  tab.resize(1366, 768)
  click_at(tab, junos_back)
  expect figures(tab) == "Juno | 6 food | 2"
  click_at(tab, pips_tail)
  expect figures(tab) == "Pip | 6 food | 2"
}
