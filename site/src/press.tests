import test_tabs { BrowserTab, TestColor, css, wait }
import ./cast { film, grown_to, is_inside, posed }
import ./helpers { click_at, figures, open_game, open_phone, open_save, pixel_of, tap_at, text_of }
import ./rules/crab { Crab }
import ./rules/doors { Door, Stage }
import ./rules/game { Who }
import ./rules/playing { all_sites }
import ./rules/point { Point, point }
import ./rules/scripts
import ./rules/seafloor { Patch }

with test_tabs

const junos_back = point(540.0, 437.0)
const pips_tail = point(461.0, 490.0)

test "on a phone, a tap on a shrimp chooses it, and a tap on the door beside it clears that" {
  tab = open_phone(390, 844, scripts.two_hauls)
  tap_at(tab, junos_back)
  expect figures(tab).contains("| Juno | 6 food | 2 |")
  tap_at(tab, pips_tail)
  expect figures(tab).contains("| Pip | 6 food | 2 |")
  tap_at(tab, Door.mousehole.at)
  expect figures(tab).contains("| Juno | 4 food | 4 |")
  expect text_of(tab, ".shrimp > span") == "Pip Clearing the Mousehole | Juno Ready"
}

test "in a wide window, a click on a shrimp chooses it" {
  tab = open_save(scripts.two_hauls)
  tab.resize(1366, 768)
  click_at(tab, junos_back)
  expect figures(tab).contains("| Juno | 6 food | 2 |")
  click_at(tab, pips_tail)
  expect figures(tab).contains("| Pip | 6 food | 2 |")
}

// Who's painted here, going by color alone. It looks at two pixels, so as to pass over a feeler.
fn painted_at(tab: BrowserTab, pixel: Point) -> Who? {
  who = try owner_of(tab.color_at(css("canvas"), pixel.x, pixel.y))
  if owner_of(tab.color_at(css("canvas"), pixel.x + 2.0, pixel.y + 2.0)) == who {
    who
  } else {
    none
  }
}

fn owner_of(seen: TestColor) -> Who? {
  if seen.r < 230 or seen.g > 210 { return none }
  if seen.b >= seen.g - 10 { :pip } else { :juno }
}

// Pip's claw and tail reach the doors beside it.
const adult_pip = "P Snow drift, J Rest, P Molt, P Whale bone, J Rest, P Molt, P Whale bone, J Rest, P Molt, P Whale bone, J Rest, P Whale bone, J Rest, P Molt, P Rest, J Rest"

// Each has the box in the scene to search, and how far apart to look.
const sittings: List<(Text, Point, Point, F64)> = [
  (scripts.two_hauls, point(450.0, 424.0), point(554.0, 508.0), 6.0),
  (adult_pip, point(426.0, 366.0), point(600.0, 470.0), 10.0),
  ("{scripts.two_hauls}, P Molt, P Rest, J Tend", point(450.0, 376.0), point(580.0, 490.0), 8.0),
]

test "a press wherever a shrimp is painted gives no order, and chooses it just if it's free" {
  set_time_limit(5m)
  (script, from, to, gap) = each(sittings)
  is_wide = each(false, true)
  tab = open_phone(if is_wide { 1366 } else { 600 }, 900, script)
  wait(5s)
  saved = tab.stored(:local, "diary")
  (corner, step) =
    (pixel_of(tab, from), pixel_of(tab, from + point(gap, 0.0)).x - pixel_of(tab, from).x)
  var pressed = Set<Who>()
  for row in 0..((to.y - from.y) / gap).to_int_clamped(0, 99) {
    for column in 0..((to.x - from.x) / gap).to_int_clamped(0, 99) {
      offset = point(F64(column), F64(row))
      who = painted_at(tab, corner + offset * step) else continue
      if text_of(tab, ".prompt em") == who.label { tab.press("s") }
      if is_wide { click_at(tab, from + offset * gap) } else { tap_at(tab, from + offset * gap) }
      expect tab.stored(:local, "diary") == saved
      expect (text_of(tab, ".prompt em") == who.label) == tab.is_enabled(css(".shrimp.{who.name}"))
      pressed.add(who)
    }
  }

  expect pressed.size == 2
}

test "every door, patch and find can be pressed in the picture, even beside an adult" {
  set_time_limit(3m)
  is_wide = each(false, true)
  tab = open_phone(if is_wide { 1366 } else { 390 }, 844, adult_pip)
  wait(2s)
  places = Door.all.map(door => (door.at, "At 12 mm, Pip no longer fits the {door.label}."))
    + all_sites.map(site => (site.at(), Text("Pip is too big for every door.")))

  for (at, words) in places {
    tab.press("m")
    if is_wide { click_at(tab, at) } else { tap_at(tab, at) }
    expect text_of(tab, ".prompt p") == words and text_of(tab, ".prompt em") == "Pip"
  }
}

test "a door can be tapped through the advice that lies over it" {
  tab = open_phone(800, 280, "{scripts.two_hauls}, {scripts.rests(4 * 24)}, P Molt")
  words = tab.bounding_box(css(".prompt p"))
  expect pixel_of(tab, Door.front_door.at).y < words.y + words.height
  tap_at(tab, Door.front_door.at)
  expect text_of(tab, ".shrimp.pip > span") == "Pip Clearing the Front Door"
}

test "on a phone, a tap on a thing in the scene is an order, and one on open water isn't" {
  tab = open_game()
  tab.resize(400, 800)
  for at in [point(260.0, 330.0), point(880.0, 425.0)] {
    tap_at(tab, at)
    wait(1s)
  }

  expect text_of(tab, ".shrimp > span") == "Pip Off to the sunken log | Juno Ready"
}

fn above_log(units: F64) -> Point { Patch.sunken_log.at - point(0.0, units) }

test "on a phone, a tap counts 48 units from a place, but not 65" {
  tab = open_phone(390, 844, "")
  before = tab.screen()
  tap_at(tab, above_log(65.0))
  expect tab.screen() == before
  tap_at(tab, above_log(48.0))
  expect text_of(tab, ".shrimp > span") == "Pip Off to the sunken log | Juno Ready"
}

test "in a wide window, a click has to be on a place's button" {
  tab = open_game()
  tab.resize(1366, 768)
  for units in [65.0, 48.0] {
    click_at(tab, above_log(units))
    expect text_of(tab, ".shrimp > span") == "Pip Ready | Juno Ready"
  }

  click_at(tab, above_log(0.0))
  expect text_of(tab, ".shrimp > span") == "Pip Off to the sunken log | Juno Ready"
}

test "a shrimp at home can be pressed, and leaves the middle of every door to be pressed" {
  (pip, juno) = (each(Stage.all), each(Stage.all))
  (facing, tilt) = (each(1.0, -1.0), each(-0.06, 0.06))
  actors = [posed(:pip, pip, facing, tilt), posed(:juno, juno, facing, tilt)]
  expect shrimp_at(actors, actors[1].pose.at) == :juno

  // Juno may be painted over Pip's middle or its tail, but not both.
  middle = actors[0].pose.at
  tail = middle + point(-4.4 * facing, 2.2) * F64(pip.width)
  expect [middle, tail].any(at => shrimp_at(actors, at) == :pip)
  for door in Door.all { expect shrimp_at(actors, door.at) is none }
}

test "a shrimp on a trip takes a press while it's inside, and not while it's over its site" {
  (stage, patch) = (each(Stage.all[..4]), each(Patch.all))
  var shrimp = grown_to(stage, false)
  shrimp.set_out(shrimp.trip_to(:patch(patch), Crab.absent(), 0) else panic("it fits a door"), 0)
  for pose in film(:pip, shrimp) {
    swimmer = Actor { pose, shell_width: stage.width }
    if is_inside(pose.at) {
      for at in [pose.at, pose.grip().toward(pose.at, 0.2)] {
        expect shrimp_at([swimmer, swimmer], at) is not none
      }
    }

    expect shrimp_at([swimmer, swimmer], patch.at) is none
  }
}
