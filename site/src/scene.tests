import test_tabs { BrowserTab, TestColor, css, wait }
import ./art/seasons
import ./helpers { open_crab_game, open_game, open_save, order, pixel_of, raise_both, text_of }
import ./rules/doors { Door }
import ./rules/point { Point, point }
import ./rules/scripts
import ./rules/seafloor { Furnishing, Patch }

with test_tabs

fn color(tab: BrowserTab, at: Point) -> TestColor {
  wait(1s)
  color_now(tab, at)
}

fn color_now(tab: BrowserTab, at: Point) -> TestColor {
  pixel = pixel_of(tab, at)
  tab.color_at(css("canvas"), pixel.x, pixel.y)
}

fn is_silted(tab: BrowserTab, door: Door) -> Bool {
  sill = color(tab, door.at + point(0.0, F64(door.width) * 1.3))
  sill.r > sill.b
}

fn has_red_rim(tab: BrowserTab, door: Door) -> Bool {
  rim = color(tab, door.at - point(0.0, F64(door.width) * 1.8 + 1.5))
  rim.r > rim.g + 50
}

fn is_green(seen: TestColor) -> Bool { seen.g > seen.b and seen.g > seen.r }

test "the page opens on the deep sea" {
  tab = open_game()
  wait(1s)
  water = tab.color_at(css("canvas"), 300.0, 20.0)
  expect water.a == 255 and water.b > water.r
}

test "silt goes from the door that's cleared, and from no other" {
  tab = open_game()
  order(tab, ["Snow drift", "Rest", "Porthole", "Rest"])
  expect Door.all.filter(door => not is_silted(tab, door)) == [:porthole]
}

test "the doors that the chosen shrimp has outgrown are ringed in red" {
  tab = open_game()
  order(tab, ["Snow drift", "Rest", "Molt", "Rest", "Rest"])
  expect Door.all.filter(door => has_red_rim(tab, door)) == [:pinhole, :buttonhole]
  tab.press("s")
  expect not has_red_rim(tab, :pinhole)
}

test "a furnishing moves from the seafloor into the sponge" {
  tab = open_game()
  (outside, inside) = (Furnishing.garden.at + point(0.0, 6.0), point(506.0, 542.0))
  expect is_green(color(tab, outside)) and not is_green(color(tab, inside))
  order(tab, ["Moss garden", "Rest"])
  expect is_green(color(tab, inside)) and not is_green(color(tab, outside))
}

fn is_pink(seen: TestColor) -> Bool { seen.r > 200 and seen.g < 190 and seen.b >= seen.g }

// A shrimp's head may be on either side of the point where it is.
fn is_pink_near(tab: BrowserTab, at: Point) -> Bool {
  is_pink(color(tab, at - point(7.0, 0.0))) or is_pink(color(tab, at + point(7.0, 0.0)))
}

test "the shrimp that was sent out is drawn at its patch, and then at home again" {
  tab = open_game()
  (patch, perch) = (Patch.whale_bone.at + point(0.0, -34.0), point(480.0, 480.0))

  // Time waits for Juno just as Pip, who is the pink one, gets to the patch.
  order(tab, ["Snow drift", "Snow drift", "Whale bone", "Tend"])
  expect is_pink_near(tab, patch) and not is_pink_near(tab, perch)
  order(tab, ["Rest"])
  expect is_pink_near(tab, perch) and not is_pink_near(tab, patch)
}

test "the young are drawn where they've drifted, and the next pair's years start from none" {
  set_time_limit(3m)
  tab = open_game()
  tab.set_reduced_motion(true)
  havens = [0, 1, 1002].map(id => seasons.place_of_young(id, 99.0, 0.0))
  raise_both(tab)
  tab.click("Skip to the end")
  for haven in havens { expect color(tab, haven).r > 120 }

  tab.click("Try this sea again")
  for haven in havens { expect color(tab, haven).r < 120 }
  raise_both(tab)
  expect text_of(tab, ".forecast strong") == "0"
}

// That's the size of a canvas that has never been given one.
test "the sea is painted on a canvas that opens at 300 by 150" {
  tab = open_game()
  tab.resize(300, 300)
  tab.reload()
  wait(1s)
  box = tab.bounding_box(css("canvas"))
  expect (box.width, box.height) == (300.0, 150.0)
  water = tab.color_at(css("canvas"), 20.0, 10.0)
  expect water.a == 255 and water.b > water.r
}

// A row of colors across the sand and the sponge's foot.
fn strip(tab: BrowserTab) -> List<TestColor> {
  wait(1s)
  box = tab.bounding_box(css("canvas"))
  List.filled_by(
    9,
    i => tab.color_at(css("canvas"), box.width * F64(i + 1) / 10.0, box.height * 0.9),
  )
}

test "the picture is the same however the canvas came by its size" {
  set_time_limit(2m)
  (width, height, pixel_ratio) = each((1000, 740, 1.0), (360, 740, 3.0), (300, 300, 1.0))
  tab = open_game()
  tab.set_reduced_motion(true)
  wait(1s)
  tab.resize(width, height, pixel_ratio: pixel_ratio)
  resized = strip(tab)
  expect resized.all(seen => seen.a == 255)
  tab.reload()
  expect strip(tab) == resized
}

fn is_crab(seen: TestColor) -> Bool { seen.r > 190 and seen.g < 110 and seen.b < 90 }

// The middle of the crab's body, which is a little below where it is.
fn is_crab_at(tab: BrowserTab, at: Point) -> Bool { is_crab(color(tab, at + point(6.0, 6.0))) }

fn doors_with_crab(tab: BrowserTab) -> List<Door> {
  Door.all.filter(door => is_crab_at(tab, door.at))
}

// A shell is pale, with a mauve spiral, and covers the top of the door.
fn doors_with_shell(tab: BrowserTab) -> List<Door> {
  Door.all.filter(door => {
    seen = color(tab, door.at - point(0.0, F64(door.width) * 1.4))
    seen.r > 140 and seen.b > 125 and seen.r > seen.b
  })
}

test "the crab is drawn in its door, and leaves its shell there as it moves on" {
  set_time_limit(3m)
  tab = open_crab_game(scripts.tide_20)
  expect doors_with_crab(tab) == [:pinhole]
  order(tab, ["Snow drift", "Rest"])
  wait(2s)
  expect doors_with_crab(tab) == [:keyhole]
  expect doors_with_shell(tab).has(:pinhole) and not doors_with_shell(tab).has(:buttonhole)
}

test "a crab that's shooed takes its shell, and leaves the door as it was" {
  set_time_limit(3m)
  tab = open_crab_game(scripts.shoo_ordered)
  expect doors_with_crab(tab) == [:pinhole]
  order(tab, ["Rest"])
  wait(2s)
  expect doors_with_crab(tab).is_empty() and doors_with_shell(tab).is_empty()
  expect is_silted(tab, :pinhole)
}

test "a furnishing that's taken back is on the seafloor again at once" {
  tab = open_save("P Rest, J Moss garden")
  (outside, inside) = (Furnishing.garden.at + point(0.0, 6.0), point(506.0, 542.0))
  expect is_green(color(tab, inside))
  tab.click("Take back")
  expect is_green(color_now(tab, outside)) and not is_green(color_now(tab, inside))
}

test "after a take-back, a shrimp that was out is drawn there at once" {
  tab = open_save("P Snow drift, J Snow drift, P Whale bone, J Tend, J Rest")
  (patch, perch) = (Patch.whale_bone.at + point(0.0, -34.0), point(480.0, 480.0))
  expect is_pink_near(tab, perch)
  tab.click("Take back")
  expect is_pink(color_now(tab, patch - point(7.0, 0.0)))
    or is_pink(color_now(tab, patch + point(7.0, 0.0)))
}

test "a crab whose shoo is taken back is in its door at once" {
  tab = open_crab_game("{scripts.shoo_ordered}, J Rest")
  wait(2s)
  expect not is_crab_at(tab, Door.pinhole.at)
  tab.click("Take back")
  expect is_crab(color_now(tab, Door.pinhole.at + point(6.0, 6.0)))
}
