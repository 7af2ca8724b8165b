import ./rules/doors { Stage }
import ./rules/seafloor { best_door, hearth }

fn is_inside(at: Point) -> Bool { (at.x - hearth.x).abs() < sponge.half_width(at.y) }

test "a shrimp is drawn crossing the wall once, and at its door" (
  who: Who,
  stage: Stage,
  site: Site,
) {
  door = best_door(stage, site) else return
  home = perch(who, F64(stage.width))
  var crossings = List<Point>(), last = home
  for step in 1..=500 {
    at = position(:leaving(door, site), home, F64(step) / 500.0)
    if is_inside(at) != is_inside(last) { crossings.push(at) }
    last = at
  }

  expect crossings.size == 1
  expect crossings[0].distance_to(door.at) < 7.0
}
