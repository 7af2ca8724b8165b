// What a tap or a click on the picture means. One on a shrimp in the sponge chooses it, as its card
// does. Any other gives the order for the place that it's on, if there is one.
import browser
import ./art/creature { Pose }
import ./art/easel { to_scene }
import ./art/sponge
import ./cast { Actor }
import ./play
import ./rules/doors { Door }
import ./rules/game { Order, Who }
import ./rules/point { Point, point }
import ./rules/seafloor { Furnishing, Patch, hearth }
import ./scene

// How far a press can be from a place, and from a shrimp, in the scene's units. The second is about
// 10 pixels on a phone, where a hatchling is 6 pixels thick.
const place_reach = 55.0
const shrimp_reach = 25.0

// A press reaches the canvas on a small screen, where no buttons lie over it. It's only a shortcut,
// since each place also has a button in a list.
pub fn on_canvas(event: PointerEvent) {
  at = point_under(event)
  choose_or_give(at, order_near(at))
}

// In a wide window the places' buttons lie over the canvas, and the picture shows through all of
// each but its label.
pub fn on_button(event: PointerEvent, order: Order) {
  if event.target_is_self { choose_or_give(point_under(event), order) } else { play.give(order) }
}

// Between those buttons there's no order to give, however near a place is.
pub fn between_buttons(event: PointerEvent) {
  if event.target_is_self { choose_or_give(point_under(event), none) }
}

// The point of the scene that a press is on, whether it reached the canvas or something over it.
fn point_under(event: PointerEvent) -> Point {
  box = document.element("canvas#scene").get_bounding_client_rect()
  to_scene(point(event.client_x - box.x, event.client_y - box.y), box.width, box.height)
}

fn choose_or_give(at: Point, order: Order?) {
  if shrimp_at(scene.actors, at) is some(who) {
    if play.game.needs_orders(who) { play.choose(who) }
  } else if order is some(given) {
    play.give(given)
  }
}

// The order for the nearest place, if that's within reach.
fn order_near(at: Point) -> Order? {
  targets = Door.all.map(door => (door.at, Order.clear(door)))
    + Patch.all.map(patch => (patch.at, Order.visit(:patch(patch))))
    + Furnishing.all.map(find => (find.at, Order.visit(:find(find))))

  (place, order) = try targets.min_by(target => target.0.distance_to(at))
  if place.distance_to(at) < place_reach { order } else { none }
}

// The shrimp in the sponge that a press at this point is meant for. A press that just misses one
// counts too, unless it's nearer to a door.
fn shrimp_at(actors: [Actor; 2], at: Point) -> Who? {
  // Where they overlap, Juno comes first, since it's painted over Pip.
  (who, gap) = try [Who.juno, :pip]
    .filter(who => is_in_sponge(actors[Int(who)].pose.at) or is_in_sponge(at))
    .map(who => (who, max(gap_to(actors[Int(who)].pose, at), 0.0)))
    .min_by(found => found.1)

  is_nearest = Door.all.all(door => gap < door.at.distance_to(at) - sponge.radius_of(door))
  if gap == 0.0 or (gap < shrimp_reach and is_nearest) { who } else { none }
}

fn is_in_sponge(at: Point) -> Bool {
  (at.x - hearth.x).abs() < sponge.half_width(at.y) and sponge.top < at.y < sponge.foot
}

// Circles that cover the head, the claw and then the tail of the shrimp that art/creature.stet
// draws, as each one's middle and radius. The legs and feelers are too thin to hide what's behind
// them.
const outline: List<(Point, F64)> = [
  (point(30.0, 0.0), 52.0), (point(85.0, -5.0), 48.0), (point(125.0, -5.0), 30.0),
  (point(160.0, -38.0), 20.0), (point(125.0, 62.0), 22.0), (point(178.0, 62.0), 28.0),
  (point(-15.0, 0.0), 50.0), (point(-45.0, 5.0), 44.0), (point(-75.0, 17.0), 39.0),
  (point(-102.0, 37.0), 34.0), (point(-123.0, 62.0), 30.0), (point(-138.0, 92.0), 26.0),
  (point(-148.0, 145.0), 42.0),
]

// How far a point of the scene is from a shrimp. It's below zero for a point that's on it.
fn gap_to(pose: Pose, at: Point) -> F64 {
  (sin, cos) = (pose.tilt.sin(), pose.tilt.cos())
  gaps = outline.map(((middle, radius)) => {
    turned = point((middle.x * cos - middle.y * sin) * pose.facing, middle.x * sin + middle.y * cos)
    at.distance_to(pose.at + turned * pose.scale()) - radius * pose.scale()
  })

  gaps.min() else panic("the outline has circles")
}
