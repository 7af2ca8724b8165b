// The weather of the settled years, and the young.
import browser
import math { pi, tau }
import ../passage { Passage }
import ../rules/point { Point, point }
import ./brush { Pen, dot, fill, glow, scatter }
import ./sponge

const everywhere = "M -1500 -1500 H 2500 V 2000 H -1500 Z"
const nursery = point(502.0, 330.0)
const young_colors: [Str; 3] = ["#ffb3b8", "#ffd68f", "#fff3e0"]

pub fn draw_weather(pen: Pen, passage: Passage, seconds: F64) {
  year = passage.latest() else return
  if passage.is_done() { return }
  strength = (passage.clock.floor_mod(1.0) * pi).sin()
  match year.weather {
    :calm => {}
    :bloom => draw_flurry(pen, "150 240 150", point(30.0, 70.0) * seconds, strength)
    :storm => draw_flurry(pen, "190 150 95", point(620.0, 50.0) * seconds, strength)
    :lean => fill(pen, everywhere, "rgb(2 5 18 / {strength * 0.5})")
    :quake => draw_quake(pen, seconds, strength)
  }
}

fn draw_flurry(pen: Pen, rgb: Str, drift: Point, strength: F64) {
  fill(pen, everywhere, "rgb({rgb} / {strength * 0.16})")
  for speck in 0..260 {
    start = point(scatter(speck, 1) * 1400.0, scatter(speck, 2) * 900.0)
    at = start + drift * (0.6 + scatter(speck, 3))
    wrapped = point(at.x.floor_mod(1400.0) - 200.0, at.y.floor_mod(900.0) - 180.0)
    dot(pen, wrapped, 1.0 + scatter(speck, 3) * 2.0, "rgb({rgb} / {strength * 0.6})")
  }
}

fn draw_quake(pen: Pen, seconds: F64, strength: F64) {
  for cloud in 0..8 {
    glow(
      pen,
      point(F64(cloud) * 143.0, 650.0),
      80.0 + strength * 110.0,
      "170 160 160",
      strength * 0.5,
    )
  }

  for stone in 0..50 {
    x = scatter(stone, 4) * 190.0 + F64(stone % 2) * 810.0
    fallen = (seconds * 0.9 + scatter(stone, 5)).floor_mod(1.0).powi(2)
    dot(
      pen,
      point(x, 270.0 + fallen * 370.0),
      2.0 + scatter(stone, 6) * 5.0,
      "rgb(110 135 160 / {strength})",
    )
  }
}

// There's one speck for each of the young. Those of one color share a path, since there may be
// thousands.
pub fn draw_young(pen: Pen, passage: Passage, seconds: F64) {
  for tint, color in young_colors {
    pen.begin_path()
    for year in 0..passage.begun_count() {
      for sibling in tint..passage.hatched(year) by young_colors.size {
        id = year * 1000 + sibling
        at = place_of_young(id, passage.age_of(year, sibling), seconds)
        flick = seconds * 2.0 + scatter(id, 3) * tau
        pen.move_to(at.x, at.y)
        pen.line_to(at.x + flick.sin() * 2.0, at.y + 2.6)
      }
    }

    pen.stroke_style = color
    pen.line_width = 2.2
    pen.stroke()
  }
}

// Each rises through the sieve, and then fans out to a place of its own in the open water.
fn place_of_young(id: Int, age: F64, seconds: F64) -> Point {
  side = scatter(id, 1) * 2.0 - 1.0
  sieve = point(nursery.x + side * 60.0, sponge.top - 34.0)
  if age < 0.3 { return nursery.toward(sieve, age / 0.3) }

  reach = 120.0 + side.abs().pow(1.3) * 400.0
  haven = point(nursery.x + reach.copysign(side), 70.0 + scatter(id, 2).pow(1.4) * 500.0)
  crest = point(nursery.x + (reach * 0.9).copysign(side), 20.0)
  share = 1.0 - ((0.3 - age) * (0.25 + scatter(id, 4))).exp()
  wander = seconds * 0.5 + scatter(id, 3) * tau
  sieve.toward(crest, share).toward(crest.toward(haven, share), share)
    + point(wander.sin(), (wander * 1.3).cos()) * (9.0 * share)
}
