// The weather of the settled years, and the young.
import browser
import math { pi, tau }
import ../passage { Passage }
import ../rules/point { Point, point }
import ./brush { Pen, dot, ease, fill, glow, scatter }
import ./sponge

const everywhere = "M -1500 -1500 H 2500 V 2000 H -1500 Z"
const nursery = point(502.0, 330.0)
const young_colors: [Str; 3] = ["255 170 178", "255 208 130", "255 243 224"]
const rising_years = 0.3

pub fn draw_weather(pen: Pen, passage: Passage, seconds: F64) {
  year = passage.latest() else return
  if passage.is_done() { return }
  strength = (passage.clock.floor_mod(1.0) * pi).sin()
  match year.weather {
    :calm => {}
    :bloom => draw_flurry(pen, "150 240 150", point(30.0, 70.0) * seconds, strength)
    :storm => draw_flurry(pen, "190 150 95", point(620.0, 50.0) * seconds, strength)
    :lean => fill(pen, everywhere, "rgb(2 5 18 / {strength * 0.5})")
    :quake => draw_quake(pen, seconds, strength)
  }
}

fn draw_flurry(pen: Pen, rgb: Str, drift: Point, strength: F64) {
  fill(pen, everywhere, "rgb({rgb} / {strength * 0.16})")
  for speck in 0..260 {
    start = point(scatter(speck, 1) * 1400.0, scatter(speck, 2) * 900.0)
    at = start + drift * (0.6 + scatter(speck, 3))
    wrapped = point(at.x.floor_mod(1400.0) - 200.0, at.y.floor_mod(900.0) - 180.0)
    dot(pen, wrapped, 1.0 + scatter(speck, 3) * 2.0, "rgb({rgb} / {strength * 0.6})")
  }
}

fn draw_quake(pen: Pen, seconds: F64, strength: F64) {
  for cloud in 0..8 {
    glow(
      pen,
      point(F64(cloud) * 143.0, 650.0),
      80.0 + strength * 110.0,
      "170 160 160",
      strength * 0.5,
    )
  }

  for stone in 0..50 {
    x = scatter(stone, 4) * 190.0 + F64(stone % 2) * 810.0
    fallen = (seconds * 0.9 + scatter(stone, 5)).floor_mod(1.0).powi(2)
    dot(
      pen,
      point(x, 270.0 + fallen * 370.0),
      2.0 + scatter(stone, 6) * 5.0,
      "rgb(110 135 160 / {strength})",
    )
  }
}

// The water dims as the years begin, so that the young shine.
pub fn draw_dusk(pen: Pen, passage: Passage) {
  if passage.clock > -1.0 {
    fill(pen, everywhere, "rgb(3 6 26 / {ease(passage.clock + 1.0) * 0.42})")
  }
}

// There's one speck for each of the young. Those of one color share a path, since there may be
// thousands.
pub fn draw_young(pen: Pen, passage: Passage, seconds: F64) {
  for tint, color in young_colors {
    pen.begin_path()
    for year in 0..passage.begun_count() {
      for sibling in tint..passage.hatched(year) by young_colors.size {
        at = place_of_young(year * 1000 + sibling, passage.age_of(year, sibling), seconds)
        pen.move_to(at.x, at.y)
        pen.line_to(at.x + 0.3, at.y + 0.4)
      }
    }

    for (width, opacity) in [(7.0, 0.1), (2.3, 1.0)] {
      pen.stroke_style = "rgb({color} / {opacity})"
      pen.line_width = width
      pen.stroke()
    }
  }
}

// Each rises through the sieve, and then drifts to a place of its own in an eddy.
pub fn place_of_young(id: Int, age: F64, seconds: F64) -> Point {
  side = scatter(id, 1) * 2.0 - 1.0
  sieve = point(nursery.x + side * 60.0, sponge.top - 34.0)
  if age < rising_years { return nursery.toward(sieve, age / rising_years) }

  haven = in_eddy(id, 1.0.copysign(side), seconds)
  crest = point((sieve.x + haven.x) / 2.0, 10.0)
  share = 1.0 - ((rising_years - age) * (0.9 + scatter(id, 4))).exp()
  sieve.toward(crest, share).toward(crest.toward(haven, share), share)
}

// An eddy turns on each side of the sponge, and has three arms.
fn in_eddy(id: Int, side: F64, seconds: F64) -> Point {
  out = scatter(id, 2).pow(0.7)
  angle = F64(id / 3 % 3) * tau / 3.0 + scatter(id, 3).powi(3) * 1.5 - out * 3.2 + seconds * 0.12
  nursery + point(side * (305.0 + angle.cos() * out * 185.0), angle.sin() * out * 225.0 + 10.0)
}
