// The food patches and the furnishings, each drawn around its own middle.
import browser
import ../rules/point { Point, point }
import ../rules/seafloor { Furnishing, Patch }
import ./brush { Pen, dot, fill, glow, oval, placed, scatter, shade, stroke }

// A patch shows one crumb for each piece of food on it.
pub fn draw_patch(pen: Pen, patch: Patch, food: Int, seconds: F64) {
  placed(pen, patch.at, 1.0, () => {
    if food > 0 { glow(pen, Point {}, 62.0, "200 240 140", 0.17) }
    match patch {
      :snow_drift => draw_drift(pen)
      :worm_bed => draw_worms(pen, seconds)
      :kelp_fall => draw_kelp(pen, seconds)
      :sunken_log => draw_log(pen)
      :whale_bone => draw_bones(pen)
    }

    for crumb in 0..food {
      across = (F64(crumb) * 0.618 + 0.5).floor_mod(1.0) - 0.5
      draw_crumb(
        pen,
        point(across * (44.0 + F64(patch.usual_food)), 14.0 - scatter(crumb, 1) * 17.0),
      )
    }
  })
}

fn draw_crumb(pen: Pen, at: Point) {
  dot(pen, at, 3.3, "#4d6e2c")
  dot(pen, at, 2.5, "#d6f28a")
}

// Crumbs packed like a sunflower's seeds, for a shrimp's load and for the larder.
pub fn draw_heap(pen: Pen, at: Point, food: Int) {
  for crumb in 0..food {
    angle = F64(crumb) * 2.4
    draw_crumb(pen, at + point(angle.cos(), angle.sin()) * (F64(crumb).sqrt() * 3.5))
  }
}

fn draw_drift(pen: Pen) {
  shade(
    pen,
    "M -46 16 Q -28 -2 -14 -10 T 12 -8 Q 28 -6 46 16 Z",
    (-14.0, "#dbe9f0"),
    (18.0, "#4b6580"),
  )
}

fn draw_worms(pen: Pen, seconds: F64) {
  for worm in 0..7 {
    x = F64(worm) * 10.0 - 30.0
    tip = point(x * 1.2 + (seconds + F64(worm)).sin() * 2.0, -10.0 - scatter(worm, 2) * 22.0)
    oval(pen, tip - point(0.0, 6.0), 3.6, 8.0, "#e2556b", tilt: x * 0.012)
    stroke(pen, "M {x} 14 Q {x} 0 {tip.x} {tip.y}", "#bfc9cf", 4.5)
  }
}

fn draw_kelp(pen: Pen, seconds: F64) {
  for blade in 0..6 {
    sway = (seconds * 0.7 + F64(blade)).sin() * 4.0
    leaf = "M {blade * 15 - 46} 10 q -8 -26 {20.0 + sway} {-32.0 - scatter(blade, 3) * 20.0} q 4 30 -16 42 Z"
    fill(pen, leaf, if blade % 2 == 0 { "#4e7d46" } else { "#6d8a3c" })
  }

  stroke(pen, "M -52 14 Q -10 2 48 12", "#7d7136", 5.0)
}

fn draw_log(pen: Pen) {
  stroke(pen, "M 8 -8 l 14 -22", "#6f4d36", 9.0)
  shade(
    pen,
    "M -46 -16 L 50 -12 l -5 9 l 9 8 l -6 13 H -46 Z",
    (-16.0, "#8a6244"),
    (18.0, "#422f2b"),
  )
  stroke(pen, "M -30 -8 h 34 M -8 1 h 44 M -32 8 h 26", "#3b2922", 1.5)
  oval(pen, point(-46.0, 1.0), 9.0, 17.0, "#b48c62")
  oval(pen, point(-46.0, 1.0), 4.5, 10.0, "#4a3328")
}

fn draw_bones(pen: Pen) {
  for rib in 0..6 {
    (x, height) = (F64(rib) * 18.0 - 46.0, 64.0 - F64(rib) * 7.0)
    stroke(pen, "M {x} 8 q -16 {-height * 0.7} 14 {-height}", "#d5d6c8", 5.0)
    oval(pen, point(x, 9.0), 9.0, 7.0, "#aeb4ae")
  }
}

pub fn draw_furnishing(pen: Pen, furnishing: Furnishing, at: Point, seconds: F64) {
  placed(pen, at, 1.0, () => {
    glow(pen, Point {}, 44.0, "200 180 255", 0.22)
    match furnishing {
      :garden => draw_garden(pen, seconds)
      :broom => draw_broom(pen, seconds)
      :lantern => draw_lantern(pen, seconds)
      :anchor => draw_anchor(pen)
      :cradle => draw_cradle(pen)
    }
  })
}

fn draw_garden(pen: Pen, seconds: F64) {
  for sprout in 0..7 {
    x = F64(sprout) * 5.0 - 15.0
    tip = point(x * 1.3 + (seconds * 1.2 + x).sin() * 1.5, -6.0 - scatter(sprout, 4) * 14.0)
    stroke(pen, "M {x} 8 L {tip.x} {tip.y}", "#48c79c", 1.8)
    dot(pen, tip, 2.8, "#a5ffdc")
  }

  shade(pen, "M -22 15 Q -18 0 0 1 T 22 15 Z", (0.0, "#3fb88e"), (15.0, "#20605c"))
}

fn draw_broom(pen: Pen, seconds: F64) {
  for frond in -2..=2 {
    placed(pen, point(0.0, 8.0), 1.0, () => {
      pen.rotate(F64(frond) * 0.42 + (seconds * 1.4).sin() * 0.1)
      stroke(pen, "M 0 0 V -32", "#e9c4ff", 1.4)
      for barb in 2..8 {
        stroke(pen, "M -4 {-4 * barb - 4} l 4 4 l 4 -4", "#c08af0", 1.2)
      }
    })
  }

  stroke(pen, "M 0 6 V 17 m -6 1 l 6 -4 l 6 4", "#e9c4ff", 2.6)
}

fn draw_lantern(pen: Pen, seconds: F64) {
  glow(pen, point(0.0, -6.0), 58.0, "150 210 255", 0.5 + (seconds * 1.7).sin() * 0.12)
  stroke(pen, "M 0 4 q 4 8 0 14 m -6 0 h 12", "#86b8e6", 2.6)
  shade(
    pen,
    "M 0 -22 C 18 -20 15 6 0 7 C -15 6 -18 -20 0 -22",
    (-22.0, "#ffffff"),
    (8.0, "#7cc4ff"),
  )
  stroke(pen, "M 0 -22 Q 10 -8 0 7 Q -10 -8 0 -22", "#6aaee8", 1.0)
}

fn draw_anchor(pen: Pen) {
  shade(
    pen,
    "M -21 8 L -15 -10 L 2 -17 L 18 -7 L 22 9 L 10 16 H -13 Z",
    (-17.0, "#a9a6cf"),
    (16.0, "#4d4d7c"),
  )
  stroke(pen, "M -18 3 Q 0 10 20 2", "#e4e0ff", 2.0)
  dot(pen, point(1.0, -6.0), 4.0, "#22284a")
}

fn draw_cradle(pen: Pen) {
  for rib in -3..=3 {
    angle = F64(rib) * 0.36
    color = if rib % 2 == 0 { "#f3d3ee" } else { "#cfa3d8" }
    oval(pen, point(angle.sin() * 14.0, 6.0 - angle.cos() * 14.0), 5.0, 14.0, color, tilt: angle)
  }

  shade(pen, "M -25 3 Q 0 9 25 3 Q 18 17 0 17 T -25 3", (3.0, "#fff0fa"), (17.0, "#a97cbd"))
}
