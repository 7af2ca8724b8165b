// The crab and its shell. Both are drawn with a radius of 100 units, and then scaled to the door.
import browser
import ../rules/doors { Door }
import ../rules/point { Point, point }
import ./brush { Pen, dot, fill, oval, placed, stroke }
import ./sponge

fn scale_for(door: Door) -> F64 { (sponge.radius_of(door) + 6.0) / 100.0 }

pub fn draw_shell(pen: Pen, door: Door, at: Point) {
  placed(pen, at, scale_for(door), () => {
    oval(pen, Point {}, 86.0, 102.0, "#5d4a63")
    oval(pen, Point {}, 78.0, 94.0, "#e3d3c2")
    stroke(
      pen,
      "M -74 22 C -78 -98 70 -98 60 0 C 54 76 -46 72 -42 4 C -38 -50 30 -46 26 0 C 24 30 -10 28 -8 2",
      "#94708a",
      11.0,
    )
  })
}

// It looks out of the picture. `beat` counts up as its legs and claws move.
pub fn draw_crab(pen: Pen, door: Door, at: Point, beat: F64) {
  placed(pen, at, scale_for(door), () => {
    for side in [-1.0, 1.0] {
      pen.save()
      pen.scale(side, 1)
      draw_half(pen, beat + side)
      pen.restore()
    }

    oval(pen, point(0.0, 38.0), 62.0, 44.0, "#e8452c")
    stroke(pen, "M -18 52 Q 0 42 18 52", "#6e1a14", 7.0)
  })
}

fn draw_half(pen: Pen, beat: F64) {
  for leg in 0..3 {
    step = (beat * 2.0 + F64(leg) * 2.0).sin() * 8.0
    stroke(pen, "M 30 56 l {56 - leg * 18} {14 + leg * 10} l {step + 8.0} 38", "#c93420", 12.0)
  }

  y = beat.sin() * 12.0 - 6.0
  stroke(pen, "M 50 36 L 94 34 L 100 {y}", "#c93420", 15.0)
  fill(
    pen,
    "M 100 {y + 10.0} c -42 -8 -38 -56 -12 -72 l 12 40 l 16 -38 c 26 22 20 64 -16 70",
    "#ff6a3d",
  )
  stroke(pen, "M 20 10 L 26 -28", "#c93420", 11.0)
  dot(pen, point(26.0, -36.0), 19.0, "white")
  dot(pen, point(24.0, -34.0), 10.0, "#1a1230")
}
