// A shrimp. It's drawn facing right with a body that's 100 units thick, and then scaled.
// press.stet has its outline, which has to follow any change to its shape.
import browser
import ../rules/game { Who }
import ../rules/point { Point, point }
import ./brush { Pen, dot, fill, oval, placed, shade, stroke, units_per_mm }

pub data Colors { light: Literal, shell: Literal, dark: Literal }

pub table colors_of(who: Who) -> Colors {
  :pip  => Colors { light: "#ffd9d6", shell: "#ff7f8a", dark: "#c9486a" }
  :juno => Colors { light: "#fff0c8", shell: "#ffb648", dark: "#cf7526" }
}

pub const husk_colors = Colors { light: "#ffffff", shell: "#c4e2ee", dark: "#eaf8ff" }

// `facing` goes from 1 for right to -1 for left, and `tilt` is how far the nose dips, in radians.
// `beat` counts up as the legs paddle.
pub data Pose { at: Point, width_mm: F64, facing: F64 = 1.0, tilt: F64 = 0.0, beat: F64 = 0.0 }

pub fn Pose.scale(self) -> F64 { @width_mm * units_per_mm / 100.0 }

// Where its claws hold what it's carrying.
pub fn Pose.grip(self) -> Point {
  angle = @tilt + 0.42
  @at + point(angle.cos() * @facing, angle.sin()) * (210.0 * @scale())
}

pub fn draw(pen: Pen, pose: Pose, colors: Colors) {
  placed(pen, pose.at, pose.scale(), () => {
    pen.scale(pose.facing, 1)
    pen.rotate(pose.tilt)
    draw_feelers(pen, pose.beat, colors)
    draw_legs(pen, pose.beat, colors)
    draw_tail(pen, pose.beat, colors)
    draw_head(pen, colors)
    draw_claw(pen, pose.beat, colors)
  })
}

fn draw_feelers(pen: Pen, beat: F64, colors: Colors) {
  sway = (beat * 0.4).sin() * 22.0
  stroke(pen, "M 135 -15 C 250 -70 190 {sway - 190.0} -30 {sway * 1.5 - 150.0}", colors.light, 3.5)
  stroke(pen, "M 138 -5 C 290 -30 290 {-160.0 - sway} 130 {-190.0 - sway}", colors.shell, 3.5)
}

fn draw_legs(pen: Pen, beat: F64, colors: Colors) {
  for leg in 0..4 {
    step = (beat + F64(leg) * 1.3).sin() * 12.0
    stroke(pen, "M {leg * 24} 36 l {step + 10.0} 36 l {step - 16.0} 30", colors.shell, 6.5)
  }
}

// Each segment hangs from the one before it, so that a small bend adds up to a curl.
fn draw_tail(pen: Pen, beat: F64, colors: Colors) {
  pen.save()
  pen.translate(8, 0)
  for segment in 0..6 {
    half = 49.0 - F64(segment) * 5.5
    paddle = (beat * 1.5 - F64(segment)).sin() * 12.0
    stroke(pen, "M -20 {half - 6.0} l {paddle - 6.0} 24", colors.light, 5.0)
    plate = "M 0 {-half} Q -26 {-half - 3.0} -48 {6.0 - half} V {half - 8.0} Q -20 {half} 0 {half} Q 18 0 0 {-half}"
    shade(pen, plate, (-half * 0.2, colors.shell), (half * 1.2, colors.light))
    stroke(pen, "M 0 {2.0 - half} Q 16 0 2 {half - 8.0}", colors.dark, 3.0)
    pen.translate(-33, 0)
    pen.rotate(-0.24 - (beat * 0.5).sin() * 0.035)
  }

  for fin in [-0.55, 0.55, 0.0] {
    color = if fin == 0.0 { colors.light } else { colors.shell }
    oval(pen, point(-36.0 * fin.cos(), -36.0 * fin.sin()), 36.0, 13.0, color, tilt: fin)
  }

  pen.restore()
}

fn draw_head(pen: Pen, colors: Colors) {
  fill(pen, "M 70 -44 l 14 -10 l 6 10 l 16 -8 l 5 10 L 182 -44 L 120 -8 Z", colors.dark)
  shade(
    pen,
    "M 6 -50 C 70 -54 146 -38 146 0 C 140 36 70 52 6 50 Q -14 0 6 -50",
    (-5.0, colors.shell),
    (58.0, colors.light),
  )
  stroke(pen, "M 20 -36 Q 52 -39 80 -33", "rgb(255 255 255 / 0.6)", 6.0)
  dot(pen, point(110.0, -14.0), 17.0, "#1a1230")
  dot(pen, point(115.0, -20.0), 6.0, "white")
}

fn draw_claw(pen: Pen, beat: F64, colors: Colors) {
  y = 62.0 + (beat * 0.7).sin() * 7.0
  stroke(pen, "M 96 32 L 116 72 L 150 {y}", colors.shell, 9.0)
  fill(pen, "M 142 {y} q 26 -30 62 -8 l -26 7 l 22 12 q -34 16 -58 -11", colors.shell)
}
