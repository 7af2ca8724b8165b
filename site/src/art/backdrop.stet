// The water, the cliffs and the sand. They run far past the scene's edges, to fill any window.
import browser
import ../rules/point { Point, point }
import ./brush { Pen, dot, fill, glow, oval, placed, scatter, shade, stroke }

const left_cliff =
  "M -1500 60 L -120 110 Q -10 120 8 190 Q 14 240 40 256 L 170 260 Q 196 266 176 288 "
    + "Q 120 320 84 352 Q 52 400 70 452 L 196 458 Q 222 466 198 488 Q 120 520 40 545 Q 10 580 0 660 H -1500 Z"

const right_cliff =
  "M 2500 40 L 1130 90 Q 1010 104 992 180 Q 986 236 962 252 L 858 254 Q 832 262 852 282 "
    + "Q 920 310 962 344 Q 990 400 960 440 L 812 442 Q 784 450 808 472 Q 890 506 972 530 Q 1004 570 1010 660 H 2500 Z"

const far_ridge = "M -1500 520 L -200 470 Q 120 400 260 500 T 520 520 T 760 470 T 1200 500 L 2500 460 V 720 H -1500 Z"

const near_ridge =
  "M -1500 580 L 0 560 Q 200 530 360 580 T 700 572 T 1100 560 L 2500 580 V 720 H -1500 Z"

const sand =
  "M -1500 630 L -40 606 Q 120 596 280 622 T 620 620 T 1040 606 L 2500 630 V 2000 H -1500 Z"

pub fn draw(pen: Pen) {
  shade(pen, "M -1500 -1500 H 2500 V 2000 H -1500 Z", (-60.0, "#0f4563"), (640.0, "#06142b"))
  glow(pen, point(500.0, -80.0), 620.0, "90 200 220", 0.26)
  for beam in 0..9 { draw_beam(pen, beam) }
  shade(pen, far_ridge, (420.0, "#0b2542"), (620.0, "#091c36"))
  for cousin in 0..9 { draw_distant_sponge(pen, cousin) }
  fill(pen, near_ridge, "#081830")
  for cliff in [left_cliff, right_cliff] { draw_cliff(pen, cliff) }
  draw_sea_fan(pen, point(250.0, 622.0), -1.65, 30.0, 5, "#5a3a6a")
  draw_sea_fan(pen, point(760.0, 618.0), -1.5, 26.0, 5, "#1f5a6b")
  draw_sea_fan(pen, point(2.0, 176.0), -0.9, 26.0, 5, "#6b4062")
  draw_sea_fan(pen, point(1004.0, 150.0), -2.2, 24.0, 5, "#5a3a6a")
  draw_sand(pen)
}

fn draw_beam(pen: Pen, beam: Int) {
  x = 120.0 + F64(beam) * 95.0 + scatter(beam, 1) * 50.0
  (width, slant) = (14.0 + scatter(beam, 2) * 50.0, (x - 560.0) * 0.5)
  path = "M {x - slant} -600 h {width * 0.3} L {x + slant + width * 2.0} 600 h {width * -2.0} Z"
  shade(pen, path, (-100.0, "rgb(170 235 245 / 0.06)"), (520.0, "rgb(170 235 245 / 0)"))
}

fn draw_distant_sponge(pen: Pen, index: Int) {
  foot = point(190.0 + F64(index) * 76.0 + scatter(index, 3) * 40.0, 590.0)
  placed(pen, foot, 0.5 + scatter(index, 4) * 0.8, () => {
    pen.rotate(scatter(index, 5) * 0.3 - 0.15)
    fill(
      pen,
      "M -5 0 Q -20 -70 -14 -110 Q 0 -120 14 -110 Q 20 -70 5 0 Z",
      "rgb(120 190 220 / 0.06)",
    )
  })
}

fn draw_cliff(pen: Pen, outline: Str) {
  shade(pen, outline, (100.0, "#16314b"), (620.0, "#0a172b"))
  pen.save()
  pen.clip(Path2D(outline), :nonzero)
  placed(pen, point(0.0, 4.0), 1.0, () => stroke(pen, outline, "rgb(120 190 215 / 0.16)", 7.0))
  for stone in 0..420 {
    at = point(scatter(stone, 6) * 1700.0 - 350.0, 100.0 + scatter(stone, 7) * 520.0)
    size = 4.0 + scatter(stone, 8) * 22.0
    color = if stone % 2 == 0 { "rgb(0 5 20 / 0.16)" } else { "rgb(130 190 220 / 0.04)" }
    oval(pen, at, size * 1.6, size * 0.35, color, tilt: -0.08)
  }

  pen.restore()
}

fn draw_sea_fan(pen: Pen, from: Point, angle: F64, length: F64, forks: Int, color: Str) {
  to = from + point(angle.cos(), angle.sin()) * length
  stroke(pen, "M {from.x} {from.y} L {to.x} {to.y}", color, 0.7 + F64(forks) * 0.55)
  if forks <= 0 { return }
  lean = (to.x * 3.0).sin() * 0.15
  for turn in [-0.38, 0.38] {
    draw_sea_fan(pen, to, angle + turn + lean, length * 0.76, forks - 1, color)
  }
}

fn draw_sand(pen: Pen) {
  shade(pen, sand, (600.0, "#27405a"), (730.0, "#101d33"))
  for grain in 0..500 {
    at = point(scatter(grain, 9) * 1800.0 - 400.0, 630.0 + scatter(grain, 10) * 95.0)
    size = 0.6 + scatter(grain, 11).powi(8) * 5.0
    oval(pen, at, size * 1.5, size * 0.7, "rgb(160 195 215 / 0.13)")
  }
}

// The specks that are always sinking through the deep sea.
pub fn draw_snow(pen: Pen, seconds: F64) {
  for speck in 0..90 {
    nearness = scatter(speck, 12)
    x = scatter(speck, 13) * 1400.0 - 200.0 + (seconds * 0.3 + F64(speck)).sin() * 12.0
    y = (scatter(speck, 14) * 900.0 + seconds * (4.0 + nearness * 10.0)).floor_mod(900.0) - 180.0
    dot(pen, point(x, y), 0.5 + nearness * 1.2, "rgb(200 230 245 / {0.1 + nearness * 0.25})")
  }
}
