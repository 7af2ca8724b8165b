// The glass sponge: its lattice, its doors, and the life that tending puts into it.
import browser
import math { pi, tau }
import ../rules/doors { Door }
import ../rules/point { Point, point }
import ../rules/seafloor { hearth, is_left }
import ./brush { Pen, dot, fill, glow, oval, scatter, stroke, units_per_mm }

pub const top = 128.0
pub const foot = 650.0
const rows = 22
const columns = 10

pub fn half_width(y: F64) -> F64 { 104.0 - 64.0 * ((y - 260.0) / 390.0).powi(2) }

// A point on the wall. `turn` is 0 at the left edge and 1 at the right, and goes on to 2 round the
// back. The near side dips, since the sponge is seen from a little above.
fn on_wall(y: F64, turn: F64) -> Point {
  radius = half_width(y)
  point(hearth.x - radius * (turn * pi).cos(), y + radius * 0.16 * (turn * pi).sin())
}

fn knot(row: Int, column: Int) -> Point {
  on_wall(top + (foot - top) * F64(row) / F64(rows), F64(column) / F64(columns))
}

fn line_through(count: Size, point_at: fn(Int) -> Point) -> Text {
  var path = "M"
  for i in 0..=count {
    at = point_at(i)
    path.add(" {at.x} {at.y}")
  }

  path
}

// The ribs and hoops of half of the wall, starting at this column.
fn weave(first: Int) -> Text {
  var path = ""
  for column in first..=first + columns { path.add(line_through(rows, row => knot(row, column))) }
  for row in 0..=rows {
    path.add(line_through(columns, column => knot(row, first + column)))
  }

  path
}

pub fn draw_back(pen: Pen) {
  oval(pen, point(hearth.x, foot + 14.0), 110.0, 18.0, "rgb(2 8 22 / 0.4)")
  outline = line_through(2 * rows + 1, i => if i <= rows {
    knot(i, 0)
  } else {
    knot(2 * rows + 1 - i, columns)
  })

  fill(pen, outline, "rgb(150 220 240 / 0.07)")
  stroke(pen, weave(columns), "rgb(170 220 240 / 0.11)", 1.0)
}

pub fn draw_front(pen: Pen) {
  stroke(pen, weave(0), "rgb(215 242 252 / 0.34)", 1.1)
  stroke(pen, braces(), "rgb(215 242 252 / 0.2)", 0.7)
  for column in [0, columns] {
    stroke(pen, line_through(rows, row => knot(row, column)), "rgb(225 246 255 / 0.65)", 2.2)
  }

  draw_lid(pen)
  draw_roots(pen)

  pen.global_composite_operation = :destination_out
  for door in Door.all {
    oval(pen, door.at, radius_of(door) * 0.7, radius_of(door), "black")
  }

  pen.global_composite_operation = :source_over
}

// As in the real sponge, every other square is crossed.
fn braces() -> Text {
  var path = ""
  for row in 0..rows {
    for column in row % 2..columns by 2 {
      path.add(line_through(1, i => knot(row + i, column + i)))
      path.add(line_through(1, i => knot(row + i, column + 1 - i)))
    }
  }

  path
}

// The top is closed by a sieve, which only the young are small enough to pass.
fn draw_lid(pen: Pen) {
  for column in 0..=columns {
    rim = knot(0, column)
    rib = "M {rim.x} {rim.y} Q {rim.x * 0.8 + hearth.x * 0.2} {top - 36.0} {hearth.x} {top - 36.0}"
    stroke(pen, rib, "rgb(215 242 252 / 0.45)", 1.1)
  }

  stroke(
    pen,
    "M 420 111 Q 502 134 584 111 M 446 99 Q 502 114 558 99",
    "rgb(215 242 252 / 0.4)",
    1.0,
  )
  stroke(pen, line_through(columns, column => knot(0, column)), "rgb(230 248 255 / 0.8)", 3.0)
}

fn draw_roots(pen: Pen) {
  for fiber in 0..70 {
    from = on_wall(foot - 30.0 * scatter(fiber, 1), scatter(fiber, 2))
    spread = (from.x - hearth.x) * (0.3 + scatter(fiber, 3) * 1.3)
    drop = foot + 10.0 + scatter(fiber, 4) * 16.0 - from.y
    stroke(
      pen,
      "M {from.x} {from.y} q 0 {drop * 0.8} {spread} {drop}",
      "rgb(215 240 250 / 0.3)",
      0.8,
    )
  }
}

pub fn draw_light(pen: Pen, health: F64, seconds: F64) {
  strength = 0.05 + health * 0.028 + (seconds * 0.8).sin() * 0.015
  glow(pen, point(hearth.x, 360.0), 240.0 + health * 10.0, "130 230 225", strength)
}

// The sponge has one spiral ridge for each point of health, from the bottom up.
pub fn draw_ridges(pen: Pen, health: F64) {
  for ridge in 0..health.ceil().to_int_clamped(0, 10) {
    grown = min(health - F64(ridge), 1.0)
    path = line_through(14, i => {
      turn = grown * F64(i) / 14.0
      on_wall(634.0 - F64(ridge) * 50.0 - turn * 50.0, turn)
    })

    stroke(pen, path, "rgb(170 255 230 / 0.13)", 8.0)
    stroke(pen, path, "rgb(205 255 238 / 0.7)", 2.0)
  }
}

pub fn radius_of(door: Door) -> F64 { F64(door.width) * units_per_mm / 2.0 }

// 1 if the way out of this door is to the right, and otherwise -1.
pub fn outward(door: Door) -> F64 {
  if is_left(door.at) { -1.0 } else { 1.0 }
}

// `silt` goes from 1 when the door is choked to 0 when it's clear.
pub fn draw_door(pen: Pen, door: Door, silt: F64, is_outgrown: Bool) {
  radius = radius_of(door)
  oval(pen, door.at, radius * 0.7, radius, "rgb(128 104 72 / {silt * 0.6})")
  for clump in 0..9 {
    angle = F64(clump) * 0.42 - 0.1
    at = door.at + point(angle.cos() * 0.55, angle.sin() * 0.85) * radius
    dot(pen, at, radius * (0.16 + scatter(clump, door.width) * 0.14) * silt, "#9a7f58")
  }

  pen.stroke_style = if is_outgrown { "#c2566a" } else { "#e6faff" }
  pen.line_width = 3
  pen.begin_path()
  pen.ellipse(door.at.x, door.at.y, radius * 0.7 + 1.5, radius + 1.5, 0, 0, tau)
  pen.stroke()
}

// Water streams in at a cleared door, and up through the sponge.
pub fn draw_current(pen: Pen, door: Door, strength: Int, seconds: F64) {
  for streak in 0..strength * 7 {
    age = (seconds * 0.22 + scatter(streak, door.width)).floor_mod(1.0)
    lane = scatter(streak, door.width + 20) * 2.0 - 1.0
    path = line_through(4, i => along_current(door, lane, age + F64(i) * 0.022))
    stroke(pen, path, "rgb(125 230 255 / {(age * pi).sin().powi(2) * 0.45})", 1.4)
  }
}

fn along_current(door: Door, lane: F64, age: F64) -> Point {
  past_door = age * 2.0 - 1.0
  if past_door < 0.0 {
    return door.at + point(-outward(door) * past_door * 150.0, lane * past_door.powi(2) * 60.0)
  }

  x = door.at.x + (hearth.x + lane * 45.0 - door.at.x) * (1.0 - (1.0 - past_door).powi(3))
  point(x, door.at.y - past_door.powi(2) * 190.0)
}
