// Where the shrimp and the crab are from one frame to the next. The rules move in whole tides, and
// this fills in the swimming between them.
import math { pi, tau }
import ./art/brush { ease }
import ./art/creature { Pose }
import ./art/sponge
import ./rules/doors { Door }
import ./rules/game { Game, Who }
import ./rules/point { Point, point }
import ./rules/seafloor { Site, hearth, is_round }
import ./rules/shrimp { Activity, Shrimp }

pub const husk_seconds = 4.0

// In units a second.
const scuttle_speed = 130.0

// A shell that has been shed, `age` seconds ago.
pub data Husk { pose: Pose, age: F64 = 0.0 }

pub data Actor { pose: Pose, shell_width: Int, husk: Husk? = none }

pub fn Actor.new(game: Game, who: Who) -> Actor {
  shrimp = game.shrimp(who)
  width = shrimp.stage.width
  at = position(shrimp.activity, perch(who, F64(width)), progress(shrimp, 0.0))
  facing = if who == :pip { 1.0 } else { -1.0 }
  Actor { pose: Pose { at, width_mm: F64(width), facing }, shell_width: width }
}

// How far a shrimp is through what it's doing, from 0 to 1.
pub fn progress(shrimp: Shrimp, tide_share: F64) -> F64 {
  min((F64(shrimp.tides_spent) + tide_share) / F64(shrimp.activity.tides()), 1.0)
}

pub fn Actor.follow(edit self, who: Who, shrimp: Shrimp, tide_share: F64, elapsed: F64) {
  if shrimp.stage.width > @shell_width { @husk = Husk { pose: @pose } }
  @shell_width = shrimp.stage.width
  if edit @husk is some(husk) { husk.age += elapsed }
  @pose.width_mm = approach(@pose.width_mm, F64(@shell_width), elapsed * 5.0)

  share = progress(shrimp, tide_share)
  home = perch(who, @pose.width_mm)
  at = position(shrimp.activity, home, share)
  heading = position(shrimp.activity, home, min(share + 0.01, 1.0)) - at
  @pose.beat += elapsed * if at.distance_to(@pose.at) > 0.5 { 22.0 } else { 4.0 }
  @pose.at = at
  @turn_toward(heading, elapsed)
}

fn Actor.turn_toward(edit self, heading: Point, elapsed: F64) {
  way = if heading.x.abs() > 0.05 { heading.x } else { @pose.facing }
  @pose.facing = approach(@pose.facing, 1.0.copysign(way), elapsed * 16.0)
  tilt = heading.y.atan2(heading.x.abs() + 0.3).clamp(-0.8, 0.8)
  @pose.tilt = approach(@pose.tilt, tilt + (@pose.beat * 0.3).sin() * 0.06, elapsed * 20.0)
}

pub fn approach(value: F64, target: F64, rate: F64) -> F64 {
  target + (value - target) * (-rate).exp()
}

// The crab comes and goes by the clock, since the tides may be waiting for an order. `door` is the
// one that it's in, or was in last.
pub data CrabActor { door: Door, at: Point, has_shell: Bool = true }

pub fn CrabActor.new(game: Game) -> CrabActor {
  door = game.crab_door() else return CrabActor { door: :pinhole, at: lair(:pinhole) }
  CrabActor { door, at: door.at }
}

pub fn CrabActor.follow(edit self, game: Game, elapsed: F64) {
  if game.visit_to(@door) == :plugged { @has_shell = false }
  var goal = lair(@door)
  if game.crab_door() is some(door) {
    if @opacity() == 0.0 { self = CrabActor { door, at: lair(door) } }
    (@door, goal) = (door, door.at)
  }

  (step, distance) = (elapsed * scuttle_speed, @at.distance_to(goal))
  @at = if step < distance { @at.toward(goal, step / distance) } else { goal }
  if @at == @door.at and game.crab_door() == @door { @has_shell = true }
}

pub fn CrabActor.opacity(self) -> F64 { ease(@at.distance_to(lair(@door)) / 50.0) }

// Where the crab fades from sight as it leaves a door.
fn lair(door: Door) -> Point { door.at + point(sponge.outward(door) * 130.0, 90.0) }

// The pair moves up into the wide part of the sponge as it grows.
fn perch(who: Who, width_mm: F64) -> Point {
  grown = (width_mm - 4.0) / 8.0
  match who {
    :pip => point(480.0, 480.0).toward(point(504.0, 388.0), grown)
    :juno => point(526.0, 436.0).toward(point(498.0, 274.0), grown)
  }
}

fn position(activity: Activity, home: Point, share: F64) -> Point {
  match activity {
    :idle | :resting => home
    :tending => home + point((share * tau).sin() * 30.0, (share * pi).sin() * -60.0)
    :clearing(door) => at_work(home, door, 14.0, share)

    // It keeps back, so that only its claws reach the crab.
    :shooing(door) => at_work(home, door, 26.0 + F64(door.width) * 5.0, share)
    :leaving(trip) => along_route(home, trip.out.door, trip.site, share)
    :gathering(trip) => above(trip.site)
    :returning(trip) => along_route(home, trip.back.door, trip.site, 1.0 - share)
  }
}

// Swims over to just inside a door, stays a while, and swims home.
fn at_work(home: Point, door: Door, gap: F64, share: F64) -> Point {
  home.toward(door.at - point(sponge.outward(door) * gap, 0.0), ease(min(share, 1.0 - share) * 4.0))
}

fn above(site: Site) -> Point { site.at() - point(0.0, 34.0) }

// Two curves that meet in the door, and are level there, so that a shrimp goes straight through it.
pub fn along_route(home: Point, door: Door, site: Site, share: F64) -> Point {
  inside = home.distance_to(door.at)
  outside = if is_round(door, site) {
    to_crest(door) + crest.distance_to(above(site))
  } else {
    door.at.distance_to(above(site))
  }

  swum = ease(share) * (inside + outside)
  out = point(sponge.outward(door), 0.0)
  if swum < inside {
    return curve(home, door.at - out * 70.0, door.at, swum / inside)
  }

  if is_round(door, site) { return round_outside(door, site, swum - inside) }
  curve(door.at, door.at + out * 110.0, above(site), (swum - inside) / outside)
}

// A shrimp that leaves on the far side from its site swims over the top of the sponge, by here.
const crest = point(hearth.x, 48.0)

// About how far it is from a door to the crest, allowing for the swing out.
fn to_crest(door: Door) -> F64 { door.at.distance_to(crest) + 180.0 }

// Where a shrimp is once it has swum this far from its door.
fn round_outside(door: Door, site: Site, swum: F64) -> Point {
  out = point(sponge.outward(door), 0.0)
  if swum < to_crest(door) {
    (low, high, share) = (door.at + out * 130.0, crest + out * 290.0, swum / to_crest(door))
    return curve(door.at, low, high, share).toward(curve(low, high, crest, share), share)
  }

  curve(
    crest,
    crest - out * 280.0,
    above(site),
    (swum - to_crest(door)) / crest.distance_to(above(site)),
  )
}

fn curve(from: Point, pull: Point, to: Point, share: F64) -> Point {
  from.toward(pull, share).toward(pull.toward(to, share), share)
}
