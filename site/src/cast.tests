import ./rules/crab { Crab }
import ./rules/doors { Stage, doors_that_fit }
import ./rules/playing { all_sites, played_with_crab }
import ./rules/scripts
import ./rules/sea { Sea }
import ./rules/shrimp { Trip }

// The lid rises 36 above the rim, and the widest shrimp that can be out is 18 from back to middle.
pub fn is_inside(at: Point) -> Bool {
  (at.x - hearth.x).abs() < sponge.half_width(at.y) and at.y > sponge.top - 36.0 - 18.0
}

const frames_per_tide = 200

pub fn grown_to(stage: Stage, has_eaten: Bool) -> Shrimp {
  var shrimp = Shrimp()
  while shrimp.stage != stage {
    shrimp.eat_for_molt()
    shrimp.rest()
    _ = shrimp.pass_tide()
  }

  if has_eaten { shrimp.eat_for_molt() }
  shrimp
}

// How a shrimp is drawn in each frame, from the start of its errand until it's been home a while.
pub fn film(who: Who, take shrimp: Shrimp) -> List<Pose> {
  width = shrimp.stage.width
  start = Pose { at: perch(who, F64(width)), width_mm: F64(width), facing: 1.0 }
  var actor = Actor { pose: start, shell_width: width }, poses: List<Pose> = [start]
  for _ in 0..18 {
    for frame in 0..frames_per_tide {
      actor.follow(who, shrimp, F64(frame) / F64(frames_per_tide), 1.0 / F64(3 * frames_per_tide))
      poses.push(actor.pose)
    }

    _ = shrimp.pass_tide()
  }

  expect shrimp.is_idle()
  poses
}

fn crossings_in(poses: [Pose]) -> List<Pose> {
  var crossings = List<Pose>()
  for i in 1..poses.size {
    if is_inside(poses[i].at) != is_inside(poses[i - 1].at) { crossings.push(poses[i]) }
  }

  crossings
}

test "every trip is drawn out by one door and back by the other, even with a molt between" {
  (who, has_eaten) = (each(Who.all), each(false, true))
  stage = each(Stage.hatchling, :youngster, :juvenile, :adolescent)
  for site in all_sites {
    shrimp = grown_to(stage, has_eaten)
    check_film(
      who,
      shrimp,
      shrimp.trip_to(site, Crab.absent(), 0) else panic("only an adult has no trip"),
    )
  }
}

fn check_film(who: Who, take shrimp: Shrimp, trip: Trip) {
  shrimp.set_out(trip, 0)
  poses = film(who, shrimp)

  crossings = crossings_in(poses)
  expect is_inside(poses[0].at) and crossings.size == 2
  expect crossings_in(poses[..=trip.out.tides * frames_per_tide]).size == 1
  for i, door in [trip.out.door, trip.back.door] {
    expect crossings[i].at.distance_to(door.at) < 7.0
    expect crossings[i].width_mm < F64(door.width)
  }

  // It gets to its site, stays in the scene, and never jumps on the way.
  expect poses.any(pose => pose.at.distance_to(trip.site.at()) < 40.0)
  expect poses.all(pose => 20.0 < pose.at.x < 980.0 and 20.0 < pose.at.y < 700.0)
  for i in 1..poses.size { expect poses[i].at.distance_to(poses[i - 1].at) < 7.0 }
}

test "a trip that the crab has changed is drawn by its doors too, and round the outside" {
  set_time_limit(2m)
  (who, has_eaten) = (each(Who.all), each(false, true))
  shrimp = grown_to(each(Stage.hatchling, :youngster, :juvenile, :adolescent), has_eaten)

  // Many seas and tides give the same trip, and each is filmed once.
  var trips = Set<Trip>()
  for number in 1..=80 {
    crab = Crab(Sea(number))
    for site in all_sites {
      for tide in 0..=72 by 4 {
        trips.add(shrimp.trip_to(site, crab, tide) else panic("only an adult has no trip"))
      }
    }
  }

  expect trips.any(trip => is_round(trip.out.door, trip.site))
  for trip in trips { check_film(who, shrimp, trip) }
}

test "a shrimp that works or molts at home is never drawn outside" {
  (who, stage, has_eaten) = (each(Who.all), each(Stage.all), each(false, true))
  idle = grown_to(stage, has_eaten and stage != :adult)
  var resting = copy idle, tending = copy idle
  resting.rest()
  tending.tend()

  var workers: List<Shrimp> = [resting, tending]
  for door in doors_that_fit(stage) {
    var clearing = copy idle
    clearing.clear(door)
    workers.push(clearing)
  }

  for door in Door.all.filter(door => door.width <= stage.width) {
    var shooing = copy idle
    shooing.shoo(door)
    workers.push(shooing)
  }

  for shrimp in workers { expect film(who, shrimp).all(pose => is_inside(pose.at)) }
}

test "the crab walks to its next door without its shell, though the tides are waiting" {
  var crab = CrabActor(played_with_crab(scripts.tide_20))
  expect crab == CrabActor { door: :pinhole, at: Door.pinhole.at }
  crab.follow(played_with_crab(scripts.year_2), 0.4)
  expect Door.keyhole.at.y < crab.at.y < Door.pinhole.at.y
  expect crab.opacity() == 1.0 and not crab.has_shell
  crab.follow(played_with_crab(scripts.year_2), 9.0)
  expect crab == CrabActor { door: :keyhole, at: Door.keyhole.at }
}

test "the crab is seen leaving, with its shell only if it was shooed" {
  (before, after, has_shell) = each(
    (scripts.shoo_ordered, "{scripts.shoo_ordered}, J Rest", true),
    (scripts.one_molt_left, scripts.settled_in_year_2, false),
  )

  var crab = CrabActor(played_with_crab(before))
  crab.follow(played_with_crab(after), 0.4)
  expect crab.opacity() == 1.0 and crab.has_shell == has_shell and not is_inside(crab.at)
  crab.follow(played_with_crab(after), 9.0)
  expect crab.opacity() == 0.0 and CrabActor(played_with_crab(after)).opacity() == 0.0
}

expect CrabActor(Game(1)).opacity() == 0.0

test "a shrimp that's on an errand is drawn there from the first frame" {
  game = played_with_crab(
    each("P Whale bone, J Snow drift", "{scripts.two_hauls}, P Whale bone, J Tend")
  )
  var actor = Actor(game, :pip)
  first = actor.pose.at
  actor.follow(:pip, game.shrimp(:pip), 0.0, 1.0)
  expect first == actor.pose.at and not is_inside(first)
}

// A shrimp of this size at home.
pub fn posed(who: Who, stage: Stage, facing: F64, tilt: F64) -> Actor {
  width_mm = F64(stage.width)
  Actor {
    pose: Pose { at: perch(who, width_mm), width_mm, facing, tilt },
    shell_width: stage.width,
  }
}
