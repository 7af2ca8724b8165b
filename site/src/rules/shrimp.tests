const snow = Site.patch(:snow_drift)

fn grown_to(stage: Stage) -> Shrimp { Shrimp { stage } }

fn send(edit shrimp: Shrimp, site: Site, food: Int) -> Trip {
  trip = shrimp.trip_to(site, Crab.absent(), 0) else panic("only an adult has no trip")
  shrimp.set_out(trip, food)
  trip
}

// What the shrimp is doing, and how big it is, after each tide of its errand.
fn follow(edit shrimp: Shrimp) -> List<(Activity, Stage)> {
  var seen = List<(Activity, Stage)>()
  while not shrimp.is_idle() {
    _ = shrimp.pass_tide()
    seen.push((shrimp.activity, shrimp.stage))
  }

  seen
}

test "food arrives only when the shrimp is home" {
  var shrimp = Shrimp()
  _ = send(edit shrimp, snow, 3)
  var delivered = List<Int>()
  for _ in 0..6 { delivered.push(shrimp.pass_tide()) }
  expect delivered == [0, 0, 0, 0, 3, 0]
}

test "a shrimp that molts outside comes home by a wider door" {
  var shrimp = Shrimp()
  shrimp.eat_for_molt()
  trip = send(edit shrimp, snow, 6)
  expect (trip.site, trip.out.door, trip.back.door) == (snow, :pinhole, :keyhole)
  expect follow(edit shrimp) == [
    (:leaving(trip), :hatchling),
    (:gathering(trip), :youngster),
    (:returning(trip), :youngster),
    (:returning(trip), :youngster),
    (:idle, :youngster),
  ]
}

test "the last molt is postponed until the shrimp is home" {
  var shrimp = grown_to(:adolescent)
  shrimp.eat_for_molt()
  _ = send(edit shrimp, snow, 12)
  for tide in 1..=10 {
    _ = shrimp.pass_tide()
    expect shrimp.stage == :adolescent
    expect shrimp.is_postponing() == (tide >= 5)
  }

  expect shrimp.pass_tide() == 12
  expect shrimp.stage == :adult and shrimp.is_idle() and not shrimp.is_molt_due
}

test "a shrimp doesn't molt until it's out of the door that it's clearing" {
  var shrimp = Shrimp()
  shrimp.eat_for_molt()
  shrimp.clear(:pinhole)
  expect follow(edit shrimp).map(seen => seen.1) == [:hatchling, :hatchling, :hatchling, :youngster]
}

test "stage_outside foretells the size at which a shrimp gathers" (
  stage: Stage,
  site: Site,
  has_eaten: Bool,
) {
  if stage == :adult { return }
  var shrimp = grown_to(stage)
  if has_eaten { shrimp.eat_for_molt() }
  foretold = shrimp.stage_outside()
  trip = send(edit shrimp, site, 0)
  expect follow(edit shrimp).has((:gathering(trip), foretold))
}

test "a trip goes just as trip_to foretold" (stage: Stage, site: Site, has_eaten: Bool) {
  var shrimp = Shrimp { stage, is_molt_due: has_eaten and stage != :adult }
  trip = shrimp.trip_to(site, Crab.absent(), 0) else return
  shrimp.set_out(trip, 0)
  expect (shrimp.activity.door(), shrimp.activity.site()) == (trip.out.door, site)
  seen = follow(edit shrimp).map(step => step.0)
  expect seen.size == trip.tides()
    and seen.any(step => step is :returning(_) and step.door() == trip.back.door)
}
