const snow = Site.patch(:snow_drift)

fn grown_to(stage: Stage) -> Shrimp { Shrimp { stage } }

// What the shrimp is doing, and how big it is, after each tide of its errand.
fn follow(edit shrimp: Shrimp) -> List<(Activity, Stage)> {
  var seen = List<(Activity, Stage)>()
  while not shrimp.is_idle() {
    _ = shrimp.pass_tide()
    seen.push((shrimp.activity, shrimp.stage))
  }

  seen
}

test "food arrives only when the shrimp is home" {
  var shrimp = Shrimp()
  shrimp.set_out(snow, 3)
  var delivered = List<Int>()
  for _ in 0..6 { delivered.push(shrimp.pass_tide()) }
  expect delivered == [0, 0, 0, 0, 3, 0]
}

test "a shrimp that molts outside comes home by a wider door" {
  var shrimp = Shrimp()
  shrimp.eat_for_molt()
  shrimp.set_out(snow, 6)
  expect follow(edit shrimp) == [
    (:leaving(:pinhole, snow), :hatchling),
    (:gathering(snow), :youngster),
    (:returning(:keyhole, snow), :youngster),
    (:returning(:keyhole, snow), :youngster),
    (:idle, :youngster),
  ]
}

test "the last molt is postponed until the shrimp is home" {
  var shrimp = grown_to(:adolescent)
  shrimp.eat_for_molt()
  shrimp.set_out(snow, 12)
  for tide in 1..=10 {
    _ = shrimp.pass_tide()
    expect shrimp.stage == :adolescent
    expect shrimp.is_postponing() == (tide >= 5)
  }

  expect shrimp.pass_tide() == 12
  expect shrimp.stage == :adult and shrimp.is_idle() and not shrimp.is_molt_due
}

test "a shrimp doesn't molt until it's out of the door that it's clearing" {
  var shrimp = Shrimp()
  shrimp.eat_for_molt()
  shrimp.clear(:pinhole)
  expect follow(edit shrimp).map(seen => seen.1) == [:hatchling, :hatchling, :hatchling, :youngster]
}

test "stage_outside foretells the size at which a shrimp gathers" (
  stage: Stage,
  site: Site,
  has_eaten: Bool,
) {
  if stage == :adult { return }
  var shrimp = grown_to(stage)
  if has_eaten { shrimp.eat_for_molt() }
  foretold = shrimp.stage_outside()
  shrimp.set_out(site, 0)
  expect follow(edit shrimp).has((:gathering(site), foretold))
}

test "a trip goes just as trip_to foretold" (stage: Stage, site: Site, has_eaten: Bool) {
  var shrimp = Shrimp { stage, is_molt_due: has_eaten and stage != :adult }
  trip = shrimp.trip_to(site) else return
  shrimp.set_out(site, 0)
  expect shrimp.activity == :leaving(trip.out, site)
  seen = follow(edit shrimp).map(step => step.0)
  expect seen.size == trip.tides and seen.has(:returning(trip.back, site))
}
