import ./sea { SeaNumber }

const rough_sea = Sea {
  number: 1,
  currents: [4, 3, 2, 2, 3, 2, 1, 1],
  food: [0; 5],
  weather: [:calm, :calm, :calm, :calm, :calm, :quake, :calm, :bloom, :lean, :storm, :quake, :calm],
}

// The last six broods of a sponge whose flow is 2 + 2 + 4, and whose health is 5.
fn broods(take furnishings: List<Furnishing>, larder: Int = 0) -> List<Int> {
  home = Home { health: 5, cleared: [:keyhole, :pinhole], furnishings }
  live_out(rough_sea, home, larder, 6).map(year => year.young)
}

test "blooms and lean years pass, but storms and quakes leave their mark" {
  // The harvests are 8 × 5, half as much again, half, 4 × 5, and then 4 × 3 twice.
  expect broods([]) == [30, 50, 10, 10, 2, 2]
}

test "each furnishing does its own job" {
  expect broods([:lantern]) == [30, 50, 30, 10, 2, 2]
  expect broods([:broom]) == [30, 50, 10, 30, 14, 14]
  expect broods([:anchor]) == [30, 50, 10, 10, 10, 10]
  expect broods([:garden]) == [45, 65, 25, 25, 17, 17]
  expect broods([:cradle]) == [37, 62, 12, 12, 2, 2]
}

test "leftovers feed only the first brood" {
  expect broods([], larder: 7) == [37, 50, 10, 10, 2, 2]
}

test "a sponge that nobody looked after feeds no young" {
  expect total_young(live_out(rough_sea, Home {}, 0, 1)) == 0
}

expect live_out(rough_sea, Home {}, 50, 12).is_empty()

test "no investment ever costs them young" (
  number: SeaNumber,
  health: Health,
  doors: [Bool; 8],
  owned: [Bool; 5],
  door: Door,
  gift: Furnishing,
) {
  sea = Sea(number)
  home = Home {
    health,
    cleared: Door.all.filter(other => doors[Int(other)] and other != door),
    furnishings: Furnishing.all.filter(other => owned[Int(other)]),
  }

  for improved in [
    Home { ..home, health: min(health + 1, full_health) },
    Home { ..home, cleared: home.cleared + [door] },
    Home { ..home, furnishings: home.furnishings + [gift] },
  ] {
    expect total_young(live_out(sea, improved, 0, 3)) >= total_young(live_out(sea, home, 0, 3))
  }
}
