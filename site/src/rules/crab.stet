// The crab, which takes one door in each of the first four years. Time is counted in tides from the
// start of the game, so year 1 has tides 0 to 23.
import ./doors { Door, Stage, exits_lost }
import ./sea { Sea, tides_per_year }

// What the crab does with a door, once that door's year has come.
type Stay = spares | keeps

pub type Crab { stays: [Stay; 8] = [:spares; 8] }
  // It never takes both of the widest doors, so a shrimp that fits any door has one that's open.
  claim @stays[6] == :spares or @stays[7] == :spares

// What a game without the crab has in its place.
pub fn Crab.absent() -> Crab {
  claim every door: Door { not result.wants(door) }

  Crab {}
}

pub fn Crab.new(sea: Sea) -> Crab {
  // Of the two doors that a molt closes, it takes the one with the stronger current, or else the
  // narrower.
  claim every door: Door {
    result.wants(door) == every other: Door {
      if other != door and year_of(other) == year_of(door) {
        sea.current(door) > sea.current(other)
          or (sea.current(door) == sea.current(other) and door.width < other.width)
      }
    }
  }

  var stays: [Stay; 8] = [:spares; 8]
  for narrower in 0..8 by 2 {
    is_wider_stronger = sea.currents[narrower + 1] > sea.currents[narrower]
    stays[if is_wider_stronger { narrower + 1 } else { narrower }] = :keeps
  }

  Crab { stays }
}

// The year in which the crab would take this door, which is the number of the molt that closes it.
pub fn year_of(door: Door) -> Int {
  claim any stage: Stage { Int(stage) + 1 == result and exits_lost(stage).has(door) }

  Int(door) / 2 + 1
}

fn arrival_at(door: Door) -> Int { (year_of(door) - 1) * tides_per_year }

// Whether this is one of its four doors.
pub fn Crab.wants(self, door: Door) -> Bool { @stays[Int(door)] != :spares }

pub fn Crab.door_in(self, year: Int) -> Door? {
  Door.all.first_where(door => @wants(door) and year_of(door) == year)
}

// Whether a door is shut during any of this many tides, starting with `from`.
pub fn Crab.shuts(self, door: Door, from: Int, tides: Int) -> Bool {
  match @stays[Int(door)] {
    :spares => false
    :keeps => from + tides > arrival_at(door)
  }
}
