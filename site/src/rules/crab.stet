// The crab, which takes one door in each of the first four years. Time is counted in tides from the
// start of the game, so year 1 has tides 0 to 23.
import ./doors { Door, Stage, doors_outgrown_next }
import ./sea { Sea, tide_of_year, tides_per_year }
import ./years { Home }

pub const shooing_tides = 3

// The last tide on which a shoo can be ordered, numbered from 1 as on the bar. That shoo takes
// tides 22, 23 and 24, and so ends just as the year does.
pub const last_shooing_tide = tides_per_year - shooing_tides + 1

pub fn is_time_to_shoo(tide: Int) -> Bool { tide_of_year(tide) <= last_shooing_tide }

// What the crab does with a door, once that door's year has come.
type Stay = spares | keeps | leaves(tide: Int)

// How things stand at a door. The crab is `sitting` there until a shoo is ordered.
pub type Visit = spared | coming | sitting | being_shooed | shooed | plugged

pub type Crab { stays: [Stay; 8] = [:spares; 8] }
  // It never takes both doors of a molt, so a shrimp that fits any door has one that's open.
  claim every molt in 0..4 {
    @stays[2 * molt] == :spares or @stays[2 * molt + 1] == :spares
  }
  // A shoo ends within the year that it was ordered in.
  claim every door: Door {
    if @stays[Int(door)] is :leaves(tide) { arrival_at(door) < tide <= arrival_at(door) + 24 }
  }

// What a game without the crab has in its place.
pub fn Crab.absent() -> Crab {
  claim every door: Door { not result.wants(door) }

  Crab {}
}

pub fn Crab.new(sea: Sea) -> Crab {
  // Of the two doors that a molt closes, it takes the one with the stronger current, or else the
  // narrower.
  claim every door: Door {
    result.wants(door) == every other: Door {
      if other != door and year_of(other) == year_of(door) {
        sea.current(door) > sea.current(other)
          or (sea.current(door) == sea.current(other) and door.width < other.width)
      }
    }
  }

  // Until it's shooed, each of those doors is shut from the start of its year, for good.
  claim every door: Door {
    every tide: Int {
      result.shuts(door, tide, 1) == (result.wants(door) and tide >= 24 * (year_of(door) - 1))
    }
  }

  var stays: [Stay; 8] = [:spares; 8]
  for narrower in 0..8 by 2 {
    is_wider_stronger = sea.currents[narrower + 1] > sea.currents[narrower]
    stays[if is_wider_stronger { narrower + 1 } else { narrower }] = :keeps
  }

  Crab { stays }
}

// The year in which the crab would take this door, which is the number of the molt that closes it.
pub fn year_of(door: Door) -> Int {
  claim any stage: Stage {
    Int(stage) + 1 == result and doors_outgrown_next(stage).has(door)
  }

  Int(door) / 2 + 1
}

fn arrival_at(door: Door) -> Int { (year_of(door) - 1) * tides_per_year }

// Whether this is one of its four doors.
pub fn Crab.wants(self, door: Door) -> Bool { @stays[Int(door)] != :spares }

pub fn Crab.door_in(self, year: Int) -> Door? {
  Door.all.first_where(door => @wants(door) and year_of(door) == year)
}

// Whether it takes a door just as this tide begins.
pub fn Crab.arrives_at(self, tide: Int) -> Bool {
  Door.all.any(door => @stays[Int(door)] == :keeps and arrival_at(door) == tide)
}

// Whether a door is shut during any of this many tides, starting with `from`.
pub fn Crab.shuts(self, door: Door, from: Int, tides: Int) -> Bool {
  match @stays[Int(door)] {
    :spares => false
    :keeps => from > arrival_at(door) - tides
    :leaves(tide) => from > arrival_at(door) - tides and from < tide
  }
}

pub proof fn shuts_looks_at_every_tide(crab: Crab, door: Door, from: Size, tides: Size) {
  require tides >= 1

  claim crab.shuts(door, from, tides)
    == any tide in from..from + tides { crab.shuts(door, tide, 1) }

  first = max(from, arrival_at(door))
  prove if crab.shuts(door, from, tides) {
    from <= first < from + tides and crab.shuts(door, first, 1)
  }
}

// Whether a door would still be shut at the end of their lives, if no more shoos were ordered.
pub spec fn Crab.will_keep(self, door: Door) -> Bool { @shuts(door, 12 * 24, 1) }

// The tides stop when the pair settles, so that decides at once what becomes of each door.
pub fn Crab.visit_to(self, door: Door, tide: Int, is_settled: Bool) -> Visit {
  match @stays[Int(door)] {
    :spares => :spared
    _ if tide < arrival_at(door) => if is_settled { :spared } else { :coming }
    :keeps if is_settled or tide >= arrival_at(door) + tides_per_year => :plugged
    :keeps => :sitting
    :leaves(gone) => if is_settled or tide >= gone { :shooed } else { :being_shooed }
  }
}

// A home without the doors that the crab has taken by this year, and that no shoo has been ordered
// for.
pub fn Crab.spoil(self, home: Home, year: Int) -> Home {
  Home {
    ..home,
    cleared: home.cleared.filter(door => @stays[Int(door)] != :keeps or year_of(door) > year),
  }
}

pub fn Crab.shoo(edit self, door: Door, tide: Int) {
  proved require @visit_to(door, tide, false) == :sitting
  proved require is_time_to_shoo(tide)

  @stays[Int(door)] = :leaves(tide + shooing_tides)
}
