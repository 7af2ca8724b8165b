// What differs from one game to the next. A sea's number decides all of it, so that friends can
// play the same one.
import random
import ./doors { Door }
import ./seafloor { Patch }

pub const life_years = 12
pub const tides_per_year = 24

// The rules count tides from 0, through the whole game. This is a tide's number as the bar shows
// it, from 1 to 24 within its year.
pub fn tide_of_year(tide: Int) -> Int { tide % tides_per_year + 1 }

pub type SeaNumber = Int where 1 <= it <= 9999, "Choose a sea from 1 to 9999."
pub type Current = Int where 1 <= it <= 4

pub table Weather | label: Str {
  calm            | "Calm"
  bloom           | "Plankton bloom"
  lean            | "Lean year"
  storm           | "Silt storm"
  quake           | "Seaquake"
}

pub data Sea {
  number: SeaNumber,
  currents: [Current; 8],
  food: [u8; 5],
  weather: [Weather; life_years],
}

// The current that flows through this door once it's cleared.
pub fn Sea.current(self, door: Door) -> Current { @currents[Int(door)] }

pub fn total_food(patches: [u8; 5]) -> Int {
  Int(patches[0]) + patches[1] + patches[2] + patches[3] + patches[4]
}

pub fn Sea.new(number: SeaNumber) -> Sea {
  claim total_food(result.food) >= 120

  // Only `below` and `shuffle` are used, since Stet keeps their results the same in each release.
  var rng = random.new(number)

  // The narrow doors get the strong currents, which is what makes it costly to grow early.
  var currents: [Current; 8] = [4, 3, 2, 2, 3, 2, 1, 1]
  rng.shuffle(edit currents[..4])
  rng.shuffle(edit currents[4..])

  // Each patch has from 75% to 125% of its usual food.
  var food: [u8; 5] = [0; 5]
  for patch in Patch.all {
    food[Int(patch)] = u8(patch.usual_food * (75 + rng.below(51)) / 100)
  }

  Sea { number, currents, food, weather: deal_weather(edit rng) }
}

// The first years are calm, and the rest are dealt from a deck that has a few cards to spare.
fn deal_weather(edit rng: random.Rng) -> [Weather; life_years] {
  var deck: [Weather; life_years] = [
    :calm, :calm, :calm, :calm, :bloom, :bloom, :lean, :lean, :storm, :storm, :quake, :quake,
  ]
  rng.shuffle(edit deck)
  deck[..3].fill(:calm)
  deck
}

pub fn Sea.next_number(self) -> SeaNumber { SeaNumber.of(@number + 1) else 1 }
