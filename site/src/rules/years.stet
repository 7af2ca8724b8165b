// The settled years, in which the pair lives on what it arranged.
import ./doors { Door }
import ./sea { Sea, Weather, life_years }
import ./seafloor { Furnishing }

pub const full_health = 10

// Some water gets through the lattice even when every door is silted up.
pub const seepage = 2

// What the pair eats in a year. Each piece of food beyond that becomes one of their young.
pub const appetite = 10

pub const garden_food = 15
pub const quake_damage = 2

pub type Health = Int where 1 <= it <= full_health

pub data Home { health: Health = 3, cleared: List<Door> = [], furnishings: List<Furnishing> = [] }

pub fn Home.flow(self, sea: Sea) -> Int { seepage + @cleared.sum(door => sea.current(door)) }

// The furnishing that keeps this weather from doing any harm.
pub table shelter_from(weather: Weather) -> Furnishing? {
  :lean           => :lantern
  :storm          => :broom
  :quake          => :anchor
  :calm or :bloom => none
}

pub fn Home.is_sheltered_from(self, weather: Weather) -> Bool {
  shelter_from(weather) is some(shelter) and @furnishings.has(shelter)
}

// `number` counts from 1. `home` is as that year's weather left it, and `silted` is the door that a
// storm blocked.
pub data Year {
  key number: Int,
  weather: Weather,
  is_sheltered: Bool,
  silted: Door?,
  home: Home,
  young: Int,
}

// Every year of their lives after the one in which they settle. What's left in the larder goes to
// the first brood.
pub fn live_out(sea: Sea, arranged: Home, larder: Int, settled_year: Int) -> List<Year> {
  claim every year in result { year.young >= 0 }

  // There's one brood for each year that's left.
  claim result.size == max(life_years - settled_year, 0)
  claim every i, year in result {
    year.number == settled_year + 1 + i and year.weather == sea.weather[settled_year + i]
  }

  // Each year starts from the home that the last one left, and only the first has leftovers.
  claim every i, year in result {
    is_weathered(year, if i == 0 { arranged } else { result[i - 1].home }, sea)
  }

  claim every i, year in result {
    year.young == brood_size(year, sea, if i == 0 { larder } else { 0 })
  }

  // They live on what they arranged: once they're shut in, their home never gains anything.
  claim every year in result { has_gained_nothing(year.home, arranged) }

  var years = List<Year>(), home = arranged, leftovers = larder
  for number in settled_year + 1..=life_years {
    invariant years.size == number - settled_year - 1
    invariant leftovers == if years.size == 0 { larder } else { 0 }
    invariant identical(home, if years.size == 0 { arranged } else { years[years.size - 1].home })
    invariant has_gained_nothing(home, arranged)
    invariant every i, year in years {
      year.number == settled_year + 1 + i and year.weather == sea.weather[settled_year + i]
    }

    invariant every i, year in years {
      is_weathered(year, if i == 0 { arranged } else { years[i - 1].home }, sea)
    }

    invariant every i, year in years {
      year.young == brood_size(year, sea, if i == 0 { larder } else { 0 })
    }

    invariant every year in years { has_gained_nothing(year.home, arranged) }

    weather = sea.weather[number - 1]
    is_sheltered = home.is_sheltered_from(weather)
    felt = if is_sheltered { Weather.calm } else { weather }
    silted = home.suffer(felt, sea)
    young = home.brood(home.harvest(felt, sea) + replace(edit leftovers, 0))
    years.push(Year { number, weather, is_sheltered, silted, home, young })
  }

  years
}

// The spec functions below state the rules afresh, with their own figures. They call none of the
// code that they check, so that one slip can't change both.
spec fn is_struck_by(year: Year, weather: Weather, shelter: Furnishing) -> Bool {
  year.weather == weather and not year.home.furnishings.has(shelter)
}

// A quake takes 2 health but never the last, and a storm silts up one of the strongest clear doors.
// Nothing else changes their home.
spec fn is_weathered(year: Year, before: Home, sea: Sea) -> Bool {
  damage = if is_struck_by(year, :quake, :anchor) { 2 } else { 0 }
  loses_door = is_struck_by(year, :storm, :broom) and before.cleared.size > 0
  year.home.health == max(before.health - damage, 1)
    and (year.silted is not none) == loses_door
    and if year.silted is some(lost) {
      before.cleared.has(lost)
        and every door in before.cleared { sea.currents[Int(door)] <= sea.currents[Int(lost)] }
        and year.home.cleared == before.cleared.filter(door => door != lost)
    } else {
      year.home.cleared == before.cleared
    }
}

spec fn brood_size(year: Year, sea: Sea, leftovers: Int) -> Int {
  current = 2 + year.home.cleared.sum(door => sea.currents[Int(door)])
  usual = current * year.home.health
  caught = if year.weather == :bloom {
    usual + usual / 2
  } else if is_struck_by(year, :lean, :lantern) {
    usual / 2
  } else {
    usual
  }

  grown = if year.home.furnishings.has(:garden) { 15 } else { 0 }
  spare = max(caught + grown + leftovers - 10, 0)
  if year.home.furnishings.has(:cradle) { spare + spare / 4 } else { spare }
}

spec fn has_gained_nothing(home: Home, arranged: Home) -> Bool {
  home.health <= arranged.health
    and home.furnishings == arranged.furnishings
    and every door in home.cleared { arranged.cleared.has(door) }
}

// Does the weather's lasting damage, and returns the door that it blocked, if any.
fn Home.suffer(edit self, weather: Weather, sea: Sea) -> Door? {
  if weather == :quake { @health = max(@health - quake_damage, 1) }
  if weather != :storm { return none }
  strongest = try @cleared.max_by(door => sea.current(door))
  @cleared.retain(door => door != strongest)
  strongest
}

fn Home.harvest(self, weather: Weather, sea: Sea) -> Int {
  usual = @flow(sea) * @health
  filtered = match weather {
    :bloom => usual * 3 / 2
    :lean => usual / 2
    else => usual
  }

  filtered + if @furnishings.has(:garden) { garden_food } else { 0 }
}

fn Home.brood(self, food: Int) -> Int {
  spare = max(food - appetite, 0)
  if @furnishings.has(:cradle) { spare * 5 / 4 } else { spare }
}

pub fn total_young(years: [Year]) -> Int { years.sum(year => year.young) }
