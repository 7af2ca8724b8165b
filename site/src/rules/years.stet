// The settled years, in which the pair lives on what it arranged.
import ./doors { Door }
import ./sea { Sea, Weather, life_years }
import ./seafloor { Furnishing }

pub const full_health = 10

// Some water gets through the lattice even when every door is silted up.
pub const seepage = 2

// What the pair eats in a year. Each piece of food beyond that becomes one of their young.
pub const appetite = 10

pub const garden_food = 15
pub const quake_damage = 2

pub type Health = Int where 1 <= it <= full_health

pub data Home { health: Health = 3, cleared: List<Door> = [], furnishings: List<Furnishing> = [] }

pub fn Home.flow(self, sea: Sea) -> Int { seepage + @cleared.sum(door => sea.current(door)) }

// The furnishing that keeps this weather from doing any harm.
pub table shelter_from(weather: Weather) -> Furnishing? {
  :lean           => :lantern
  :storm          => :broom
  :quake          => :anchor
  :calm or :bloom => none
}

pub fn Home.is_sheltered_from(self, weather: Weather) -> Bool {
  shelter_from(weather) is some(shelter) and @furnishings.has(shelter)
}

// `number` counts from 1. `home` is as that year's weather left it, and `silted` is the door that a
// storm blocked.
pub data Year {
  key number: Int,
  weather: Weather,
  is_sheltered: Bool,
  silted: Door?,
  home: Home,
  young: Int,
}

// Every year of their lives after the one in which they settle. What's left in the larder goes to
// the first brood.
pub fn live_out(sea: Sea, arranged: Home, larder: Int, settled_year: Int) -> List<Year> {
  claim every year in result { year.young >= 0 }

  var years = List<Year>(), home = arranged, leftovers = larder
  for number in settled_year + 1..=life_years {
    weather = sea.weather[number - 1]
    is_sheltered = home.is_sheltered_from(weather)
    felt = if is_sheltered { Weather.calm } else { weather }
    silted = home.suffer(felt, sea)
    young = home.brood(home.harvest(felt, sea) + replace(edit leftovers, 0))
    years.push(Year { number, weather, is_sheltered, silted, home, young })
  }

  years
}

// Does the weather's lasting damage, and returns the door that it blocked, if any.
fn Home.suffer(edit self, weather: Weather, sea: Sea) -> Door? {
  if weather == :quake { @health = max(@health - quake_damage, 1) }
  if weather != :storm { return none }
  strongest = try @cleared.max_by(door => sea.current(door))
  @cleared.retain(door => door != strongest)
  strongest
}

fn Home.harvest(self, weather: Weather, sea: Sea) -> Int {
  usual = @flow(sea) * @health
  filtered = match weather {
    :bloom => usual * 3 / 2
    :lean => usual / 2
    else => usual
  }

  filtered + if @furnishings.has(:garden) { garden_food } else { 0 }
}

fn Home.brood(self, food: Int) -> Int {
  spare = max(food - appetite, 0)
  if @furnishings.has(:cradle) { spare * 5 / 4 } else { spare }
}

pub fn total_young(years: [Year]) -> Int { years.sum(year => year.young) }
