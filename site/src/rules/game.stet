// The pair's youth, as it stands. The parts in game/ have what can be done with it.
import ./crab { Crab, Visit, is_time_to_shoo }
import ./doors { Door, doors_outgrown_next, doors_that_fit, fits, food_to_grow_up }
import ./sea { Sea, SeaNumber, life_years, tides_per_year, total_food }
import ./seafloor { Furnishing, Patch, Site }
import ./shrimp { Shrimp, Trip, clearing_tides, tending_tides }
import ./years { Home, Year, full_health, live_out }

part game/forecast, game/orders, game/refusals, game/tides
part game/order_specs, game/proofs, game/tide_specs

pub const max_furnishings = 3

pub table Who | label: Str {
  pip         | "Pip"
  juno        | "Juno"
}

pub fn Who.partner(self) -> Who {
  if self == :pip { :juno } else { :pip }
}

pub type Order = visit(Site) | clear(Door) | tend | molt | rest | shoo

// `home` includes work that's still under way, since work always gets finished, and so that both
// shrimp can't be sent to do the same job.
pub type Game {
  pub readonly sea: Sea,
  pub readonly crab: Crab,
  pub readonly pair: [Shrimp; 2] = [Shrimp(), Shrimp()],
  pub readonly home: Home = Home {},
  pub readonly larder: Int = 0,
  pub readonly tide: Int = 0,
  patches: [u8; 5],
}
  claim @larder >= 0 and 0 <= @tide <= 11 * 24
  // There's always enough food in the sea for both to finish growing.
  claim spare_food(@larder, @patches, @pair) >= 0
  claim @home.furnishings.size <= max_furnishings
  // No food appears or vanishes. All that the sea was dealt is in a patch, on its way home or in
  // the larder, or has bought something that they have.
  claim total_food(@sea.food)
    == total_food(@patches) + @pair[0].food + @pair[1].food + @larder + food_spent(@home, @pair)
  // No door's current is counted twice, and no furnishing takes up two places.
  claim every door: Door { @home.cleared.count(other => other == door) <= 1 }
  claim every find: Furnishing { @home.furnishings.count(other => other == find) <= 1 }
  // No errand that's under way will meet a shut door.
  claim @pair[0].is_clear_of(@crab, @tide) and @pair[1].is_clear_of(@crab, @tide)

// What their doors, health and molts must have cost. The prices are written out again here, so
// that a slip in `cost` can't change both.
spec fn food_spent(home: Home, pair: [Shrimp; 2]) -> Int {
  // The health starts at 3, and tending costs 4, then 7, then 10, and so on.
  on_tending = (home.health - 3) * (3 * home.health - 4) / 2
  2 * home.cleared.size + on_tending + food_eaten(pair[0]) + food_eaten(pair[1])
}

spec fn food_eaten(shrimp: Shrimp) -> Int {
  match shrimp.coming_stage() {
    :hatchling => 0
    :youngster => 3
    :juvenile => 3 + 5
    :adolescent => 3 + 5 + 8
    :adult => 3 + 5 + 8 + 12
  }
}

fn spare_food(larder: Int, patches: [u8; 5], pair: [Shrimp; 2]) -> Int {
  food_once_grown(larder, pair) + total_food(patches)
}

// What the larder would hold once every haul was home and every molt paid for. It's below zero if
// they have yet to gather enough.
fn food_once_grown(larder: Int, pair: [Shrimp; 2]) -> Int {
  needed = food_to_grow_up(pair[0].coming_stage()) + food_to_grow_up(pair[1].coming_stage())
  larder + pair[0].food + pair[1].food - needed
}

pub fn Game.new(number: SeaNumber, has_crab: Bool = false) -> Game {
  claim result.has_crab() == has_crab
  claim if has_crab { result.crab == Crab(result.sea) }

  sea = Sea(number)
  Game { sea, crab: if has_crab { Crab(sea) } else { Crab.absent() }, patches: sea.food }
}

pub fn Game.shrimp(self, who: Who) -> Shrimp { @pair[Int(who)] }
pub fn Game.food_at(self, patch: Patch) -> Int { @patches[Int(patch)] }
pub fn Game.has_crab(self) -> Bool { Door.all.any(door => @crab.wants(door)) }
pub fn Game.year(self) -> Int { @tide / tides_per_year + 1 }
pub fn Game.is_settled(self) -> Bool { @pair[0].stage == :adult and @pair[1].stage == :adult }

// Youth ends when both are too big to leave, or when no year is left for a brood.
pub fn Game.is_over(self) -> Bool { @is_settled() or @year() >= life_years }

pub fn Game.is_shut(self, door: Door) -> Bool { @crab.shuts(door, @tide, 1) }
pub fn Game.visit_to(self, door: Door) -> Visit { @crab.visit_to(door, @tide, @is_settled()) }

pub fn Game.crab_door(self) -> Door? {
  Door.all.first_where(door => @visit_to(door) is :sitting | :being_shooed)
}

pub fn Game.plugged(self) -> List<Door> { Door.all.filter(door => @visit_to(door) == :plugged) }

// The door that the crab is in is still an exit, since it may be shooed. A plugged one isn't.
pub fn Game.exits(self, who: Who) -> List<Door> {
  claim every door: Door {
    result.has(door) == (door.width > @shrimp(who).stage.width and @visit_to(door) != :plugged)
  }

  doors_that_fit(@shrimp(who).stage).filter(door => @visit_to(door) != :plugged)
}

// The exits that this shrimp will lose by its next molt.
pub fn Game.exits_lost(self, who: Who) -> List<Door> {
  doors_outgrown_next(@shrimp(who).stage).filter(door => @visit_to(door) != :plugged)
}
