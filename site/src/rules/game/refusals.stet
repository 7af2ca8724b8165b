// Which orders can be given, and why the others can't.
part of game

pub type Refusal =
  | busy
  // Of a trip.
  | picked_clean
  | already_theirs(Furnishing)
  | shut_in
  | no_room
  | too_heavy(Furnishing)
  // Of clearing. A door is `shut` if it is now, or would be before the job was done.
  | shut(Door)
  | already_cleared(Door)
  | outgrown(Door)
  // Of tending, or of a molt.
  | in_full_health
  | molt_due
  | fully_grown
  // Of a shoo.
  | no_crab
  | being_shooed
  | too_late_to_shoo
  | too_small_to_shoo(Door)
  // Of any order that costs food.
  | too_poor
  | needed_to_grow

// What would come of an order if its shrimp were free. One that's `ruinous` would be accepted, but
// would keep them from settling in time for any brood.
pub type Prospect = fine | ruinous | refused(Refusal)

// Why this order can't be given now, or none if it can.
pub fn Game.refusal(self, who: Who, order: Order) -> Refusal? {
  if @needs_orders(who) { @obstacle(who, order) } else { :busy }
}

spec fn Game.accepts(self, who: Who, order: Order) -> Bool { @refusal(who, order) is none }

// What would stand in the way of this order even if the shrimp were free.
pub fn Game.obstacle(self, who: Who, order: Order) -> Refusal? {
  shrimp = @shrimp(who)
  match order {
    :visit(:patch(patch)) if @food_at(patch) == 0 => :picked_clean
    :visit(:find(find)) if @home.furnishings.has(find) => :already_theirs(find)
    :visit(_) if shrimp.stage == :adult => :shut_in
    :visit(:find(_)) if @home.furnishings.size >= max_furnishings => :no_room
    :visit(:find(find)) if find.weight > shrimp.stage_outside().load => :too_heavy(find)
    :clear(door) if @is_shut(door) => :shut(door)
    :clear(door) if @home.cleared.has(door) => :already_cleared(door)
    :clear(door) if not fits(shrimp.stage, door) => :outgrown(door)
    :clear(door) if @crab.shuts(door, @tide, clearing_tides) => :shut(door)
    :tend if @home.health == full_health => :in_full_health
    :molt if shrimp.is_molt_due => :molt_due
    :molt if shrimp.stage == :adult => :fully_grown
    :shoo => @obstacle_to_shoo(shrimp)
    _ if @cost(who, order) > @larder => :too_poor
    :clear(_) | :tend if @cost(who, order) > spare_food(@larder, @patches, @pair) => :needed_to_grow
    else => none
  }
}

fn Game.obstacle_to_shoo(self, shrimp: Shrimp) -> Refusal? {
  door = @crab_door() else return :no_crab
  if @visit_to(door) == :being_shooed { return :being_shooed }
  if not is_time_to_shoo(@tide) { return :too_late_to_shoo }
  if fits(shrimp.stage, door) { :too_small_to_shoo(door) } else { none }
}

pub fn Game.prospect(self, who: Who, order: Order) -> Prospect {
  claim result != :refused(:busy)
  claim never panics

  if @obstacle(who, order) is some(refusal) { return :refused(refusal) }

  // An adult's job holds nobody up.
  if @shrimp(who).stage == :adult { return :fine }
  tides = match order {
    :visit(site) => @trip_to(who, site)?.tides() else panic("only an adult has no way out")
    :clear(_) => clearing_tides
    :tend => tending_tides
    :molt | :rest | :shoo => return :fine
  }

  if @tide + tides >= (life_years - 1) * tides_per_year { :ruinous } else { :fine }
}

// An adult who can't tend or shoo has nothing to choose, so it doesn't hold up the tides.
pub fn Game.needs_orders(self, who: Who) -> Bool {
  has_choice =
    @shrimp(who).stage != :adult or @obstacle(who, :tend) is none or @obstacle(who, :shoo) is none
  has_choice and @shrimp(who).is_idle() and not @is_over()
}
