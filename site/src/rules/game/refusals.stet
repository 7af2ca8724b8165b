// Which orders can be given, and why the others can't.
part of game

pub type Refusal =
  | busy
  | already_done
  | too_big
  | no_room
  | too_weak
  | too_poor
  | needed_to_grow
  | shut
  | no_crab
  | too_small
  | too_late

// Why this order can't be given now, or none if it can.
pub fn Game.refusal(self, who: Who, order: Order) -> Refusal? {
  if @needs_orders(who) { @obstacle(who, order) } else { :busy }
}

spec fn Game.accepts(self, who: Who, order: Order) -> Bool { @refusal(who, order) is none }

// What would stand in the way of this order even if the shrimp were free.
pub fn Game.obstacle(self, who: Who, order: Order) -> Refusal? {
  shrimp = @shrimp(who)
  match order {
    :visit(:patch(patch)) if @food_at(patch) == 0 => :already_done
    :visit(:find(find)) if @home.furnishings.has(find) => :already_done
    :visit(_) if shrimp.stage == :adult => :too_big
    :visit(:find(_)) if @home.furnishings.size >= max_furnishings => :no_room
    :visit(:find(find)) if find.weight > shrimp.stage_outside().load => :too_weak
    :clear(door) if @is_shut(door) => :shut
    :clear(door) if @home.cleared.has(door) => :already_done
    :clear(door) if not fits(shrimp.stage, door) => :too_big
    :clear(door) if @crab.shuts(door, @tide, clearing_tides) => :shut
    :tend if @home.health == full_health => :already_done
    :molt if shrimp.is_molt_due or shrimp.stage == :adult => :already_done
    :shoo => @obstacle_to_shoo(shrimp)
    _ if @cost(who, order) > @larder => :too_poor
    :clear(_) | :tend if @cost(who, order) > spare_food(@larder, @patches, @pair) => :needed_to_grow
    else => none
  }
}

fn Game.obstacle_to_shoo(self, shrimp: Shrimp) -> Refusal? {
  door = @crab_door() else return :no_crab
  if @visit_to(door) == :being_shooed { return :already_done }
  if not is_time_to_shoo(@tide) { return :too_late }
  if fits(shrimp.stage, door) { :too_small } else { none }
}

// An adult who can't tend or shoo has nothing to choose, so it doesn't hold up the tides.
pub fn Game.needs_orders(self, who: Who) -> Bool {
  has_choice =
    @shrimp(who).stage != :adult or @obstacle(who, :tend) is none or @obstacle(who, :shoo) is none
  has_choice and @shrimp(who).is_idle() and not @is_over()
}
