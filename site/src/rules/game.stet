// The pair's youth: the orders that the player can give, and the passing of the tides.
import ./crab { Crab, Visit, last_shooing_tide }
import ./doors { Door, fits, food_to_grow_up }
import ./sea { Sea, SeaNumber, life_years, tides_per_year, total_food }
import ./seafloor { Furnishing, Patch, Site }
import ./shrimp { Shrimp, Trip, clearing_tides, tending_tides }
import ./years { Home, Year, full_health, live_out }

pub const clearing_cost = 2
pub const max_furnishings = 3

pub table Who | label: Str {
  pip         | "Pip"
  juno        | "Juno"
}

pub fn Who.partner(self) -> Who {
  if self == :pip { :juno } else { :pip }
}

pub type Order = visit(Site) | clear(Door) | tend | molt | rest | shoo

pub type Refusal =
  | busy
  | already_done
  | too_big
  | no_room
  | too_weak
  | too_poor
  | needed_to_grow
  | shut
  | no_crab
  | too_small
  | too_late

// `home` includes work that's still under way, since work always gets finished, and so that both
// shrimp can't be sent to do the same job.
pub type Game {
  pub readonly sea: Sea,
  pub readonly crab: Crab,
  pub readonly pair: [Shrimp; 2] = [Shrimp(), Shrimp()],
  pub readonly home: Home = Home {},
  pub readonly larder: Int = 0,
  pub readonly tide: Int = 0,
  patches: [u8; 5],
}
  claim @larder >= 0 and 0 <= @tide <= 11 * 24
  // There's always enough food in the sea for both to finish growing.
  claim spare_food(@larder, @patches, @pair) >= 0
  claim @home.furnishings.size <= max_furnishings
  // No food appears or vanishes. All that the sea was dealt is in a patch, on its way home or in
  // the larder, or has bought something that they have.
  claim total_food(@sea.food)
    == total_food(@patches) + @pair[0].food + @pair[1].food + @larder + food_spent(@home, @pair)
  // No door's current is counted twice, and no furnishing takes up two places.
  claim every door: Door { @home.cleared.count(other => other == door) <= 1 }
  claim every find: Furnishing { @home.furnishings.count(other => other == find) <= 1 }
  // No errand that's under way will meet a shut door.
  claim @pair[0].is_clear_of(@crab, @tide) and @pair[1].is_clear_of(@crab, @tide)

// What their doors, health and molts must have cost. The prices are written out again here, so
// that a slip in `cost` can't change both.
spec fn food_spent(home: Home, pair: [Shrimp; 2]) -> Int {
  // The health starts at 3, and tending costs 4, then 7, then 10, and so on.
  on_tending = (home.health - 3) * (3 * home.health - 4) / 2
  2 * home.cleared.size + on_tending + food_eaten(pair[0]) + food_eaten(pair[1])
}

spec fn food_eaten(shrimp: Shrimp) -> Int {
  match shrimp.coming_stage() {
    :hatchling => 0
    :youngster => 3
    :juvenile => 3 + 5
    :adolescent => 3 + 5 + 8
    :adult => 3 + 5 + 8 + 12
  }
}

fn spare_food(larder: Int, patches: [u8; 5], pair: [Shrimp; 2]) -> Int {
  food_once_grown(larder, pair) + total_food(patches)
}

// What the larder would hold once every haul was home and every molt paid for. It's below zero if
// they have yet to gather enough.
fn food_once_grown(larder: Int, pair: [Shrimp; 2]) -> Int {
  needed = food_to_grow_up(pair[0].coming_stage()) + food_to_grow_up(pair[1].coming_stage())
  larder + pair[0].food + pair[1].food - needed
}

pub fn Game.new(number: SeaNumber, has_crab: Bool = false) -> Game {
  claim result.has_crab() == has_crab
  claim if has_crab { result.crab == Crab(result.sea) }

  sea = Sea(number)
  Game { sea, crab: if has_crab { Crab(sea) } else { Crab.absent() }, patches: sea.food }
}

pub fn Game.shrimp(self, who: Who) -> Shrimp { @pair[Int(who)] }
pub fn Game.food_at(self, patch: Patch) -> Int { @patches[Int(patch)] }
pub fn Game.has_crab(self) -> Bool { Door.all.any(door => @crab.wants(door)) }
pub fn Game.year(self) -> Int { @tide / tides_per_year + 1 }
pub fn Game.is_settled(self) -> Bool { @pair[0].stage == :adult and @pair[1].stage == :adult }

// Youth ends when both are too big to leave, or when no year is left for a brood.
pub fn Game.is_over(self) -> Bool { @is_settled() or @year() >= life_years }

pub fn Game.is_shut(self, door: Door) -> Bool { @crab.shuts(door, @tide, 1) }
pub fn Game.visit_to(self, door: Door) -> Visit { @crab.visit_to(door, @tide, @is_settled()) }

pub fn Game.crab_door(self) -> Door? {
  Door.all.first_where(door => @visit_to(door) is :sitting | :being_shooed)
}

pub fn Game.plugged(self) -> List<Door> { Door.all.filter(door => @visit_to(door) == :plugged) }

// The door that the crab is in is still an exit, since it may be shooed. A plugged one isn't.
pub fn Game.exits(self, who: Who) -> List<Door> {
  claim every door: Door {
    result.has(door) == (door.width > @shrimp(who).stage.width and @visit_to(door) != :plugged)
  }

  doors.exits(@shrimp(who).stage).filter(door => @visit_to(door) != :plugged)
}

// The exits that this shrimp will lose by its next molt.
pub fn Game.exits_lost(self, who: Who) -> List<Door> {
  doors.exits_lost(@shrimp(who).stage).filter(door => @visit_to(door) != :plugged)
}

// Their home as it counts toward the broods, without the doors that the crab has stopped.
pub fn Game.working_home(self) -> Home {
  claim result.health == @home.health and result.furnishings == @home.furnishings

  // A cleared door counts unless it's shut with no end in sight.
  claim every door: Door {
    result.cleared.has(door)
      == (@home.cleared.has(door) and not (@is_shut(door) and @crab.will_keep(door)))
  }

  claim every door: Door { result.cleared.count(other => other == door) <= 1 }

  @crab.spoil(@home, @year())
}

// The years that they'd live if they finished their errands and their molts, did nothing else, and
// were shut in this year.
pub fn Game.future(self) -> List<Year> {
  // Once they've settled, these are their real broods, and the first gets the whole larder.
  claim if @is_settled() { result == live_out(@sea, @working_home(), @larder, @year()) }
  claim every leftovers: Int {
    if leftovers == max(@food_toward_growing() - 2 * 28, 0) {
      result == live_out(@sea, @working_home(), leftovers, @year())
    }
  }

  live_out(@sea, @working_home(), max(food_once_grown(@larder, @pair), 0), @year())
}

// The food that they still have to gather before both can finish growing.
pub fn Game.shortfall(self) -> Int {
  claim result == max(2 * 28 - @food_toward_growing(), 0)

  max(-food_once_grown(@larder, @pair), 0)
}

// What they've eaten for molts, have in the larder or are fetching. Growing up takes 28 each.
spec fn Game.food_toward_growing(self) -> Int {
  food_eaten(@pair[0]) + food_eaten(@pair[1]) + @larder + @pair[0].food + @pair[1].food
}

pub fn Game.cost(self, who: Who, order: Order) -> Int {
  match order {
    :clear(_) => clearing_cost
    :tend => 3 * @home.health - 5
    :molt => @shrimp(who).stage.molt_cost
    :visit(_) | :rest | :shoo => 0
  }
}

// The food that this shrimp would bring back from a patch.
pub fn Game.haul(self, who: Who, patch: Patch) -> Int {
  min(@food_at(patch), @shrimp(who).stage_outside().load)
}

// The trip that this shrimp would make if it set out now, or none if it can't get out.
pub fn Game.trip_to(self, who: Who, site: Site) -> Trip? {
  @shrimp(who).trip_to(site, @crab, @tide)
}

// Whether this trip or job can be ordered, but would keep them from settling before their last
// year. An adult's job holds nobody up.
pub fn Game.is_too_late_for(self, who: Who, order: Order) -> Bool {
  if @obstacle(who, order) is not none or @shrimp(who).stage == :adult { return false }
  tides = match order {
    :visit(site) => @trip_to(who, site)?.tides() else return false
    :clear(_) => clearing_tides
    :tend => tending_tides
    :molt | :rest | :shoo => return false
  }

  @tide + tides >= (life_years - 1) * tides_per_year
}

// Why this order can't be given now, or none if it can.
pub fn Game.refusal(self, who: Who, order: Order) -> Refusal? {
  if @needs_orders(who) { @obstacle(who, order) } else { :busy }
}

// What would stand in the way of this order even if the shrimp were free.
pub fn Game.obstacle(self, who: Who, order: Order) -> Refusal? {
  shrimp = @shrimp(who)
  match order {
    :visit(:patch(patch)) if @food_at(patch) == 0 => :already_done
    :visit(:find(find)) if @home.furnishings.has(find) => :already_done
    :visit(_) if shrimp.stage == :adult => :too_big
    :visit(:find(_)) if @home.furnishings.size >= max_furnishings => :no_room
    :visit(:find(find)) if find.weight > shrimp.stage_outside().load => :too_weak
    :clear(door) if @is_shut(door) => :shut
    :clear(door) if @home.cleared.has(door) => :already_done
    :clear(door) if not fits(shrimp.stage, door) => :too_big
    :clear(door) if @crab.shuts(door, @tide, clearing_tides) => :shut
    :tend if @home.health == full_health => :already_done
    :molt if shrimp.is_molt_due or shrimp.stage == :adult => :already_done
    :shoo => @obstacle_to_shoo(shrimp)
    _ if @cost(who, order) > @larder => :too_poor
    :clear(_) | :tend if @cost(who, order) > spare_food(@larder, @patches, @pair) => :needed_to_grow
    else => none
  }
}

fn Game.obstacle_to_shoo(self, shrimp: Shrimp) -> Refusal? {
  door = @crab_door() else return :no_crab
  if @visit_to(door) == :being_shooed { return :already_done }
  if @tide % tides_per_year >= last_shooing_tide { return :too_late }
  if fits(shrimp.stage, door) { :too_small } else { none }
}

// Returns false, and changes nothing, if the order is refused.
pub fn Game.give(edit self, who: Who, order: Order) -> Bool {
  claim result == ((old self).refusal(who, order) is none)
  claim if result {
    @larder == old @larder - (old self).cost(who, order)
  } else {
    identical(self, old self)
  }

  claim every anyone: Who { @shrimp(anyone).stage == (old self).shrimp(anyone).stage }

  // Only an order to molt brings on a molt.
  claim every anyone: Who {
    @shrimp(anyone).is_molt_due
      == ((old self).shrimp(anyone).is_molt_due or (result and anyone == who and order == :molt))
  }

  // Food leaves a patch only for a shrimp that's sent there, which takes all that it can carry.
  claim every patch: Patch {
    spec before = (old self).food_at(patch)
    if result and order == :visit(:patch(patch)) {
      @shrimp(who).food == min(before, @shrimp(who).stage_outside().load)
        and @food_at(patch) == before - @shrimp(who).food
    } else {
      @food_at(patch) == before
    }
  }

  // An order adds to their home just what it was for, and only by a shrimp that's up to the job.
  claim @home.health == old @home.health + if result and order == :tend { 1 } else { 0 }
  claim if result and order is :clear(door) {
    @home.cleared == old @home.cleared + [door] and door.width > @shrimp(who).stage.width
  } else {
    @home.cleared == old @home.cleared
  }

  claim if result and order is :visit(:find(find)) {
    @home.furnishings == old @home.furnishings + [find]
      and find.weight <= @shrimp(who).stage_outside().load
  } else {
    @home.furnishings == old @home.furnishings
  }

  // A trip takes the tides that were foretold, and no order holds up a shrimp that's busy.
  claim if result and order is :visit(site) {
    (old self).trip_to(who, site) is some(trip)
      and @shrimp(who).activity == :leaving(trip)
      and @shrimp(who).tides_to_go() == trip.tides()
  }

  claim every anyone: Who {
    if not (old self).shrimp(anyone).is_idle() { @shrimp(anyone) == (old self).shrimp(anyone) }
  }

  // A trip or a job was called too late just if a shrimp that has yet to grow up won't be free
  // before year 12.
  claim if result and order is :visit(_) | :clear(_) | :tend {
    (old self).is_too_late_for(who, order)
      == (@shrimp(who).stage != :adult and @tide + @shrimp(who).tides_to_go() >= 11 * 24)
  }

  // Only a shoo moves the crab. It takes 3 tides, and opens the crab's own door just as it ends.
  claim if result and order == :shoo {
    (old self).crab_door() is some(taken)
      and @shrimp(who).activity == :shooing(taken)
      and @shrimp(who).tides_to_go() == 3
      and every door: Door {
        every tide: Int {
          @crab.shuts(door, tide, 1)
            == ((old @crab).shuts(door, tide, 1) and not (door == taken and tide >= @tide + 3))
        }
      }
  } else {
    @crab == old @crab
  }

  claim @has_crab() == (old self).has_crab()
  claim every door: Door {
    (@visit_to(door) == :plugged) == ((old self).visit_to(door) == :plugged)
  }

  // The forecast has already allowed for molts and rests.
  claim if order is :molt | :rest {
    @future() == (old self).future() and @shortfall() == (old self).shortfall()
  }

  claim @tide == old @tide and @sea == old @sea
  claim if result { @moves_left() < (old self).moves_left() }
  claim never panics
  claim terminates

  if @refusal(who, order) is not none { return false }
  @larder -= @cost(who, order)

  match order {
    :visit(site) => {
      trip = @trip_to(who, site) else panic("only an adult has no way out")
      match site {
        :patch(patch) => {
          haul = @haul(who, patch)
          @patches[Int(patch)] -= u8(haul)
          @pair[Int(who)].set_out(trip, haul)
        }
        :find(find) => {
          @home.furnishings.push(find)
          @pair[Int(who)].set_out(trip, 0)
        }
      }
    }
    :clear(door) => {
      @home.cleared.push(door)
      @pair[Int(who)].clear(door)
    }
    :tend => {
      @home.health += 1
      @pair[Int(who)].tend()
    }
    :molt => @pair[Int(who)].eat_for_molt()
    :rest => @pair[Int(who)].rest()
    :shoo => {
      door = @crab_door() else panic("a shoo is refused when there's no crab")
      @crab.shoo(door, @tide)
      @pair[Int(who)].shoo(door)
    }
  }

  true
}

// An adult who can't tend or shoo has nothing to choose, so it doesn't hold up the tides.
pub fn Game.needs_orders(self, who: Who) -> Bool {
  has_choice =
    @shrimp(who).stage != :adult or @obstacle(who, :tend) is none or @obstacle(who, :shoo) is none
  has_choice and @shrimp(who).is_idle() and not @is_over()
}

// Time passes only while nobody is waiting for an order.
pub fn Game.is_running(self) -> Bool {
  not @is_over() and not @needs_orders(:pip) and not @needs_orders(:juno)
}

pub fn Game.pass_tide(edit self) {
  claim every who: Who {
    @shrimp(who).stage.width >= (old self).shrimp(who).stage.width
  }

  claim every who: Who {
    if @shrimp(who).is_molt_due { (old self).shrimp(who).is_molt_due }
  }

  // The only exits that a shrimp loses are those that were listed for the molt that it ate for.
  claim every who: Who {
    every door: Door {
      spec before = (old self).shrimp(who)
      (fits(before.stage, door) and not fits(@shrimp(who).stage, door))
        == (before.is_molt_due
          and not @shrimp(who).is_molt_due
          and doors.exits_lost(before.stage).has(door))
    }
  }

  // Each tide brings a shrimp that's outside, or at work, one nearer to being home and free.
  claim every who: Who {
    spec before = (old self).shrimp(who)
    if (old self).is_running() and before.activity is not :idle | :resting {
      @shrimp(who).tides_to_go() == before.tides_to_go() - 1
    }
  }

  // Time alone buys nothing, and takes nothing from the sea.
  claim @home == old @home and @patches == old @patches and @sea == old @sea

  // A door is plugged just when the crab is still sitting in it as its year or their youth ends,
  // and then it stays plugged.
  claim @crab == old @crab
  claim every door: Door {
    (@visit_to(door) == :plugged)
      == ((old self).visit_to(door) == :plugged
        or ((old self).visit_to(door) == :sitting and @year() > (old self).year())
        or (@is_settled() and @is_shut(door) and @crab.will_keep(door)))
  }

  // The forecast holds all year, as errands end and shells come off.
  claim if @year() == (old self).year() { @future() == (old self).future() }
  claim @shortfall() == (old self).shortfall()

  claim if (old self).is_running() {
    @tide == old @tide + 1 and @moves_left() < (old self).moves_left()
  } else {
    identical(self, old self)
  }

  // A rest goes on only while the partner has an errand, so two rests can't idle the years away.
  claim every who: Who {
    if (old self).is_running() and @shrimp(who).activity == :resting {
      @shrimp(who.partner()).activity is not :idle | :resting
    }
  }

  // When the crab takes a door, an adult that was resting can shoo it at once, unless its partner
  // has a molt yet to pay for. Then they'll both be asked before they can settle.
  claim every who: Who {
    spec before = (old self).shrimp(who)
    every door: Door {
      if before.stage == :adult
          and before.activity == :resting
          and (old self).visit_to(door) == :coming
          and @visit_to(door) == :sitting {
        @accepts(who, :shoo) or @shrimp(who.partner()).coming_stage() != :adult
      }
    }
  }

  // Nothing else but a molt cuts a rest short. Old saves have their orders at the tides that this
  // gives.
  claim every who: Who {
    spec before = (old self).shrimp(who)
    spec partner = @shrimp(who.partner())
    if before.activity == :resting and @shrimp(who).activity != :resting {
      before.is_molt_due
        or partner.is_idle()
        or (before.stage == :adult and partner.coming_stage() == :adult and any door: Door {
          (old self).visit_to(door) == :coming and @visit_to(door) == :sitting
        })
    }
  }

  claim never panics
  claim terminates

  if not @is_running() { return }
  (pip, juno) = (@pair[0], @pair[1])
  @tide += 1
  @larder += @pair[0].pass_tide()
  @larder += @pair[1].pass_tide()
  @keep_resting(:pip, pip)
  @keep_resting(:juno, juno)
}

// A rest goes on until the partner is free, unless it has just ended in a molt or the crab ends it.
fn Game.keep_resting(edit self, who: Who, before: Shrimp) {
  was_resting = before.activity == :resting and not before.is_molt_due
  if was_resting
      and @shrimp(who).is_idle()
      and not @shrimp(who.partner()).is_idle()
      and not @is_woken_by_crab(who) {
    @pair[Int(who)].rest()
  }
}

// If an adult rested through its partner's last errand, they'd settle before it could shoo a crab
// that has just come.
fn Game.is_woken_by_crab(self, who: Who) -> Bool {
  @shrimp(who).stage == :adult
    and @shrimp(who.partner()).coming_stage() == :adult
    and @crab.arrives_at(@tide)
}

// Every tide, and every order that's accepted, lowers this. So no game goes on forever.
spec fn Game.moves_left(self) -> Int {
  claim result >= 0

  5 * (11 * 24 - @tide) + orders_left(@pair[0]) + orders_left(@pair[1])
}

// Between two tides, a shrimp can take at most an order to molt and an errand.
spec fn orders_left(shrimp: Shrimp) -> Int {
  if not shrimp.is_idle() { 0 } else if shrimp.is_molt_due { 1 } else { 2 }
}

// A shrimp that's swimming through a door, or clearing it, never finds it shut.
pub proof fn never_uses_a_shut_door(game: Game, who: Who) {
  claim if game.shrimp(who).activity.door() is some(door) { not game.is_shut(door) }
}

pub proof fn plugs_are_for_good(game: Game, door: Door) {
  require game.visit_to(door) == :plugged

  claim every tide: Int {
    if tide >= game.tide { game.crab.shuts(door, tide, 1) }
  }

  // It gives no current, now or to any brood, and no storm is spent on it.
  claim not game.working_home().cleared.has(door)
  claim every year in game.future() { not year.home.cleared.has(door) and year.silted != door }
}

pub proof fn is_harmless_when_absent(game: Game, door: Door, from: Int, tides: Int) {
  require not game.has_crab()

  claim not game.crab.shuts(door, from, tides) and game.visit_to(door) == :spared
  claim game.working_home() == game.home
  claim every who: Who { not game.accepts(who, :shoo) }
}

pub proof fn never_stalls(game: Game) {
  // It's over only when neither fits any door, or eleven years have passed.
  claim game.is_over()
    == (game.tide == 11 * 24 or every who: Who {
      every door: Door { door.width <= game.shrimp(who).stage.width }
    })

  // Until then, either the tides are running or there's an order that it will accept.
  claim game.is_over() or game.is_running() or any who: Who { game.accepts(who, :rest) }

  // Time never runs on while a shrimp that could still go out has nothing to do.
  claim every who: Who {
    if game.shrimp(who).is_idle() and game.shrimp(who).stage != :adult { not game.is_running() }
  }
}

// Resting isn't all that's left to a shrimp that has yet to pay for a molt. It can pay now, or go
// for food, or else its partner is bringing the last of it.
pub proof fn can_always_grow(game: Game, who: Who) {
  require game.needs_orders(who)
  require game.shrimp(who).stage != :adult and not game.shrimp(who).is_molt_due

  claim game.accepts(who, :molt)
    or any patch: Patch {
      game.accepts(who, :visit(:patch(patch))) and game.haul(who, patch) > 0
    }
    or game.shrimp(who.partner()).food > 0
}

// A game that refused every order would keep most rules, so these say what a free shrimp may do.
pub proof fn accepts_fair_orders(game: Game, who: Who) {
  require game.shrimp(who).is_idle() and not game.is_over()

  spec shrimp = game.shrimp(who)
  spec can_leave = any door: Door { door.width > shrimp.stage.width }
  spec budget = min(game.larder, game.food_toward_growing() + total_food(game.patches) - 2 * 28)

  claim every patch: Patch {
    game.accepts(who, :visit(:patch(patch))) == (can_leave and game.food_at(patch) > 0)
  }

  claim every find: Furnishing {
    game.accepts(who, :visit(:find(find)))
      == (can_leave
        and not game.home.furnishings.has(find)
        and game.home.furnishings.size < 3
        and find.weight <= shrimp.stage_outside().load)
  }

  claim every door: Door {
    game.accepts(who, :clear(door))
      == (door.width > shrimp.stage.width
        and not game.home.cleared.has(door)
        and budget >= 2
        and every later in 0..4 { not game.crab.shuts(door, game.tide + later, 1) })
  }

  claim game.accepts(who, :tend) == (game.home.health < 10 and budget >= game.cost(who, :tend))

  // This holds of an adult too, so one that can shoo is asked for orders.
  claim game.accepts(who, :shoo) == any door: Door {
    crab.year_of(door) == game.year()
      and game.crab.will_keep(door)
      and shrimp.stage.width >= door.width
      and game.tide % 24 + 1 <= 22
  }

  claim game.accepts(who, :molt)
    == (can_leave and not shrimp.is_molt_due and game.larder >= shrimp.stage.molt_cost)
}

spec fn Game.accepts(self, who: Who, order: Order) -> Bool { @refusal(who, order) is none }
