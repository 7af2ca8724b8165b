// One shrimp: its size, its errand and its molts. Only this file can move a shrimp or change its
// size, so the claims here hold for the whole game.
import ./crab { Crab, shooing_tides }
import ./doors { Door, Stage, fits, next_stage }
import ./seafloor { Site, Way, best_way }

pub const tending_tides = 3
pub const clearing_tides = 4
const gathering_tides = 1

// Both ways are chosen as a shrimp sets out.
pub data Trip { site: Site, out: Way, back: Way }

pub fn Trip.tides(self) -> Int { @out.tides + gathering_tides + @back.tides }

pub type Activity =
  | idle
  | resting
  | tending
  | clearing(Door)
  | shooing(Door)
  | leaving(Trip)
  | gathering(Trip)
  | returning(Trip)

// The door that the shrimp goes through, or works in. Shooing is done from inside.
pub fn Activity.door(self) -> Door? {
  match self {
    :clearing(door) => door
    :leaving(trip) => trip.out.door
    :returning(trip) => trip.back.door
    else => none
  }
}

// Where the shrimp's trip goes, or none if it's at home.
pub fn Activity.site(self) -> Site? {
  match self {
    :leaving(trip) | :gathering(trip) | :returning(trip) => trip.site
    else => none
  }
}

pub spec fn Activity.trip(self) -> Trip? {
  match self {
    :leaving(trip) | :gathering(trip) | :returning(trip) => trip
    else => none
  }
}

pub fn Activity.tides(self) -> Int {
  match self {
    :idle | :resting => 1
    :tending => tending_tides
    :clearing(_) => clearing_tides
    :shooing(_) => shooing_tides
    :gathering(_) => gathering_tides
    :leaving(trip) => trip.out.tides
    :returning(trip) => trip.back.tides
  }
}

// `is_molt_due` means that it has eaten for a molt, and will shed at its next safe stop. `food` is
// its share of a patch, which is set aside as it leaves. `tides_spent` is on the current activity.
pub type Shrimp {
  pub readonly stage: Stage = :hatchling,
  pub readonly is_molt_due: Bool = false,
  pub readonly activity: Activity = :idle,
  pub readonly tides_spent: Int = 0,
  pub readonly food: Int = 0,
}
  // It passes only through openings that are wider than its body.
  claim if @activity.door() is some(door) { door.width > @stage.width }
  // It's never locked out.
  claim if @activity.site() is not none {
    any door: Door { door.width > @stage.width }
  }
  // The door that it has chosen for the way back will fit, even after a molt at the far end.
  claim if @activity is :leaving(trip) {
    trip.back.door.width > size_outside(@stage, @is_molt_due).width
  }
  claim if @activity is :gathering(trip) { trip.back.door.width > @stage.width }
  claim if @is_molt_due { @stage != :adult }
  claim @food >= 0 and (@food == 0 or @activity.site() is not none)
  claim 0 <= @tides_spent < @activity.tides()

pub fn Shrimp.new() -> Shrimp { Shrimp {} }

pub fn Shrimp.is_idle(self) -> Bool { @activity == :idle }

// The tides that have to pass before it's home and free.
pub spec fn Shrimp.tides_to_go(self) -> Int {
  claim result >= 0 and (result == 0) == (@activity == :idle)

  match @activity {
    :idle => 0
    :leaving(trip) => trip.out.tides - @tides_spent + 1 + trip.back.tides
    :gathering(trip) => 1 + trip.back.tides
    else => @activity.tides() - @tides_spent
  }
}

spec fn size_outside(stage: Stage, is_molt_due: Bool) -> Stage {
  if is_molt_due and next_stage(stage) != :adult { next_stage(stage) } else { stage }
}

pub fn Shrimp.eat_for_molt(edit self) {
  proved require @is_idle() and @stage != :adult

  @is_molt_due = true
}

pub fn Shrimp.rest(edit self) {
  proved require @is_idle()

  @activity = :resting
}

pub fn Shrimp.tend(edit self) {
  proved require @is_idle()

  @activity = :tending
}

pub fn Shrimp.clear(edit self, door: Door) {
  proved require @is_idle() and fits(@stage, door)

  @activity = :clearing(door)
}

pub fn Shrimp.shoo(edit self, door: Door) {
  proved require @is_idle() and not fits(@stage, door)

  @activity = :shooing(door)
}

pub fn Shrimp.set_out(edit self, trip: Trip, food: Int) {
  proved require @is_idle() and food >= 0
  proved require fits(@stage, trip.out.door) and fits(@stage_outside(), trip.back.door)

  // The trip is as long as was foretold.
  claim @tides_to_go() == trip.tides()

  @activity = :leaving(trip)
  @food = food
}

// Lets one tide pass, and returns the food that the shrimp brought home in it.
pub fn Shrimp.pass_tide(edit self) -> Int {
  spec is_stopping = old @tides_spent + 1 >= (old @activity).tides() and not old @is_idle()
  spec would_lock_out = old @activity is :leaving(_)
    and every door: Door { door.width <= next_stage(old @stage).width }

  // A molt that's due happens at the next stop, unless it would lock the shrimp outside. Then it's
  // kept for the next stop at home.
  claim if old @is_molt_due
      and is_stopping
      and not would_lock_out
      and old @activity is not :gathering(_) {
    @stage == next_stage(old @stage) and not @is_molt_due
  } else {
    @stage == old @stage and @is_molt_due == old @is_molt_due
  }

  claim @stage.width >= (old @stage).width
  claim result >= 0 and result + @food == old @food
  claim result == if @activity.site() is none { old @food } else { 0 }

  // A trip keeps the doors and tides that it was ordered with.
  claim @is_idle() or @activity.trip() == (old @activity).trip()

  // Every tide brings it one nearer to being home and free.
  claim @tides_to_go() == max((old self).tides_to_go() - 1, 0)

  if @is_idle() { return 0 }
  @tides_spent += 1
  if @tides_spent < @activity.tides() { return 0 }
  @tides_spent = 0

  match @activity {
    :leaving(trip) => {
      @activity = :gathering(trip)
      if next_stage(@stage) != :adult { @molt_if_due() }
      0
    }
    :gathering(trip) => {
      @activity = :returning(trip)
      0
    }
    else => {
      delivered = replace(edit @food, 0)
      @activity = :idle
      @molt_if_due()
      delivered
    }
  }
}

fn Shrimp.molt_if_due(edit self) {
  proved require @is_idle() or (@activity is :gathering(_) and next_stage(@stage) != :adult)
  proved require if @activity is :gathering(trip) { fits(@coming_stage(), trip.back.door) }

  if @is_molt_due { @stage = next_stage(@stage) }
  @is_molt_due = false
}

// Its size after the molt that it has eaten for, if any.
pub fn Shrimp.coming_stage(self) -> Stage {
  if @is_molt_due { next_stage(@stage) } else { @stage }
}

// The size that it will be once it has reached a site, and molted there if it safely can.
pub fn Shrimp.stage_outside(self) -> Stage {
  if @coming_stage() == :adult { @stage } else { @coming_stage() }
}

// Whether it has put off a molt until it's home.
pub fn Shrimp.is_postponing(self) -> Bool {
  @is_molt_due and @activity is :gathering(_) | :returning(_)
}

// The trip that it would make to a site if it set out on this tide, or none if it can't get out.
pub fn Shrimp.trip_to(self, site: Site, crab: Crab, tide: Int) -> Trip? {
  out = try best_way(@stage, site, crab, tide)
  back = try best_way(@stage_outside(), site, crab, tide + out.tides + gathering_tides)
  Trip { site, out, back }
}

// Whether each door that it has yet to use on this errand is open for as long as it's needed.
pub spec fn Shrimp.is_clear_of(self, crab: Crab, tide: Size) -> Bool {
  left = @activity.tides() - @tides_spent
  match @activity {
    :clearing(door) => not crab.shuts(door, tide, left)
    :leaving(trip) => not crab.shuts(trip.out.door, tide, left)
      and not crab.shuts(trip.back.door, tide + left + 1, trip.back.tides)
    :gathering(trip) => not crab.shuts(trip.back.door, tide + 1, trip.back.tides)
    :returning(trip) => not crab.shuts(trip.back.door, tide, left)
    else => true
  }
}
