// What lies around the sponge, and how long it takes to swim there. Time is counted in tides.
import ./crab { Crab }
import ./doors { Door, Stage, doors_that_fit }
import ./point { Point, point }

// Every trip starts and ends here, in the middle of the sponge.
pub const hearth = point(502.0, 470.0)

const units_per_tide = 135.0
const longest_swim = 99
const detour_tides = 2

// `usual_food` is what the patch holds in an average sea.
pub table Patch | label: Str   | usual_food: Int | at: Point {
  snow_drift    | "Snow drift" | 12              | point(325.0, 650.0)
  worm_bed      | "Worm bed"   | 18              | point(680.0, 645.0)
  kelp_fall     | "Kelp fall"  | 30              | point(85.0, 612.0)
  sunken_log    | "Sunken log" | 44              | point(880.0, 425.0)
  whale_bone    | "Whale bone" | 64              | point(105.0, 245.0)
}

// A shrimp can bring a furnishing home once its load is at least that weight.
pub table Furnishing | label: Str      | weight: Int | at: Point {
  garden             | "Moss garden"   | 3           | point(800.0, 662.0)
  broom              | "Feather broom" | 6           | point(135.0, 440.0)
  lantern            | "Sea lantern"   | 6           | point(905.0, 235.0)
  anchor             | "Anchor stone"  | 10          | point(922.0, 610.0)
  cradle             | "Shell cradle"  | 16          | point(205.0, 664.0)
}

pub type Site = patch(Patch) | find(Furnishing)

pub fn Site.at(self) -> Point {
  match self {
    :patch(patch) => patch.at
    :find(furnishing) => furnishing.at
  }
}

pub fn Site.label(self) -> Text {
  match self {
    :patch(patch) => patch.label
    :find(furnishing) => furnishing.label
  }
}

fn distance(door: Door, site: Site) -> F64 {
  hearth.distance_to(door.at) + door.at.distance_to(site.at())
}

// How long it takes to swim one way between the hearth and a site, through this door.
pub fn swim_tides(door: Door, site: Site) -> Int {
  (distance(door, site) / units_per_tide).round().to_int_clamped(1, longest_swim)
}

// The shortest way to a site for a shrimp of this size if no door is shut, or none if it fits none.
pub fn best_door(stage: Stage, site: Site) -> Door? {
  claim if result is some(door) { door.width > stage.width }
  claim (result is none) == (stage == :adult)

  // A door on the far side would mean swimming right round the sponge, so those come last.
  doors_that_fit(stage).min_by(door => (is_round(door, site), swim_tides(door, site)))
}

// One way of a trip, out or back.
pub data Way { door: Door, tides: Int } where 1 <= tides <= longest_swim + detour_tides

// The best of the ways that stay open for the whole of a swim that begins on this tide.
pub fn best_way(stage: Stage, site: Site, crab: Crab, tide: Int) -> Way? {
  claim if result is some(way) {
    way.door.width > stage.width and not crab.shuts(way.door, tide, way.tides)
  }

  // The crab never leaves a shrimp without a way.
  claim (result is none) == (stage == :adult)

  // It goes round only if no door on the site's side will do, and otherwise takes the quickest that
  // will.
  claim if result is some(way) {
    every door: Door {
      if door.width > stage.width
          and not is_round(door, site)
          and not crab.shuts(door, tide, swim_tides(door, site)) {
        not is_round(way.door, site) and way.tides <= swim_tides(door, site)
      }
    }
  }

  claim if result is some(way) and best_door(stage, site) is some(usual) {
    way.tides
      == if is_round(way.door, site) {
        swim_tides(usual, site) + 2
      } else {
        swim_tides(way.door, site)
      }
  }

  usual = try best_door(stage, site)
  best = try doors_that_fit(stage)
    .filter(door => not crab.shuts(door, tide, tides_by(door, site, usual)))
    .min_by(door => (is_round(door, site), tides_by(door, site, usual), door.width))

  Way { door: best, tides: tides_by(best, site, usual) }
}

// `usual` is the door that the shrimp would take without the crab.
fn tides_by(door: Door, site: Site, usual: Door) -> Int {
  if is_round(door, site) { swim_tides(usual, site) + detour_tides } else { swim_tides(door, site) }
}

// Whether a door is on the far side from a site, so that a shrimp has to swim round the sponge.
pub fn is_round(door: Door, site: Site) -> Bool { is_left(door.at) != is_left(site.at()) }

pub fn is_left(at: Point) -> Bool { at.x < hearth.x }
