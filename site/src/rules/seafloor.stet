// What lies around the sponge, and how long it takes to swim there. Time is counted in tides.
import ./doors { Door, Stage, exits }
import ./point { Point, point }

// Every trip starts and ends here, in the middle of the sponge.
pub const hearth = point(502.0, 470.0)

const units_per_tide = 135.0

// `usual_food` is what the patch holds in an average sea.
pub table Patch | label: Str   | usual_food: Int | at: Point {
  snow_drift    | "Snow drift" | 12              | point(325.0, 650.0)
  worm_bed      | "Worm bed"   | 18              | point(680.0, 645.0)
  kelp_fall     | "Kelp fall"  | 30              | point(85.0, 612.0)
  sunken_log    | "Sunken log" | 44              | point(880.0, 425.0)
  whale_bone    | "Whale bone" | 64              | point(105.0, 245.0)
}

// A shrimp can bring a furnishing home once its load is at least that weight.
pub table Furnishing | label: Str      | weight: Int | at: Point {
  garden             | "Moss garden"   | 3           | point(800.0, 662.0)
  broom              | "Feather broom" | 6           | point(135.0, 440.0)
  lantern            | "Sea lantern"   | 6           | point(905.0, 235.0)
  anchor             | "Anchor stone"  | 10          | point(922.0, 610.0)
  cradle             | "Shell cradle"  | 16          | point(205.0, 664.0)
}

pub type Site = patch(Patch) | find(Furnishing)

pub fn Site.at(self) -> Point {
  match self {
    :patch(patch) => patch.at
    :find(furnishing) => furnishing.at
  }
}

pub fn Site.label(self) -> Text {
  match self {
    :patch(patch) => patch.label
    :find(furnishing) => furnishing.label
  }
}

fn distance(door: Door, site: Site) -> F64 {
  hearth.distance_to(door.at) + door.at.distance_to(site.at())
}

// How long it takes to swim one way between the hearth and a site, through this door.
pub fn swim_tides(door: Door, site: Site) -> Int {
  (distance(door, site) / units_per_tide).round().to_int_clamped(1, 99)
}

// The shortest way to a site for a shrimp of this size, or none if it fits no door.
pub fn best_door(stage: Stage, site: Site) -> Door? {
  claim if result is some(door) { door.width > stage.width }
  claim (result is none) == (stage == :adult)

  // A door on the far side would mean swimming right round the sponge, so those come last.
  exits(stage).min_by(door => (is_left(door.at) != is_left(site.at()), swim_tides(door, site)))
}

// One way of a trip, out or back.
pub data Way { door: Door, tides: Int } where tides >= 1

pub fn best_way(stage: Stage, site: Site) -> Way? {
  claim if result is some(way) { way.door.width > stage.width }
  claim (result is none) == (stage == :adult)

  door = try best_door(stage, site)
  Way { door, tides: swim_tides(door, site) }
}

pub fn is_left(at: Point) -> Bool { at.x < hearth.x }
