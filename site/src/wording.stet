// What the page says about each order.
import ./rules/crab { shooing_tides }
import ./rules/doors { Door }
import ./rules/game { Game, Order, Refusal, Who, max_furnishings }
import ./rules/sea { life_years }
import ./rules/seafloor { Furnishing, Site }
import ./rules/shrimp { Shrimp, clearing_tides, tending_tides }
import ./rules/years { garden_food }

pub fn benefit(furnishing: Furnishing) -> Text {
  match furnishing {
    :garden => "grows {garden_food} food a year"
    :broom => "sweeps away silt storms"
    :lantern => "lures food in lean years"
    :anchor => "holds firm in seaquakes"
    :cradle => "makes broods a quarter larger"
  }
}

table benefit_in_brief(furnishing: Furnishing) -> Str {
  :garden  => "grows food"
  :broom   => "for silt storms"
  :lantern => "for lean years"
  :anchor  => "for seaquakes"
  :cradle  => "larger broods"
}

// The few words under a site's name.
pub fn site_tag(game: Game, who: Who, site: Site) -> Text {
  tides = game.trip_to(who, site)?.tides() else 0
  match (site, game.obstacle(who, :visit(site))) {
    (_, none) if game.is_too_late_for(who, site) => "too late"
    (:patch(patch), none) => "+{game.haul(who, patch)} food · {tides} tides"
    (:find(find), none) => benefit_in_brief(find)
    (:patch(_), some(:already_done)) => "picked clean"
    (:find(_), some(:already_done)) => "taken"
    (_, some(:too_weak)) => "too heavy"
    (_, some(:no_room)) => "no room"
    else => "out of reach"
  }
}

pub fn door_tag(game: Game, who: Who, door: Door) -> Text {
  state = match game.obstacle(who, :clear(door)) {
    some(:already_done) => "flowing"
    some(:too_big) => "silted"
    else => "+{game.sea.current(door)} current"
  }

  "{door.width} mm · {state}"
}

// What an order would do, or why it can't be given.
pub fn explain(game: Game, who: Who, order: Order) -> Text {
  if game.obstacle(who, order) is some(refusal) { return excuse(game, who, order, refusal) }
  (shrimp, cost) = (game.shrimp(who), game.cost(who, order))
  match order {
    :visit(site) if game.is_too_late_for(who, site) =>
      "{who.label} wouldn't be home before year {life_years} begins, so they'd have no young."
    :visit(:patch(patch)) => "Bring home {game.haul(who, patch)} of the {game.food_at(patch)} food here. {route(game, who, :patch(patch))}"
    :visit(:find(find)) =>
      "The {find.label.lower_ascii()} {benefit(find)}. {route(game, who, :find(find))}"
    :clear(door) => "Spend {cost} food and {clearing_tides} tides to clear the {door.label}, for {game.sea.current(door)} more current."
    :tend => "Spend {cost} food and {tending_tides} tides to raise the sponge's health to {game.home.health + 1}."
    :molt => "Spend {cost} food to grow and carry more. You'll see which exits it closes first."
    :shoo => "Spend {shooing_tides} tides to shoo the crab, and leave its door as it was before."
    :rest if shrimp.is_molt_due => "Stay home for a tide, and molt."
    :rest => "Stay home until {who.partner().label} is free."
  }
}

fn route(game: Game, who: Who, site: Site) -> Text {
  trip = game.trip_to(who, site) else return ""
  if game.shrimp(who).coming_stage() == :adult {
    return "It takes {trip.tides()} tides, and the last molt waits until home."
  }

  if trip.out.door == trip.back.door {
    return "It takes {trip.tides()} tides, by the {trip.out.door.label}."
  }

  "It takes {trip.tides()} tides: out by the {trip.out.door.label}, a molt, and back by the {trip.back.door.label}."
}

fn excuse(game: Game, who: Who, order: Order, refusal: Refusal) -> Text {
  shrimp = game.shrimp(who)
  match (order, refusal) {
    (_, :too_poor) => "That takes {game.cost(who, order)} food, and the larder has {game.larder}."
    (_, :needed_to_grow) =>
      "That would leave too little food in the sea for both to finish growing."
    (_, :no_room) => "The sponge has room for only {max_furnishings} furnishings."
    (:clear(door), :too_big) =>
      "At {shrimp.stage.width} mm, {who.label} no longer fits the {door.label}."
    (_, :too_big) => "{who.label} is too big for every door."
    (:visit(:find(find)), :too_weak) => "The {find.label.lower_ascii()} {benefit(find)}, but it weighs {find.weight}, and {who.label} can carry {shrimp.stage_outside().load}."
    (:visit(:find(find)), _) => "The {find.label.lower_ascii()} is theirs, and {benefit(find)}."
    (:visit(:patch(_)), _) => "There's no food left there."
    (:clear(door), _) => "The {door.label} has been seen to."
    (:molt, _) if shrimp.is_molt_due =>
      "{who.label} has eaten for a molt. Now pick the errand to molt on."
    (:molt, _) => "{who.label} is fully grown."
    else => "The sponge is in perfect health."
  }
}

pub fn doing(shrimp: Shrimp) -> Text {
  match shrimp.activity {
    :idle if shrimp.stage == :adult => "Home for good"
    :idle => "Ready"
    :resting => "Resting"
    :tending => "Tending the sponge"
    :clearing(door) => "Clearing the {door.label}"
    :shooing(_) => "Shooing the crab"
    :leaving(trip) => "Off to the {trip.site.label().lower_ascii()}"
    :gathering(trip) => "At the {trip.site.label().lower_ascii()}"
    :returning(trip) => "Heading for the {trip.back.door.label}"
  }
}

pub fn name_doors(doors: [Door]) -> Text {
  var names = doors.map(door => "the {door.label}")
  last = names.pop() else return ""
  if names.is_empty() { last } else { "{names.join(", ")} and {last}" }
}

// What follows a sea's number.
pub fn with_crab(game: Game) -> Text {
  if game.has_crab() { " with the crab" } else { "" }
}
