// What the page says about each order, on its button and in the prompt, and about the crab.
import ./rules/crab { is_time_to_shoo, last_shooing_tide, shooing_tides, year_of }
import ./rules/diary { Barrier, Given }
import ./rules/doors { Door, Stage, fits }
import ./rules/game { Game, Order, Refusal, Who, max_furnishings }
import ./rules/sea { life_years }
import ./rules/seafloor { Furnishing, Site, is_round }
import ./rules/shrimp { Shrimp, clearing_tides, tending_tides }
import ./rules/years { garden_food }

pub fn benefit(furnishing: Furnishing) -> Text {
  match furnishing {
    :garden => "grows {garden_food} food a year"
    :broom => "sweeps away silt storms"
    :lantern => "lures food in lean years"
    :anchor => "holds firm in seaquakes"
    :cradle => "makes broods a quarter larger"
  }
}

table benefit_in_brief(furnishing: Furnishing) -> Str {
  :garden  => "grows food"
  :broom   => "for silt storms"
  :lantern => "for lean years"
  :anchor  => "for seaquakes"
  :cradle  => "larger broods"
}

pub fn label(order: Order) -> Text {
  match order {
    :visit(site) => site.label()
    :clear(door) => door.label
    :tend => "Tend"
    :molt => "Molt"
    :rest => "Rest"
    :shoo => "Shoo"
  }
}

// The few words under a button's label.
pub fn tag(game: Game, who: Who, order: Order) -> Text {
  claim never panics

  words: Text = match game.prospect(who, order) {
    :fine => usual_tag(game, who, order)
    :ruinous => "too late"
    :refused(refusal) => refused_tag(game, refusal) else usual_tag(game, who, order)
  }

  if order is :clear(door) { "{door.width} mm · {words}" } else { words }
}

// What an order is worth, or what it costs.
fn usual_tag(game: Game, who: Who, order: Order) -> Text {
  match order {
    :visit(:patch(patch)) => {
      trip = game.trip_to(who, :patch(patch)) else panic("an adult's trip has a tag of its own")
      "+{game.haul(who, patch)} food · {trip.tides()} tides"
    }
    :visit(:find(find)) => benefit_in_brief(find)
    :clear(door) => "+{game.sea.current(door)} current"
    :tend | :molt => "{game.cost(who, order)} food"
    :rest | :shoo => "free"
  }
}

// This is none if the button keeps its usual tag, as something to save up or grow for.
fn refused_tag(game: Game, refusal: Refusal) -> Text? {
  match refusal {
    :picked_clean => "picked clean"
    :already_theirs(_) => "taken"
    :shut_in => "out of reach"
    :no_room => "no room"
    :too_heavy(_) => "too heavy"
    :shut(door) if game.visit_to(door) == :plugged => "plugged"
    :shut(door) if game.is_shut(door) => "crab"
    :shut(_) | :outgrown(_) => "silted"
    :already_cleared(_) => "flowing"
    :in_full_health | :fully_grown | :being_shooed => "done"
    :molt_due => "due"
    :no_crab => "gone"
    :too_late_to_shoo => "too late"
    :too_small_to_shoo(_) | :too_poor | :needed_to_grow | :busy => none
  }
}

// What an order would do, or why it can't be given.
pub fn explain(game: Game, who: Who, order: Order) -> Text {
  claim never panics

  match game.prospect(who, order) {
    :fine => offer(game, who, order)
    :ruinous => {
      ending = if order is :visit(_) { "be home" } else { "finish" }
      "{who.label} wouldn't {ending} before year {life_years} begins, so they'd have no young."
    }
    :refused(refusal) => excuse(game, who, order, refusal)
  }
}

fn offer(game: Game, who: Who, order: Order) -> Text {
  (shrimp, cost) = (game.shrimp(who), game.cost(who, order))
  match order {
    :visit(:patch(patch)) => "Bring home {game.haul(who, patch)} of the {game.food_at(patch)} food here. {route(game, who, :patch(patch))}"
    :visit(:find(find)) =>
      "The {find.label.lower_ascii()} {benefit(find)}. {route(game, who, :find(find))}"
    :clear(door) => "Spend {cost} food and {clearing_tides} tides to clear the {door.label}, for {game.sea.current(door)} more current."
    :tend => "Spend {cost} food and {tending_tides} tides to raise the sponge's health to {game.home.health + 1}."
    :molt => "Spend {cost} food to grow and carry more. You'll see which exits it closes first."
    :shoo => "Spend {shooing_tides} tides to shoo the crab, and leave its door as it was before."
    :rest if shrimp.is_molt_due => "Stay home for a tide, and molt."
    :rest => "Stay home until {who.partner().label} is free."
  }
}

fn route(game: Game, who: Who, site: Site) -> Text {
  trip = game.trip_to(who, site) else return ""
  shrimp = game.shrimp(who)
  if shrimp.coming_stage() == :adult {
    return "It takes {trip.tides()} tides, and the last molt waits until home."
  }

  (out, back) = (by_way_of(trip.out.door, site), by_way_of(trip.back.door, site))
  if out == back { return "It takes {trip.tides()} tides, {out}." }
  "It takes {trip.tides()} tides: out {out}{if shrimp.is_molt_due { ", a molt," } else { "" }} and back {back}."
}

fn by_way_of(door: Door, site: Site) -> Text {
  if is_round(door, site) { "round the outside by the {door.label}" } else { "by the {door.label}" }
}

fn excuse(game: Game, who: Who, order: Order, refusal: Refusal) -> Text {
  shrimp = game.shrimp(who)
  match refusal {
    :busy => panic("a prospect is for a shrimp that's free")
    :picked_clean => "There's no food left there."
    :already_theirs(find) => "The {find.label.lower_ascii()} is theirs, and {benefit(find)}."
    :shut_in => "{who.label} is too big for every door."
    :no_room => "The sponge has room for only {max_furnishings} furnishings."
    :too_heavy(find) => "The {find.label.lower_ascii()} {benefit(find)}, but it weighs {find.weight}, and {who.label} can carry {shrimp.stage_outside().load}."
    :shut(door) if game.is_shut(door) => "{crab_news(game, door)} That door can't be cleared."
    :shut(door) => "{crab_news(game, door)} There's no time to clear it first."
    :already_cleared(door) => "The {door.label} has been seen to."
    :outgrown(door) => "At {shrimp.stage.width} mm, {who.label} no longer fits the {door.label}."
    :in_full_health => "The sponge is in perfect health."
    :molt_due => "{who.label} has eaten for a molt. Now pick the errand to molt on."
    :fully_grown => "{who.label} is fully grown."
    :no_crab => "The crab isn't in any door now."
    :being_shooed => "The crab is already being shooed."
    :too_late_to_shoo => "It's too late. Shooing takes {shooing_tides} tides, so it has to be ordered by tide {last_shooing_tide}."
    :too_small_to_shoo(door) => "At {shrimp.stage.width} mm, {who.label} still fits the {door.label}. Only a shrimp that's too big for it can shoo the crab."
    :too_poor => "That takes {game.cost(who, order)} food, and the larder has {game.larder}."
    :needed_to_grow => "That would leave too little food in the sea for both to finish growing."
  }
}

// Which order would be taken back, or why none can be.
pub fn explain_take_back(latest: Given?, barrier: Barrier?) -> Text {
  given = latest else return "There's no order to take back."
  order = "{given.entry.who.label}'s order to {errand(given.entry.order)}"
  match barrier {
    none => "Take back {order}."
    some(:molted(who)) =>
      "It's too late to take back {order}, since that would undo {who.label}'s molt."
    some(:plugged(door)) =>
      "It's too late to take back {order}, since that would unplug the {door.label}."
    some(:ended) => "It's too late to take back {order}, since their youth ends with it."
  }
}

fn errand(order: Order) -> Text {
  match order {
    :visit(:patch(patch)) => "forage at the {patch.label.lower_ascii()}"
    :visit(:find(find)) => "fetch the {find.label.lower_ascii()}"
    :clear(door) => "clear the {door.label}"
    :tend => "tend the sponge"
    :molt => "molt"
    :rest => "rest"
    :shoo => "shoo the crab"
  }
}

// How things stand at one of the crab's four doors.
pub fn crab_news(game: Game, door: Door) -> Text {
  match game.visit_to(door) {
    :spared => "They settled before the crab came for the {door.label}."
    :coming => "The crab takes the {door.label} as year {year_of(door)} begins."
    :sitting => "The crab is in the {door.label}."
    :being_shooed => "The crab is in the {door.label} until the shoo ends."
    :shooed => "The crab was shooed from the {door.label}."
    :plugged => "The crab's shell has plugged the {door.label} for good."
  }
}

// What the crab is doing or will do next, or none if it's done with them.
pub fn crab_notice(game: Game) -> Text? {
  door = try Door.all.first_where(door => game.visit_to(door) is :coming | :sitting | :being_shooed)
  if game.visit_to(door) != :sitting { return crab_news(game, door) }
  size = Stage.all.first_where(stage => not fits(stage, door)) else panic("an adult fits no door")
  need = "a shrimp {size.width} mm wide by tide {last_shooing_tide}"
  if not is_time_to_shoo(game.tide) {
    return "The crab will plug the {door.label}. Shooing it needed {need}."
  }

  "The crab is in the {door.width} mm {door.label}. Shooing it needs {need}."
}

pub fn doing(shrimp: Shrimp) -> Text {
  match shrimp.activity {
    :idle if shrimp.stage == :adult => "Home for good"
    :idle => "Ready"
    :resting => "Resting"
    :tending => "Tending the sponge"
    :clearing(door) => "Clearing the {door.label}"
    :shooing(_) => "Shooing the crab"
    :leaving(trip) => "Off to the {trip.site.label().lower_ascii()}"
    :gathering(trip) => "At the {trip.site.label().lower_ascii()}"
    :returning(trip) => "Heading for the {trip.back.door.label}"
  }
}

pub fn name_doors(doors: [Door]) -> Text {
  var names = doors.map(door => "the {door.label}")
  last = names.pop() else return ""
  if names.is_empty() { last } else { "{names.join(", ")} and {last}" }
}

// What follows a sea's number.
pub fn with_crab(game: Game) -> Text {
  if game.has_crab() { " with the crab" } else { "" }
}
