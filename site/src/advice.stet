// A nudge for whatever matters most just now. It's also how a new player learns the game.
import ./rules/doors { doors_that_fit, fits }
import ./rules/game { Game, Who }
import ./rules/sea { tide_of_year, tides_per_year }
import ./wording

// Good games settle in about their fifth year.
const late_year = 5

pub fn advice(game: Game, who: Who) -> Text {
  shrimp = game.shrimp(who)
  if game.tide == 0 {
    return "Ready the sponge for a family before they outgrow its doors. First, pick a patch of green food."
  }

  if not shrimp.is_molt_due
      and game.obstacle(who, :shoo) is none
      and game.crab_door() is some(door) {
    return "{who.label} is big enough to shoo the crab from the {door.label}."
  }

  if shrimp.stage == :adult {
    return "{who.label} is shut in, but can still tend the sponge."
  }

  if shrimp.is_molt_due {
    exits_note = "Pick an errand. {who.label} will molt on it, and lose {wording.name_doors(game.exits_lost(who))}."
    return if deadline(game) is some(warning) { "{exits_note} {warning}" } else { exits_note }
  }

  deadline(game) else spending_advice(game, who)
}

fn deadline(game: Game) -> Text? {
  if game.year() < late_year { return none }
  left = tides_per_year - tide_of_year(game.tide)
  if left == 0 {
    return "This year is ending. Broods begin only once both have made their last molt."
  }

  "Shut both in within {left.with_noun("tide", "tides")}, or they'll miss the brood of year {game.year() + 1}."
}

fn spending_advice(game: Game, who: Who) -> Text {
  // A partner that has eaten for a molt still has one errand at its old size.
  partner = game.shrimp(who.partner())
  partner_stage = if partner.is_idle() { partner.stage } else { partner.coming_stage() }
  left_to_this_one = game.exits_lost(who)
    .filter(door => game.obstacle(who, :clear(door)) is none and not fits(partner_stage, door))

  // These include any that are plugged, so that clearing isn't advised when only those are left.
  silted = doors_that_fit(game.shrimp(who).stage).filter(door => not game.home.cleared.has(door))
  is_kept_from_clearing =
    not silted.is_empty() and silted.all(door => game.obstacle(who, :clear(door)) == :shut(door))

  if not left_to_this_one.is_empty() {
    "Only {who.label} is small enough to clear {wording.name_doors(left_to_this_one)}."
  } else if game.pair.all(shrimp => shrimp.coming_stage() == :hatchling)
      and game.obstacle(who, :molt) is none
      and not is_kept_from_clearing {
    "Molt to carry twice as much, or clear a silted door so that its current feeds the sponge."
  } else if game.home.cleared.size < 3 and not is_kept_from_clearing {
    "Once they're shut in, cleared doors bring the food. The narrow ones often have the best currents."
  } else if game.obstacle(who, :tend) is none {
    "Tending raises the sponge's health, which multiplies every current."
  } else if game.home.furnishings.is_empty() {
    "The bar above shows the weather to come. The right furnishing will shelter them from it."
  } else {
    "A bigger shrimp carries more, but has to go round by the high doors."
  }
}
