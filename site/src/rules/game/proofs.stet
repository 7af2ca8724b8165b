// What's true of a game at any moment.
part of game

pub proof fn never_stalls(game: Game) {
  // It's over only when neither fits any door, or eleven years have passed.
  claim game.is_over()
    == (game.tide == 11 * 24 or every who: Who {
      every door: Door { door.width <= game.shrimp(who).stage.width }
    })

  // Until then, either the tides are running or there's an order that it will accept.
  claim game.is_over() or game.is_running() or any who: Who { game.accepts(who, :rest) }

  // Time never runs on while a shrimp that could still go out has nothing to do.
  claim every who: Who {
    if game.shrimp(who).is_idle() and game.shrimp(who).stage != :adult { not game.is_running() }
  }
}

// Resting isn't all that's left to a shrimp that has yet to pay for a molt. It can pay now, or go
// for food, or else its partner is bringing the last of it.
pub proof fn can_always_grow(game: Game, who: Who) {
  require game.needs_orders(who)
  require game.shrimp(who).stage != :adult and not game.shrimp(who).is_molt_due

  claim game.accepts(who, :molt)
    or any patch: Patch {
      game.accepts(who, :visit(:patch(patch))) and game.haul(who, patch) > 0
    }
    or game.shrimp(who.partner()).food > 0
}

// A game that refused every order would keep most rules, so these say what a free shrimp may do.
pub proof fn accepts_fair_orders(game: Game, who: Who) {
  require game.shrimp(who).is_idle() and not game.is_over()

  spec shrimp = game.shrimp(who)
  spec can_leave = any door: Door { door.width > shrimp.stage.width }
  spec budget = min(game.larder, game.food_toward_growing() + total_food(game.patches) - 2 * 28)

  claim every patch: Patch {
    game.accepts(who, :visit(:patch(patch))) == (can_leave and game.food_at(patch) > 0)
  }

  claim every find: Furnishing {
    game.accepts(who, :visit(:find(find)))
      == (can_leave
        and not game.home.furnishings.has(find)
        and game.home.furnishings.size < 3
        and find.weight <= shrimp.stage_outside().load)
  }

  claim every door: Door {
    game.accepts(who, :clear(door))
      == (door.width > shrimp.stage.width
        and not game.home.cleared.has(door)
        and budget >= 2
        and every later in 0..4 { not game.crab.shuts(door, game.tide + later, 1) })
  }

  claim game.accepts(who, :tend) == (game.home.health < 10 and budget >= game.cost(who, :tend))

  // This holds of an adult too, so one that can shoo is asked for orders.
  claim game.accepts(who, :shoo) == any door: Door {
    crab.year_of(door) == game.year()
      and game.crab.will_keep(door)
      and shrimp.stage.width >= door.width
      and game.tide % 24 + 1 <= 22
  }

  claim game.accepts(who, :molt)
    == (can_leave and not shrimp.is_molt_due and game.larder >= shrimp.stage.molt_cost)
}

// A shrimp that's swimming through a door, or clearing it, never finds it shut.
pub proof fn never_uses_a_shut_door(game: Game, who: Who) {
  claim if game.shrimp(who).activity.door() is some(door) { not game.is_shut(door) }
}

pub proof fn plugs_are_for_good(game: Game, door: Door) {
  require game.visit_to(door) == :plugged

  claim every tide: Int {
    if tide >= game.tide { game.crab.shuts(door, tide, 1) }
  }

  // It gives no current, now or to any brood, and no storm is spent on it.
  claim not game.working_home().cleared.has(door)
  claim every year in game.future() { not year.home.cleared.has(door) and year.silted != door }
}

pub proof fn is_harmless_when_absent(game: Game, door: Door, from: Int, tides: Int) {
  require not game.has_crab()

  claim not game.crab.shuts(door, from, tides) and game.visit_to(door) == :spared
  claim game.working_home() == game.home
  claim every who: Who { not game.accepts(who, :shoo) }
}
