// How tests play a game without the page.
import random
import ./diary { Entry }
import ./doors { Door }
import ./game { Game, Order, Who, after_tides }
import ./seafloor { Furnishing, Patch, Site }

pub const all_sites =
  Patch.all.map(patch => Site.patch(patch)) + Furnishing.all.map(find => Site.find(find))

// The order for each place in the picture. Pinned figures come from random picks among these, so
// they have to stay in this order.
pub const place_orders =
  all_sites.map(site => Order.visit(site)) + Door.all.map(door => Order.clear(door))

// A script lists orders, each as P for Pip or J for Juno and then a button's label, as in
// "P Worm bed, J Rest".
pub fn entries_in(script: Str) -> List<Entry> {
  buttons = all_sites.map(site => (site.label(), Order.visit(site)))
    + Door.all.map(door => (Text(door.label), Order.clear(door)))
    + [("Molt", Order.molt), ("Tend", :tend), ("Rest", :rest), ("Shoo", :shoo)]

  script.split_text(", ").list().filter(step => not step.is_empty()).map(step => Entry {
    who: if step[0] == 'P' { :pip } else { :juno },
    order: buttons.first_where(button => button.0 == step[2..])?.1 else panic("no such button"),
  })
}

// Gives an order that has to be accepted, and runs the tides until someone needs another.
pub fn carry_out(edit game: Game, who: Who, order: Order) {
  expect game.give(who, order)
  game = after_tides(game)
}

// The game in sea 1 once each of a script's orders has been carried out.
pub fn played(script: Str, has_crab: Bool = false) -> Game {
  var game = Game(1, has_crab)
  for entry in entries_in(script) { carry_out(edit game, entry.who, entry.order) }
  game
}

pub fn played_with_crab(script: Str) -> Game { played(script, has_crab: true) }

// A random order. Juno hurries to grow up and then mostly rests, while Pip mostly makes trips.
pub fn likely_order(edit rng: random.Rng, game: Game, who: Who) -> Order {
  if rng.below(if who == :juno { 2 } else { 4 }) == 0 { return :molt }
  if game.shrimp(who).stage == :adult or rng.below(8) == 0 {
    return [Order.rest, :rest, :rest, :tend, :shoo][rng.below(5)]
  }

  :visit(:patch(Patch.all[rng.below(5)]))
}

// Plays to the end with nothing but molts and rests.
pub fn grow_up(edit game: Game) {
  while not game.is_over() {
    for who in Who.all {
      _ = game.give(who, :molt)
      _ = game.give(who, :rest)
    }

    game = after_tides(game)
  }
}
