// The cases that the crab was specified with, all in sea 1. The page's tests play them too.
import ./diary { Diary, Entry }
import ./doors { Door }
import ./game { Game, Order, Who }
import ./seafloor { Furnishing, Patch }

pub const two_hauls = "P Worm bed, J Worm bed"
pub const shoo_ordered = "{two_hauls}, P Molt, P Rest, J Rest, P Shoo"
pub const tide_20 = "{two_hauls}, P Keyhole, J Rest, P Worm bed, J Rest, P Worm bed, J Rest"
pub const tide_22 = "{tide_20}, P Molt, P Rest, J Rest, P Rest, J Rest"
pub const year_2 = "{tide_20}, P Snow drift, J Rest"
pub const settled_in_year_2 = "{two_hauls}, P Keyhole, J Molt, J Whale bone, P Whale bone, J Molt, J Whale bone, P Molt, P Whale bone, J Molt, J Whale bone, P Molt, P Whale bone, J Molt, J Whale bone, P Molt, P Rest, P Rest, P Molt, P Rest, J Rest"
pub const year_4 = "P Snow drift, J Moss garden, P Molt, P Sea lantern, J Worm bed, P Worm bed, J Cat Flap, J Kelp fall, P Shoo, P Molt, P Sunken log, J Buttonhole, J Mousehole, P Worm bed, J Pinhole, J Molt, J Snow drift, P Shoo, P Molt, P Tend, J Porthole, P Whale bone, J Sunken log, P Sunken log, J Keyhole, J Back Door, J Molt, J Sunken log, P Shoo, P Shell cradle, J Tend, J Molt, J Kelp fall"
pub const from_year_4 = "P Whale bone, J Tend, J Tend, P Whale bone, J Whale bone, P Tend, J Tend, P Kelp fall, J Whale bone, J Tend, P Rest, P Molt, P Rest, J Rest, J Molt, J Rest"

pub fn entries_in(script: Str) -> List<Entry> {
  buttons = Patch.all.map(patch => (Text(patch.label), Order.visit(:patch(patch))))
    + Furnishing.all.map(find => (Text(find.label), Order.visit(:find(find))))
    + Door.all.map(door => (Text(door.label), Order.clear(door)))
    + [("Molt", Order.molt), ("Tend", :tend), ("Rest", :rest), ("Shoo", :shoo)]

  script.split_text(", ").list().filter(step => not step.is_empty()).map(step => Entry {
    who: if step[0] == 'P' { :pip } else { :juno },
    order: buttons.first_where(button => button.0 == step[2..])?.1 else panic("no such button"),
  })
}

// The game once each order has been accepted, and the tides have run.
pub fn played(script: Str) -> Game {
  var game = Game(1, has_crab: true)
  for entry in entries_in(script) {
    expect game.give(entry.who, entry.order)
    while game.is_running() { game.pass_tide() }
  }

  game
}

// The year and the tide as the bar shows them, the current and the forecast.
fn figures(game: Game) -> (Int, Int, Int, Int) {
  (game.year(), game.tide % 24 + 1, game.working_home().flow(game.sea), broods(game).sum())
}

fn broods(game: Game) -> List<Int> { game.future().map(year => year.young) }

test "a door opens when the shoo ends, and not before" {
  expect played("").refusal(:pip, :shoo) == :too_small
  expect played("{two_hauls}, P Molt").refusal(:pip, :shoo) == :too_small
  expect played(shoo_ordered).refusal(:juno, :clear(:pinhole)) == :shut

  var game = played("{shoo_ordered}, J Rest")
  expect game.refusal(:pip, :shoo) == :no_crab
  expect game.give(:juno, :clear(:pinhole))
  expect (game.larder, figures(game)) == (1, (1, 10, 6, 33))
}

test "the crab stops a cleared door's current as it moves in" {
  expect figures(played(tide_20)) == (1, 20, 5, 22)
  game = played(year_2)
  expect figures(game) == (2, 1, 2, 0)
  expect game.plugged() == [:pinhole] and game.crab_door() == :keyhole
}

test "a shoo can be ordered on tide 22, but not on tide 23" {
  expect figures(played(tide_22)).1 == 22
  game = played("{tide_22}, P Shoo, J Rest")
  expect game.tide == 24 and game.plugged().is_empty()
  expect game.refusal(:juno, :clear(:pinhole)) is none
  expect played("{tide_22}, P Rest, J Rest").refusal(:pip, :shoo) == :too_late
}

test "a pair that settles has the crab's door plugged, and loses no more" {
  game = played(settled_in_year_2)
  expect game.is_settled() and game.year() == 2
  expect game.plugged() == [:pinhole, :keyhole]
  expect broods(game) == [11, 0, 0, 0, 0, 0, 0, 0, 0, 0]
}

test "with the Front Door taken, the sunken log is round by the Back Door" {
  game = played(year_4)
  expect (game.larder, figures(game)) == (29, (4, 8, 18, 710))
  expect game.refusal(:pip, :shoo) == :too_small
  trip = game.trip_to(:pip, :patch(:sunken_log)) else panic("Pip fits the Back Door")
  expect (trip.out.door, trip.back.door, trip.tides()) == (:back_door, :back_door, 15)
  expect played("{year_4}, P Molt, P Rest").refusal(:pip, :shoo) is none
}

test "a whole game with three shoos ends with one door plugged" {
  game = played("{year_4}, {from_year_4}")
  expect game.is_settled() and game.plugged() == [:front_door]
  expect broods(game) == [255, 231, 231, 343, 231, 186, 141]
}

// Juno is an adult, and Pip has eaten for a last molt, with the crab in the Keyhole.
pub const one_molt_left = settled_in_year_2.strip_suffix(", P Rest, J Rest") else ""

test "a pair that settles in the middle of a shoo keeps that door" {
  game = played("{one_molt_left}, P Rest, J Shoo")
  expect game.is_settled() and game.shrimp(:juno).activity == :shooing(:keyhole)
  expect game.plugged() == [:pinhole] and figures(game).2 == 5
}

test "both shrimp can't be sent to shoo" {
  var game = played(one_molt_left)
  expect game.give(:pip, :shoo)
  expect game.obstacle(:juno, :shoo) == :already_done
}

test "there's nothing to shoo in a game without the crab" {
  expect Game(1).refusal(:pip, :shoo) == :no_crab
}

// Juno is an adult with nothing to do, late in year 2, and Pip is off to the sunken log. The crab's
// next door is the Porthole, which is clear.
const almost_grown = "{two_hauls}, P Porthole, J Molt, J Whale bone, P Whale bone, J Molt, J Whale bone, P Molt, P Whale bone, J Molt, J Whale bone, P Molt, P Whale bone, J Molt, J Whale bone, P Molt, P Rest, P Rest"
pub const on_last_errand = "{almost_grown}, P Molt, P Sunken log, J Shoo"
const on_other_errand = "{almost_grown}, P Sunken log, J Shoo"

test "a resting adult is asked when the crab takes a door during its partner's last errand" {
  expect played(on_last_errand).tide == 24 + 17
  game = played("{on_last_errand}, J Rest")
  expect (game.tide, game.larder) == (2 * 24, 15)
  expect game.crab_door() == :porthole and game.needs_orders(:juno)

  shooed = played("{on_last_errand}, J Rest, J Shoo")
  expect shooed.is_settled() and broods(shooed).sum() == 43 and shooed.plugged() == [:pinhole]
  rested = played("{on_last_errand}, J Rest, J Rest")
  expect rested.is_settled() and broods(rested).sum() == 30
  expect rested.plugged() == [:pinhole, :porthole]
}

test "a rest goes on past the crab's arrival if the partner's errand isn't its last" {
  game = played("{on_other_errand}, J Rest")
  expect (game.tide, game.larder) == (2 * 24 + 1, 43)
  expect game.needs_orders(:pip) and game.needs_orders(:juno)
}
