// The crab's rules, by example. model.tests plays whole games against a model of them.
import ./game { Game, Order, Who, after_tides, with_larder }
import ./playing { all_sites, carry_out, grow_up, played_with_crab }
import ./scripts
import ./sea { SeaNumber }
import ./seafloor { Site, Way, best_door, best_way, swim_tides }

fn doors_in(number: SeaNumber) -> List<Door> {
  crab = Crab(Sea(number))
  List.filled_by(12, i => i + 1).filter_map(year => crab.door_in(year))
}

test "the crab takes the stronger door of each molt, or the narrower on a tie" {
  expect doors_in(1) == [:pinhole, :keyhole, :porthole, :front_door]
  expect doors_in(2) == [:pinhole, :mousehole, :porthole, :back_door]
  expect Sea(2).current(:back_door) == Sea(2).current(:front_door)
}

test "a door is shut from the first tide of its year" {
  crab = Crab(Sea(1))
  expect crab.shuts(:pinhole, 0, 1)
  expect not crab.shuts(:keyhole, 20, 4) and crab.shuts(:keyhole, 21, 4)
  expect crab.shuts(:keyhole, 200, 1) and not crab.shuts(:mousehole, 0, 264)
}

// The year and the tide as the bar shows them, the current and the forecast.
fn time_and_prospects(game: Game) -> (Int, Int, Int, Int) {
  (game.year(), game.tide % 24 + 1, game.working_home().flow(game.sea), broods(game).sum())
}

fn broods(game: Game) -> List<Int> { game.future().map(year => year.young) }

test "a door opens when the shoo ends, and not before" {
  expect played_with_crab("").refusal(:pip, :shoo) == :too_small_to_shoo(:pinhole)
  expect played_with_crab("{scripts.two_hauls}, P Molt").refusal(:pip, :shoo)
    == :too_small_to_shoo(:pinhole)
  expect played_with_crab(scripts.shoo_ordered).refusal(:juno, :clear(:pinhole)) == :shut(:pinhole)

  var game = played_with_crab("{scripts.shoo_ordered}, J Rest")
  expect game.refusal(:pip, :shoo) == :no_crab
  expect game.give(:juno, :clear(:pinhole))
  expect (game.larder, time_and_prospects(game)) == (1, (1, 10, 6, 33))
}

test "the crab stops a cleared door's current as it moves in" {
  expect time_and_prospects(played_with_crab(scripts.tide_20)) == (1, 20, 5, 22)
  game = played_with_crab(scripts.year_2)
  expect time_and_prospects(game) == (2, 1, 2, 0)
  expect game.plugged() == [:pinhole] and game.crab_door() == :keyhole
}

test "a shoo can be ordered on tide 22, but not on tide 23" {
  expect time_and_prospects(played_with_crab(scripts.tide_22)).1 == 22
  game = played_with_crab("{scripts.tide_22}, P Shoo, J Rest")
  expect game.tide == 24 and game.plugged().is_empty()
  expect game.refusal(:juno, :clear(:pinhole)) is none
  expect played_with_crab("{scripts.tide_22}, P Rest, J Rest").refusal(:pip, :shoo)
    == :too_late_to_shoo
}

test "a pair that settles has the crab's door plugged, and loses no more" {
  game = played_with_crab(scripts.settled_in_year_2)
  expect game.is_settled() and game.year() == 2
  expect game.plugged() == [:pinhole, :keyhole]
  expect broods(game) == [11, 0, 0, 0, 0, 0, 0, 0, 0, 0]
}

test "with the Front Door taken, the sunken log is round by the Back Door" {
  game = played_with_crab(scripts.year_4)
  expect (game.larder, time_and_prospects(game)) == (29, (4, 8, 18, 710))
  expect game.refusal(:pip, :shoo) == :too_small_to_shoo(:front_door)
  trip = game.trip_to(:pip, :patch(:sunken_log)) else panic("Pip fits the Back Door")
  expect (trip.out.door, trip.back.door, trip.tides()) == (:back_door, :back_door, 15)
  expect played_with_crab("{scripts.year_4}, P Molt, P Rest").refusal(:pip, :shoo) is none
}

test "a whole game with three shoos ends with one door plugged" {
  game = played_with_crab("{scripts.year_4}, {scripts.from_year_4}")
  expect game.is_settled() and game.plugged() == [:front_door]
  expect broods(game) == [255, 231, 231, 343, 231, 186, 141]
}

test "a pair that settles in the middle of a shoo keeps that door" {
  game = played_with_crab("{scripts.one_molt_left}, P Rest, J Shoo")
  expect game.is_settled() and game.shrimp(:juno).activity == :shooing(:keyhole)
  expect game.plugged() == [:pinhole] and time_and_prospects(game).2 == 5
}

test "both shrimp can't be sent to shoo" {
  var game = played_with_crab(scripts.one_molt_left)
  expect game.give(:pip, :shoo)
  expect game.obstacle(:juno, :shoo) == :being_shooed
}

test "there's nothing to shoo in a game without the crab" {
  expect Game(1).refusal(:pip, :shoo) == :no_crab
}

test "a resting adult is asked when the crab takes a door during its partner's last errand" {
  expect played_with_crab(scripts.on_last_errand).tide == 24 + 17
  game = played_with_crab("{scripts.on_last_errand}, J Rest")
  expect (game.tide, game.larder) == (2 * 24, 15)
  expect game.crab_door() == :porthole and game.needs_orders(:juno)

  shooed = played_with_crab("{scripts.on_last_errand}, J Rest, J Shoo")
  expect shooed.is_settled() and broods(shooed).sum() == 43 and shooed.plugged() == [:pinhole]
  rested = played_with_crab("{scripts.on_last_errand}, J Rest, J Rest")
  expect rested.is_settled() and broods(rested).sum() == 30
  expect rested.plugged() == [:pinhole, :porthole]
}

test "a rest goes on past the crab's arrival if the partner's errand isn't its last" {
  game = played_with_crab("{scripts.on_other_errand}, J Rest")
  expect (game.tide, game.larder) == (2 * 24 + 1, 43)
  expect game.needs_orders(:pip) and game.needs_orders(:juno)
}

test "without the crab, a way is by the best door" {
  (stage, tide) = (each(Stage.all), each(0, 23, 100))
  for site in all_sites {
    expect best_way(stage, site, Crab.absent(), tide)
      == best_door(stage, site).map(door => Way { door, tides: swim_tides(door, site) })
  }
}

test "with its own side shut, a shrimp goes round by the narrowest open door, in 2 tides more" {
  (crab, log) = (Crab(Sea(1)), Site.patch(:sunken_log))

  // The Front Door is shut from tide 72, and the Porthole from tide 48.
  expect best_way(:adolescent, log, crab, 67) == Way { door: :front_door, tides: 5 }
  expect best_way(:adolescent, log, crab, 68) == Way { door: :back_door, tides: 7 }
  expect best_way(:juvenile, log, crab, 44) == Way { door: :porthole, tides: 4 }
  expect best_way(:juvenile, log, crab, 45) == Way { door: :front_door, tides: 5 }
  expect best_way(:juvenile, log, crab, 68) == Way { door: :cat_flap, tides: 6 }
}

fn rest_until(edit game: Game, tide: Int) {
  while game.tide < tide {
    for who in Who.all { _ = game.give(who, :rest) }
    game = after_tides(game)
  }
}

test "a door can't be cleared if the crab would be in it for any of the job" {
  var game = played_with_crab(scripts.two_hauls)
  expect game.refusal(:pip, :clear(:pinhole)) == :shut(:pinhole)
  rest_until(edit game, 20)
  expect game.refusal(:pip, :clear(:keyhole)) is none
  rest_until(edit game, 21)
  expect game.refusal(:pip, :clear(:keyhole)) == :shut(:keyhole)
  expect game.refusal(:pip, :clear(:mousehole)) is none
}

test "a trip keeps clear of the crab's door, and of the one that it's about to take" {
  (tide, out, back, tides) = each(
    (0, Door.keyhole, Door.keyhole, 5),
    (19, :keyhole, :keyhole, 5),
    (20, :keyhole, :cat_flap, 7),
    (24, :cat_flap, :cat_flap, 9),
  )

  var game = Game(1, has_crab: true)
  rest_until(edit game, tide)
  trip = game.trip_to(:pip, :patch(:snow_drift)) else panic("a hatchling has a way out")
  expect (trip.out.door, trip.back.door, trip.tides()) == (out, back, tides)
  carry_out(edit game, :pip, :visit(:patch(:snow_drift)))
  carry_out(edit game, :juno, :rest)
  expect (game.tide, game.larder) == (tide + tides, 3)
}

test "an adult with no food to tend with is asked for orders just while it can shoo" {
  var game = with_larder(28, has_crab: true)
  for _ in 0..4 {
    for (who, order) in [(Who.pip, Order.molt), (:pip, :rest), (:juno, :rest)] {
      carry_out(edit game, who, order)
    }
  }

  for (tide, is_asked) in [(4, true), (21, true), (22, false), (24, true)] {
    rest_until(edit game, tide)
    expect game.needs_orders(:pip) == is_asked
  }

  carry_out(edit game, :pip, :shoo)
  carry_out(edit game, :juno, :rest)
  expect game.shrimp(:pip).is_idle() and not game.needs_orders(:pip)
}

test "a pair that's shut in just as a year begins loses that year's door too" {
  (tide, year, plugs) = each((19, 1, 1), (20, 2, 2))
  var game = with_larder(56, has_crab: true, tide: tide)
  grow_up(edit game)
  expect (game.tide, game.year(), game.plugged().size) == (tide + 4, year, plugs)
}
