// A slow, plain model of the crab, written from its rules, to play whole games against.
import random
import ./doors { Door, Stage }
import ./game { Game, Order, Who }
import ./playing { all_sites, likely_order, place_orders }
import ./sea { Sea }
import ./seafloor { Site, best_door, swim_tides }
import ./years { Home, live_out }

// `doors` has one for each year, and `shoos` has the tide on which each shoo was ordered.
data Model { doors: List<Door>, shoos: Map<Door, Int> = Map() }

fn Model.new(sea: Sea) -> Model {
  pairs: List<(Door, Door)> = [
    (:pinhole, :buttonhole), (:keyhole, :mousehole), (:cat_flap, :porthole),
    (:back_door, :front_door),
  ]

  Model { doors: pairs.map(((a, b)) => if sea.current(a) >= sea.current(b) { a } else { b }) }
}

fn Model.is_shut(self, door: Door, tide: Int) -> Bool {
  index = @doors.find(door) else return false
  tide >= index * 24 and not (@shoos.get(door) is some(ordered) and tide >= ordered + 3)
}

fn Model.is_open_for(self, door: Door, from: Int, tides: Int) -> Bool {
  List.filled_by(tides, i => from + i).all(tide => not @is_shut(door, tide))
}

fn Model.way(self, stage: Stage, site: Site, tide: Int) -> (Door, Int) {
  fitting = Door.all.filter(door => door.width > stage.width)
  near = fitting.filter(door => (door.at.x < 500.0) == (site.at().x < 500.0))
  for door in near.sorted_by(door => swim_tides(door, site)) {
    if @is_open_for(door, tide, swim_tides(door, site)) { return (door, swim_tides(door, site)) }
  }

  tides = swim_tides(best_door(stage, site) else panic("it's an adult"), site) + 2
  for door in fitting {
    if not near.has(door) and @is_open_for(door, tide, tides) { return (door, tides) }
  }

  panic("it's locked out")
}

fn Model.check_figures(self, game: Game) {
  lost = @doors[..min(game.year(), 4)].filter(door => not @shoos.has(door))
  plugged = lost.filter(door => game.is_settled() or @doors.get(game.year() - 1) != door)
  expect game.plugged() == plugged

  home = Home { ..game.home, cleared: game.home.cleared.filter(door => not lost.has(door)) }
  expect game.working_home() == home
  if game.is_settled() {
    expect game.future() == live_out(game.sea, home, game.larder, game.year())
  }
}

fn Model.check_choices(self, game: Game, who: Who) {
  shrimp = game.shrimp(who)
  can_shoo = @doors.get(game.tide / 24) is some(taken)
    and not @shoos.has(taken)
    and shrimp.stage.width >= taken.width
    and game.tide % 24 + 1 <= 22
  expect (game.refusal(who, :shoo) is none) == can_shoo
  if shrimp.stage == :adult { return }

  for door in Door.all.filter(
    door => door.width > shrimp.stage.width and not game.home.cleared.has(door)
  ) {
    expect (game.refusal(who, :clear(door)) == :shut(door)) == not @is_open_for(door, game.tide, 4)
  }

  for site in all_sites {
    trip = game.trip_to(who, site) else panic("it isn't an adult")
    out = @way(shrimp.stage, site, game.tide)
    expect (trip.out.door, trip.out.tides) == out
    expect (trip.back.door, trip.back.tides)
      == @way(shrimp.stage_outside(), site, game.tide + out.1 + 1)
  }
}

test "whole games of random orders go as the model says" {
  set_time_limit(2m)
  orders = place_orders + [Order.tend, :rest, :shoo]

  var rng = random.new(2), seen = Set<Text>()
  for number in 1..=400 {
    var game = Game(number, has_crab: true), model = Model(game.sea), due = [0, 0]

    // Some pairs grow up in a hurry, and some stay small until the crab has had every door.
    choices = orders + List.filled(number % 4 * 5 + 1, Order.molt)
    while not game.is_over() {
      who = Who.all[rng.below(2)]
      if not game.shrimp(who).is_idle() { continue }
      model.check_choices(game, who)

      order = choices[rng.below(choices.size)]
      shown = if order is :visit(site) { game.trip_to(who, site) } else { none }
      if not game.give(who, order) { continue }
      if order == :shoo {
        model.shoos[model.doors[game.tide / 24]] = game.tide
        due[Int(who)] = game.tide + 3
        if game.shrimp(who).stage == :adult { seen.add("an adult's shoo") }
      }

      if shown is some(trip) {
        due[Int(who)] = game.tide + trip.tides()
        if seafloor.is_round(trip.back.door, trip.site) { seen.add("a way round") }
      }

      model.check_figures(game)
      while game.is_running() {
        for shrimp in game.pair {
          if shrimp.activity.door() is some(door) { expect not model.is_shut(door, game.tide) }
        }

        game.pass_tide()
        model.check_figures(game)
        for i, shrimp in game.pair {
          is_on_errand = shrimp.activity.site() is not none or shrimp.activity is :shooing(_)
          expect is_on_errand == (game.tide < due[i])
        }
      }
    }

    if game.is_settled() and game.year() <= 4 { seen.add("an early settling") }
  }

  expect seen.size == 3
}

test "a resting adult gets to shoo each door that the crab takes before the pair settles" {
  set_time_limit(2m)
  var rng = random.new(4), last_errands = 0
  for number in 1..=1000 {
    var game = Game(number, has_crab: true), owed = Set<(Who, Door)>()
    doors = Model(game.sea).doors
    while not game.is_over() {
      who = Who.all[rng.below(2)]
      _ = game.give(who, likely_order(edit rng, game, who))
      while game.is_running() {
        sleeper = Who.all.first_where(
          anyone => game.shrimp(anyone).stage == :adult and game.shrimp(anyone).activity == :resting
        )

        game.pass_tide()
        if game.tide % 24 != 0 or game.is_settled() { continue }
        if sleeper is some(adult) and doors.get(game.tide / 24) is some(door) {
          owed.add((adult, door))
          if game.shrimp(adult.partner()).coming_stage() == :adult { last_errands += 1 }
        }
      }

      for anyone in Who.all {
        if game.refusal(anyone, :shoo) is none {
          _ = owed.swap_remove((anyone, doors[game.tide / 24]))
        }
      }
    }

    expect owed.is_empty()
  }

  expect last_errands >= 20
}
