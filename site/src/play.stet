// The game that's being played, and what the player is doing with it.
import ./rules/game { Game, Order, Who }

const tides_per_second = 3.0

pub var game = Game(1)

// How much of the next tide has passed, from 0 to 1.
pub var tide_share = 0.0

// The order whose button has the pointer or the focus.
pub var considered: Order? = none

var preferred = Who.pip

// The shrimp that the next order goes to.
pub live chosen = if not @game.needs_orders(@preferred)
    and @game.needs_orders(@preferred.partner()) {
  @preferred.partner()
} else {
  @preferred
}

pub fn consider(order: Order?) { @considered = order }

pub fn give(order: Order) {
  who = @chosen

  // A refused order stays on show, so that a finger, which can't hover, also learns why.
  @considered = order
  if not @game.give(who, order) { return }
  @considered = none
  @preferred = who
}

pub fn pass_time(seconds: F64) {
  if not @game.is_running() { return }
  @tide_share += seconds * tides_per_second
  while @tide_share >= 1.0 {
    @game.pass_tide()
    @tide_share = if @game.is_running() { @tide_share - 1.0 } else { 0.0 }
  }
}
