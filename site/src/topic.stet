// Which button the prompt tells of, in place of its advice. The buttons say here what the pointer
// and the focus have done, and play.stet says what became of a press.
import ./rules/game { Order }

pub type Button = give(Order) | take_back

// The button that the pointer is on, or that the focus has been moved to.
var pointed_at: Button? = none

// A refused press stays on show, so that a finger, which can't hover, also learns why.
var refused: Button? = none

// A press leaves the focus on its button, and a dialog that closes hands it back. Neither is the
// player moving it there, so the button keeps quiet about its focus until Tab is next pressed.
var last_pressed: Button? = none

pub live button: Button? = if @refused is none { @pointed_at } else { @refused }

pub fn pointer_on(target: Button) { turn_to(target) }

pub fn focus_on(target: Button) {
  if @last_pressed != target { turn_to(target) }
}

// The focus can leave one button while the mouse is on another.
pub fn left(target: Button) {
  turn_to(if @pointed_at == target { none } else { @pointed_at })
}

pub fn pressed(target: Button) { @last_pressed = target }
pub fn tab_pressed() { @last_pressed = none }

pub fn press_refused(target: Button) { @refused = target }

// Why a press was refused as the tides ran is no news once they've stopped.
pub fn tides_stopped() { @refused = none }

// If Take back is still pointed at, it goes on to tell of the order before.
pub fn order_taken_back() {
  turn_to(if @pointed_at == :take_back { @pointed_at } else { none })
}

// The advice comes back once an order is accepted, or another game is shown.
pub fn clear() { turn_to(none) }

fn turn_to(target: Button?) {
  @pointed_at = target
  @refused = none
}
