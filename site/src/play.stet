// The game that's being played, and what the player is doing with it.
import storage
import widgets/toasts
import ./best
import ./chimes
import ./passage { Passage }
import ./rules/diary { Barrier, Diary, Entry, Given }
import ./rules/game { Game, Order, Who, after_tides }
import ./rules/sea { SeaNumber }
import ./rules/years { Year }
import ./topic

const tides_per_second = 3.0
const seconds_per_year = 2.4

// There's a pause of this many years between the last molt and the first brood.
const hush = 1.2

live saved_diary = storage.slot("diary", Diary {}, on.outside_change: take_up_save())

// The whole diary is saved with each order, so one save that works makes up for any that didn't.
var diary: Diary = @saved_diary.value
pub var game: Game = @diary.replay()

// How far the picture is ahead of the rules, in tides.
pub var tide_share = 0.0

// The shrimp whose molt is waiting for a yes, while the exits that it would lose are listed.
pub var molt_offer: Who? = none

// A new game, a take-back and another tab's save each replace the game. The scene then starts over,
// so that nothing is drawn moving from the old one to the new.
pub var times_replaced = 0

var preferred = @diary.asked_again else Who.pip
var years_clock = -hush

pub live settled_years: List<Year> = if @game.is_settled() { @game.future() } else { [] }
pub live passage = Passage { years: @settled_years, clock: @years_clock }

// The shrimp that the next order goes to.
pub live chosen = if not @game.needs_orders(@preferred)
    and @game.needs_orders(@preferred.partner()) {
  @preferred.partner()
} else {
  @preferred
}

// A save doesn't say how many tides have run since its latest order. So unless this tab gave that
// order and has been in view since, they may all have been seen, before a reload or in another tab.
var may_be_behind = true
live furthest_seen = if @may_be_behind { after_tides(@game) } else { @game }

task fall_behind_when_hidden {
  loop {
    await Window.wait_for(["visibilitychange"])
    @may_be_behind = true
  }
}

pub live latest_order: Given? = @diary.latest_order()

pub live barrier: Barrier? = if @latest_order is some(given) {
  given.barrier(@furthest_seen)
} else {
  none
}

// The game on show is the one that's saved, so no order is lost unless it's taken back.
tested claim if @saved_diary.found is some(saved) and not @saved_diary.has_failed {
  @diary == saved
}

// While a molt waits for its yes, time waits too, and the yes would be accepted.
tested claim if @molt_offer is some(who) {
  not @game.is_running() and @game.refusal(who, :molt) is none
}

// Whenever time is waiting, the buttons are for a shrimp that can take an order.
tested claim @game.is_over() or @game.is_running() or @game.needs_orders(@chosen)

pub fn start(sea: SeaNumber, has_crab: Bool) {
  @diary = Diary { sea, has_crab }
  @saved_diary.set(@diary)
  show(Game(sea, has_crab))
  topic.clear()
}

// All tabs play one game. Otherwise an order in an old tab would be saved over newer ones.
fn take_up_save() {
  @diary = @saved_diary.found else return
  show(@diary.replay())
  topic.clear()
}

fn show(take game: Game) {
  @game = game
  @times_replaced += 1
  @may_be_behind = true
  @tide_share = 0.0
  @years_clock = -hush
  @preferred = @diary.asked_again else :pip
  @molt_offer = none
}

pub fn choose(who: Who) { @preferred = who }

pub fn give(order: Order) {
  // A molt is only offered here, and has to wait for a yes.
  claim before carry_out(_, given) { given != :molt }

  who = @chosen
  if @game.refusal(who, order) is not none {
    topic.press_refused(:give(order))
    return
  }

  topic.clear()
  @preferred = who
  if order == :molt { @molt_offer = who } else { carry_out(who, order) }
}

pub fn accept_molt(who: Who) {
  if @molt_offer.take() == who { carry_out(who, :molt) }
}

pub fn decline_molt() { @molt_offer = none }

fn carry_out(who: Who, order: Order) {
  claim before Game.give(_, to, given) { to == who and given == order }

  if not @game.give(who, order) { return }
  @diary.add(Entry { who, order })
  @may_be_behind = false
  @saved_diary.set(@diary)
  chimes.wake()
  chimes.ring([if who == :pip { 3 } else { 0 }])
}

pub fn take_back() {
  // The game is replaced only when the rules have allowed it.
  claim before show { Diary.take_back returned true }

  if not @diary.take_back(@furthest_seen) {
    topic.press_refused(:take_back)
    return
  }

  @saved_diary.set(@diary)
  show(@diary.replay())
  topic.order_taken_back()
}

// The extra years give the last brood time to spread out.
pub fn skip_years() { @years_clock = F64(@settled_years.size + 2) }

pub fn pass_time(seconds: F64) {
  if @game.is_settled() {
    // The tides have stopped, but a shrimp that was tending should still be seen to finish.
    @tide_share += seconds * tides_per_second
    pass_years(seconds / seconds_per_year)
  }

  if not @game.is_running() { return }
  @tide_share += seconds * tides_per_second
  while @tide_share >= 1.0 {
    pass_tide()
    @tide_share = if @game.is_running() { @tide_share - 1.0 } else { 0.0 }
  }
}

fn pass_years(years: F64) {
  begun = @passage.begun_count()
  @years_clock += years
  if @passage.begun_count() > begun and @passage.latest() is some(year) {
    // A larger brood gets a longer run of notes.
    chimes.ring(List.filled_by(year.young.ceil_div(35), step => step + 2))
  }
}

fn pass_tide() {
  before = copy @game
  @game.pass_tide()
  if @game.is_settled() { best.record(@game) }
  if not @game.is_running() { topic.tides_stopped() }

  // When both come free at once, Pip is always asked first.
  if @game.needs_orders(:pip) { @preferred = :pip }

  for who in Who.all {
    (was, now) = (before.shrimp(who), @game.shrimp(who))
    if now.food < was.food { chimes.ring([7, 8]) }
    if now.stage != was.stage { chimes.ring([5, 3, 2, 0]) }
    if now.is_postponing() and not was.is_postponing() {
      toasts.show("A molt out here would lock {who.label} out, so it can wait until home.")
    }
  }
}
