// Who the prompt asks, which button it tells of, and when it gives its advice instead.
import test_tabs { BrowserTab, css, wait }
import ./help
import ./helpers {
  open_game, open_phone, open_save, text_of, wait_for_tides, words_at_rest, words_for,
}
import ./rules/scripts

with test_tabs

const usual_advice =
  "Molt to carry twice as much, or clear a silted door so that its current feeds the sponge."

test "a press while the tides run doesn't replace the next advice, but one while time waits does" {
  second = each("r", "t", "tap")
  tab = if second == "tap" { open_phone(390, 844, "") } else { open_game() }
  tab.click("Snow drift")
  tab.hover(css("h1"))
  tab.press("r")
  if second == "tap" { tab.tap("Worm bed") } else { tab.press(second) }
  wait_for_tides(tab)
  expect text_of(tab, ".timeline small, .prompt em, .prompt p")
    == "tide 6 of 24 | Pip | {usual_advice}"
  tab.press("t")
  expect text_of(tab, ".prompt p") == "That takes 4 food, and the larder has 3."
}

// A reload runs these last tides again. A shell comes off in them, so Take back is refused too.
const long_errand = "{scripts.two_hauls}, P Molt, P Snow drift, J Rest"

fn prompt_after(tab: BrowserTab, presses: fn()) -> Text {
  tab.hover(css("h1"))
  tab.reload()
  presses()
  expect tab.is_visible("The tides pass…")
  wait_for_tides(tab)
  text_of(tab, ".prompt p")
}

test "no key, tap or click while the tides run leaves a trace in the next prompt" {
  set_time_limit(5m)
  tab = open_phone(390, 844, long_errand, has_crab: true)
  usual = text_of(tab, ".prompt p")
  for command in help.commands(true) {
    expect prompt_after(tab, () => for key in [Text(command.keys), "escape"] { tab.press(key) })
      == usual
  }

  for target in [css("canvas"), "Worm bed", "Keyhole", "Molt", "Take back"] {
    expect prompt_after(tab, () => tab.tap(target)) == usual

    // The press leaves the focus on its button, and the help hands it back there.
    expect prompt_after(tab, () => {
      tab.click(target)
      tab.hover(css("h1"))
      for key in ["enter", "?", "escape"] { tab.press(key) }
    }) == usual
  }
}

test "once the tides stop, a button has its say if the mouse is on it or Tab has reached it" {
  set_time_limit(5m)
  (button, before_it) = each(("Tend", "Molt"), ("Take back", "Rest"))
  tab = open_phone(390, 844, long_errand)
  words = words_for(tab, button)
  for key in ["r", "u"] {
    expect prompt_after(tab, () => {
      tab.hover(button)
      tab.press(key)
    }) == words

    expect prompt_after(tab, () => {
      tab.tap(button)
      for step in ["shift+tab", "tab", key] { tab.press(step) }
    }) == words
  }

  expect prompt_after(tab, () => for target in [before_it, button] { tab.click(target) }) == words
}

test "the advice follows a molt's yes, however Molt was pressed" {
  way = each("tap", "click", "enter")
  tab = open_phone(390, 844, scripts.two_hauls)
  for button in ["Molt", "Eat 3 food and molt"] {
    match way {
      "tap" => tab.tap(button)
      "click" => tab.click(button)
      else => tab.press_in(button, "enter")
    }
  }

  tab.hover(css("h1"))
  expect text_of(tab, ".prompt p")
    == "Pick an errand. Pip will molt on it, and lose the Pinhole and the Buttonhole."
}

test "whichever of the mouse and the focus moved last has its say" {
  tab = open_save(scripts.two_hauls)
  tab.focus("Molt")
  expect words_for(tab, "Worm bed").starts_with("Bring home 3 of the 10 food here.")
  tab.press("tab")
  tending = "Spend 4 food and 3 tides to raise the sponge's health to 4."
  expect text_of(tab, ".prompt p") == tending
  expect words_at_rest(tab) == tending
}

test "a refused key has its say until the mouse leaves the button that it's on" {
  tab = open_game()
  first_advice = text_of(tab, ".prompt p")
  tab.hover("Whale bone")
  tab.press("t")
  expect text_of(tab, ".prompt p") == "That takes 4 food, and the larder has 0."
  expect words_at_rest(tab) == first_advice and first_advice.starts_with("Ready the sponge")
}

test "each shrimp is asked in turn, and again when it's home" {
  tab = open_game()
  expect text_of(tab, ".prompt h2") == "What should Pip do?"
  tab.click("Kelp fall")
  expect text_of(tab, ".prompt h2") == "What should Juno do?"
  tab.click("Snow drift")
  expect text_of(tab, ".prompt h2") == ""
  wait(3s)
  expect text_of(tab, ".prompt h2") == "What should Juno do?"
}
