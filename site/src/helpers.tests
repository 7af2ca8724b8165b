import test_tabs { BrowserTab, becomes_true, css, open_blank_tab }

// Frames are slow to paint without a GPU, so tests ask for few of them.
pub fn open_game() -> BrowserTab {
  tab = open_blank_tab()
  tab.set_frame_rate(2)
  tab.visit("/")
  tab
}

pub fn text_of(tab: BrowserTab, selector: Str) -> Text { tab.texts(css(selector)).join(" | ") }

// Presses each button in turn, and lets the tides run until someone needs an order again.
pub fn order(tab: BrowserTab, buttons: [Str]) {
  for button in buttons {
    tab.click(button)
    if button == "Molt" { tab.click(css("dialog .primary")) }
    expect becomes_true(30s, () => tab.count(css(".prompt h2")) == 1)
  }
}
