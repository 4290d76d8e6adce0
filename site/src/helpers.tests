import test_tabs { BrowserTab, css, open_blank_tab, wait }

// A small window and 30 pictures a second keep the tests quick, and are enough for the top speed.
pub fn open_cinema(address: Str = "/") -> BrowserTab {
  tab = open_blank_tab()
  tab.resize(800, 700)
  tab.visit(address)
  tab.set_frame_rate(30)
  tab
}

pub fn gauge(tab: BrowserTab, name: Str) -> Text { tab.texts(css(".gauge.{name} strong"))[0] }

// Starts the show and never pedals again, until the last villager has gone.
pub fn let_it_stall(tab: BrowserTab) {
  tab.set_frame_rate(16)
  tab.press("space")
  wait(7s)
}
