import json
import test_tabs { BrowserTab, css, open_blank_tab, wait }
import ./cinema { Phase }
import ./rules/ledger { Ledger }

// A small window and 30 pictures a second keep the tests quick, and are enough for the top speed.
pub fn open_cinema(address: Str = "/", has_touch: Bool = false) -> BrowserTab {
  tab = open_blank_tab()
  if has_touch { tab.add_touch_screen() }
  tab.resize(800, 700)
  tab.visit(address)
  tab.set_frame_rate(30)
  tab
}

// Opens a festival in a browser that has kept this ledger.
pub fn open_festival(
  number: Int,
  ledger: Ledger = Ledger(),
  has_touch: Bool = false,
) -> BrowserTab {
  tab = open_cinema(has_touch: has_touch)
  tab.store(:local, "pedal-cinema-festivals", json.encode(ledger))
  tab.visit("/?film={number}&length=festival")
  tab
}

pub fn billing(tab: BrowserTab) -> Text { tab.texts(css(".billing"))[0] }

pub fn progress(tab: BrowserTab) -> Text { tab.texts(css(".progress"))[0] }

pub const small_phones: List<(Int, Int)> = [(320, 500), (375, 553), (560, 300), (667, 375)]

pub fn gauge(tab: BrowserTab, name: Str) -> Text { tab.texts(css(".gauge.{name} strong"))[0] }

pub fn speed_of(tab: BrowserTab) -> F64 {
  gauge(tab, "speed").cut(' ').0.to_float() else panic("the gauge has no number")
}

// Starts the show and never pedals again, until the last villager has gone.
pub fn let_it_stall(tab: BrowserTab) {
  tab.set_frame_rate(16)
  tab.press("space")
  wait(7s)
}

// Rides by the gauge, as a person would, aiming at the middle of each scene's band, and then lets
// go.
pub fn ride_until(tab: BrowserTab, is_done: fn() -> Bool) {
  var is_down = false
  while not is_done() {
    scene = tab.name_of(css("#stage"))
    aims = [("chase", 24.0), ("pie fight", 19.0), ("kiss", 10.0), ("sunset", 8.0)]
    (_, aim) = aims.first_where(((word, _)) => scene.contains("the {word} ")) else ("speech", 15.0)
    speed = speed_of(tab)
    if is_down and speed >= aim + 1 { tab.key_up("space") }
    if not is_down and speed < aim - 1 { tab.key_down("space") }
    is_down = if is_down { speed < aim + 1 } else { speed < aim - 1 }
    wait(200ms)
  }

  if is_down { tab.key_up("space") }
}

pub fn is_pedal_down(tab: BrowserTab) -> Bool { tab.count(css("#pedal.down")) == 1 }

pub fn reach(tab: BrowserTab, phase: Phase) {
  match phase {
    :waiting => {}
    :running => tab.press("space")
    :paused => {
      tab.press("space")
      tab.press("escape")
    }
    :over => let_it_stall(tab)
  }
}

// With the page at its top, all that it takes to ride a show is wholly in the window.
pub fn expect_all_in_sight(tab: BrowserTab, width: Int, height: Int) {
  expect tab.bounding_box(css("html")).y == 0 and not tab.overflows_horizontally(css("html"))
  for box in tab.bounding_boxes(css("#stage, .poster, #strip, .big, [aria-label=Pause]")) {
    expect box.x >= 0 and box.x + box.width <= F64(width)
    expect box.y >= 0 and box.y + box.height <= F64(height)
  }

  // The big button stands on a shadow, and sinks that far while it's held.
  big = tab.bounding_box(css(".big"))
  expect is_pedal_down(tab) or big.y + big.height + 4 <= F64(height)
}

pub fn running_order(tab: BrowserTab) -> List<Text> {
  scenes = tab.name_of(css("#strip")).strip_prefix("The film strip: ") else panic("no film")
  scenes.split_text(", ").list().map(name => "{name}")
}

// This follows `before_bos_night`, once Baker Bo has walked out of night 2.
pub fn expect_night_after_bos(tab: BrowserTab) {
  expect progress(tab) == "Night 3 of 5 · 12 stars so far"
  expect tab.texts(css(".gauge strong")) == ["80%", "0.0 fps", "0%", "3 of 3"]
}
