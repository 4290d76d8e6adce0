import test_tabs { BrowserTab, becomes_true, css, wait }
import ./helpers { gauge, let_it_stall, open_cinema, open_festival, small_phones }
import ./rules/ledger { Ledger }
import ./rules/ratings { before_bos_night, finish_night }

with test_tabs

fn is_pedal_down(tab: BrowserTab) -> Bool { tab.count(css("#pedal.down")) == 1 }

fn reach(tab: BrowserTab, phase: cinema.Phase) {
  match phase {
    :waiting => {}
    :running => tab.press("space")
    :paused => {
      tab.press("space")
      tab.press("escape")
    }
    :over => let_it_stall(tab)
  }
}

test "nothing happens until the rider pedals" {
  tab = open_cinema()
  tab.set_frame_rate(4)
  wait(10s)
  expect tab.texts(css(".gauge strong")) == ["100%", "0.0 fps", "0%", "12 of 12"]
}

test "before the first push, Space with a modifier, Escape and a right click all do nothing" {
  set_time_limit(120s)
  tab = open_cinema()
  match each("ctrl+space", "alt+space", "meta+space", "escape", "right click") {
    "right click" => tab.right_click("Hold to pedal")
    keys => tab.press(keys)
  }

  wait(500ms)
  expect tab.texts(css(".poster h2")) == ["You are the projector"]
  expect tab.texts(css(".gauge strong")) == ["100%", "0.0 fps", "0%", "12 of 12"]
}

test "holding Space for a second spins the wheel, lights the lamp and tires the legs" {
  tab = open_cinema()
  tab.set_frame_rate(60)
  tab.key_down("space")
  wait(1s)
  expect tab.texts(css(".gauge strong")) == ["92%", "10.6 fps", "74%", "12 of 12"]
}

test "the pedal stays down until both the key and the pointer let go" {
  tab = open_cinema()
  tab.hover("Hold to pedal")
  tab.pointer_down()
  tab.key_down("space")
  tab.key_up("space")
  expect is_pedal_down(tab)
  tab.point_at(css("h1"), 5.0, 5.0)
  tab.pointer_up()
  expect not is_pedal_down(tab)
}

test "an interrupted touch lets go of the pedal" {
  tab = open_cinema()
  tab.finger_down("Hold to pedal", 20.0, 20.0)
  expect is_pedal_down(tab)
  tab.cancel_touch()
  expect not is_pedal_down(tab)
}

test "a pause is no rest, and pedaling goes on from where it stopped" {
  set_time_limit(120s)
  tab = open_cinema()
  tab.key_down("space")
  wait(1s)
  tab.press("escape")
  before = tab.texts(css(".gauge strong"))
  tab.key_repeat("space")
  wait(2s)
  expect tab.texts(css(".gauge strong")) == before

  tab.key_up("space")
  tab.key_down("space")
  wait(1s)
  expect gauge(tab, "legs") == "84%"
}

test "switching to another tab pauses the show and lets go of the pedal" {
  set_time_limit(120s)
  tab = open_cinema()
  tab.key_down("space")
  wait(1s)
  speed = gauge(tab, "speed")
  tab.hide()
  tab.show()
  wait(2s)
  expect not is_pedal_down(tab) and gauge(tab, "speed") == speed
}

test "the Pause button calls an intermission, and Space ends it" {
  tab = open_cinema()
  expect tab.is_disabled("Pause")
  tab.press("space")
  tab.click("Pause")
  expect tab.is_visible("Intermission")
  tab.press("space")
  expect not tab.is_visible("Intermission")
}

test "Space ends an intermission that began while the Pause button had the focus" {
  tab = open_cinema()
  tab.press("space")
  tab.press_in("Pause", "escape")
  wait(100ms)
  expect tab.is_visible("Intermission")
  tab.key_down("space")
  expect is_pedal_down(tab) and not tab.is_visible("Intermission")
}

test "after any kind of pause, Space pedals unless another button still has the focus" {
  set_time_limit(120s)
  button = each("Short", "Festival", "New film", "Pause", "Sound", "Hold to pedal")
  tab = open_cinema()
  tab.press("space")
  tab.focus(button)
  if each(true, false) {
    tab.press("escape")
  } else {
    tab.hide()
    tab.show()
  }

  wait(100ms)
  is_taken = button != "Hold to pedal" and tab.is_focused(button)
  tab.key_down("space")
  expect is_pedal_down(tab) == not is_taken
}

test "Space presses every button that Tab reaches, and doesn't pedal from any but the pedal" {
  set_time_limit(120s)
  tab = open_cinema()
  reach(tab, each(cinema.Phase.all))

  // This goes backward from the big button, which is the last.
  tab.press_in(css(".big"), "shift+tab")
  others = tab.count(css("button:enabled")) - 1
  expect others >= 5
  for _ in 0..others {
    tab.key_down("space")
    expect tab.count(css("button:focus:active")) == 1 and not is_pedal_down(tab)

    // Moving on before Space is let go keeps the button from being clicked.
    tab.press("shift+tab")
    tab.key_up("space")
  }
}

test "the opening notice names the keys that pedal and pause" {
  expect open_cinema().texts(css(".poster kbd")) == ["Space", "Esc"]
}

test "a title, which takes a mouse to read, gives only its button's name and keys that are shown" {
  tab = open_cinema()
  (titled, keys) = (["Pause", "Sound"], tab.texts(css("kbd")))
  expect tab.count(css("[title]")) == titled.size
  for name in titled {
    title = tab.attribute(name, "title") else panic("{name} has no title")
    expect title == name or keys.any(key => title == "{name} ({key})")
  }
}

test "Enter holds the pedal too, when the pedal has the focus" {
  tab = open_cinema()
  tab.key_down("enter")
  expect is_pedal_down(tab)
  tab.key_up("enter")
  expect not is_pedal_down(tab)
}

test "the sound stays off after a reload, and turning it off doesn't take Space from the pedal" {
  tab = open_cinema()
  expect tab.attribute("Sound", "aria-pressed") == "true"
  tab.click("Sound")
  tab.key_down("space")
  expect is_pedal_down(tab)
  tab.key_up("space")
  tab.reload()
  expect tab.attribute("Sound", "aria-pressed") == "false"
}

test "a browser that paints 5 pictures a second slows the show, and doesn't race through it" {
  tab = open_cinema()
  tab.set_frame_rate(5)
  tab.key_down("space")
  wait(8s)

  // At full pace, 8 seconds of pedaling would pass the speech's 114 frames. Only 40 were painted.
  expect tab.name_of(css("#stage")).ends_with("the speech at the station")
}

// The stage's own notice has the title, on a screen that's in the wide stage's last 42%. Its type
// is a fiftieth of that stage's width, so it takes a stage of 450 to be 9 pixels.
fn is_title_clear_on_stage(tab: BrowserTab) -> Bool {
  (stage, notice) = (tab.bounding_box(css("#stage")), tab.bounding_box(css(".poster")))
  stage.width > 2 * stage.height
    and stage.width >= 450
    and notice.x + notice.width <= stage.x + 0.58 * stage.width
}

fn expect_to_read_opening(tab: BrowserTab, title: Str, width: Int, height: Int) {
  expect is_title_clear_on_stage(tab) or tab.has_text(css(".poster"), title)
  notice = tab.bounding_box(css(".poster"))
  expect notice.x >= 0 and notice.x + notice.width <= F64(width)
  expect notice.y >= 0 and notice.y + notice.height <= F64(height)
  expect not tab.overflows_horizontally(css(".poster"))
  for part in ["#strip", "#pedal"] { expect not notice.overlaps(tab.bounding_box(css(part))) }
}

test "on a small phone, the film's title and the whole opening notice can be read at once" {
  set_time_limit(120s)
  (width, height) = each(small_phones)
  tab = open_cinema()
  expect_to_fit(tab, width, height)
  expect_to_read_opening(tab, "The Revenge of Doctor Pudding", width, height)

  // The pedal sinks while it's held, and has to fit then too.
  tab.key_down("space")
  expect_to_fit(tab, width, height)
}

// With the page at its top, all that it takes to ride a show is wholly in the window.
fn expect_all_in_sight(tab: BrowserTab, width: Int, height: Int) {
  expect tab.bounding_box(css("html")).y == 0 and not tab.overflows_horizontally(css("html"))
  for box in tab.bounding_boxes(css("#stage, .poster, #strip, .big, [aria-label=Pause]")) {
    expect box.x >= 0 and box.x + box.width <= F64(width)
    expect box.y >= 0 and box.y + box.height <= F64(height)
  }

  // The big button stands on a shadow, and sinks that far while it's held.
  big = tab.bounding_box(css(".big"))
  expect is_pedal_down(tab) or big.y + big.height + 4 <= F64(height)
}

fn expect_to_fit(tab: BrowserTab, width: Int, height: Int) {
  tab.resize(width, height)
  wait(100ms)
  expect_all_in_sight(tab, width, height)

  // The styles and the painters each choose a layout. If they differed, a picture would be
  // squashed.
  for canvas in ["#stage", "#strip"] {
    box = tab.bounding_box(css(canvas))
    down = tab.attribute(css(canvas), "height")?.to_float() else panic("it hasn't been painted")
    expect (down - box.height).abs() < 2
  }
}

test "the stage, the strip and the pedal are all in sight at once" {
  set_time_limit(120s)
  (width, height) = each((1280, 800), (1366, 640), (390, 664), (844, 390), (667, 375), (375, 553))
  expect_to_fit(open_cinema(), width, height)
}

test "on a small touch screen, the whole pedal is in the window, held or not" {
  set_time_limit(120s)
  tab = open_cinema(each("/", "/?length=festival"), has_touch: true)
  for (width, height) in [(320, 500), (320, 568), (360, 560), (375, 553)] {
    expect_to_fit(tab, width, height)
    tab.finger_down("Hold to pedal", 20.0, 20.0)
    expect is_pedal_down(tab)
    expect_to_fit(tab, width, height)
    tab.finger_up()
  }
}

// These sizes are around each point where the layout changes, with a touch screen or without.
const widths = [
  320, 414, 500, 501, 519, 560, 665, 666, 699, 700, 710, 808, 819, 820, 920, 932, 948, 960, 1080,
  1920,
]

const heights = [300, 346, 360, 500, 519, 520, 553, 590, 670, 700, 1080]

const windows: List<(Int, Int)> = widths
  .flat_map(width => heights.map(height => (width, height)))
  .filter(((width, height)) => width >= 560 or height >= 500)

fn expect_to_fit_any_window(tab: BrowserTab, title: Str) {
  tab.set_frame_rate(10)
  for (width, height) in windows {
    expect_to_fit(tab, width, height)
    expect_to_read_opening(tab, title, width, height)
    expect not tab.overflows_horizontally(css("hgroup"))
  }
}

test "they fit a window that's 320 by 500 or more upright, or 560 by 300 or more sideways" {
  set_time_limit(8m)

  // No film has a longer billing or title.
  tab = open_cinema("/?film=9937&length=feature", has_touch: each(false, true))
  tab.store(:local, "pedal-cinema-bests", `{"stars":{"feature":60}}`)
  expect_to_fit_any_window(tab, "The Trouble with the Baker's Niece")
}

test "a festival fits those windows too" {
  set_time_limit(8m)

  // Night 4 has that same film, and the best and the stars so far both have three digits.
  var kept = Ledger()
  for _ in 0..5 { finish_night(edit kept, 1, 5) }
  for _ in 0..3 { finish_night(edit kept, 9934, 5) }
  tab = open_festival(9934, ledger: kept, has_touch: each(false, true))
  expect tab.is_visible("Tonight: The Trouble with the Baker's Niece")
  expect_to_fit_any_window(tab, "The Trouble with the Baker's Niece")
}

test "the notice that ends a festival can be read on a small phone, and pushes nothing out" {
  set_time_limit(5m)
  tab = open_festival(1)
  let_it_stall(tab)
  for (width, height) in small_phones + [(700, 520)] {
    tab.resize(width, height)
    wait(100ms)
    (stage, notice) = (tab.bounding_box(css("#stage")), tab.bounding_box(css(".poster")))
    expect notice.y + notice.height <= stage.y + stage.height
    expect not tab.overflows_horizontally(css("html"))
  }
}

test "an intermission and the end of a festival fit those windows too" {
  set_time_limit(20m)
  tab = open_festival(1, has_touch: each(false, true))
  reach(tab, each(cinema.Phase.paused, cinema.Phase.over))
  expect tab.is_visible("Start over")
  tab.set_frame_rate(10)
  for (width, height) in windows { expect_to_fit(tab, width, height) }
}

// Scrolls down a little, and then as far as it takes to press the button.
fn scroll_and_press(tab: BrowserTab, button: Str, has_touch: Bool) {
  tab.scroll_by(css("#strip"), 0.0, 60.0)
  expect becomes_true(2s, () => tab.bounding_box(css("html")).y <= -60)
  if has_touch { tab.tap(button) } else { tab.click(button) }
}

test "on a phone, a film that's chosen from under the pedal is in sight, and stays so as it plays" {
  set_time_limit(8m)
  has_touch = each(false, true)
  tab = open_cinema(has_touch: has_touch)
  tab.set_frame_rate(16)
  for (width, height) in small_phones + [(390, 664)] {
    tab.resize(width, height)
    for button in ["New film", "Epic", "Festival"] {
      scroll_and_press(tab, button, has_touch)
      expect tab.is_visible(css(".poster kbd"))
      expect_all_in_sight(tab, width, height)
      tab.key_down("space")
      wait(3s)
      expect is_pedal_down(tab)
      expect_all_in_sight(tab, width, height)
      tab.key_up("space")
    }
  }
}

test "in any phase, each button that chooses a show brings all that it takes to ride it into sight" {
  set_time_limit(20m)
  (phase, is_festival, choice) = (each(cinema.Phase.all), each(false, true), each(0..6))

  // The cases take turns at the windows, and at having a touch screen.
  (width, height) = (small_phones + [(700, 520), (1280, 800)])[(choice + Int(phase)) % 6]
  has_touch = is_festival == (choice % 2 == 0)
  tab = if is_festival {
    open_festival(1, ledger: before_bos_night(), has_touch: has_touch)
  } else {
    open_cinema(has_touch: has_touch)
  }

  tab.resize(width, height)
  reach(tab, phase)
  buttons = tab.texts(css(".program button, .poster button"))
  expect buttons.size == if phase is :paused | :over { 6 } else { 5 }
  button = buttons.get(choice) else return
  scroll_and_press(tab, button, has_touch)
  expect_all_in_sight(tab, width, height)

  // Choosing the length that's on leaves its show alone, even if that's over.
  if phase == :over and button == "Short" and not is_festival {
    expect tab.is_visible("Start over")
  } else {
    tab.key_down("space")
    expect is_pedal_down(tab)
    expect_all_in_sight(tab, width, height)
  }
}

test "clicking and typing at random breaks nothing" {
  set_time_limit(5m)
  tab = open_cinema(each("/", "/?length=festival"))
  tab.set_frame_rate(4)
  tab.run_random_steps(30)
}
