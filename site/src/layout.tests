// The layouts in site/layout.css fit every window that README.md promises.
import test_tabs { BrowserTab, css, wait }
import ./cinema { Phase }
import ./helpers {
  expect_all_in_sight, is_pedal_down, let_it_stall, open_cinema, open_festival, reach, small_phones,
}
import ./rules/ledger { Ledger }
import ./rules/ratings { finish_night }

with test_tabs

// The stage's own notice has the title, on a screen that's in the wide stage's last 42%. Its type
// is a fiftieth of that stage's width, so it takes a stage of 450 to be 9 pixels.
fn is_title_clear_on_stage(tab: BrowserTab) -> Bool {
  (stage, notice) = (tab.bounding_box(css("#stage")), tab.bounding_box(css(".poster")))
  stage.width > 2 * stage.height
    and stage.width >= 450
    and notice.x + notice.width <= stage.x + 0.58 * stage.width
}

fn expect_to_read_opening(tab: BrowserTab, title: Str, width: Int, height: Int) {
  expect is_title_clear_on_stage(tab) or tab.has_text(css(".poster"), title)
  notice = tab.bounding_box(css(".poster"))
  expect notice.x >= 0 and notice.x + notice.width <= F64(width)
  expect notice.y >= 0 and notice.y + notice.height <= F64(height)
  expect not tab.overflows_horizontally(css(".poster"))
  for part in ["#strip", "#pedal"] { expect not notice.overlaps(tab.bounding_box(css(part))) }
}

test "on a small phone, the film's title and the whole opening notice can be read at once" {
  set_time_limit(120s)
  (width, height) = each(small_phones)
  tab = open_cinema()
  expect_to_fit(tab, width, height)
  expect_to_read_opening(tab, "The Revenge of Doctor Pudding", width, height)

  // The pedal sinks while it's held, and has to fit then too.
  tab.key_down("space")
  expect_to_fit(tab, width, height)
}

fn expect_to_fit(tab: BrowserTab, width: Int, height: Int) {
  tab.resize(width, height)
  wait(100ms)
  expect_all_in_sight(tab, width, height)

  // The styles and the painters each choose a layout. If they differed, a picture would be
  // squashed.
  for canvas in ["#stage", "#strip"] {
    box = tab.bounding_box(css(canvas))
    down = tab.attribute(css(canvas), "height")?.to_float() else panic("it hasn't been painted")
    expect (down - box.height).abs() < 2
  }
}

test "the stage, the strip and the pedal are all in sight at once" {
  set_time_limit(120s)
  (width, height) = each((1280, 800), (1366, 640), (390, 664), (844, 390), (667, 375), (375, 553))
  expect_to_fit(open_cinema(), width, height)
}

test "on a small touch screen, the whole pedal is in the window, held or not" {
  set_time_limit(120s)
  tab = open_cinema(each("/", "/?length=festival"), has_touch: true)
  for (width, height) in [(320, 500), (320, 568), (360, 560), (375, 553)] {
    expect_to_fit(tab, width, height)
    tab.finger_down("Hold to pedal", 20.0, 20.0)
    expect is_pedal_down(tab)
    expect_to_fit(tab, width, height)
    tab.finger_up()
  }
}

// These sizes are around each point where the layout changes, with a touch screen or without.
const widths = [
  320, 414, 500, 501, 519, 560, 665, 666, 699, 700, 710, 808, 819, 820, 920, 932, 948, 960, 1080,
  1920,
]

const heights = [300, 346, 360, 500, 519, 520, 553, 590, 670, 700, 1080]

const windows: List<(Int, Int)> = widths
  .flat_map(width => heights.map(height => (width, height)))
  .filter(((width, height)) => width >= 560 or height >= 500)

fn expect_to_fit_any_window(tab: BrowserTab, title: Str) {
  tab.set_frame_rate(10)
  for (width, height) in windows {
    expect_to_fit(tab, width, height)
    expect_to_read_opening(tab, title, width, height)
    expect not tab.overflows_horizontally(css("hgroup"))
  }
}

test "they fit a window that's 320 by 500 or more upright, or 560 by 300 or more sideways" {
  set_time_limit(8m)

  // No film has a longer billing or title.
  tab = open_cinema("/?film=9937&length=feature", has_touch: each(false, true))
  tab.store(:local, "pedal-cinema-bests", `{"stars":{"feature":60}}`)
  expect_to_fit_any_window(tab, "The Trouble with the Baker's Niece")
}

test "a festival fits those windows too" {
  set_time_limit(8m)

  // Night 4 has that same film, and the best and the stars so far both have three digits.
  var kept = Ledger()
  for _ in 0..5 { finish_night(edit kept, 1, 5) }
  for _ in 0..3 { finish_night(edit kept, 9934, 5) }
  tab = open_festival(9934, ledger: kept, has_touch: each(false, true))
  expect tab.is_visible("Tonight: The Trouble with the Baker's Niece")
  expect_to_fit_any_window(tab, "The Trouble with the Baker's Niece")
}

test "the notice that ends a festival can be read on a small phone, and pushes nothing out" {
  set_time_limit(5m)
  tab = open_festival(1)
  let_it_stall(tab)
  for (width, height) in small_phones + [(700, 520)] {
    tab.resize(width, height)
    wait(100ms)
    (stage, notice) = (tab.bounding_box(css("#stage")), tab.bounding_box(css(".poster")))
    expect notice.y + notice.height <= stage.y + stage.height
    expect not tab.overflows_horizontally(css("html"))
  }
}

test "an intermission and the end of a festival fit those windows too" {
  set_time_limit(20m)
  tab = open_festival(1, has_touch: each(false, true))
  reach(tab, each(Phase.paused, Phase.over))
  expect tab.is_visible("Start over")
  tab.set_frame_rate(10)
  for (width, height) in windows { expect_to_fit(tab, width, height) }
}
