// These read the canvases back. Most use short film No. 1, which has 919 frames: a speech, a pie
// fight from frame 114, a chase from 274, a sunset from 494, a chase from 585 and a kiss from 805.
import test_tabs { BrowserTab, TestColor, becomes_true, css, wait }
import ./helpers {
  gauge, let_it_stall, open_cinema, open_festival, ride_until, small_phones, speed_of,
}
import ./rules/film { Kind }

with test_tabs

fn solid(r: Int, g: Int, b: Int) -> TestColor { TestColor { r, g, b, a: 255 } }

// The color at a point of the stage or the strip, whose pictures are 1200 across at any size.
fn color_in(tab: BrowserTab, canvas: Str, x: F64, y: F64) -> TestColor {
  scale = tab.bounding_box(css(canvas)).width / 1200
  tab.color_at(css(canvas), x * scale, y * scale)
}

test "the screen is as bright as the lamp, and dims as the wheel runs down" {
  set_time_limit(120s)
  tab = open_cinema()
  tab.key_down("space")
  wait(2200ms)
  tab.key_up("space")

  // Both looks fall in the opening speech, whose sky has 246 of red when lit, and 35 when not.
  for (coast, lamp) in [(0s, 100), (3s, 75)] {
    wait(coast)
    expect gauge(tab, "lamp") == "{lamp}%"
    expect (color_in(tab, "#stage", 716, 44).r - (35 + 211 * lamp / 100)).abs() <= 2
  }
}

// A card is black from edge to edge, and every other frame has a pale sky.
fn shows_card(tab: BrowserTab) -> Bool { color_in(tab, "#stage", 708, 36).r < 100 }

// In a chase, the ground has a dark mark that's 18 long. It comes round every 216, and is 11
// further left in each frame, so its two ends tell a frame from those on either side.
fn shows_chase_step(tab: BrowserTab, step: Int) -> Bool {
  left = F64(700 + (-11 * step).floor_mod(216))
  [left + 3, left + 15].all(x => 120 < color_in(tab, "#stage", x, 286).r < 155)
}

test "the screen shows each frame in turn, and a slow browser slows the film" {
  set_time_limit(5m)

  // Film No. 8's second scene is a chase, which a sprinter reaches at top speed.
  tab = open_cinema("/?film=8")
  tab.resize(1280, 800)
  tab.key_down("space")
  wait(5300ms)
  tab.set_frame_rate(40)
  expect tab.name_of(css("#stage")).contains("the speech") and not shows_card(tab)
  while not tab.name_of(css("#stage")).contains("the chase") { wait(25ms) }
  expect gauge(tab, "speed") == "30.0 fps"

  // The card's 24 frames take 32 pictures.
  for _ in 0..32 {
    expect shows_card(tab)
    wait(25ms)
  }

  // In the next second, each picture has the same frame as the last one, or the frame after it.
  expect shows_chase_step(tab, 0)
  var step = 0
  for _ in 0..40 {
    wait(25ms)
    if not shows_chase_step(tab, step) { step += 1 }
    expect shows_chase_step(tab, step)
  }

  expect step == 30

  // Ten pictures a second can show only ten frames. The test's browser paints a few extra pictures
  // at the end of a wait, with no time between them, and those may bring one more.
  tab.set_frame_rate(10)
  wait(1s)
  expect shows_chase_step(tab, 40) or shows_chase_step(tab, 41)
}

test "a screen reader is told which scene is left on the screen when the benches empty" {
  set_time_limit(120s)
  tab = open_cinema()
  let_it_stall(tab)
  expect tab.name_of(css("#stage"))
    == "The village green, where the screen shows the speech at the station"
}

// A notice is always lit, so while the lamp is out it's the only thing that can be this color.
fn expect_label_to_match_screen(tab: BrowserTab) {
  wait(200ms)
  shows_notice = color_in(tab, "#stage", 708, 36) == solid(42, 33, 24)
  expect tab.name_of(css("#stage")).ends_with("”") == shows_notice
}

test "in each phase, the stage's label gives the title just when a notice is on the screen" {
  set_time_limit(120s)
  tab = open_cinema()
  expect_label_to_match_screen(tab)
  for key in ["space", "escape"] {
    tab.press(key)
    expect_label_to_match_screen(tab)
  }

  let_it_stall(tab)
  expect_label_to_match_screen(tab)
  tab.click("Start over")
  expect_label_to_match_screen(tab)

  // This pauses the show before its first tick.
  tab.key_down("space")
  tab.press("escape")
  expect_label_to_match_screen(tab)
}

// A speed's height on the strip.
fn level(fps: F64) -> F64 { 170 - 98 * fps / 30 }

test "the strip puts each scene's band at its place in the film, and at its best speeds" {
  tab = open_cinema()
  wait(100ms)
  bands = [
    (30.0, 13.0, 17.0, solid(111, 195, 201)),
    (260.0, 17.0, 22.0, solid(236, 200, 90)),
    (480.0, 22.0, 27.0, solid(240, 138, 93)),
    (522.0, 5.0, 10.0, solid(179, 160, 242)),
    (790.0, 22.0, 27.0, solid(240, 138, 93)),
    (910.0, 8.0, 12.0, solid(238, 147, 184)),
  ]
  for (frame, slowest, fastest, color) in bands {
    x = 14 + frame * 1172 / 919
    expect color_in(tab, "#strip", x, level(slowest + 1)) == color
    expect color_in(tab, "#strip", x, level(fastest - 1)) == color
    expect color_in(tab, "#strip", x, level(slowest - 1)).a == 0
    expect color_in(tab, "#strip", x, level(fastest + 1)).a == 0
  }
}

// A label is in its band's color, and is centered on the middle of its scene's action. In type of 9
// pixels a capital has 7 rows of ink, and a tail such as the p's adds 2.
data Label { kind: Kind, color: TestColor, middle_frame: F64, fewest_rows: Int = 7 }

const speech_label = Label {
  kind: :speech,
  color: solid(111, 195, 201),
  middle_frame: 69,
  fewest_rows: 9,
}

// `frame` is the one in the gate.
fn expect_to_read(tab: BrowserTab, label: Label, frame: F64) {
  box = tab.bounding_box(css("#strip"))
  scale = box.height / 176
  middle = box.width / 4 + (label.middle_frame - frame) * 2.4 * scale
  (top, bottom) = (level(F64(label.kind.fastest)) * scale, level(F64(label.kind.slowest)) * scale)
  columns = List.filled_by(36, i => middle + F64(2 * i - 36)).filter(x => 0 <= x < box.width)
  rows = List.filled_by(box.height.to_int_clamped(0, 999), row => F64(row) + 0.5)

  beside_band = rows.filter(y => top - 15 < y < top - 1 or bottom + 1 < y < bottom + 20)
  inked = beside_band.filter(y => columns.any(x => {
    (found, ink) = (tab.color_at(css("#strip"), x, y), label.color)
    found.a > 60
      and (found.r - ink.r).abs() + (found.g - ink.g).abs() + (found.b - ink.b).abs() < 20
  }))

  expect inked.size >= label.fewest_rows
  expect inked.last() != rows.last()
}

test "on a small phone, the speech's label is in type of 9 pixels or more" {
  set_time_limit(5m)
  (width, height) = each(small_phones)
  tab = open_cinema()
  tab.resize(width, height)
  tab.key_down("space")
  wait(3s)
  expect_to_read(tab, speech_label, frame: 44)
}

// These are the smallest strips of each layout, and some that are larger.
const label_windows = small_phones + [(501, 500), (699, 700), (700, 520), (932, 430), (1280, 800)]

test "every kind of label can be read whole while the film runs, in any window that fits" {
  set_time_limit(8m)
  (address, label) = each(
    ("/", speech_label),
    (
      "/",
      Label { kind: :pie_fight, color: solid(236, 200, 90), middle_frame: 206, fewest_rows: 9 },
    ),
    ("/?film=8", Label { kind: :chase, color: solid(240, 138, 93), middle_frame: 236 }),
    ("/?film=6", Label { kind: :sunset, color: solid(179, 160, 242), middle_frame: 171.5 }),
    (
      "/?film=6&length=feature",
      Label { kind: :kiss, color: solid(238, 147, 184), middle_frame: 218 },
    ),
  )
  tab = open_cinema(address)
  tab.key_down("space")
  wait(4700ms)

  // A pause holds the strip still, and close up.
  tab.press("escape")
  for (width, height) in label_windows {
    tab.resize(width, height)
    wait(100ms)
    expect_to_read(tab, label, frame: 94)
  }
}

test "the strip's pictures show the action of their own scenes" {
  tab = open_cinema()
  tab.resize(1280, 800)
  wait(100ms)

  // These are the mayor's speech bubble, the setting sun, and the sweetheart's skirt in the kiss.
  expect color_in(tab, "#strip", 95, 14) == solid(42, 33, 24)
  expect color_in(tab, "#strip", 673, 19) == solid(217, 138, 69)
  expect color_in(tab, "#strip", 1167, 43) == solid(42, 33, 24)

  // Each of those pictures has a pale sky, so none of them is a title card.
  for x in [68.0, 648.0, 1141.0] { expect color_in(tab, "#strip", x, 11).r > 200 }
}

const white = solid(255, 255, 255)
const red = solid(255, 106, 85)
const amber = solid(255, 176, 32)
const green = solid(127, 232, 168)

test "the dot is at the wheel's speed, green inside the band and red outside it" {
  set_time_limit(120s)
  tab = open_cinema()
  tab.key_down("space")
  wait(1500ms)
  expect color_in(tab, "#strip", 300, level(15)) == green
  wait(1500ms)
  expect color_in(tab, "#strip", 300, level(25.7)) == red

  // A second ago the wheel was at 19, and 22 frames have passed since, at 2.4 across for each.
  expect color_in(tab, "#strip", 247, level(19)).a > 200
  expect color_in(tab, "#strip", 247, level(22)).a == 0
}

// This takes the strip to be close up, as it is a second into the show.
fn dot(tab: BrowserTab) -> TestColor { color_in(tab, "#strip", 300, level(speed_of(tab))) }

test "the dot goes by the exact speed, so it's red at 17.07 though the gauge rounds that to 17.0" {
  set_time_limit(120s)
  tab = open_cinema()

  // With a picture for each tick, the pedal goes up and down just on the show's clock.
  tab.set_frame_rate(100)
  wait(1s)
  tab.key_down("space")
  wait(2s)
  tab.key_up("space")
  wait(600ms)
  expect gauge(tab, "speed") == "17.0 fps" and dot(tab) == red
  wait(20ms)
  expect gauge(tab, "speed") == "16.9 fps" and dot(tab) == green
}

test "the dot is white before the first push, and red on a title card that has stalled" {
  set_time_limit(120s)
  tab = open_cinema()
  wait(100ms)
  expect color_in(tab, "#strip", 14, level(0)) == white
  tab.key_down("space")
  wait(200ms)
  tab.key_up("space")
  wait(2s)
  expect shows_card(tab) and dot(tab) == red

  tab.key_down("space")
  wait(500ms)
  expect shows_card(tab) and dot(tab) == white
}

test "the dot is amber, and the gauge says dim, while a sunset is too dark for Dr. Lin" {
  set_time_limit(5m)

  // Film No. 6's second scene is a sunset.
  tab = open_cinema("/?film=6")
  ride_until(tab, () => tab.name_of(css("#stage")).contains("the sunset"))
  while speed_of(tab) > 9.5 { wait(100ms) }
  expect dot(tab) == green and not gauge(tab, "lamp").contains("dim")

  while speed_of(tab) > 7 { wait(100ms) }
  expect tab.texts(css("li small"))[10] == "Too dark"
  expect dot(tab) == amber and gauge(tab, "lamp") == "54% dim"
}

test "the prickly colonel's bench empties while the saintly vicar is still on his" {
  set_time_limit(120s)
  tab = open_cinema()
  wait(100ms)
  expect color_in(tab, "#stage", 470, 372) == solid(168, 69, 60)
  expect color_in(tab, "#stage", 488, 416) == solid(127, 209, 160)

  // The wheel never gets going, and that costs everyone 60 of their patience each second.
  tab.press("space")
  wait(5500ms)
  expect gauge(tab, "audience") == "3 of 12"
  expect color_in(tab, "#stage", 470, 372).a == 0
  expect color_in(tab, "#stage", 710, 372) == solid(85, 82, 122)

  // The screen is dark, and the strip marks the place where people left, just above the dot.
  expect color_in(tab, "#stage", 719, 170) == solid(35, 36, 63)
  expect color_in(tab, "#strip", 294, level(0) - 17) == solid(201, 64, 47)
  expect dot(tab) == red

  // The vicar has 56 left of 380, so only the start of his bar is filled, in red.
  expect color_in(tab, "#stage", 691, 416).r > 200
  expect color_in(tab, "#stage", 710, 416).r < 30
}

test "in festival 9999, the vicar is at his usual bench, and the colonel's is empty throughout" {
  set_time_limit(120s)
  tab = open_festival(9999)
  for _ in 0..2 {
    wait(1s)
    expect color_in(tab, "#stage", 710, 372) == solid(85, 82, 122)

    // The colonel has a bench, but no bar under it, and nobody on it or walking away from it.
    expect color_in(tab, "#stage", 470, 395.5) == solid(122, 87, 61)
    for (x, y) in [(488.0, 416.0), (470.0, 372.0), (525.0, 372.0)] {
      expect color_in(tab, "#stage", x, y).a < 100
    }

    tab.press("space")
  }

  // The strip has no walkout's mark, on the dot or above it.
  expect dot(tab) == red and color_in(tab, "#strip", 294, level(0) - 17).a == 0
}

// The first chase's band turns solid at frame 298, so that edge shows how far the film has run, to
// within a frame.
fn frame_on_strip(tab: BrowserTab) -> Int {
  for frame in reverse 170..210 {
    if color_in(tab, "#strip", 300 + F64(298 - frame) * 2.4, level(24.5)).a > 150 { return frame }
  }

  panic("the chase isn't in sight")
}

fn seats_left_empty(tab: BrowserTab) -> List<Text> {
  tab.texts(css("li.gone h3")).map(name => name.replace(" Went home", ""))
}

test "no kind of pause moves the film, or brings back those who have left" {
  set_time_limit(8m)
  leavers: List<Text> = ["Col. Gruff", "Odile", "Pip"]
  tab = open_cinema()
  tab.key_down("space")
  wait(7700ms)
  expect seats_left_empty(tab) == leavers
  (guests, frame) = (tab.texts(css("li")), frame_on_strip(tab))

  match each("by Escape", "by the button", "by leaving") {
    "by Escape" => tab.press("escape")
    "by the button" => tab.click("Pause")
    else => {
      tab.hide()
      wait(1s)
      tab.show()
    }
  }

  tab.key_up("space")
  always(() => gauge(tab, "audience") == "9 of 12", () => wait(2s))
  expect tab.is_visible("Intermission") and tab.texts(css("li")) == guests
  expect frame_on_strip(tab) == frame

  // The wheel is still at 30 frames a second.
  tab.key_down("space")
  wait(500ms)
  expect seats_left_empty(tab) == leavers and (frame_on_strip(tab) - (frame + 15)).abs() <= 1

  // Anyone who had come back would have seen only the pie fight, and would blame that.
  expect becomes_true(30s, () => tab.count(css("#gazette")) == 1)
  for seat in [0, 4, 6] {
    expect tab.texts(css(".stars"))[seat] == "★☆☆☆☆"
    letter = tab.texts(css("article p"))[seat]
    expect letter.contains("speech at the station") and letter.contains("during the pie fight")
  }
}
