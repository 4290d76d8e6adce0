// Choosing a show brings all that it takes to ride it into sight.
import test_tabs { BrowserTab, becomes_true, css, wait }
import ./cinema { Phase }
import ./helpers {
  expect_all_in_sight, is_pedal_down, open_cinema, open_festival, reach, small_phones,
}
import ./rules/ratings { before_bos_night }

with test_tabs

// Scrolls down a little, and then as far as it takes to press the button.
fn scroll_and_press(tab: BrowserTab, button: Str, has_touch: Bool) {
  tab.scroll_by(css("#strip"), 0.0, 60.0)
  expect becomes_true(2s, () => tab.bounding_box(css("html")).y <= -60)
  if has_touch { tab.tap(button) } else { tab.click(button) }
}

test "on a phone, a film that's chosen from under the pedal is in sight, and stays so as it plays" {
  set_time_limit(8m)
  has_touch = each(false, true)
  tab = open_cinema(has_touch: has_touch)
  tab.set_frame_rate(16)
  for (width, height) in small_phones + [(390, 664)] {
    tab.resize(width, height)
    for button in ["New film", "Epic", "Festival"] {
      scroll_and_press(tab, button, has_touch)
      expect tab.is_visible(css(".poster kbd"))
      expect_all_in_sight(tab, width, height)
      tab.key_down("space")
      wait(3s)
      expect is_pedal_down(tab)
      expect_all_in_sight(tab, width, height)
      tab.key_up("space")
    }
  }
}

test "in any phase, each button that chooses a show brings all that it takes to ride it into sight" {
  set_time_limit(20m)
  (phase, is_festival, choice) = (each(Phase.all), each(false, true), each(0..6))

  // The cases take turns at the windows, and at having a touch screen.
  (width, height) = (small_phones + [(700, 520), (1280, 800)])[(choice + Int(phase)) % 6]
  has_touch = is_festival == (choice % 2 == 0)
  tab = if is_festival {
    open_festival(1, ledger: before_bos_night(), has_touch: has_touch)
  } else {
    open_cinema(has_touch: has_touch)
  }

  tab.resize(width, height)
  reach(tab, phase)
  buttons = tab.texts(css(".program button, .poster button"))
  expect buttons.size == if phase is :paused | :over { 6 } else { 5 }
  button = buttons.get(choice) else return
  scroll_and_press(tab, button, has_touch)
  expect_all_in_sight(tab, width, height)

  // Choosing the length that's on leaves its show alone, even if that's over.
  if phase == :over and button == "Short" and not is_festival {
    expect tab.is_visible("Start over")
  } else {
    tab.key_down("space")
    expect is_pedal_down(tab)
    expect_all_in_sight(tab, width, height)
  }
}
