import test_tabs { css, wait }
import ./helpers { gauge, is_pedal_down, open_cinema, reach }

with test_tabs

test "before the first push, Space with a modifier, Escape and a right click all do nothing" {
  set_time_limit(120s)
  tab = open_cinema()
  match each("ctrl+space", "alt+space", "meta+space", "escape", "right click") {
    "right click" => tab.right_click("Hold to pedal")
    keys => tab.press(keys)
  }

  wait(500ms)
  expect tab.texts(css(".poster h2")) == ["You are the projector"]
  expect tab.texts(css(".gauge strong")) == ["100%", "0.0 fps", "0%", "12 of 12"]
}

test "a pause is no rest, and pedaling goes on from where it stopped" {
  set_time_limit(120s)
  tab = open_cinema()
  tab.key_down("space")
  wait(1s)
  tab.press("escape")
  before = tab.texts(css(".gauge strong"))
  tab.key_repeat("space")
  wait(2s)
  expect tab.texts(css(".gauge strong")) == before

  tab.key_up("space")
  tab.key_down("space")
  wait(1s)
  expect gauge(tab, "legs") == "84%"
}

test "switching to another tab pauses the show and lets go of the pedal" {
  set_time_limit(120s)
  tab = open_cinema()
  tab.key_down("space")
  wait(1s)
  speed = gauge(tab, "speed")
  tab.hide()
  tab.show()
  wait(2s)
  expect not is_pedal_down(tab) and gauge(tab, "speed") == speed
}

test "the Pause button calls an intermission, and Space ends it" {
  tab = open_cinema()
  expect tab.is_disabled("Pause")
  tab.press("space")
  tab.click("Pause")
  expect tab.is_visible("Intermission")
  tab.press("space")
  expect not tab.is_visible("Intermission")
}

test "Space ends an intermission that began while the Pause button had the focus" {
  tab = open_cinema()
  tab.press("space")
  tab.press_in("Pause", "escape")
  wait(100ms)
  expect tab.is_visible("Intermission")
  tab.key_down("space")
  expect is_pedal_down(tab) and not tab.is_visible("Intermission")
}

test "after any kind of pause, Space pedals unless another button still has the focus" {
  set_time_limit(120s)
  button = each("Short", "Festival", "New film", "Pause", "Sound", "Hold to pedal")
  tab = open_cinema()
  tab.press("space")
  tab.focus(button)
  if each(true, false) {
    tab.press("escape")
  } else {
    tab.hide()
    tab.show()
  }

  wait(100ms)
  is_taken = button != "Hold to pedal" and tab.is_focused(button)
  tab.key_down("space")
  expect is_pedal_down(tab) == not is_taken
}

test "Space presses every button that Tab reaches, and doesn't pedal from any but the pedal" {
  set_time_limit(120s)
  tab = open_cinema()
  reach(tab, each(cinema.Phase.all))

  // This goes backward from the big button, which is the last.
  tab.press_in(css(".big"), "shift+tab")
  others = tab.count(css("button:enabled")) - 1
  expect others >= 5
  for _ in 0..others {
    tab.key_down("space")
    expect tab.count(css("button:focus:active")) == 1 and not is_pedal_down(tab)

    // Moving on before Space is let go keeps the button from being clicked.
    tab.press("shift+tab")
    tab.key_up("space")
  }
}

test "the opening notice names the keys that pedal and pause" {
  expect open_cinema().texts(css(".poster kbd")) == ["Space", "Esc"]
}

test "a title, which takes a mouse to read, gives only its button's name and keys that are shown" {
  tab = open_cinema()
  (titled, keys) = (["Pause", "Sound"], tab.texts(css("kbd")))
  expect tab.count(css("[title]")) == titled.size
  for name in titled {
    title = tab.attribute(name, "title") else panic("{name} has no title")
    expect title == name or keys.any(key => title == "{name} ({key})")
  }
}

test "the sound stays off after a reload, and turning it off doesn't take Space from the pedal" {
  tab = open_cinema()
  expect tab.attribute("Sound", "aria-pressed") == "true"
  tab.click("Sound")
  tab.key_down("space")
  expect is_pedal_down(tab)
  tab.key_up("space")
  tab.reload()
  expect tab.attribute("Sound", "aria-pressed") == "false"
}

test "a browser that paints 5 pictures a second slows the show, and doesn't race through it" {
  tab = open_cinema()
  tab.set_frame_rate(5)
  tab.key_down("space")
  wait(8s)

  // At full pace, 8 seconds of pedaling would pass the speech's 114 frames. Only 40 were painted.
  expect tab.name_of(css("#stage")).ends_with("the speech at the station")
}

test "clicking and typing at random breaks nothing" {
  set_time_limit(5m)
  tab = open_cinema(each("/", "/?length=festival"))
  tab.set_frame_rate(4)
  tab.run_random_steps(30)
}
