import test_tabs { wait }
import ./helpers { billing, gauge, open_cinema, running_order }

with test_tabs

test "a longer film has more scenes, and Space pedals straight after choosing it" {
  tab = open_cinema()
  expect running_order(tab).size == 6
  tab.click("Epic")
  expect running_order(tab).size == 13 and tab.attribute("Epic", "aria-pressed") == "true"
  tab.key_down("space")
  wait(500ms)
  expect gauge(tab, "legs") != "100%"
}

test "Space presses the New film button when that has the focus, and doesn't start the show" {
  tab = open_cinema()
  tab.press_in("New film", "space")
  expect billing(tab) != "Film No. 1" and tab.is_visible("You are the projector")
}

test "choosing the length that's on leaves the show running, and a new film ends it" {
  tab = open_cinema()
  tab.key_down("space")
  wait(500ms)
  tab.click("Short")
  expect gauge(tab, "legs") != "100%"
  tab.click("New film")
  wait(500ms)
  expect gauge(tab, "legs") == "100%" and tab.is_visible("You are the projector")
}
