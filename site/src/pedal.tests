import test_tabs { css, wait }
import ./helpers { is_pedal_down, open_cinema }

with test_tabs

test "nothing happens until the rider pedals" {
  tab = open_cinema()
  tab.set_frame_rate(4)
  wait(10s)
  expect tab.texts(css(".gauge strong")) == ["100%", "0.0 fps", "0%", "12 of 12"]
}

test "holding Space for a second spins the wheel, lights the lamp and tires the legs" {
  tab = open_cinema()
  tab.set_frame_rate(60)
  tab.key_down("space")
  wait(1s)
  expect tab.texts(css(".gauge strong")) == ["92%", "10.6 fps", "74%", "12 of 12"]
}

test "the pedal stays down until both the key and the pointer let go" {
  tab = open_cinema()
  tab.hover("Hold to pedal")
  tab.pointer_down()
  tab.key_down("space")
  tab.key_up("space")
  expect is_pedal_down(tab)
  tab.point_at(css("h1"), 5.0, 5.0)
  tab.pointer_up()
  expect not is_pedal_down(tab)
}

test "an interrupted touch lets go of the pedal" {
  tab = open_cinema()
  tab.finger_down("Hold to pedal", 20.0, 20.0)
  expect is_pedal_down(tab)
  tab.cancel_touch()
  expect not is_pedal_down(tab)
}

test "Enter holds the pedal too, when the pedal has the focus" {
  tab = open_cinema()
  tab.key_down("enter")
  expect is_pedal_down(tab)
  tab.key_up("enter")
  expect not is_pedal_down(tab)
}
