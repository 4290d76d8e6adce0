import test_tabs { css, wait }
import ./helpers { gauge, open_cinema, open_festival }
import ./rules/ledger { Ledger }
import ./rules/ratings { finish_night }

with test_tabs

test "the Legs gauge marks the night's limit as the legs tire, and has no mark in a single show" {
  set_time_limit(120s)
  var kept = Ledger()
  for night in 1..=4 { finish_night(edit kept, 1, 3, had_cramp: night == 4) }
  tab = open_festival(1, ledger: kept)
  tab.key_down("space")
  wait(1s)
  tab.key_up("space")
  expect gauge(tab, "legs") == "52%" and tab.name_of(css(".limit")) == "Limit 60%"
  (track, mark) = (tab.bounding_box(css(".legs .track")), tab.bounding_box(css(".limit")))
  expect (mark.x - (track.x + 0.6 * track.width)).abs() < 1

  wait(3s)
  expect gauge(tab, "legs") == "60%"
  tab.click("Short")
  expect tab.count(css(".limit")) == 0
}

test "the Legs gauge turns red as the legs run low, and then tells of a cramp" {
  set_time_limit(5m)
  tab = open_cinema()
  tab.resize(360, 700)
  tab.set_frame_rate(50)
  tab.key_down("space")
  for (spell, reading, is_red) in [(9s, "28%", false), (1s, "20%", true), (3s, "Cramp!", true)] {
    wait(spell)
    expect gauge(tab, "legs") == reading and tab.is_visible(css(".legs.low")) == is_red
  }

  expect gauge(tab, "audience") == "1 of 12"
}
