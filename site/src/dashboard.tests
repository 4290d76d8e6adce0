import test_tabs { css, wait }
import ./helpers { gauge, open_festival }
import ./rules/ledger { Ledger, finish_night }

with test_tabs

test "the Legs gauge marks the night's limit as the legs tire, and has no mark in a single show" {
  set_time_limit(120s)
  var kept = Ledger()
  for night in 1..=4 { finish_night(edit kept, 1, 3, had_cramp: night == 4) }
  tab = open_festival(1, ledger: kept)
  tab.key_down("space")
  wait(1s)
  tab.key_up("space")
  expect gauge(tab, "legs") == "52%" and tab.name_of(css(".limit")) == "Limit 60%"
  (track, mark) = (tab.bounding_box(css(".legs .track")), tab.bounding_box(css(".limit")))
  expect (mark.x - (track.x + 0.6 * track.width)).abs() < 1

  wait(3s)
  expect gauge(tab, "legs") == "60%"
  tab.click("Short")
  expect tab.count(css(".limit")) == 0
}
