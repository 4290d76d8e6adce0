import json
import test_tabs { css, wait }
import ./helpers {
  billing, expect_night_after_bos, gauge, let_it_stall, open_cinema, open_festival, progress,
}
import ./rules/ratings { after_first_night, before_bos_night, finish_night }

with test_tabs

test "a night that two tabs ride at once counts once, and the slower tab moves on" {
  set_time_limit(5m)
  first = open_festival(1, ledger: before_bos_night())
  second = open_cinema("/?film=1&length=festival")
  for tab in [first, second] {
    tab.set_frame_rate(16)
    tab.press("space")
    wait(1s)
  }

  if each(true, false) { second.press("escape") }
  wait(5s)
  expect first.is_visible("Next night")
  expect_night_after_bos(second)
  first.reload()
  expect_night_after_bos(first)
}

test "a tab that hasn't heard of a finished night can't change its result" {
  set_time_limit(5m)
  var kept = before_bos_night()
  tab = open_festival(1, ledger: kept)
  finish_night(edit kept, 1, 4)
  tab.store(:local, "pedal-cinema-festivals", json.encode(kept), is_heard: false)
  let_it_stall(tab)
  expect progress(tab) == "Night 3 of 5 · 15 stars so far" and gauge(tab, "audience") == "4 of 4"
  expect tab.stored(:local, "pedal-cinema-festivals") == json.encode(kept)
}

test "a paper stays up when another tab finishes the next night, and Next night then skips that" {
  set_time_limit(5m)
  var kept = before_bos_night()
  tab = open_festival(1, ledger: kept)
  let_it_stall(tab)
  finish_night(edit kept, 1, 1)
  finish_night(edit kept, 1, 3)
  tab.store(:local, "pedal-cinema-festivals", json.encode(kept))
  expect tab.count(css("#gazette")) == 1
  tab.click("Next night")
  expect progress(tab) == "Night 4 of 5 · 21 stars so far"
}

test "after a festival's end, Start over joins a run that another tab has begun" {
  set_time_limit(5m)
  tab = open_festival(1)
  let_it_stall(tab)
  var kept = after_first_night(1, [1, 1, 1, 1, 1, 1])
  finish_night(edit kept, 1, 3)
  tab.store(:local, "pedal-cinema-festivals", json.encode(kept))
  tab.click("Start over")
  expect progress(tab) == "Night 2 of 5 · 18 stars so far"
}

test "a ledger that can't be read opens night 1, and the three bests are still there" {
  tab = open_cinema()
  tab.store(:local, "pedal-cinema-bests", `{"stars":{"short":41}}`)
  tab.store(:local, "pedal-cinema-festivals", `{"kept":{"number":1,"nights":[{"stars":[9]}]}}`)
  tab.visit("/?length=festival")
  expect progress(tab) == "Night 1 of 5 · 0 stars so far"
  tab.click("Short")
  expect billing(tab) == "Film No. 1 · Best short: 41 stars"
}
