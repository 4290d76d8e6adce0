import test_tabs { css }
import ./helpers { billing, let_it_stall, open_cinema }

with test_tabs

test "each length has its own best, which a reload keeps and a worse show doesn't lower" {
  set_time_limit(8m)
  tab = open_cinema()
  tab.store(:local, "pedal-cinema-bests", `{"stars":{"epic":41}}`)
  let_it_stall(tab)
  tab.reload()
  expect billing(tab) == "Film No. 1 · Best short: 12 stars"
  tab.click("Epic")
  let_it_stall(tab)
  expect tab.count(css("#gazette")) == 1
  expect billing(tab) == "Film No. 1 · Best epic: 41 stars"
}

test "a better show raises the best at once, and a show that's given up sets none" {
  set_time_limit(8m)
  tab = open_cinema()
  tab.store(:local, "pedal-cinema-bests", `{"stars":{"short":11}}`)
  tab.press("space")
  tab.press("escape")
  tab.click("Start over")
  expect billing(tab) == "Film No. 1 · Best short: 11 stars"
  let_it_stall(tab)
  expect billing(tab) == "Film No. 1 · Best short: 12 stars"

  tab.click("Feature")
  expect billing(tab) == "Film No. 1"
  let_it_stall(tab)
  expect billing(tab) == "Film No. 1 · Best feature: 12 stars"
}

test "two tabs whose shows end together each keep their best" {
  set_time_limit(8m)
  (short, epic) = (open_cinema(), open_cinema("/?length=epic"))
  short.set_frame_rate(16)
  short.press("space")
  let_it_stall(epic)
  epic.click("Short")
  short.click("Epic")
  expect billing(epic) == "Film No. 1 · Best short: 12 stars"
  expect billing(short) == "Film No. 1 · Best epic: 12 stars"
}
