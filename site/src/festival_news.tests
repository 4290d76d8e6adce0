import test_tabs { css }
import ./helpers { billing, let_it_stall, open_festival }
import ./rules/ledger { Ledger, finish_night }
import ./rules/festival { rate }

with test_tabs

test "a paper names the comings and goings, and has no table while the festival goes on" {
  set_time_limit(120s)
  var run = Festival(1), kept = Ledger()
  rate(edit run, [2, 2, 2, 1, 1, 3])
  expect kept.count(run)
  tab = open_festival(1, ledger: kept)
  let_it_stall(tab)
  expect tab.texts(css(".news > p")) == [
    "New tomorrow: nobody.",
    "Staying home: nobody.",
    "Gone for good: PC Singh, Odile, Baker Bo.",
  ]
  expect tab.texts(css("article h3")) == ["Baker Bo ★☆☆☆☆"] and tab.count(css("table")) == 0

  tab.click("Next night")
  let_it_stall(tab)
  expect tab.texts(css(".ending"))
    == ["Nobody is due tomorrow, so the festival ends with a total of 15 stars."]
  expect tab.count(css("tbody tr")) == 3
}

test "the last paper lists each night's film, attendance and stars, with the total" {
  set_time_limit(120s)
  var kept = Ledger()
  for stars in [5, 4, 3, 5] { finish_night(edit kept, 9999, stars) }
  tab = open_festival(9999, ledger: kept)
  let_it_stall(tab)
  expect tab.texts(css(".ending"))
    == ["All five nights have played, so the festival ends with a total of 186 stars."]
  expect tab.texts(css("tbody td")) == [
    "Night 1: “{compose(9999, :short).title}”, short No. 9999",
    "6",
    "30",
    "Night 2: “The Revenge of Doctor Pudding”, short No. 1",
    "12",
    "48",
    "Night 3: “{compose(2, :feature).title}”, feature No. 2",
    "12",
    "36",
    "Night 4: “{compose(3, :feature).title}”, feature No. 3",
    "12",
    "60",
    "Night 5: “{compose(4, :epic).title}”, epic No. 4",
    "12",
    "12",
  ]
  expect billing(tab) == "Festival No. 9999 · Best festival: 186 stars"
  expect tab.texts(css(".poster button")) == ["Start over"]
  tab.resize(320, 500)
  expect not tab.overflows_horizontally(css("html"))
}
