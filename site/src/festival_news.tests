import test_tabs { BoundingBox, BrowserTab, css, role }
import ./helpers { billing, let_it_stall, open_festival }
import ./rules/ledger { Ledger }
import ./rules/ratings { before_bos_night, finish_night }
import ./rules/studio { compose }

with test_tabs

test "a paper names the comings and goings, and has no table while the festival goes on" {
  set_time_limit(120s)
  tab = open_festival(1, ledger: before_bos_night())
  let_it_stall(tab)
  expect tab.texts(css(".news > p")) == [
    "New tomorrow: nobody.",
    "Staying home: nobody.",
    "Gone for good: PC Singh, Odile, Baker Bo.",
  ]
  expect tab.texts(css("article h3")) == ["Baker Bo ★☆☆☆☆"] and tab.count(css("table")) == 0

  tab.click("Next night")
  let_it_stall(tab)
  expect tab.texts(css(".ending"))
    == ["Nobody is due tomorrow, so the festival ends with a total of 15 stars."]
  expect tab.count(css("tbody tr")) == 3
}

// In festival 9999, everyone gives 5, 4, 3 and 5 stars on the first four nights, and night 5
// stalls.
fn open_last_paper() -> BrowserTab {
  var kept = Ledger()
  for stars in [5, 4, 3, 5] { finish_night(edit kept, 9999, stars) }
  tab = open_festival(9999, ledger: kept)
  let_it_stall(tab)
  tab
}

test "the last paper lists each night's film, attendance and stars, with the total" {
  set_time_limit(120s)
  tab = open_last_paper()
  expect tab.texts(css(".ending"))
    == ["All five nights have played, so the festival ends with a total of 186 stars."]
  expect tab.texts(css("tbody td")) == [
    "Night 1: “{compose(9999, :short).title}”, short No. 9999",
    "6",
    "30",
    "Night 2: “The Revenge of Doctor Pudding”, short No. 1",
    "12",
    "48",
    "Night 3: “{compose(2, :feature).title}”, feature No. 2",
    "12",
    "36",
    "Night 4: “{compose(3, :feature).title}”, feature No. 3",
    "12",
    "60",
    "Night 5: “{compose(4, :epic).title}”, epic No. 4",
    "12",
    "12",
  ]
  expect billing(tab) == "Festival No. 9999 · Best festival: 186 stars"
  expect tab.texts(css(".poster button")) == ["Start over"]
  tab.resize(320, 500)
  expect not tab.overflows_horizontally(css("html"))
}

fn right_of(box: BoundingBox) -> F64 { box.x + box.width }

test "the nights are a named table with headings in a wide window, and cards in a narrow one" {
  set_time_limit(120s)
  tab = open_last_paper()
  tab.resize(1280, 800)
  expect tab.name_of(role(:table)) == "The festival’s nights"
  expect tab.texts(role(:columnheader)) == ["Film", "Attendance", "Stars"]

  // The figures are aligned to the right, so 6 ends where 12 does, and the stars end the row.
  [six, thirty, twelve, ..] = tab.bounding_boxes(css("td span")) else panic("there are no figures")
  table = tab.bounding_box(role(:table))
  expect six.width < twelve.width and (right_of(six) - right_of(twelve)).abs() < 0.5
  expect (right_of(thirty) - right_of(table)).abs() < 0.5

  tab.resize(320, 500)
  expect tab.name_of(role(:table)) == "The festival’s nights" and not tab.is_visible(css("th"))
  for night in 1..=5 {
    [film, attendance, stars] = tab.bounding_boxes(css("tbody tr:nth-child({night}) td"))
      else panic("a night has three cells")
    expect attendance.y >= film.y + film.height and attendance.x == film.x
    expect stars.y == attendance.y and stars.x >= right_of(attendance)
  }

  expect tab.texts(css("tbody td"))[1..3] == ["Attendance 6", "Stars 30"]
}
