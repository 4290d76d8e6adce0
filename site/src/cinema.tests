// These follow a festival from night to night, and through reloads.
import test_tabs { BrowserTab, css, wait }
import ./helpers {
  billing, expect_night_after_bos, gauge, let_it_stall, open_cinema, open_festival, progress,
}
import ./rules/ratings { before_bos_night, before_pips_night }
import ./rules/studio { compose }

with test_tabs

fn notice(tab: BrowserTab) -> List<Text> { tab.texts(css(".poster h2, .poster .tonight")) }

fn expect_pips_second_night(tab: BrowserTab) {
  expect billing(tab) == "Festival No. 2" and progress(tab) == "Night 2 of 5 · 8 stars so far"
  expect notice(tab) == ["Night 2 of 5, legs at 80%", "Tonight: {compose(3, :short).title}"]
  expect tab.texts(css(".gauge strong")) == ["80%", "0.0 fps", "0%", "1 of 1"]
  expect tab.address() == "/?film=2&length=festival"
}

test "the Festival button opens night 1 of the current number, with six villagers" {
  tab = open_cinema()
  expect tab.count(css(".progress")) == 0
  tab.click("Festival")
  expect tab.texts(css(".segmented [aria-pressed=true]")) == ["Festival"]
  expect billing(tab) == "Festival No. 1" and progress(tab) == "Night 1 of 5 · 0 stars so far"
  expect notice(tab) == ["Night 1 of 5, legs at 100%", "Tonight: The Revenge of Doctor Pudding"]
  expect tab.texts(css(".gauge strong")) == ["100%", "0.0 fps", "0%", "6 of 6"]
  expect tab.address() == "/?film=1&length=festival" and tab.is_focused("Hold to pedal")
}

test "never letting go ends festival 1 on its first night, which is the best festival" {
  set_time_limit(5m)
  tab = open_festival(1)
  tab.key_down("space")
  wait(10300ms)
  expect gauge(tab, "audience") == "1 of 6"
  wait(200ms)
  tab.key_up("space")
  expect tab.count(css("article")) == 6 and progress(tab) == "Night 1 of 5 · 6 stars so far"
  expect notice(tab) == ["Film plays to empty benches"]
  expect tab.is_visible("Nobody stayed to the end, and the reviews add up to 6 stars out of 30.")
  expect billing(tab) == "Festival No. 1 · Best festival: 6 stars"

  tab.click("Start over")
  expect progress(tab) == "Night 1 of 5 · 0 stars so far" and gauge(tab, "audience") == "6 of 6"

  // The new run's night counts too, and so its paper stays up.
  let_it_stall(tab)
  expect progress(tab) == "Night 1 of 5 · 6 stars so far"
  tab.reload()
  expect progress(tab) == "Night 1 of 5 · 0 stars so far"
  expect billing(tab) == "Festival No. 1 · Best festival: 6 stars"
  tab.click("Short")
  expect billing(tab) == "Film No. 1"
}

test "a night counts as its show ends, so a reload with the paper up opens the next" {
  set_time_limit(20m)
  tab = open_festival(2)
  tab.resize(360, 700)
  tab.set_frame_rate(50)
  while tab.count(css("#gazette")) == 0 {
    tab.key_down("space")
    wait(1s)
    tab.key_up("space")
    wait(1s)
  }

  expect tab.is_visible("1 of 6 stayed to the end, and the reviews add up to 8 stars out of 30.")
  expect tab.texts(css("article h3")) == [
    "Mrs. Okoro ★☆☆☆☆", "Vicar ★☆☆☆☆", "PC Singh ★☆☆☆☆", "Odile ★☆☆☆☆", "Baker Bo ★☆☆☆☆",
    "Pip ★★★☆☆",
  ]
  pips = tab.texts(css("article p"))[5]
  expect pips.contains("The sunset at the station went too fast, even for me.")
  expect pips.contains("The chase on the pier was the best thing I have ever seen.")
  expect pips.ends_with("I am seven and a half.")
  expect tab.texts(css(".poster button")) == ["Next night"]

  tab.reload()
  expect_pips_second_night(tab)
}

test "reloading, starting over or choosing something else only abandons the attempt" {
  set_time_limit(5m)
  tab = open_festival(2, ledger: before_pips_night())
  expect_pips_second_night(tab)
  tab.key_down("space")
  wait(2s)
  tab.key_up("space")
  match each("reload", "start over", "single show", "another festival") {
    "reload" => tab.reload()
    "start over" => {
      tab.press("escape")
      tab.click("Start over")
    }
    "single show" => {
      tab.click("Short")
      expect tab.texts(css(".gauge strong")) == ["100%", "0.0 fps", "0%", "12 of 12"]
      let_it_stall(tab)
      expect billing(tab) == "Film No. 2 · Best short: 12 stars"
      tab.click("New film")
      tab.click("Festival")
    }
    else => {
      tab.click("New film")
      expect billing(tab).starts_with("Festival No. ") and billing(tab) != "Festival No. 2"
      expect progress(tab) == "Night 1 of 5 · 0 stars so far"
      tab.click("Festival")
    }
  }

  expect_pips_second_night(tab)
}

test "the Festival button leaves its own night running" {
  tab = open_festival(2, ledger: before_pips_night())
  tab.key_down("space")
  wait(500ms)
  tab.click("Festival")
  expect gauge(tab, "legs") != "80%" and notice(tab).is_empty()
}

test "the next night opens by its button or Festival, even if the browser can't save" {
  set_time_limit(5m)
  tab = open_festival(1, ledger: before_bos_night())
  tab.set_storage_full(each(false, true))
  let_it_stall(tab)
  expect progress(tab) == "Night 2 of 5 · 12 stars so far" and billing(tab) == "Festival No. 1"
  tab.click(each("Next night", "Festival"))
  expect_night_after_bos(tab)

  let_it_stall(tab)
  expect billing(tab) == "Festival No. 1 · Best festival: 15 stars"
  tab.click("Start over")
  expect progress(tab) == "Night 1 of 5 · 0 stars so far"
}
