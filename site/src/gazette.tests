import test_tabs { becomes_true, css, wait }
import ./helpers { let_it_stall, open_cinema, open_festival, ride_until, running_order }
import ./rules/ratings { before_pips_night }
import ./rules/riders { uneven_ride }
import ./rules/villagers { villagers }

with test_tabs

test "a show that never gets going has twelve bad reviews, all of its first scene" {
  set_time_limit(120s)
  tab = open_cinema()
  expect tab.count(css("#gazette")) == 0
  let_it_stall(tab)
  expect tab.texts(css("h2")) == ["Film plays to empty benches", "Film plays to empty benches"]
  expect tab.is_visible("Nobody stayed to the end, and the reviews add up to 12 stars out of 60.")
  expect tab.texts(css(".stars")) == List.filled(12, "★☆☆☆☆")
  expect tab.count(css("article p"), showing: "speech at the station") == 12
  expect tab.texts(css("article p"))[0]
    == "The projector stopped dead in the speech at the station. I went home. "
      + "We pedaled better in the army."

  // Only three of them came for the speech, and nobody saw past its title card.
  expect tab.texts(css("article:has(footer) h3"))
    == ["Col. Gruff ★☆☆☆☆", "Vicar ★☆☆☆☆", "Dr. Lin ★☆☆☆☆"]
  expect tab.texts(css("article footer"))
    == List.filled(3, "P.S. I came for the speech at the station.")

  tab.click("Read the reviews")
  expect tab.is_focused(css("#gazette"))
}

test "README.md's first show gets the paper that it says" {
  set_time_limit(5m)
  tab = open_cinema("/?film=1&length=short")
  tab.resize(360, 700)
  tab.set_frame_rate(50)
  tab.key_down("space")
  wait(15.1s)
  tab.key_up("space")
  tab.click("Read the reviews")
  expect tab.texts(css("#gazette h2, #gazette .summary, article:first-child > :not(canvas)")) == [
    "Film plays to empty benches",
    "“The Revenge of Doctor Pudding”: "
      + "Nobody stayed to the end, and the reviews add up to 12 stars out of 60.",
    "Col. Gruff ★☆☆☆☆",
    "The speech at the station was so fast that it might have been an auction. "
      + "I went home during the pie fight in the high street. We pedaled better in the army.",
    "P.S. I came for the speech at the station, and clocked it at 27.8 frames a second.",
  ]
}

test "the paper doesn't praise a speech that began well and then stalled" {
  set_time_limit(120s)
  tab = open_cinema()
  tab.key_down("space")
  wait(2s)
  tab.key_up("space")
  tab.set_frame_rate(16)
  expect becomes_true(40s, () => tab.count(css("#gazette")) == 1)
  letters = tab.texts(css("article p"))
  expect letters[2]
    == "I had a lovely dream during the speech at the station. "
      + "We sat in the dark, waiting for the speech at the station to move. I left. "
      + "There is a sermon in this."
  expect letters[0]
    == "The speech at the station dragged on for a week. I went home. "
      + "We pedaled better in the army."
}

test "Space does nothing once the show is over, and starting over brings everyone back" {
  set_time_limit(120s)
  tab = open_cinema()
  let_it_stall(tab)
  tab.press("space")
  expect tab.count(css("#gazette")) == 1

  tab.press_in("Start over", "space")
  wait(1s)
  expect tab.count(css("#gazette")) == 0 and tab.is_visible("You are the projector")
  expect tab.texts(css(".gauge strong")) == ["100%", "0.0 fps", "0%", "12 of 12"]
  expect tab.is_focused("Hold to pedal")
}

test "Space scrolls the paper, and Shift+Space scrolls it back" {
  set_time_limit(120s)
  tab = open_cinema()
  let_it_stall(tab)
  tab.resize(390, 700)
  tab.click("Read the reviews")
  top = tab.bounding_box(css("#gazette")).y
  tab.press("space")
  expect becomes_true(2s, () => tab.bounding_box(css("#gazette")).y < top - 300)
  tab.press("shift+space")
  expect becomes_true(2s, () => tab.bounding_box(css("#gazette")).y > top - 100)
}

test "a good ride keeps everyone, and the total is the sum of the stars that are printed" {
  set_time_limit(20m)
  tab = open_cinema()
  tab.resize(360, 700)
  ride_until(tab, () => tab.count(css("#gazette")) == 1)
  stars = tab.texts(css(".stars")).sum(row => row.split_text("★").list().size - 1)
  expect stars > 36
  expect tab.is_visible(
    "Everyone stayed to the end, and the reviews add up to {stars} stars out of 60."
  )
  expect not tab.overflows_horizontally(css("html"))
}

test "each letter is beside its writer, and names no scene after the one in which they left" {
  set_time_limit(10m)
  tab = open_cinema()
  scenes = running_order(tab)
  tab.key_down("space")
  wait(2s)
  tab.key_up("space")
  wait(2s)
  tab.key_down("space")

  // This has the last scene that each guest was seen sitting through.
  var last_seen = List.filled(12, 0)
  while tab.count(css("#gazette")) == 0 {
    stage = tab.name_of(css("#stage"))
    playing = scenes.find_where(name => stage.ends_with(name)) else panic("no scene")
    for seat, status in tab.texts(css("li small")) {
      if status != "Went home" { last_seen[seat] = playing }
    }

    wait(200ms)
  }

  // The three saintly villagers sit out the pie fight, and leave in the chase.
  expect last_seen == [1, 1, 2, 1, 1, 1, 1, 2, 1, 1, 1, 2]
  (writers, letters) = (tab.texts(css("article h3")), tab.texts(css("article p")))
  expect letters.size == 12
  with_postscripts = tab.texts(css("article"))
  for seat, letter in letters {
    expect writers[seat].starts_with(villagers[seat].name)
    expect letter.ends_with(villagers[seat].sign_off)
    for words in [letter, with_postscripts[seat]] {
      expect scenes.find_last_where(name => words.lower_ascii().contains(name)) == last_seen[seat]
    }
  }
}

test "on a small phone, each P.S. is whole, and under its own writer's sign-off" {
  set_time_limit(20m)
  tab = open_cinema()
  tab.resize(320, 500)

  // With a picture for each tick, the pedal goes up and down just on the show's clock.
  tab.set_frame_rate(100)
  wait(1s)
  for i, spell in uneven_ride {
    if i % 2 == 0 { tab.key_down("space") } else { tab.key_up("space") }
    wait(spell)
  }

  expect tab.has_text(css("#gazette .summary"), "add up to 31 stars")
  for seat, (scene, speed) in [
    ("the speech at the station", "15.7"),
    ("the kiss on the pier", "13.6"),
    ("the speech at the station", "15.7"),
    ("the chase by the windmill", "24.3"),
    ("the sunset by the windmill", "13.5"),
    ("the pie fight in the high street", "20.1"),
    ("the chase by the windmill", "24.3"),
    ("the kiss on the pier", "13.3"),
    ("the sunset by the windmill", "13.5"),
    ("the pie fight in the high street", "20.1"),
    ("the speech at the station", "15.7"),
    ("the kiss on the pier", "13.6"),
  ] {
    letter = "article:nth-child({seat + 1})"
    expect tab.texts(css("{letter} i")) == [villagers[seat].sign_off]
    expect tab.texts(css("{letter} footer"))
      == ["P.S. I came for {scene}, and clocked it at {speed} frames a second."]

    whole = tab.bounding_box(css(letter))
    sign_off = tab.bounding_box(css("{letter} i"))
    postscript = tab.bounding_box(css("{letter} footer"))
    expect postscript.y >= sign_off.y + sign_off.height
    expect postscript.y + postscript.height <= whole.y + whole.height
    expect postscript.x == tab.bounding_box(css("{letter} p")).x
    expect postscript.x + postscript.width <= 320
    expect not tab.overflows_horizontally(css("{letter} footer"))
  }

  expect not tab.overflows_horizontally(css("html"))
}

test "a festival night's letter has its own writer's P.S." {
  set_time_limit(5m)
  tab = open_festival(2, ledger: before_pips_night())
  tab.resize(360, 700)
  tab.key_down("space")
  expect becomes_true(20s, () => tab.count(css("#gazette")) == 1)
  expect tab.texts(css("article h3")) == ["Pip ★☆☆☆☆"]
  expect tab.texts(css("article footer"))
    == ["P.S. I came for the chase by the windmill, and clocked it at 26.3 frames a second."]
}
