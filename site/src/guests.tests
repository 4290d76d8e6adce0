import test_tabs { css, wait }
import ./helpers { gauge, open_cinema, open_festival }
import ./rules/ratings { after_first_night }

with test_tabs

test "the guest list gives each villager's own tastes" {
  tab = open_cinema()
  expect tab.count(css("li")) == 12
  expect tab.texts(css("li h3"))[7] == "Gran"
  expect tab.texts(css("li p"))[7]
    == "Loves kisses, yawns at chases. Doesn't mind it slow. Needs a bright lamp. Dozes easily."
}

test "the guest list warns that Col. Gruff and Pip are quick to leave" {
  notes = open_cinema().texts(css("li p"))
  expect notes[0] == "Loves speeches, yawns at kisses. Wants the exact speed. Quick to leave."
  expect notes[6] == "Loves chases, yawns at kisses. Laughs if it's fast. Quick to leave."
}

test "a speech at 20 frames a second makes the three brisk villagers laugh, and annoys the rest" {
  set_time_limit(120s)
  tab = open_cinema()
  tab.key_down("space")
  wait(2300ms)
  fast = "Too fast"
  expect tab.texts(css("li small"))
    == [fast, fast, fast, fast, fast, fast, "Laughing", fast, fast, "Laughing", fast, "Laughing"]
}

test "the guest list says why each absent villager is away, and gives only the rest a mood" {
  set_time_limit(120s)
  tab = open_festival(1, ledger: after_first_night(1, [1, 5, 2, 3, 4, 5]))
  tab.key_down("space")
  wait(500ms)
  expect tab.texts(css("li.away h3"))
    == ["Col. Gruff", "Vicar", "Farmer Ned", "Mimi", "Dr. Lin", "Rosa"]
  expect tab.texts(css("li .excuse")) == [
    "Walked out, and gone for good.",
    "Staying home tonight, after giving two stars.",
    "Not invited yet: No. 1 in the queue.",
    "Not invited yet: No. 2 in the queue.",
    "Not invited yet: No. 3 in the queue.",
    "Not invited yet: No. 4 in the queue.",
  ]
  expect tab.count(css("li small")) == 6 and gauge(tab, "audience") == "6 of 6"
}
