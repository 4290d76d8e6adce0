import test_tabs { css, wait }
import ./helpers { open_cinema }

with test_tabs

test "the guest list gives each villager's own tastes" {
  tab = open_cinema()
  expect tab.count(css("li")) == 12
  expect tab.texts(css("li h3"))[7] == "Gran"
  expect tab.texts(css("li p"))[7]
    == "Loves kisses, yawns at chases. Doesn't mind it slow. Needs a bright lamp. Dozes easily."
}

test "a speech at 20 frames a second makes the three brisk villagers laugh, and annoys the rest" {
  set_time_limit(120s)
  tab = open_cinema()
  tab.key_down("space")
  wait(2300ms)
  fast = "Too fast"
  expect tab.texts(css("li small"))
    == [fast, fast, fast, fast, fast, fast, "Laughing", fast, fast, "Laughing", fast, "Laughing"]
}
