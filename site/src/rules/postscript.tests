import ./looks { action_of, card_of, sit_through }
import ./tastes { Tastes }

const romantic = Tastes { favorite: :kiss, bugbear: :sunset, pace: :exacting, temper: :prickly }

// Scenes 1 and 3 are kisses, with these many frames. The speech and the chase are longer.
fn two_kisses(first: Int, second: Int) -> Film {
  var film = Film("Test", :speech, :street, 500)
  film.splice(:kiss, :forest, first)
  film.splice(:chase, :forest, 500)
  film.splice(:kiss, :pier, second)
  film
}

test "they came for the longest scene of the kind that they love, and a tie goes to the earlier" {
  (first, second, came_for) = each((101, 100, 1), (100, 100, 1), (100, 101, 3))
  var writer = Spectator(romantic, seat: 0)
  sit_through(edit writer, action_of(1, :kiss, 9000), looks: 10)
  sit_through(edit writer, action_of(2, :chase, 25_000), looks: 10)
  sit_through(edit writer, action_of(3, :kiss, 11_000), looks: 10)
  expect postscript_by(writer, two_kisses(first, second))
    == Postscript { scene: came_for, tenths: if came_for == 1 { 90 } else { 110 } }
}

test "there's no P.S. if the film has no scene of the kind that they love" {
  writer = Spectator(Tastes { ..romantic, favorite: :pie_fight }, seat: 0)
  expect postscript_by(writer, two_kisses(100, 100)) is none
}

test "there's no P.S. from someone who left before their scene, even if they saw a shorter one" {
  var writer = Spectator(romantic, seat: 0)
  sit_through(edit writer, action_of(1, :kiss, 9000), looks: 10)
  sit_through(edit writer, action_of(2, :chase, 0), looks: 20)
  expect writer.has_left() and postscript_by(writer, two_kisses(100, 101)) is none
  expect postscript_by(writer, two_kisses(100, 100)) == Postscript { scene: 1, tenths: 90 }
}

test "someone who leaves on their scene's title card names it, and has no speed" {
  film = two_kisses(100, 101)
  var writer = Spectator(romantic, seat: 0)
  sit_through(edit writer, card_of(3, :kiss, 1000), looks: 20)
  expect writer.has_left() and postscript_by(writer, film) == Postscript { scene: 3, tenths: none }
}

test "the average is rounded once, to the nearest tenth, and a half goes up" {
  (first, second, tenths) = each(
    (0, 0, 0),
    (10_049, 10_050, 100),
    (10_049, 10_051, 101),
    (10_050, 10_149, 101),
    (9900, 10_000, 100),
    (30_000, 30_000, 300),
  )

  film = two_kisses(100, 100)
  var writer = Spectator(romantic, seat: 0)
  for speed in [first, second] {
    sit_through(edit writer, action_of(1, :kiss, speed), looks: 1)
  }

  expect postscript_by(writer, film) == Postscript { scene: 1, tenths }
}
