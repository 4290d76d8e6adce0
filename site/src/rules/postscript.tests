import ./bicycle { Speed }
import ./review { sit_through }
import ./tastes { Tastes }

const romantic = Tastes { favorite: :kiss, bugbear: :sunset, pace: :exacting, temper: :prickly }

// Scenes 1 and 3 are kisses, with these many frames. The speech and the chase are longer.
fn two_kisses(first: Int, second: Int) -> Film {
  var film = Film("Test", :speech, :street, 500)
  film.splice(:kiss, :forest, first)
  film.splice(:chase, :forest, 500)
  film.splice(:kiss, :pier, second)
  film
}

pub fn look_at(
  edit writer: Spectator,
  film: Film,
  scene: Int,
  speed: Speed,
  looks: Int,
  is_card: Bool = false,
) {
  sight = Sight { scene, kind: film.scenes[scene].kind, is_card, speed, brightness: 100 }
  for _ in 0..looks { writer.watch(sight) }
}

test "they came for the longest scene of the kind that they love, and a tie goes to the earlier" {
  (first, second, came_for) = each((101, 100, 1), (100, 100, 1), (100, 101, 3))
  var writer = Spectator(romantic)
  sit_through(edit writer, 1, :kiss, fps: 9, looks: 10)
  sit_through(edit writer, 2, :chase, fps: 25, looks: 10)
  sit_through(edit writer, 3, :kiss, fps: 11, looks: 10)
  expect postscript_by(writer, two_kisses(first, second))
    == Postscript { scene: came_for, tenths: if came_for == 1 { 90 } else { 110 } }
}

test "there's no P.S. if the film has no scene of the kind that they love" {
  writer = Spectator(Tastes { ..romantic, favorite: :pie_fight })
  expect postscript_by(writer, two_kisses(100, 100)) is none
}

test "there's no P.S. from someone who left before their scene, even if they saw a shorter one" {
  var writer = Spectator(romantic)
  sit_through(edit writer, 1, :kiss, fps: 9, looks: 10)
  sit_through(edit writer, 2, :chase, fps: 0, looks: 20)
  expect writer.has_left() and postscript_by(writer, two_kisses(100, 101)) is none
  expect postscript_by(writer, two_kisses(100, 100)) == Postscript { scene: 1, tenths: 90 }
}

test "someone who leaves on their scene's title card names it, and has no speed" {
  film = two_kisses(100, 101)
  var writer = Spectator(romantic)
  look_at(edit writer, film, 3, speed: 1000, looks: 20, is_card: true)
  expect writer.has_left() and postscript_by(writer, film) == Postscript { scene: 3, tenths: none }
}

test "the average is rounded once, to the nearest tenth, and a half goes up" {
  (first, second, tenths) = each(
    (0, 0, 0),
    (10_049, 10_050, 100),
    (10_049, 10_051, 101),
    (10_050, 10_149, 101),
    (9900, 10_000, 100),
    (30_000, 30_000, 300),
  )

  film = two_kisses(100, 100)
  var writer = Spectator(romantic)
  for speed in [first, second] { look_at(edit writer, film, 1, speed: speed, looks: 1) }
  expect postscript_by(writer, film) == Postscript { scene: 1, tenths }
}
