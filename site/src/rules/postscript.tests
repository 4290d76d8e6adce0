import ./letter { letter_from }
import ./looks { action_of, card_of, sit_through }
import ./ratings { before_pips_night }
import ./review { review_by }
import ./riders { Rider, full_house, ride_as, ride_in_spells, uneven_ride }
import ./show { Show }
import ./spectator { about_to_nod_off }
import ./studio { Length, compose }
import ./tastes { Tastes }
import ./writers {
  critic, gran, gruff, lin, mimi, ned, odile, okoro, pip, rosa, singh, spectator_for, vicar,
}

// Scenes 1 and 3 are kisses, with these many frames. The speech and the chase are longer.
fn two_kisses(first: Int, second: Int) -> Film {
  var film = Film("Test", :speech, :street, 500)
  film.splice(:kiss, :forest, first)
  film.splice(:chase, :forest, 500)
  film.splice(:kiss, :pier, second)
  film
}

test "they came for the longest scene of the kind that they love, and a tie goes to the earlier" {
  (first, second, came_for) = each((101, 100, 1), (100, 100, 1), (100, 101, 3))
  var writer = Spectator(critic, seat: 0)
  sit_through(edit writer, action_of(1, :kiss, 9000), looks: 10)
  sit_through(edit writer, action_of(2, :chase, 25_000), looks: 10)
  sit_through(edit writer, action_of(3, :kiss, 11_000), looks: 10)
  expect postscript_by(writer, two_kisses(first, second))
    == Postscript { scene: came_for, tenths: if came_for == 1 { 90 } else { 110 } }
}

test "there's no P.S. if the film has no scene of the kind that they love" {
  writer = Spectator(Tastes { ..critic, favorite: :pie_fight }, seat: 0)
  expect postscript_by(writer, two_kisses(100, 100)) is none
}

test "there's no P.S. from someone who left before their scene, even if they saw a shorter one" {
  var writer = Spectator(critic, seat: 0)
  sit_through(edit writer, action_of(1, :kiss, 9000), looks: 10)
  sit_through(edit writer, action_of(2, :chase, 0), looks: 20)
  expect writer.has_left() and postscript_by(writer, two_kisses(100, 101)) is none
  expect postscript_by(writer, two_kisses(100, 100)) == Postscript { scene: 1, tenths: 90 }
}

test "someone who leaves on their scene's title card names it, and has no speed" {
  film = two_kisses(100, 101)
  var writer = Spectator(critic, seat: 0)
  sit_through(edit writer, card_of(3, :kiss, 1000), looks: 20)
  expect writer.has_left() and postscript_by(writer, film) == Postscript { scene: 3, tenths: none }
}

test "the average is rounded once, to the nearest tenth, and a half goes up" {
  (first, second, tenths) = each(
    (0, 0, 0),
    (10_049, 10_050, 100),
    (10_049, 10_051, 101),
    (10_050, 10_149, 101),
    (9900, 10_000, 100),
    (30_000, 30_000, 300),
  )

  film = two_kisses(100, 100)
  var writer = Spectator(critic, seat: 0)
  for speed in [first, second] {
    sit_through(edit writer, action_of(1, :kiss, speed), looks: 1)
  }

  expect postscript_by(writer, film) == Postscript { scene: 1, tenths }
}

fn postscript_at(show: Show, seat: Int) -> Text? {
  letter_from(show.spectator_at(seat) else panic("they're away"), show.reel.film).postscript
}

test "each P.S. has its own writer's scene, at the speed that they saw" {
  show = ride_in_spells(full_house(1, :short), uneven_ride)
  expect show.reel.has_run_out and show.audience.sum(it => Int(review_by(it).stars)) == 31

  // Col. Gruff walks out during the kiss, and Gran sleeps through the first look at its action.
  expect show.audience[gruff].has_left() and show.audience[gruff].last_scene == 5
  for (seat, scene, speed) in [
    (lin, "the speech at the station", "15.7"),
    (gruff, "the speech at the station", "15.7"),
    (mimi, "the pie fight in the high street", "20.1"),
    (ned, "the sunset by the windmill", "13.5"),
    (singh, "the chase by the windmill", "24.3"),
    (pip, "the chase by the windmill", "24.3"),
    (okoro, "the kiss on the pier", "13.6"),
    (rosa, "the kiss on the pier", "13.6"),
    (gran, "the kiss on the pier", "13.3"),
  ] {
    expect postscript_at(show, seat)
      == "P.S. I came for {scene}, and clocked it at {speed} frames a second."
  }
}

test "Pip came for the later and longer chase of short No. 2" {
  show = ride_as(:planner, full_house(2, :short))
  words = postscript_at(show, pip) else panic("there's no P.S.")
  expect not show.audience[pip].has_left()
  expect words.starts_with("P.S. I came for the chase on the pier, and clocked it at ")
}

test "on a festival night, Pip clocks the chase after walking out of it or of the next scene" {
  doors = before_pips_night().open(2).open_doors()
  expect doors.taken_seats() == [pip] and doors.bicycle.legs() == 80

  (lets_go, left_in, speed) = each((false, Kind.pie_fight, "26.3"), (true, Kind.chase, "6.8"))
  show = if lets_go { ride_in_spells(doors, [4s]) } else { ride_in_spells(doors, []) }
  expect show.seated_count() == 0 and show.reel.scene().kind == left_in
  expect postscript_at(show, pip)
    == "P.S. I came for the chase by the windmill, and clocked it at {speed} frames a second."
}

test "a P.S. leaves out the title card, counts a stall, and always has one decimal" {
  (first, first_looks, second, second_looks, speed) = each(
    (10_000, 15, 10_100, 15, "10.1"),
    (10_000, 15, 10_000, 15, "10.0"),
    (0, 2, 8000, 38, "7.6"),
    (0, 2, 0, 2, "0.0"),
  )

  film = compose(1, :short)
  var writer = spectator_for(odile)
  sit_through(edit writer, card_of(3, :sunset, 20_000), looks: 6)
  sit_through(edit writer, action_of(3, :sunset, first), looks: first_looks)
  sit_through(edit writer, action_of(3, :sunset, second), looks: second_looks)
  sit_through(edit writer, action_of(5, :kiss, 12_000), looks: 10)
  expect not writer.has_left()
  expect letter_from(writer, film).postscript
    == "P.S. I came for the sunset by the windmill, and clocked it at {speed} frames a second."
}

test "someone who dozed right through their scene only names it" {
  film = compose(1, :short)

  // A title card makes nobody drowsier, so in a real show he'd have to nod off just before it.
  is_on_card = each(true, false)
  var writer = spectator_for(ned)
  if is_on_card {
    writer = about_to_nod_off(writer)
  } else {
    sit_through(edit writer, action_of(2, :chase, 15_000), looks: 15)
  }

  sit_through(edit writer, card_of(3, :sunset, 15_000), looks: 6)
  sit_through(edit writer, action_of(3, :sunset, 15_000), looks: 22)
  expect writer.is_asleep() and writer.naps == [if is_on_card { 3 } else { 2 }]
  sit_through(edit writer, action_of(4, :chase, 25_000), looks: 40)
  sit_through(edit writer, action_of(5, :kiss, 10_000), looks: 40)
  expect writer.is_watching()
  expect letter_from(writer, film).postscript == "P.S. I came for the sunset by the windmill."
}

test "when the benches empty in the speech, only those who came for it have a P.S." {
  show = ride_as(:idler, full_house(1, :short))
  for seat in show.taken_seats() {
    expected: Text? = if [gruff, vicar, lin].has(seat) {
      "P.S. I came for the speech at the station."
    } else {
      none
    }

    expect postscript_at(show, seat) == expected
  }
}

test "in whole shows, everyone who stayed has a P.S., and nobody's names a scene after they left" {
  show = ride_as(each(Rider.all), full_house(each(1, 2), each(Length.short, Length.epic)))
  for writer in show.audience {
    words = postscript_at(show, writer.seat)
    expect writer.has_left() or words is not none
    for scene in show.reel.film.scenes[writer.last_scene + 1..] {
      expect not (words else "").contains(scene.name())
    }
  }
}
