import ./film { Place }
import ./letter { letter_from }
import ./looks { action_of, sit_through }
import ./review { Remark, review_by, review_of }
import ./riders { Rider, full_house, ride_as, ride_in_spells }
import ./studio { Length, compose }
import ./villagers { villagers }
import ./writers { spectator_for, stars_and_words, vicar }

test "a review tells its evening in order" {
  var film = Film("Test", :speech, :street, 100)
  film.splice(:chase, :forest, 100)
  film.splice(:kiss, :pier, 100)
  remarks: List<Remark> = [
    Remark { scene: 1, point: :praise(:pleased) },
    Remark { scene: 0, point: :nap },
    Remark { scene: 2, point: :walkout(:too_fast) },
  ]
  expect write_out(review_of(1, remarks), film, 0)
    == "I rested my eyes during the speech in the high street. "
      + "The chase in the woods had me on the edge of the bench. "
      + "The kiss on the pier was so fast that it looked like two hens pecking. I went home."
}

test "a review with nothing to tell of says only that its writer was there" {
  expect write_out(review_of(3, []), compose(1, :short), each(0..villagers.size))
    == "A film was shown, and I was there."
}

test "the written reviews of whole shows name the scene of a walkout, and none after it" {
  show = ride_as(each(Rider.all), full_house(each(1, 2), each(Length.short, Length.epic)))
  film = show.reel.film
  for writer in show.audience {
    words = letter_from(writer, film).body.lower_ascii()
    if writer.has_left() { expect words.contains(film.scenes[writer.last_scene].name()) }
    for scene in film.scenes[writer.last_scene + 1..] { expect not words.contains(scene.name()) }
  }
}

test "a nap in the scene that someone left is told after their complaint, and before they go" {
  var writer = spectator_for(vicar)
  sit_through(edit writer, action_of(0, :speech, 25_000), looks: 37)
  sit_through(edit writer, action_of(5, :kiss, 6000), looks: 75)
  sit_through(edit writer, action_of(5, :kiss, 25_000), looks: 1)
  expect stars_and_words(writer)
    == (
      1,
      "I blinked, and missed half of the speech at the station. "
        + "I had a lovely dream during the kiss on the pier. I left during the kiss on the pier.",
    )
}

test "every sentence names its own scene once, and can't be read as naming another" {
  scenes =
    Kind.all.flat_map(kind => Place.all.map(place => Scene { kind, place, start: 0, end: 1 }))
  names = scenes.map(scene => scene.name())
  complaints = Impression.all.filter(it => it.is_complaint())
  points = [Point.nap, Point.departure]
    + Impression.all.filter(it => it.is_enjoyment()).map(it => Point.praise(it))
    + complaints.map(it => Point.complaint(it))
    + complaints.map(it => Point.walkout(it))
  expect points.size == 13 and Set.of(names).size == 30

  (point, seat) = (each(points), each(0..villagers.size))
  for scene in scenes {
    words = sentence(point, scene, seat).lower_ascii()
    expect names.filter(name => words.contains(name)) == [scene.name()]
    expect words.split_text(scene.name()).list().size == 2
  }
}

test "a complaint or a walkout says what was wrong, and not some other fault" {
  (fault, telltales) = each(
    (Impression.too_fast, ["so fast", "too fast", "hurry", "blinked"]),
    (Impression.too_slow, ["so slow", "too slow", "dragged", "cheese"]),
    (Impression.too_dark, ["as dark as", "too dark", "too dim", "hardly see"]),
    (Impression.stalled, ["stopped dead", "halt", "to move", "stuck"]),
  )
  scene = Scene { kind: each(Kind.all), place: :pier, start: 0, end: 1 }
  for seat in 0..villagers.size {
    for point in [Point.complaint(fault), Point.walkout(fault)] {
      expect telltales.count(words => sentence(point, scene, seat).contains(words)) == 1
    }

    expect not telltales.any(words => sentence(:departure, scene, seat).contains(words))
  }
}

// A review has one praise and one fault at most, so a repeat would take two seats.
test "no two seats share a sentence of praise or fault, whatever they say of whichever scene" {
  points = [Point.praise(:tickled), Point.praise(:pleased)]
    + Impression.all.filter(it => it.is_complaint()).map(it => Point.complaint(it))
  var written = Set<Text>()
  for kind in Kind.all {
    for place in Place.all {
      scene = Scene { kind, place, start: 0, end: 1 }
      for seat in 0..villagers.size {
        for point in points { written.add(sentence(point, scene, seat)) }

        // The other remarks of praise and fault use those same sentences.
        expect sentence(:praise(:delighted), scene, seat)
          == sentence(:praise(:pleased), scene, seat)
        for fault in Impression.all.filter(it => it.is_complaint()) {
          expect sentence(:walkout(fault), scene, seat)
            == "{sentence(:complaint(fault), scene, seat)} {exit(seat)}."
        }
      }
    }
  }

  expect written.size == 30 * 12 * 6
}

test "ten letters call a hurried speech too fast in ten ways, and each says where its writer left" {
  show = ride_in_spells(full_house(1, :short), [4s])
  var complaints = List<Text>()
  for writer in show.audience {
    (stars, words) = stars_and_words(writer)
    expect stars == 1
    if review_by(writer).remarks.has(Remark { scene: 0, point: :complaint(:too_fast) }) {
      left = " {exit(writer.seat)} during {show.reel.film.scenes[writer.last_scene].name()}."
      expect words.ends_with(left)
      complaints.push(words.replace(left, ""))
    }
  }

  expect complaints.size == 10 and Set.of(complaints).size == 10
}
