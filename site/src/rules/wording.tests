import ./festival { rate, rate_alike }
import ./film { Place }
import ./review { Remark, Stars, review_by, review_of, sit_through }
import ./riders { Rider, play, play_spells }
import ./spectator { Spectator }
import ./studio { Length, compose }
import ./villagers { villagers }

test "a review tells its evening in order" {
  var film = Film("Test", :speech, :street, 100)
  film.splice(:chase, :forest, 100)
  film.splice(:kiss, :pier, 100)
  remarks: List<Remark> = [
    Remark { scene: 1, point: :praise(:pleased) },
    Remark { scene: 0, point: :nap },
    Remark { scene: 2, point: :walkout(:too_fast) },
  ]
  expect write_out(review_of(1, remarks), film, 0)
    == "I rested my eyes during the speech in the high street. "
      + "The chase in the woods had me on the edge of the bench. "
      + "The kiss on the pier was so fast that it looked like two hens pecking. I went home."
}

test "the written reviews of whole shows name the scene of a walkout, and none after it" {
  show = play(each(1, 2), each(Length.short, Length.epic), each(Rider.all))
  film = show.reel.film
  for seat, writer in show.audience {
    words = write_out(review_by(writer), film, seat).lower_ascii()
    if writer.has_left() { expect words.contains(film.scenes[writer.last_scene].name()) }
    for scene in film.scenes[writer.last_scene + 1..] { expect not words.contains(scene.name()) }
  }
}

// These are seats.
const gruff = 0
const vicar = 2
const mimi = 9
const lin = 10
const rosa = 11

// What someone writes about short film No. 1. Its speech is scene 0, its pie fight 1 and its
// kiss 5.
fn letter(writer: Spectator, seat: Int) -> (Stars, Text) {
  review = review_by(writer)
  (review.stars, write_out(review, compose(1, :short), seat))
}

fn is_praising(writer: Spectator) -> Bool {
  review_by(writer).remarks.any(remark => remark.point is :praise(_))
}

test "nobody praises a speech that began well, if they walked out of it" {
  audience = play_spells(1, :short, [2s]).audience
  expect audience.count(is_praising) == 0
  expect letter(audience[vicar], vicar)
    == (
      1,
      "I had a lovely dream during the speech at the station. "
        + "We sat in the dark, waiting for the speech at the station to move. I left.",
    )
  expect letter(audience[gruff], gruff)
    == (1, "The speech at the station dragged on for a week. I went home.")
}

test "there's no praise from someone who only enjoyed the scene that they left" {
  audience = play_spells(1, :short, []).audience
  expect audience.count(is_praising) == 0
  expect letter(audience[rosa], rosa)
    == (
      1,
      "The pie fight in the high street was over so fast that we were barely introduced. "
        + "I walked out during the chase by the windmill.",
    )
}

test "praise passes from the scene of a walkout to the next best" {
  audience = play_spells(1, :short, [2s, 2s]).audience
  expect letter(audience[rosa], rosa)
    == (
      1,
      "I wept with laughter as the speech at the station flew past. "
        + "The pie fight in the high street was over so fast that we were barely introduced. "
        + "I walked out during the chase by the windmill.",
    )
  expect letter(audience[lin], lin)
    == (
      1,
      "I would prescribe the speech at the station to anyone in low spirits. "
        + "It can't be healthy to hurry through the pie fight in the high street like that. I left.",
    )
}

test "everyone but Rosa finds a sprint too fast, and most praise a speech that was spared it" {
  left_pie_fight = Remark { scene: 1, point: :walkout(:too_fast) }
  blames_speech = review_of(1, [
    Remark { scene: 0, point: :complaint(:too_fast) },
    Remark { scene: 1, point: :departure },
  ])
  for seat, writer in play_spells(1, :short, []).audience[..rosa] {
    // Only the saintly sit through enough of the pie fight for it to cost more than the speech.
    is_saintly = villagers[seat].tastes.temper == :saintly
    expect review_by(writer)
      == if is_saintly { review_of(1, [left_pie_fight]) } else { blames_speech }
  }

  fast_pie_fight = Remark { scene: 1, point: :complaint(:too_fast) }
  left_chase = Remark { scene: 2, point: :departure }
  delighted = Remark { scene: 0, point: :praise(:delighted) }
  pleased = Remark { scene: 0, point: :praise(:pleased) }
  tickled = Remark { scene: 0, point: :praise(:tickled) }
  expect play_spells(1, :short, [2s, 2s]).audience[..rosa].map(review_by) == [
    blames_speech,
    review_of(1, [pleased, left_pie_fight]),
    review_of(1, [delighted, fast_pie_fight, left_chase]),
    review_of(1, [pleased, left_pie_fight]),
    blames_speech,
    review_of(1, [left_pie_fight]),
    review_of(1, [pleased, left_pie_fight]),
    review_of(1, [pleased, fast_pie_fight, left_chase]),
    review_of(1, [left_pie_fight]),
    review_of(1, [tickled, left_pie_fight]),
    review_of(1, [delighted, left_pie_fight]),
  ]
}

// What a fault in a scene cost someone in all.
fn cost(writer: Spectator, scene: Int, fault: Impression) -> Int {
  looks = writer.seen.count(sight => sight.scene == scene and writer.tastes.judge(sight) == fault)
  -fault.goodwill * looks
}

const gruff_on_a_hurried_speech =
  "The speech at the station was so fast that it might have been an auction. "
    + "I went home during the pie fight in the high street."

test "a leaver blames the hurried speech that cost most, and not the slow look that came last" {
  writer = play_spells(1, :short, [4s]).audience[gruff]
  expect cost(writer, 0, :too_fast) == 180 and cost(writer, 1, :too_slow) == 20
  expect letter(writer, gruff) == (1, gruff_on_a_hurried_speech)
}

test "a leaver blames the scene that they left if it cost most, and the earlier one in a tie" {
  audience = play_spells(1, :short, []).audience
  expect cost(audience[vicar], 0, :too_fast) == 160 and cost(audience[vicar], 1, :too_fast) == 220
  expect letter(audience[vicar], vicar)
    == (1, "I blinked, and missed half of the pie fight in the high street. I left.")

  expect cost(audience[mimi], 0, :too_fast) == 140 and cost(audience[mimi], 1, :too_fast) == 140
  expect letter(audience[mimi], mimi)
    == (
      1,
      "I got dizzy, because the speech at the station was much too fast. "
        + "I fetched my coat during the pie fight in the high street.",
    )
}

test "a leaver blames the worse of two faults in the scene that they left, and names it once" {
  writer = play_spells(1, :short, [2s]).audience[lin]
  expect cost(writer, 0, :too_slow) == 260 and cost(writer, 0, :stalled) == 24
  expect letter(writer, lin)
    == (1, "The speech at the station was so slow that I wanted to take its pulse. I left.")
}

test "a leaver doesn't praise the speech that cost them most" {
  writer = play_spells(1, :short, [1s, 1s, 2s]).audience[gruff]
  expect cost(writer, 0, :too_fast) == 150
  expect letter(writer, gruff) == (1, gruff_on_a_hurried_speech)
}

test "a leaver who saw no fault for a whole second blames their last look" {
  var writer = Spectator(villagers[gruff].tastes)
  for at, scene in compose(1, :short).scenes[..5] {
    expect not writer.has_left()
    sit_through(edit writer, at, scene.kind, fps: 30, looks: 4)
  }

  expect letter(writer, gruff)
    == (1, "The chase at the station was so fast that I saw nothing but legs. I went home.")
}

test "a nap in the scene that someone left is told after their complaint, and before they go" {
  var writer = Spectator(villagers[vicar].tastes)
  sit_through(edit writer, 0, :speech, fps: 25, looks: 37)
  sit_through(edit writer, 5, :kiss, fps: 6, looks: 75)
  sit_through(edit writer, 5, :kiss, fps: 25, looks: 1)
  expect letter(writer, vicar)
    == (
      1,
      "I blinked, and missed half of the speech at the station. "
        + "I had a lovely dream during the kiss on the pier. I left during the kiss on the pier.",
    )
}

fn gruff_after_a_slip(looks: Int) -> Spectator {
  var writer = Spectator(villagers[gruff].tastes)
  sit_through(edit writer, 0, :speech, fps: 15, looks: 20)
  sit_through(edit writer, 0, :speech, fps: 20, looks: looks)
  sit_through(edit writer, 1, :pie_fight, fps: 20, looks: 30)
  writer
}

test "praise passes from the scene of a complaint to the next best" {
  expect letter(gruff_after_a_slip(6), gruff)
    == (
      4,
      "The speech at the station was so fast that it might have been an auction. "
        + "I laughed at the pie fight in the high street until it hurt.",
    )
}

test "a slip that's too brief to mention doesn't cost a scene its praise" {
  expect letter(gruff_after_a_slip(4), gruff)
    == (4, "The speech at the station made me want to vote for someone.")
}

test "nobody praises the scene that they say they slept in" {
  var writer = Spectator(villagers[vicar].tastes)
  sit_through(edit writer, 5, :kiss, fps: 10, looks: 5)
  sit_through(edit writer, 5, :kiss, fps: 6, looks: 45)
  expect letter(writer, vicar) == (5, "I had a lovely dream during the kiss on the pier.")
}

expect describe(Tastes { favorite: :kiss, bugbear: :chase, pace: :leisurely, eyes: :weak })
  == "Loves kisses, yawns at chases. Doesn't mind it slow. Needs a bright lamp."

expect headline(12, 0, 12) == "Film plays to empty benches"
expect headline(54, 12, 12) == "Cyclist carried home in triumph"
expect [53, 42].all(stars => headline(stars, 12, 12) == "A fine night at the pictures")
expect [41, 33].all(stars => headline(stars, 12, 12) == "Village divided over film")
expect headline(32, 7, 12) == "Questions asked about cyclist"

// The average is over the four who came, and not the three who stayed.
expect [20, 18].all(stars => headline(stars, 4, 4) == "Cyclist carried home in triumph")
expect [17, 14].all(stars => headline(stars, 4, 4) == "A fine night at the pictures")
expect [13, 11].all(stars => headline(stars, 3, 4) == "Village divided over film")
expect headline(10, 3, 4) == "Questions asked about cyclist"

expect summary(1, 0, 1) == "Nobody stayed to the end, and the reviews add up to 1 star out of 5."

expect summary(58, 12, 12)
  == "Everyone stayed to the end, and the reviews add up to 58 stars out of 60."

expect summary(30, 7, 12)
  == "7 of 12 stayed to the end, and the reviews add up to 30 stars out of 60."

test "every sentence names its own scene once, and can't be read as naming another" {
  scenes =
    Kind.all.flat_map(kind => Place.all.map(place => Scene { kind, place, start: 0, end: 1 }))
  names = scenes.map(scene => scene.name())
  complaints = Impression.all.filter(it => it.is_complaint())
  points = [Point.nap, Point.departure]
    + Impression.all.filter(it => it.is_enjoyment()).map(it => Point.praise(it))
    + complaints.map(it => Point.complaint(it))
    + complaints.map(it => Point.walkout(it))
  expect points.size == 13 and Set.of(names).size == 30

  (point, seat) = (each(points), each(0..villagers.size))
  for scene in scenes {
    words = sentence(point, scene, seat).lower_ascii()
    expect names.filter(name => words.contains(name)) == [scene.name()]
    expect words.split_text(scene.name()).list().size == 2
  }
}

test "a complaint or a walkout says what was wrong, and not some other fault" {
  (fault, telltales) = each(
    (Impression.too_fast, ["so fast", "too fast", "hurry", "blinked"]),
    (Impression.too_slow, ["so slow", "too slow", "dragged", "cheese"]),
    (Impression.too_dark, ["as dark as", "too dark", "too dim", "hardly see"]),
    (Impression.stalled, ["stopped dead", "halt", "to move", "stuck"]),
  )
  scene = Scene { kind: each(Kind.all), place: :pier, start: 0, end: 1 }
  for seat in 0..villagers.size {
    for point in [Point.complaint(fault), Point.walkout(fault)] {
      expect telltales.count(words => sentence(point, scene, seat).contains(words)) == 1
    }

    expect not telltales.any(words => sentence(:departure, scene, seat).contains(words))
  }
}

// A review has one praise and one fault at most, so a repeat would take two seats.
test "no two seats share a sentence of praise or fault, whatever they say of whichever scene" {
  points = [Point.praise(:tickled), Point.praise(:pleased)]
    + Impression.all.filter(it => it.is_complaint()).map(it => Point.complaint(it))
  var written = Set<Text>()
  for kind in Kind.all {
    for place in Place.all {
      scene = Scene { kind, place, start: 0, end: 1 }
      for seat in 0..villagers.size {
        for point in points { written.add(sentence(point, scene, seat)) }

        // The other remarks of praise and fault use those same sentences.
        expect sentence(:praise(:delighted), scene, seat)
          == sentence(:praise(:pleased), scene, seat)
        for fault in Impression.all.filter(it => it.is_complaint()) {
          expect sentence(:walkout(fault), scene, seat)
            == "{sentence(:complaint(fault), scene, seat)} {exit(seat)}."
        }
      }
    }
  }

  expect written.size == 30 * 12 * 6
}

test "ten letters call a hurried speech too fast in ten ways, and each says where its writer left" {
  show = play_spells(1, :short, [4s])
  var complaints = List<Text>()
  for seat, writer in show.audience {
    (stars, words) = letter(writer, seat)
    expect stars == 1
    if review_by(writer).remarks.has(Remark { scene: 0, point: :complaint(:too_fast) }) {
      left = " {exit(seat)} during {show.reel.film.scenes[writer.last_scene].name()}."
      expect words.ends_with(left)
      complaints.push(words.replace(left, ""))
    }
  }

  expect complaints.size == 10 and Set.of(complaints).size == 10
}

test "a paper names who's new, who's at home and all who have gone, and only the last has an ending" {
  var festival = Festival(1)
  rate(edit festival, [1, 5, 2, 3, 4, 5])
  expect headline(festival.total(), 5, 6) == "Village divided over film"
  expect comings_and_goings(festival)
    == ["New tomorrow: Pip, Gran.", "Staying home: Vicar.", "Gone for good: Col. Gruff."]

  // The vicar is due back, but he isn't new.
  rate(edit festival, [3, 3, 1, 3, 3, 3])
  expect comings_and_goings(festival)
    == ["New tomorrow: nobody.", "Staying home: nobody.", "Gone for good: Col. Gruff, Odile."]

  for stars in [Stars(3), 3, 2] {
    expect ending(festival) is none
    rate_alike(edit festival, stars)
  }

  expect comings_and_goings(festival) == ["Gone for good: Col. Gruff, Odile."]
  expect ending(festival)
    == "All five nights have played, so the festival ends with a total of 84 stars."
}
