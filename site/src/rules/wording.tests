import ./film { Place }
import ./letter { letter_from }
import ./looks { action_of, card_of, sit_through }
import ./ratings { before_pips_night }
import ./review { Remark, Stars, review_by, review_of }
import ./riders { Rider, full_house, ride_as, ride_in_spells, uneven_ride }
import ./show { Show }
import ./spectator { Spectator, about_to_nod_off }
import ./studio { Length, compose }
import ./villagers { villagers }

test "a review tells its evening in order" {
  var film = Film("Test", :speech, :street, 100)
  film.splice(:chase, :forest, 100)
  film.splice(:kiss, :pier, 100)
  remarks: List<Remark> = [
    Remark { scene: 1, point: :praise(:pleased) },
    Remark { scene: 0, point: :nap },
    Remark { scene: 2, point: :walkout(:too_fast) },
  ]
  expect write_out(review_of(1, remarks), film, 0)
    == "I rested my eyes during the speech in the high street. "
      + "The chase in the woods had me on the edge of the bench. "
      + "The kiss on the pier was so fast that it looked like two hens pecking. I went home."
}

test "a review with nothing to tell of says only that its writer was there" {
  expect write_out(review_of(3, []), compose(1, :short), each(0..villagers.size))
    == "A film was shown, and I was there."
}

test "the written reviews of whole shows name the scene of a walkout, and none after it" {
  show = ride_as(each(Rider.all), full_house(each(1, 2), each(Length.short, Length.epic)))
  film = show.reel.film
  for writer in show.audience {
    words = letter_from(writer, film).body.lower_ascii()
    if writer.has_left() { expect words.contains(film.scenes[writer.last_scene].name()) }
    for scene in film.scenes[writer.last_scene + 1..] { expect not words.contains(scene.name()) }
  }
}

// These are seats.
const gruff = 0
const okoro = 1
const vicar = 2
const singh = 3
const odile = 4
const pip = 6
const gran = 7
const ned = 8
const mimi = 9
const lin = 10
const rosa = 11

// What someone writes about short film No. 1. Its speech is scene 0, its pie fight 1 and its
// kiss 5.
fn stars_and_words(writer: Spectator) -> (Stars, Text) {
  letter = letter_from(writer, compose(1, :short))
  (letter.stars, letter.body)
}

fn is_praising(writer: Spectator) -> Bool {
  review_by(writer).remarks.any(remark => remark.point is :praise(_))
}

test "nobody praises a speech that began well, if they walked out of it" {
  audience = ride_in_spells(full_house(1, :short), [2s]).audience
  expect audience.count(is_praising) == 0
  expect stars_and_words(audience[vicar])
    == (
      1,
      "I had a lovely dream during the speech at the station. "
        + "We sat in the dark, waiting for the speech at the station to move. I left.",
    )
  expect stars_and_words(audience[gruff])
    == (1, "The speech at the station dragged on for a week. I went home.")
}

test "there's no praise from someone who only enjoyed the scene that they left" {
  audience = ride_in_spells(full_house(1, :short), []).audience
  expect audience.count(is_praising) == 0
  expect stars_and_words(audience[rosa])
    == (
      1,
      "The pie fight in the high street was over so fast that we were barely introduced. "
        + "I walked out during the chase by the windmill.",
    )
}

test "praise passes from the scene of a walkout to the next best" {
  audience = ride_in_spells(full_house(1, :short), [2s, 2s]).audience
  expect stars_and_words(audience[rosa])
    == (
      1,
      "I wept with laughter as the speech at the station flew past. "
        + "The pie fight in the high street was over so fast that we were barely introduced. "
        + "I walked out during the chase by the windmill.",
    )
  expect stars_and_words(audience[lin])
    == (
      1,
      "I would prescribe the speech at the station to anyone in low spirits. "
        + "It can't be healthy to hurry through the pie fight in the high street like that. I left.",
    )
}

test "everyone but Rosa finds a sprint too fast, and a few praise a speech that was spared it" {
  left_pie_fight = Remark { scene: 1, point: :walkout(:too_fast) }
  blames_speech = review_of(1, [
    Remark { scene: 0, point: :complaint(:too_fast) },
    Remark { scene: 1, point: :departure },
  ])
  for seat, writer in ride_in_spells(full_house(1, :short), []).audience[..rosa] {
    // Only the saintly sit through enough of the pie fight for it to cost more than the speech.
    is_saintly = villagers[seat].tastes.temper == :saintly
    expect review_by(writer)
      == if is_saintly { review_of(1, [left_pie_fight]) } else { blames_speech }
  }

  fast_pie_fight = Remark { scene: 1, point: :complaint(:too_fast) }
  left_chase = Remark { scene: 2, point: :departure }
  delighted = Remark { scene: 0, point: :praise(:delighted) }
  pleased = Remark { scene: 0, point: :praise(:pleased) }
  tickled = Remark { scene: 0, point: :praise(:tickled) }
  expect ride_in_spells(full_house(1, :short), [2s, 2s]).audience[..rosa].map(review_by) == [
    blames_speech,
    review_of(1, [left_pie_fight]),
    review_of(1, [fast_pie_fight, left_chase]),
    review_of(1, [left_pie_fight]),
    blames_speech,
    review_of(1, [left_pie_fight]),
    review_of(1, [pleased, left_pie_fight]),
    review_of(1, [fast_pie_fight, left_chase]),
    review_of(1, [left_pie_fight]),
    review_of(1, [tickled, left_pie_fight]),
    review_of(1, [delighted, left_pie_fight]),
  ]
}

// What a fault in a scene cost someone in all.
fn cost(writer: Spectator, scene: Int, fault: Impression) -> Int {
  looks = writer.seen.count(sight => sight.scene == scene and writer.tastes.judge(sight) == fault)
  -fault.goodwill * looks
}

const gruff_on_a_hurried_speech =
  "The speech at the station was so fast that it might have been an auction. "
    + "I went home during the pie fight in the high street."

test "a leaver blames the hurried speech that cost most, and not the slow look that came last" {
  writer = ride_in_spells(full_house(1, :short), [4s]).audience[gruff]
  expect cost(writer, 0, :too_fast) == 180 and cost(writer, 1, :too_slow) == 20
  expect stars_and_words(writer) == (1, gruff_on_a_hurried_speech)
}

test "a leaver blames the scene that they left if it cost most, and the earlier one in a tie" {
  audience = ride_in_spells(full_house(1, :short), []).audience
  expect cost(audience[vicar], 0, :too_fast) == 160 and cost(audience[vicar], 1, :too_fast) == 220
  expect stars_and_words(audience[vicar])
    == (1, "I blinked, and missed half of the pie fight in the high street. I left.")

  expect cost(audience[mimi], 0, :too_fast) == 140 and cost(audience[mimi], 1, :too_fast) == 140
  expect stars_and_words(audience[mimi])
    == (
      1,
      "I got dizzy, because the speech at the station was much too fast. "
        + "I fetched my coat during the pie fight in the high street.",
    )
}

test "a leaver blames the worse of two faults in the scene that they left, and names it once" {
  writer = ride_in_spells(full_house(1, :short), [2s]).audience[lin]
  expect cost(writer, 0, :too_slow) == 260 and cost(writer, 0, :stalled) == 24
  expect stars_and_words(writer)
    == (1, "The speech at the station was so slow that I wanted to take its pulse. I left.")
}

test "a leaver doesn't praise the speech that cost them most" {
  writer = ride_in_spells(full_house(1, :short), [1s, 1s, 2s]).audience[gruff]
  expect cost(writer, 0, :too_fast) == 150
  expect stars_and_words(writer) == (1, gruff_on_a_hurried_speech)
}

test "a leaver who saw no fault for a whole second blames their last look" {
  var writer = Spectator(villagers[gruff].tastes, gruff)
  for at, scene in compose(1, :short).scenes[..5] {
    expect not writer.has_left()
    sit_through(edit writer, action_of(at, scene.kind, 30_000), looks: 4)
  }

  expect stars_and_words(writer)
    == (1, "The chase at the station was so fast that I saw nothing but legs. I went home.")
}

test "a nap in the scene that someone left is told after their complaint, and before they go" {
  var writer = Spectator(villagers[vicar].tastes, vicar)
  sit_through(edit writer, action_of(0, :speech, 25_000), looks: 37)
  sit_through(edit writer, action_of(5, :kiss, 6000), looks: 75)
  sit_through(edit writer, action_of(5, :kiss, 25_000), looks: 1)
  expect stars_and_words(writer)
    == (
      1,
      "I blinked, and missed half of the speech at the station. "
        + "I had a lovely dream during the kiss on the pier. I left during the kiss on the pier.",
    )
}

fn gruff_after_a_slip(looks: Int) -> Spectator {
  var writer = Spectator(villagers[gruff].tastes, gruff)
  sit_through(edit writer, action_of(0, :speech, 15_000), looks: 20)
  sit_through(edit writer, action_of(0, :speech, 20_000), looks: looks)
  sit_through(edit writer, action_of(1, :pie_fight, 20_000), looks: 30)
  writer
}

test "praise passes from the scene of a complaint to the next best" {
  expect stars_and_words(gruff_after_a_slip(6))
    == (
      4,
      "The speech at the station was so fast that it might have been an auction. "
        + "I laughed at the pie fight in the high street until it hurt.",
    )
}

test "a slip that's too brief to mention doesn't cost a scene its praise" {
  expect stars_and_words(gruff_after_a_slip(4))
    == (4, "The speech at the station made me want to vote for someone.")
}

test "nobody praises the scene that they say they slept in" {
  var writer = Spectator(villagers[vicar].tastes, vicar)
  sit_through(edit writer, action_of(5, :kiss, 10_000), looks: 5)
  sit_through(edit writer, action_of(5, :kiss, 6000), looks: 45)
  expect stars_and_words(writer) == (5, "I had a lovely dream during the kiss on the pier.")
}

test "every sentence names its own scene once, and can't be read as naming another" {
  scenes =
    Kind.all.flat_map(kind => Place.all.map(place => Scene { kind, place, start: 0, end: 1 }))
  names = scenes.map(scene => scene.name())
  complaints = Impression.all.filter(it => it.is_complaint())
  points = [Point.nap, Point.departure]
    + Impression.all.filter(it => it.is_enjoyment()).map(it => Point.praise(it))
    + complaints.map(it => Point.complaint(it))
    + complaints.map(it => Point.walkout(it))
  expect points.size == 13 and Set.of(names).size == 30

  (point, seat) = (each(points), each(0..villagers.size))
  for scene in scenes {
    words = sentence(point, scene, seat).lower_ascii()
    expect names.filter(name => words.contains(name)) == [scene.name()]
    expect words.split_text(scene.name()).list().size == 2
  }
}

test "a complaint or a walkout says what was wrong, and not some other fault" {
  (fault, telltales) = each(
    (Impression.too_fast, ["so fast", "too fast", "hurry", "blinked"]),
    (Impression.too_slow, ["so slow", "too slow", "dragged", "cheese"]),
    (Impression.too_dark, ["as dark as", "too dark", "too dim", "hardly see"]),
    (Impression.stalled, ["stopped dead", "halt", "to move", "stuck"]),
  )
  scene = Scene { kind: each(Kind.all), place: :pier, start: 0, end: 1 }
  for seat in 0..villagers.size {
    for point in [Point.complaint(fault), Point.walkout(fault)] {
      expect telltales.count(words => sentence(point, scene, seat).contains(words)) == 1
    }

    expect not telltales.any(words => sentence(:departure, scene, seat).contains(words))
  }
}

// A review has one praise and one fault at most, so a repeat would take two seats.
test "no two seats share a sentence of praise or fault, whatever they say of whichever scene" {
  points = [Point.praise(:tickled), Point.praise(:pleased)]
    + Impression.all.filter(it => it.is_complaint()).map(it => Point.complaint(it))
  var written = Set<Text>()
  for kind in Kind.all {
    for place in Place.all {
      scene = Scene { kind, place, start: 0, end: 1 }
      for seat in 0..villagers.size {
        for point in points { written.add(sentence(point, scene, seat)) }

        // The other remarks of praise and fault use those same sentences.
        expect sentence(:praise(:delighted), scene, seat)
          == sentence(:praise(:pleased), scene, seat)
        for fault in Impression.all.filter(it => it.is_complaint()) {
          expect sentence(:walkout(fault), scene, seat)
            == "{sentence(:complaint(fault), scene, seat)} {exit(seat)}."
        }
      }
    }
  }

  expect written.size == 30 * 12 * 6
}

test "ten letters call a hurried speech too fast in ten ways, and each says where its writer left" {
  show = ride_in_spells(full_house(1, :short), [4s])
  var complaints = List<Text>()
  for seat, writer in show.audience {
    (stars, words) = stars_and_words(writer)
    expect stars == 1
    if review_by(writer).remarks.has(Remark { scene: 0, point: :complaint(:too_fast) }) {
      left = " {exit(seat)} during {show.reel.film.scenes[writer.last_scene].name()}."
      expect words.ends_with(left)
      complaints.push(words.replace(left, ""))
    }
  }

  expect complaints.size == 10 and Set.of(complaints).size == 10
}

fn postscript_at(show: Show, seat: Int) -> Text? {
  letter_from(show.spectator_at(seat) else panic("they're away"), show.reel.film).postscript
}

test "each P.S. has its own writer's scene, at the speed that they saw" {
  show = ride_in_spells(full_house(1, :short), uneven_ride)
  expect show.reel.has_run_out and show.audience.sum(it => Int(review_by(it).stars)) == 31

  // Col. Gruff walks out during the kiss, and Gran sleeps through the first look at its action.
  expect show.audience[gruff].has_left() and show.audience[gruff].last_scene == 5
  for (seat, scene, speed) in [
    (lin, "the speech at the station", "15.7"),
    (gruff, "the speech at the station", "15.7"),
    (mimi, "the pie fight in the high street", "20.1"),
    (ned, "the sunset by the windmill", "13.5"),
    (singh, "the chase by the windmill", "24.3"),
    (pip, "the chase by the windmill", "24.3"),
    (okoro, "the kiss on the pier", "13.6"),
    (rosa, "the kiss on the pier", "13.6"),
    (gran, "the kiss on the pier", "13.3"),
  ] {
    expect postscript_at(show, seat)
      == "P.S. I came for {scene}, and clocked it at {speed} frames a second."
  }
}

test "Pip came for the later and longer chase of short No. 2" {
  show = ride_as(:planner, full_house(2, :short))
  words = postscript_at(show, pip) else panic("there's no P.S.")
  expect not show.audience[pip].has_left()
  expect words.starts_with("P.S. I came for the chase on the pier, and clocked it at ")
}

test "on a festival night, Pip clocks the chase after walking out of it or of the next scene" {
  doors = before_pips_night().open(2).open_doors()
  expect doors.taken_seats() == [pip] and doors.bicycle.legs() == 80

  (lets_go, left_in, speed) = each((false, Kind.pie_fight, "26.3"), (true, Kind.chase, "6.8"))
  show = if lets_go { ride_in_spells(doors, [4s]) } else { ride_in_spells(doors, []) }
  expect show.seated_count() == 0 and show.reel.scene().kind == left_in
  expect postscript_at(show, pip)
    == "P.S. I came for the chase by the windmill, and clocked it at {speed} frames a second."
}

test "a P.S. leaves out the title card, counts a stall, and always has one decimal" {
  (first, first_looks, second, second_looks, speed) = each(
    (10_000, 15, 10_100, 15, "10.1"),
    (10_000, 15, 10_000, 15, "10.0"),
    (0, 2, 8000, 38, "7.6"),
    (0, 2, 0, 2, "0.0"),
  )

  film = compose(1, :short)
  var writer = Spectator(villagers[odile].tastes, odile)
  sit_through(edit writer, card_of(3, :sunset, 20_000), looks: 6)
  sit_through(edit writer, action_of(3, :sunset, first), looks: first_looks)
  sit_through(edit writer, action_of(3, :sunset, second), looks: second_looks)
  sit_through(edit writer, action_of(5, :kiss, 12_000), looks: 10)
  expect not writer.has_left()
  expect letter_from(writer, film).postscript
    == "P.S. I came for the sunset by the windmill, and clocked it at {speed} frames a second."
}

test "someone who dozed right through their scene only names it" {
  film = compose(1, :short)

  // A title card makes nobody drowsier, so in a real show he'd have to nod off just before it.
  is_on_card = each(true, false)
  var writer = Spectator(villagers[ned].tastes, ned)
  if is_on_card {
    writer = about_to_nod_off(writer)
  } else {
    sit_through(edit writer, action_of(2, :chase, 15_000), looks: 15)
  }

  sit_through(edit writer, card_of(3, :sunset, 15_000), looks: 6)
  sit_through(edit writer, action_of(3, :sunset, 15_000), looks: 22)
  expect writer.is_asleep() and writer.naps == [if is_on_card { 3 } else { 2 }]
  sit_through(edit writer, action_of(4, :chase, 25_000), looks: 40)
  sit_through(edit writer, action_of(5, :kiss, 10_000), looks: 40)
  expect writer.is_watching()
  expect letter_from(writer, film).postscript == "P.S. I came for the sunset by the windmill."
}

test "when the benches empty in the speech, only those who came for it have a P.S." {
  show = ride_as(:idler, full_house(1, :short))
  for seat in show.taken_seats() {
    expected: Text? = if [gruff, vicar, lin].has(seat) {
      "P.S. I came for the speech at the station."
    } else {
      none
    }

    expect postscript_at(show, seat) == expected
  }
}

test "in whole shows, everyone who stayed has a P.S., and nobody's names a scene after they left" {
  show = ride_as(each(Rider.all), full_house(each(1, 2), each(Length.short, Length.epic)))
  for seat, writer in show.audience {
    words = postscript_at(show, seat)
    expect writer.has_left() or words is not none
    for scene in show.reel.film.scenes[writer.last_scene + 1..] {
      expect not (words else "").contains(scene.name())
    }
  }
}

// Each file in papers/ is named for a ride of short No. 1, and has a line for each letter.
fn expect_paper(show: Show, printed: [u8]) {
  lines = printed.utf8_lossy().lines().map(line => "{line}")
  expect lines.size == 12
  for seat, writer in show.audience {
    (stars, words) = stars_and_words(writer)
    expect "{villagers[seat].name} ({stars}): {words} {postscript_at(show, seat) else ""}".trim()
      == lines[seat]
  }
}

// How many looks at a scene's action they found fault with, and how many they took.
fn faults_in(writer: Spectator, scene: Int) -> (Int, Int) {
  looks = writer.seen.filter(sight => sight.scene == scene and not sight.is_card)
  (looks.count(sight => writer.tastes.judge(sight).is_complaint()), looks.size)
}

const paper_2_15_25: [u8] = embed "papers/2_1.5_2.5.txt"
const paper_3_2_4: [u8] = embed "papers/3_2_4.txt"
const paper_05_05_3: [u8] = embed "papers/0.5_0.5_3.txt"
const paper_1_1_2: [u8] = embed "papers/1_1_2.txt"
const paper_2_2: [u8] = embed "papers/2_2.txt"

test "PC Singh and Dr. Lin don't praise a speech that they mostly faulted, and Pip still does" {
  show = ride_in_spells(full_house(1, :short), [2s, 1.5s, 2.5s])
  expect [singh, lin, pip].map(seat => faults_in(show.audience[seat], 0))
    == [(15, 21), (11, 21), (8, 21)]
  expect [singh, lin, pip].map(seat => is_praising(show.audience[seat])) == [false, false, true]
  expect_paper(show, paper_2_15_25)
}

test "two kinds of fault add up, so Mimi's praise moves from the pie fight to the speech" {
  show = ride_in_spells(full_house(1, :short), [3s, 2s, 4s])
  writer = show.audience[mimi]
  expect faults_in(writer, 1) == (14, 27)
  expect cost(writer, 1, :too_fast) == 110 and cost(writer, 1, :too_slow) == 30
  expect review_by(writer).remarks.has(Remark { scene: 0, point: :praise(:tickled) })
  expect_paper(show, paper_3_2_4)
}

test "Pip still praises a speech that he faulted exactly half of" {
  show = ride_in_spells(full_house(1, :short), [0.5s, 0.5s, 3s])
  expect faults_in(show.audience[pip], 0) == (10, 20) and is_praising(show.audience[pip])
  expect_paper(show, paper_05_05_3)
}

test "those who mostly faulted the only scene that they could have praised, praise nothing" {
  show = ride_in_spells(full_house(1, :short), [1s, 1s, 2s])
  expect faults_in(show.audience[vicar], 0) == (15, 25) and not is_praising(show.audience[vicar])
  expect_paper(show, paper_1_1_2)

  sprint = ride_in_spells(full_house(1, :short), [2s, 2s])
  expect not [okoro, vicar, singh, gran].any(seat => is_praising(sprint.audience[seat]))
  expect_paper(sprint, paper_2_2)
}
