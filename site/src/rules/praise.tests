// Which scene a review praises, if any.
import ./letter { letter_from }
import ./looks { action_of, card_of, sit_through }
import ./review { Remark, review_by }
import ./riders { full_house, ride_in_spells }
import ./show { Show }
import ./spectator { Spectator }
import ./tastes { Tastes }
import ./villagers { villagers }
import ./writers {
  cost, critic, gran, gruff, lin, mimi, okoro, pip, rosa, singh, spectator_for, stars_and_words,
  vicar,
}

fn is_praising(writer: Spectator) -> Bool {
  review_by(writer).remarks.any(remark => remark.point is :praise(_))
}

test "nobody praises a speech that began well, if they walked out of it" {
  audience = ride_in_spells(full_house(1, :short), [2s]).audience
  expect audience.count(is_praising) == 0
  expect stars_and_words(audience[vicar])
    == (
      1,
      "I had a lovely dream during the speech at the station. "
        + "We sat in the dark, waiting for the speech at the station to move. I left.",
    )
  expect stars_and_words(audience[gruff])
    == (1, "The speech at the station dragged on for a week. I went home.")
}

test "there's no praise from someone who only enjoyed the scene that they left" {
  audience = ride_in_spells(full_house(1, :short), []).audience
  expect audience.count(is_praising) == 0
  expect stars_and_words(audience[rosa])
    == (
      1,
      "The pie fight in the high street was over so fast that we were barely introduced. "
        + "I walked out during the chase by the windmill.",
    )
}

test "praise passes from the scene of a walkout to the next best" {
  audience = ride_in_spells(full_house(1, :short), [2s, 2s]).audience
  expect stars_and_words(audience[rosa])
    == (
      1,
      "I wept with laughter as the speech at the station flew past. "
        + "The pie fight in the high street was over so fast that we were barely introduced. "
        + "I walked out during the chase by the windmill.",
    )
  expect stars_and_words(audience[lin])
    == (
      1,
      "I would prescribe the speech at the station to anyone in low spirits. "
        + "It can't be healthy to hurry through the pie fight in the high street like that. I left.",
    )
}

fn gruff_after_a_slip(looks: Int) -> Spectator {
  var writer = spectator_for(gruff)
  sit_through(edit writer, action_of(0, :speech, 15_000), looks: 20)
  sit_through(edit writer, action_of(0, :speech, 20_000), looks: looks)
  sit_through(edit writer, action_of(1, :pie_fight, 20_000), looks: 30)
  writer
}

test "praise passes from the scene of a complaint to the next best" {
  expect stars_and_words(gruff_after_a_slip(6))
    == (
      4,
      "The speech at the station was so fast that it might have been an auction. "
        + "I laughed at the pie fight in the high street until it hurt.",
    )
}

test "a slip that's too brief to mention doesn't cost a scene its praise" {
  expect stars_and_words(gruff_after_a_slip(4))
    == (4, "The speech at the station made me want to vote for someone.")
}

test "nobody praises the scene that they say they slept in" {
  var writer = spectator_for(vicar)
  sit_through(edit writer, action_of(5, :kiss, 10_000), looks: 5)
  sit_through(edit writer, action_of(5, :kiss, 6000), looks: 45)
  expect stars_and_words(writer) == (5, "I had a lovely dream during the kiss on the pier.")
}

test "praise passes over both a nap and a complaint, and a tie goes to the earlier scene" {
  var writer = Spectator(Tastes { ..critic, is_sleepy: true }, seat: 0)
  sit_through(edit writer, action_of(0, :kiss, 10_000), looks: 20)
  sit_through(edit writer, action_of(0, :kiss, 5000), looks: 15)
  sit_through(edit writer, action_of(1, :kiss, 10_000), looks: 60)
  sit_through(edit writer, action_of(1, :kiss, 25_000), looks: 16)
  sit_through(edit writer, action_of(2, :speech, 15_000), looks: 5)
  sit_through(edit writer, action_of(3, :chase, 25_000), looks: 5)
  expect review_by(writer).remarks == [
    Remark { scene: 2, point: :praise(:pleased) },
    Remark { scene: 0, point: :nap },
    Remark { scene: 1, point: :complaint(:too_fast) },
  ]
}

test "there's no praise if the only other scene was enjoyed for less than a second" {
  var writer = Spectator(critic, seat: 0)
  sit_through(edit writer, action_of(0, :kiss, 10_000), looks: 20)
  sit_through(edit writer, action_of(0, :kiss, 25_000), looks: 5)
  sit_through(edit writer, action_of(1, :speech, 15_000), looks: 4)
  expect review_by(writer).remarks == [Remark { scene: 0, point: :complaint(:too_fast) }]
}

test "a second nap isn't mentioned, so it doesn't cost a scene its praise" {
  var writer = Spectator(Tastes { ..critic, is_sleepy: true }, seat: 0)
  sit_through(edit writer, action_of(0, :sunset, 7000), looks: 45)
  sit_through(edit writer, action_of(1, :kiss, 10_000), looks: 15)
  sit_through(edit writer, action_of(1, :kiss, 5000), looks: 15)
  sit_through(edit writer, action_of(2, :speech, 15_000), looks: 70)
  sit_through(edit writer, action_of(2, :speech, 25_000), looks: 16)
  expect writer.naps == [0, 1]
  expect review_by(writer).remarks == [
    Remark { scene: 1, point: :praise(:delighted) },
    Remark { scene: 0, point: :nap },
    Remark { scene: 2, point: :complaint(:too_fast) },
  ]
}

test "a leaver praises neither the scene that they blame nor the one that they left" {
  var writer = Spectator(critic, seat: 0)
  sit_through(edit writer, action_of(0, :chase, 25_000), looks: 5)
  sit_through(edit writer, action_of(1, :kiss, 10_000), looks: 5)
  sit_through(edit writer, action_of(1, :kiss, 25_000), looks: 19)
  sit_through(edit writer, action_of(2, :kiss, 10_000), looks: 5)
  sit_through(edit writer, action_of(2, :kiss, 25_000), looks: 4)
  expect review_by(writer).remarks == [
    Remark { scene: 0, point: :praise(:pleased) },
    Remark { scene: 1, point: :complaint(:too_fast) },
    Remark { scene: 2, point: :departure },
  ]
}

test "praise passes over a scene whose action was mostly faulted, whatever its title card was like" {
  (card_speed, stalls, praised) = each((0, 2, 0), (10_000, 2, 0), (0, 3, 1), (10_000, 3, 1))
  var writer = Spectator(Tastes { ..critic, temper: :saintly }, seat: 0)
  sit_through(edit writer, card_of(0, :kiss, card_speed), looks: 2)

  // The two faults together take six looks of twelve, or seven of thirteen.
  sit_through(edit writer, action_of(0, :kiss, 10_000), looks: 6)
  sit_through(edit writer, action_of(0, :kiss, 25_000), looks: 4)
  sit_through(edit writer, action_of(0, :kiss, 0), looks: stalls)
  sit_through(edit writer, action_of(1, :speech, 15_000), looks: 5)
  sit_through(edit writer, action_of(2, :speech, 25_000), looks: 8)
  expect review_by(writer).remarks.map(remark => remark.scene) == [praised, 2]
}

// How many looks at a scene's action they found fault with, and how many they took.
fn faults_in(writer: Spectator, scene: Int) -> (Int, Int) {
  looks = writer.seen.filter(sight => sight.scene == scene and not sight.is_card)
  (looks.count(sight => writer.tastes.judge(sight).is_complaint()), looks.size)
}

// Each file in papers/ is a whole paper about short No. 1, with a line for each letter.
fn expect_paper(show: Show, printed: [u8]) {
  lines = printed.utf8_lossy().lines().map(line => "{line}")
  expect lines.size == 12
  for writer in show.audience {
    letter = letter_from(writer, show.reel.film)
    words = "{letter.body} {letter.postscript else ""}".trim()
    expect "{villagers[letter.seat].name} ({letter.stars}): {words}" == lines[letter.seat]
  }
}

const mostly_faulted_speech: [u8] = embed "papers/mostly_faulted_speech.txt"
const two_kinds_of_fault: [u8] = embed "papers/two_kinds_of_fault.txt"
const half_faulted_speech: [u8] = embed "papers/half_faulted_speech.txt"
const nothing_left_to_praise: [u8] = embed "papers/nothing_left_to_praise.txt"
const sprint_after_a_rest: [u8] = embed "papers/sprint_after_a_rest.txt"

test "PC Singh and Dr. Lin don't praise a speech that they mostly faulted, and Pip still does" {
  show = ride_in_spells(full_house(1, :short), [2s, 1.5s, 2.5s])
  expect [singh, lin, pip].map(seat => faults_in(show.audience[seat], 0))
    == [(15, 21), (11, 21), (8, 21)]
  expect [singh, lin, pip].map(seat => is_praising(show.audience[seat])) == [false, false, true]
  expect_paper(show, mostly_faulted_speech)
}

test "two kinds of fault add up, so Mimi's praise moves from the pie fight to the speech" {
  show = ride_in_spells(full_house(1, :short), [3s, 2s, 4s])
  writer = show.audience[mimi]
  expect faults_in(writer, 1) == (14, 27)
  expect cost(writer, 1, :too_fast) == 110 and cost(writer, 1, :too_slow) == 30
  expect review_by(writer).remarks.has(Remark { scene: 0, point: :praise(:tickled) })
  expect_paper(show, two_kinds_of_fault)
}

test "Pip still praises a speech that he faulted exactly half of" {
  show = ride_in_spells(full_house(1, :short), [0.5s, 0.5s, 3s])
  expect faults_in(show.audience[pip], 0) == (10, 20) and is_praising(show.audience[pip])
  expect_paper(show, half_faulted_speech)
}

test "those who mostly faulted the only scene that they could have praised, praise nothing" {
  show = ride_in_spells(full_house(1, :short), [1s, 1s, 2s])
  expect faults_in(show.audience[vicar], 0) == (15, 25) and not is_praising(show.audience[vicar])
  expect_paper(show, nothing_left_to_praise)

  sprint = ride_in_spells(full_house(1, :short), [2s, 2s])
  expect not [okoro, vicar, singh, gran].any(seat => is_praising(sprint.audience[seat]))
  expect_paper(sprint, sprint_after_a_rest)
}
