// Whole reviews, and their stars. praise.tests and blame.tests have more on which scenes they name.
import ./looks { action_of, card_of, sit_through }
import ./riders { full_house, ride_in_spells }
import ./tastes { Tastes }
import ./writers { critic, rosa }

pub fn review_of(stars: Stars, take remarks: List<Remark>) -> Review { Review { stars, remarks } }

test "a review praises the scene that gave most, and faults the one that cost most" {
  var writer = Spectator(critic, seat: 0)
  sit_through(edit writer, action_of(0, :speech, 15_000), looks: 30)
  sit_through(edit writer, action_of(1, :chase, 15_000), looks: 8)
  sit_through(edit writer, action_of(2, :kiss, 10_000), looks: 20)
  sit_through(edit writer, action_of(3, :speech, 25_000), looks: 6)

  // 14 of the 64 looks were faulty, which is 21%.
  expect review_by(writer) == Review {
    stars: 3,
    remarks: [
      Remark { scene: 2, point: :praise(:delighted) },
      Remark { scene: 1, point: :complaint(:too_slow) },
    ],
  }
}

test "a brief slip isn't mentioned" {
  var writer = Spectator(critic, seat: 0)
  sit_through(edit writer, action_of(0, :speech, 15_000), looks: 96)
  sit_through(edit writer, action_of(0, :speech, 25_000), looks: 4)
  expect review_by(writer)
    == Review { stars: 5, remarks: [Remark { scene: 0, point: :praise(:pleased) }] }
}

test "someone who walks out says nothing of the lovely kiss that came next" {
  var writer = Spectator(critic, seat: 0)
  sit_through(edit writer, action_of(0, :speech, 25_000), looks: 20)
  sit_through(edit writer, action_of(1, :kiss, 10_000), looks: 100)
  expect review_by(writer)
    == Review { stars: 1, remarks: [Remark { scene: 0, point: :walkout(:too_fast) }] }
}

test "a nap is mentioned, and costs no stars" {
  var writer = Spectator(Tastes { ..critic, is_sleepy: true }, seat: 0)
  sit_through(edit writer, action_of(0, :sunset, 7000), looks: 20)
  expect review_by(writer) == Review { stars: 5, remarks: [Remark { scene: 0, point: :nap }] }
}

test "everyone but Rosa finds a sprint too fast, and a few praise a speech that was spared it" {
  left_pie_fight = Remark { scene: 1, point: :walkout(:too_fast) }
  blames_speech = review_of(1, [
    Remark { scene: 0, point: :complaint(:too_fast) },
    Remark { scene: 1, point: :departure },
  ])
  for writer in ride_in_spells(full_house(1, :short), []).audience[..rosa] {
    // Only the saintly sit through enough of the pie fight for it to cost more than the speech.
    is_saintly = writer.tastes.temper == :saintly
    expect review_by(writer)
      == if is_saintly { review_of(1, [left_pie_fight]) } else { blames_speech }
  }

  fast_pie_fight = Remark { scene: 1, point: :complaint(:too_fast) }
  left_chase = Remark { scene: 2, point: :departure }
  delighted = Remark { scene: 0, point: :praise(:delighted) }
  pleased = Remark { scene: 0, point: :praise(:pleased) }
  tickled = Remark { scene: 0, point: :praise(:tickled) }
  expect ride_in_spells(full_house(1, :short), [2s, 2s]).audience[..rosa].map(review_by) == [
    blames_speech,
    review_of(1, [left_pie_fight]),
    review_of(1, [fast_pie_fight, left_chase]),
    review_of(1, [left_pie_fight]),
    blames_speech,
    review_of(1, [left_pie_fight]),
    review_of(1, [pleased, left_pie_fight]),
    review_of(1, [fast_pie_fight, left_chase]),
    review_of(1, [left_pie_fight]),
    review_of(1, [tickled, left_pie_fight]),
    review_of(1, [delighted, left_pie_fight]),
  ]
}

expect [5, 6, 12, 13, 22, 23].map(stars_for) == [5, 4, 4, 3, 3, 2]

test "title cards don't water down the faults that cost stars" {
  var writer = Spectator(critic, seat: 0)
  sit_through(edit writer, card_of(0, :speech, 15_000), looks: 100)
  expect review_by(writer) == Review { stars: 5, remarks: [] }
  sit_through(edit writer, action_of(0, :speech, 15_000), looks: 7)
  sit_through(edit writer, action_of(0, :speech, 25_000), looks: 3)
  expect review_by(writer).stars == 2
}
