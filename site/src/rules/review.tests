import ./looks { action_of, card_of, sit_through }
import ./tastes { Tastes }

const critic = Tastes { favorite: :kiss, bugbear: :sunset, pace: :exacting, temper: :prickly }

pub fn review_of(stars: Stars, take remarks: List<Remark>) -> Review { Review { stars, remarks } }

test "a review praises the scene that gave most, and faults the one that cost most" {
  var writer = Spectator(critic, seat: 0)
  sit_through(edit writer, action_of(0, :speech, 15_000), looks: 30)
  sit_through(edit writer, action_of(1, :chase, 15_000), looks: 8)
  sit_through(edit writer, action_of(2, :kiss, 10_000), looks: 20)
  sit_through(edit writer, action_of(3, :speech, 25_000), looks: 6)

  // 14 of the 64 looks were faulty, which is 21%.
  expect review_by(writer) == Review {
    stars: 3,
    remarks: [
      Remark { scene: 2, point: :praise(:delighted) },
      Remark { scene: 1, point: :complaint(:too_slow) },
    ],
  }
}

test "a brief slip isn't mentioned" {
  var writer = Spectator(critic, seat: 0)
  sit_through(edit writer, action_of(0, :speech, 15_000), looks: 96)
  sit_through(edit writer, action_of(0, :speech, 25_000), looks: 4)
  expect review_by(writer)
    == Review { stars: 5, remarks: [Remark { scene: 0, point: :praise(:pleased) }] }
}

test "someone who walks out says nothing of the lovely kiss that came next" {
  var writer = Spectator(critic, seat: 0)
  sit_through(edit writer, action_of(0, :speech, 25_000), looks: 20)
  sit_through(edit writer, action_of(1, :kiss, 10_000), looks: 100)
  expect review_by(writer)
    == Review { stars: 1, remarks: [Remark { scene: 0, point: :walkout(:too_fast) }] }
}

test "a nap is mentioned, and costs no stars" {
  var writer = Spectator(Tastes { ..critic, is_sleepy: true }, seat: 0)
  sit_through(edit writer, action_of(0, :sunset, 7000), looks: 20)
  expect review_by(writer) == Review { stars: 5, remarks: [Remark { scene: 0, point: :nap }] }
}

test "praise passes over both a nap and a complaint, and a tie goes to the earlier scene" {
  var writer = Spectator(Tastes { ..critic, is_sleepy: true }, seat: 0)
  sit_through(edit writer, action_of(0, :kiss, 10_000), looks: 20)
  sit_through(edit writer, action_of(0, :kiss, 5000), looks: 15)
  sit_through(edit writer, action_of(1, :kiss, 10_000), looks: 60)
  sit_through(edit writer, action_of(1, :kiss, 25_000), looks: 16)
  sit_through(edit writer, action_of(2, :speech, 15_000), looks: 5)
  sit_through(edit writer, action_of(3, :chase, 25_000), looks: 5)
  expect review_by(writer).remarks == [
    Remark { scene: 2, point: :praise(:pleased) },
    Remark { scene: 0, point: :nap },
    Remark { scene: 1, point: :complaint(:too_fast) },
  ]
}

test "there's no praise if the only other scene was enjoyed for less than a second" {
  var writer = Spectator(critic, seat: 0)
  sit_through(edit writer, action_of(0, :kiss, 10_000), looks: 20)
  sit_through(edit writer, action_of(0, :kiss, 25_000), looks: 5)
  sit_through(edit writer, action_of(1, :speech, 15_000), looks: 4)
  expect review_by(writer).remarks == [Remark { scene: 0, point: :complaint(:too_fast) }]
}

test "a second nap isn't mentioned, so it doesn't cost a scene its praise" {
  var writer = Spectator(Tastes { ..critic, is_sleepy: true }, seat: 0)
  sit_through(edit writer, action_of(0, :sunset, 7000), looks: 45)
  sit_through(edit writer, action_of(1, :kiss, 10_000), looks: 15)
  sit_through(edit writer, action_of(1, :kiss, 5000), looks: 15)
  sit_through(edit writer, action_of(2, :speech, 15_000), looks: 70)
  sit_through(edit writer, action_of(2, :speech, 25_000), looks: 16)
  expect writer.naps == [0, 1]
  expect review_by(writer).remarks == [
    Remark { scene: 1, point: :praise(:delighted) },
    Remark { scene: 0, point: :nap },
    Remark { scene: 2, point: :complaint(:too_fast) },
  ]
}

test "a leaver praises neither the scene that they blame nor the one that they left" {
  var writer = Spectator(critic, seat: 0)
  sit_through(edit writer, action_of(0, :chase, 25_000), looks: 5)
  sit_through(edit writer, action_of(1, :kiss, 10_000), looks: 5)
  sit_through(edit writer, action_of(1, :kiss, 25_000), looks: 19)
  sit_through(edit writer, action_of(2, :kiss, 10_000), looks: 5)
  sit_through(edit writer, action_of(2, :kiss, 25_000), looks: 4)
  expect review_by(writer).remarks == [
    Remark { scene: 0, point: :praise(:pleased) },
    Remark { scene: 1, point: :complaint(:too_fast) },
    Remark { scene: 2, point: :departure },
  ]
}

test "a tie between two faults in one scene goes to the one seen first, though it ended last" {
  (first, second, blamed) =
    each((25_000, 10_000, Impression.too_fast), (10_000, 25_000, Impression.too_slow))

  var writer = Spectator(critic, seat: 0)
  sit_through(edit writer, action_of(0, :speech, first), looks: 1)
  sit_through(edit writer, action_of(0, :speech, second), looks: 10)
  sit_through(edit writer, action_of(0, :speech, first), looks: 9)
  expect review_by(writer).remarks == [Remark { scene: 0, point: :walkout(blamed) }]
}

expect [5, 6, 12, 13, 22, 23].map(stars_for) == [5, 4, 4, 3, 3, 2]

test "the worst fault is the one that cost most, and a tie goes to the earlier scene" {
  var writer = Spectator(Tastes { ..critic, temper: :saintly }, seat: 0)
  sit_through(edit writer, action_of(0, :speech, 15_000, brightness: 10), looks: 7)
  sit_through(edit writer, action_of(1, :speech, 0), looks: 5)
  sit_through(edit writer, action_of(2, :speech, 25_000), looks: 6)

  // They cost 56, 60 and 60.
  expect review_by(writer).remarks == [Remark { scene: 1, point: :complaint(:stalled) }]
}

test "title cards don't water down the faults that cost stars" {
  var writer = Spectator(critic, seat: 0)
  sit_through(edit writer, card_of(0, :speech, 15_000), looks: 100)
  expect review_by(writer) == Review { stars: 5, remarks: [] }
  sit_through(edit writer, action_of(0, :speech, 15_000), looks: 7)
  sit_through(edit writer, action_of(0, :speech, 25_000), looks: 3)
  expect review_by(writer).stars == 2
}

test "praise passes over a scene whose action was mostly faulted, whatever its title card was like" {
  (card_speed, stalls, praised) = each((0, 2, 0), (10_000, 2, 0), (0, 3, 1), (10_000, 3, 1))
  var writer = Spectator(Tastes { ..critic, temper: :saintly }, seat: 0)
  sit_through(edit writer, card_of(0, :kiss, card_speed), looks: 2)

  // The two faults together take six looks of twelve, or seven of thirteen.
  sit_through(edit writer, action_of(0, :kiss, 10_000), looks: 6)
  sit_through(edit writer, action_of(0, :kiss, 25_000), looks: 4)
  sit_through(edit writer, action_of(0, :kiss, 0), looks: stalls)
  sit_through(edit writer, action_of(1, :speech, 15_000), looks: 5)
  sit_through(edit writer, action_of(2, :speech, 25_000), looks: 8)
  expect review_by(writer).remarks.map(remark => remark.scene) == [praised, 2]
}
