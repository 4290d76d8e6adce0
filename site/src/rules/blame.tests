// Which fault a review blames.
import ./looks { action_of, sit_through }
import ./review { Remark, review_by }
import ./riders { full_house, ride_in_spells }
import ./spectator { Spectator }
import ./studio { compose }
import ./tastes { Impression, Tastes }
import ./writers { cost, critic, gruff, lin, mimi, spectator_for, stars_and_words, vicar }

test "the worst fault is the one that cost most, and a tie goes to the earlier scene" {
  var writer = Spectator(Tastes { ..critic, temper: :saintly }, seat: 0)
  sit_through(edit writer, action_of(0, :speech, 15_000, brightness: 10), looks: 7)
  sit_through(edit writer, action_of(1, :speech, 0), looks: 5)
  sit_through(edit writer, action_of(2, :speech, 25_000), looks: 6)

  // They cost 56, 60 and 60.
  expect review_by(writer).remarks == [Remark { scene: 1, point: :complaint(:stalled) }]
}

test "a tie between two faults in one scene goes to the one seen first, though it ended last" {
  (first, second, blamed) =
    each((25_000, 10_000, Impression.too_fast), (10_000, 25_000, Impression.too_slow))

  var writer = Spectator(critic, seat: 0)
  sit_through(edit writer, action_of(0, :speech, first), looks: 1)
  sit_through(edit writer, action_of(0, :speech, second), looks: 10)
  sit_through(edit writer, action_of(0, :speech, first), looks: 9)
  expect review_by(writer).remarks == [Remark { scene: 0, point: :walkout(blamed) }]
}

const gruff_on_a_hurried_speech =
  "The speech at the station was so fast that it might have been an auction. "
    + "I went home during the pie fight in the high street."

test "a leaver blames the hurried speech that cost most, and not the slow look that came last" {
  writer = ride_in_spells(full_house(1, :short), [4s]).audience[gruff]
  expect cost(writer, 0, :too_fast) == 180 and cost(writer, 1, :too_slow) == 20
  expect stars_and_words(writer) == (1, gruff_on_a_hurried_speech)
}

test "a leaver blames the scene that they left if it cost most, and the earlier one in a tie" {
  audience = ride_in_spells(full_house(1, :short), []).audience
  expect cost(audience[vicar], 0, :too_fast) == 160 and cost(audience[vicar], 1, :too_fast) == 220
  expect stars_and_words(audience[vicar])
    == (1, "I blinked, and missed half of the pie fight in the high street. I left.")

  expect cost(audience[mimi], 0, :too_fast) == 140 and cost(audience[mimi], 1, :too_fast) == 140
  expect stars_and_words(audience[mimi])
    == (
      1,
      "I got dizzy, because the speech at the station was much too fast. "
        + "I fetched my coat during the pie fight in the high street.",
    )
}

test "a leaver blames the worse of two faults in the scene that they left, and names it once" {
  writer = ride_in_spells(full_house(1, :short), [2s]).audience[lin]
  expect cost(writer, 0, :too_slow) == 260 and cost(writer, 0, :stalled) == 24
  expect stars_and_words(writer)
    == (1, "The speech at the station was so slow that I wanted to take its pulse. I left.")
}

test "a leaver doesn't praise the speech that cost them most" {
  writer = ride_in_spells(full_house(1, :short), [1s, 1s, 2s]).audience[gruff]
  expect cost(writer, 0, :too_fast) == 150
  expect stars_and_words(writer) == (1, gruff_on_a_hurried_speech)
}

test "a leaver who saw no fault for a whole second blames their last look" {
  var writer = spectator_for(gruff)
  for at, scene in compose(1, :short).scenes[..5] {
    expect not writer.has_left()
    sit_through(edit writer, action_of(at, scene.kind, 30_000), looks: 4)
  }

  expect stars_and_words(writer)
    == (1, "The chase at the station was so fast that I saw nothing but legs. I went home.")
}
