import ./looks { action_of, sit_through }
import ./tastes { Sight, Tastes }

fn reaction_to(sight: Sight, looks: Int = 1) -> Reaction {
  var spectator = Spectator(Tastes { favorite: :kiss, bugbear: :speech, pace: :brisk }, seat: 0)
  sit_through(edit spectator, sight, looks)
  reaction_of(spectator)
}

test "what a spectator calls out tells the rider what to mend" {
  expect reaction_to(action_of(0, :chase, 10_000)).cry == "Faster!"
  expect reaction_to(action_of(0, :kiss, 25_000)).cry == "Slower!"
  expect reaction_to(action_of(0, :sunset, 5000, brightness: 30)).cry == "Too dark!"
  expect reaction_to(action_of(0, :kiss, 0)).cry == "Pedal!"
}

test "spectators swoon, laugh, yawn, doze and leave" {
  expect reaction_to(action_of(0, :kiss, 10_000), looks: 0) == :watching
  expect reaction_to(action_of(0, :kiss, 10_000)) == :swooning
  expect reaction_to(action_of(0, :kiss, 15_000)) == :laughing
  expect reaction_to(action_of(0, :speech, 15_000)) == :yawning
  expect reaction_to(action_of(0, :speech, 15_000), looks: 44) == :dozing
  expect reaction_to(action_of(0, :kiss, 25_000), looks: 28) == :gone
}
