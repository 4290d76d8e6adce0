import ./bicycle
import ./tastes { Sight, Tastes }

fn after(kind: Kind, fps: Int, brightness: bicycle.Percent = 100, looks: Int = 1) -> Reaction {
  var spectator = Spectator(Tastes { favorite: :kiss, bugbear: :speech, pace: :brisk })
  for _ in 0..looks {
    spectator.watch(Sight { scene: 0, kind, is_card: false, speed: fps * 1000, brightness })
  }

  reaction_of(spectator)
}

test "what a spectator calls out tells the rider what to mend" {
  expect after(:chase, fps: 10).cry == "Faster!"
  expect after(:kiss, fps: 25).cry == "Slower!"
  expect after(:sunset, fps: 5, brightness: 30).cry == "Too dark!"
  expect after(:kiss, fps: 0).cry == "Pedal!"
}

test "spectators swoon, laugh, yawn, doze and leave" {
  expect after(:kiss, fps: 10, looks: 0) == :watching
  expect after(:kiss, fps: 10) == :swooning
  expect after(:kiss, fps: 15) == :laughing
  expect after(:speech, fps: 15) == :yawning
  expect after(:speech, fps: 15, looks: 44) == :dozing
  expect after(:kiss, fps: 25, looks: 28) == :gone
}
