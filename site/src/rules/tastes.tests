import ./looks { action_of }

const romantic = Tastes { favorite: :kiss, bugbear: :speech, pace: :leisurely, eyes: :weak }
const rascal = Tastes { favorite: :chase, bugbear: :kiss, pace: :brisk, eyes: :keen }

test "the same sight strikes people differently" {
  expect romantic.judge(action_of(0, :kiss, 10_000)) == :delighted
  expect rascal.judge(action_of(0, :kiss, 10_000)) == :bored

  expect romantic.judge(action_of(0, :kiss, 16_000)) == :too_fast
  expect rascal.judge(action_of(0, :kiss, 16_000)) == :tickled

  expect romantic.judge(action_of(0, :chase, 19_000)) == :content
  expect rascal.judge(action_of(0, :chase, 19_000)) == :too_slow

  expect romantic.judge(action_of(0, :sunset, 6000, brightness: 48)) == :too_dark
  expect rascal.judge(action_of(0, :sunset, 6000, brightness: 48)) == :pleased
}

test "both ends of a scene's range are in it" {
  expect romantic.judge(action_of(0, :kiss, 12_000)) == :delighted
  expect romantic.judge(action_of(0, :kiss, 12_001)) == :too_fast
  expect rascal.judge(action_of(0, :chase, 22_000)) == :delighted
  expect rascal.judge(action_of(0, :chase, 21_999)) == :too_slow
}

test "a title card may go at any speed, so long as it moves" {
  expect rascal.judge(Sight { ..action_of(0, :chase, 3000, brightness: 5), is_card: true })
    == :waiting
  expect rascal.judge(Sight { ..action_of(0, :chase, 1999), is_card: true }) == :stalled
}

test "every kind of scene has a speed that's bright enough for the weakest eyes" {
  kind = each(Kind.all)
  expect bicycle.glow_at((kind.fastest - 1) * fps) >= Eyes.weak.needs
}

test "each pace forgives just so much of a speech, whose best speeds are 13 to 17" {
  (pace, slowest, fastest) = each(
    (Pace.brisk, 13_000, 23_000),
    (Pace.exacting, 13_000, 17_000),
    (Pace.easygoing, 11_000, 19_000),
    (Pace.leisurely, 9000, 17_000),
  )
  tastes = Tastes { ..rascal, pace }
  expect tastes.judge(action_of(0, :speech, slowest - 1)) == :too_slow
  expect not tastes.judge(action_of(0, :speech, slowest)).is_complaint()
  expect not tastes.judge(action_of(0, :speech, fastest)).is_complaint()
  expect tastes.judge(action_of(0, :speech, fastest + 1)) == :too_fast
}

test "each kind of eyes needs just so much light" {
  (eyes, needs) = each((Eyes.keen, 25), (Eyes.ordinary, 40), (Eyes.weak, 65))
  tastes = Tastes { ..rascal, eyes }
  expect tastes.judge(action_of(0, :speech, 15_000, brightness: needs - 1)) == :too_dark
  expect tastes.judge(action_of(0, :speech, 15_000, brightness: needs)) == :pleased
}
