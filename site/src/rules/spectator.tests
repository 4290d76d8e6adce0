import ./looks { action_of, sit_through }

const critic = Tastes { favorite: :speech, bugbear: :kiss, pace: :exacting, temper: :prickly }

const rushed = action_of(0, :speech, 25_000)
const perfect = Sight { ..rushed, speed: 15_000 }
const dragging = Sight { ..rushed, speed: 10_000 }

// Their next look sends them to sleep, unless it livens them up.
pub fn about_to_nod_off(spectator: Spectator) -> Spectator {
  Spectator { ..spectator, drowsiness: nods_off_at(spectator.tastes) }
}

test "a prickly spectator leaves at the twentieth rushed look, and a saintly one stays" {
  var prickly = Spectator(critic, seat: 0)
  var saintly = Spectator(Tastes { ..critic, temper: :saintly }, seat: 0)
  sit_through(edit prickly, rushed, looks: 19)
  expect not prickly.has_left()
  sit_through(edit prickly, rushed, looks: 1)
  sit_through(edit saintly, rushed, looks: 20)
  expect prickly.has_left() and not saintly.has_left()

  sit_through(edit prickly, Sight { ..perfect, scene: 1 }, looks: 50)
  expect prickly.has_left() and prickly.last_scene == 0 and prickly.seen.size == 20
}

test "a good stretch wins patience back, but it can't be saved up" {
  var spectator = Spectator(critic, seat: 0)
  sit_through(edit spectator, rushed, looks: 10)
  sit_through(edit spectator, perfect, looks: 5)
  expect spectator.patience == 130
  sit_through(edit spectator, perfect, looks: 100)
  expect spectator.patience == 200
}

test "a sleepy spectator nods off at a dragging scene, and holds nothing against you while asleep" {
  var spectator = Spectator(Tastes { ..critic, is_sleepy: true }, seat: 0)
  sit_through(edit spectator, dragging, looks: 15)
  expect spectator.is_asleep() and spectator.naps == [0] and spectator.patience == 50
  sit_through(edit spectator, Sight { ..rushed, speed: 0, brightness: 0 }, looks: 30)
  expect not spectator.is_asleep() and spectator.patience == 50
}

test "a nap belongs to the scene where it began, even if it lasts into the next" {
  var spectator = Spectator(Tastes { ..critic, is_sleepy: true }, seat: 0)
  sit_through(edit spectator, Sight { ..dragging, scene: 1 }, looks: 14)
  sit_through(edit spectator, Sight { ..dragging, scene: 2 }, looks: 1)
  sit_through(edit spectator, Sight { ..perfect, scene: 3 }, looks: 29)
  expect spectator.is_asleep() and spectator.naps == [2] and spectator.seen.size == 15
}

test "a dull scene puts the sleepy to sleep in 3 seconds, and anyone else in 9" {
  (is_sleepy, looks) = each((true, 15), (false, 44))
  dull = Sight { ..perfect, kind: :kiss, speed: 10_000 }
  var spectator = Spectator(Tastes { ..critic, is_sleepy }, seat: 0)
  sit_through(edit spectator, dull, looks: looks - 1)
  expect not spectator.is_asleep()
  sit_through(edit spectator, dull, looks: 1)
  expect spectator.is_asleep()
}

test "each kind of sight costs or earns so much patience" {
  (sight, change) = each(
    (Sight { ..rushed, speed: 0 }, -12),
    (dragging, -10),
    (rushed, -10),
    (Sight { ..perfect, brightness: 0 }, -8),
    (Sight { ..rushed, is_card: true }, 0),
    (Sight { ..perfect, kind: :kiss, speed: 10_000 }, 1),
    (Sight { ..perfect, speed: 20_000 }, 2),
    (Sight { ..perfect, kind: :chase, speed: 25_000 }, 3),
    (perfect, 6),
  )

  // A fair temper has 280, and the first look takes 10 so that there's room to earn some back.
  var spectator = Spectator(Tastes { ..critic, pace: :brisk, temper: :fair }, seat: 0)
  sit_through(edit spectator, dragging, looks: 1)
  sit_through(edit spectator, sight, looks: 1)
  expect spectator.patience == 270 + change
}
