const critic = Tastes { favorite: :speech, bugbear: :kiss, pace: :exacting, temper: :prickly }

const rushed = Sight { scene: 0, kind: :speech, is_card: false, speed: 25_000, brightness: 100 }
const perfect = Sight { ..rushed, speed: 15_000 }
const dragging = Sight { ..rushed, speed: 10_000 }

fn look(edit spectator: Spectator, sight: Sight, times: Int) {
  for _ in 0..times { spectator.watch(sight) }
}

// Their next look sends them to sleep, unless it livens them up.
pub fn about_to_nod_off(tastes: Tastes) -> Spectator {
  Spectator { ..Spectator(tastes), drowsiness: nods_off_at(tastes) }
}

test "a prickly spectator leaves at the twentieth rushed look, and a saintly one stays" {
  var prickly = Spectator(critic), saintly = Spectator(Tastes { ..critic, temper: :saintly })
  look(edit prickly, rushed, 19)
  expect not prickly.has_left()
  look(edit prickly, rushed, 1)
  look(edit saintly, rushed, 20)
  expect prickly.has_left() and not saintly.has_left()

  look(edit prickly, Sight { ..perfect, scene: 1 }, 50)
  expect prickly.has_left() and prickly.last_scene == 0 and prickly.seen.size == 20
}

test "a good stretch wins goodwill back, but it can't be saved up" {
  var spectator = Spectator(critic)
  look(edit spectator, rushed, 10)
  look(edit spectator, perfect, 5)
  expect spectator.goodwill == 130
  look(edit spectator, perfect, 100)
  expect spectator.goodwill == 200
}

test "a sleepy spectator nods off at a dragging scene, and holds nothing against you while asleep" {
  var spectator = Spectator(Tastes { ..critic, is_sleepy: true })
  look(edit spectator, dragging, 15)
  expect spectator.is_asleep() and spectator.naps == [0] and spectator.goodwill == 50
  look(edit spectator, Sight { ..rushed, speed: 0, brightness: 0 }, 30)
  expect not spectator.is_asleep() and spectator.goodwill == 50
}

test "a nap belongs to the scene where it began, even if it lasts into the next" {
  var spectator = Spectator(Tastes { ..critic, is_sleepy: true })
  look(edit spectator, Sight { ..dragging, scene: 1 }, 14)
  look(edit spectator, Sight { ..dragging, scene: 2 }, 1)
  look(edit spectator, Sight { ..perfect, scene: 3 }, 29)
  expect spectator.is_asleep() and spectator.naps == [2] and spectator.seen.size == 15
}

test "a dull scene puts the sleepy to sleep in 3 seconds, and anyone else in 9" {
  (is_sleepy, looks) = each((true, 15), (false, 44))
  dull = Sight { ..perfect, kind: :kiss, speed: 10_000 }
  var spectator = Spectator(Tastes { ..critic, is_sleepy })
  look(edit spectator, dull, looks - 1)
  expect not spectator.is_asleep()
  look(edit spectator, dull, 1)
  expect spectator.is_asleep()
}

test "each kind of sight costs or earns so much goodwill" {
  (sight, change) = each(
    (Sight { ..rushed, speed: 0 }, -12),
    (dragging, -10),
    (rushed, -10),
    (Sight { ..perfect, brightness: 0 }, -8),
    (Sight { ..rushed, is_card: true }, 0),
    (Sight { ..perfect, kind: :kiss, speed: 10_000 }, 1),
    (Sight { ..perfect, speed: 20_000 }, 2),
    (Sight { ..perfect, kind: :chase, speed: 25_000 }, 3),
    (perfect, 6),
  )

  // A fair temper has 280, and the first look takes 10 so that there's room to earn some back.
  var spectator = Spectator(Tastes { ..critic, pace: :brisk, temper: :fair })
  look(edit spectator, dragging, 1)
  look(edit spectator, sight, 1)
  expect spectator.goodwill == 270 + change
}
