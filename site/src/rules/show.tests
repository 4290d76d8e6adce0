import ./riders { full_house, ride_as }
import ./studio { Length, compose }
import ./villagers { village_tastes }

test "a rider who plans their rests keeps the whole village, at every length" {
  show = ride_as(:planner, full_house(each(1, 2, 3), each(Length.all)))
  expect show.reel.has_run_out and show.seated_count() == 12
}

test "tapping gets through a short film, but loses most of the village in an epic" {
  number = each(1, 2, 3)
  expect ride_as(:tapper, full_house(number, :short)).seated_count() == 12
  expect ride_as(:tapper, full_house(number, :epic)).seated_count() < 6
}

test "never pedaling, or never stopping, empties the benches before the film ends" {
  show = ride_as(each(riders.Rider.idler, riders.Rider.sprinter), full_house(each(1, 2, 3), :short))
  expect show.seated_count() == 0 and not show.reel.has_run_out
}

test "someone who sits through the last frame has stayed to the end, however cross they are" {
  show = ride_as(:bolter, full_house(14, :short))

  // The film runs out just as a look is due, and one more rushed look would be too many.
  expect show.reel.has_run_out and show.ticks % ticks_per_look == 0
  expect show.audience.any(spectator => spectator.patience <= 10)
  expect show.seated_count() == 12
}

test "a show that's over stays as it ended" {
  ended = ride_as(:sprinter, full_house(1, :short))
  var show = copy ended
  for _ in 0..100 { show.run(16, true) }
  expect show.reel == ended.reel and show.bicycle == ended.bicycle
}

test "the show keeps to the clock, whether the screen is fast or slow" {
  step_ms = each(4, 16, 32)
  var show = full_house(1, :short)
  for _ in 0..4000 / step_ms { show.run(step_ms, true) }
  expect 396 <= show.ticks <= 400
}

test "a browser that stutters is still given every frame to paint" (gaps: List<u16>) {
  var show = full_house(1, :short), painted: List<Int> = [0]
  for gap in List.filled(50, u16(1000)) + gaps {
    show.run(gap, true)
    if painted.last() != show.reel.frame { painted.push(show.reel.frame) }
  }

  expect painted.size > 20 and painted == List.filled_by(painted.size, i => i)
}

test "a spectator watching alone makes the same decisions as in the crowd" {
  crowd = ride_as(:tapper, full_house(2, :epic))
  for spectator in crowd.audience {
    var alone = Spectator(spectator.tastes, spectator.seat)
    for sight in spectator.seen {
      while alone.is_asleep() { alone.watch(Sight { ..sight, speed: 0, brightness: 0 }) }
      expect not alone.has_left()
      alone.watch(sight)
    }

    expect alone.has_left() == spectator.has_left()
  }
}

test "a thin audience has its own seats and tastes, and nobody who's away is a walkout" {
  var show = Show(compose(1, :short), village_tastes, [2, 6])
  expect show.taken_seats() == [2, 6] and show.seated_count() == 2 and show.spectator_at(0) is none
  while not show.is_over() { show.run(10, true) }

  crowd = ride_as(:sprinter, full_house(1, :short))
  for seat in [2, 6] { expect show.spectator_at(seat) == crowd.spectator_at(seat) }
  expect show.readings[0].walkouts == 0 and show.readings.last()?.walkouts == 2
}
