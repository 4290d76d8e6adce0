fn ride(edit bicycle: Bicycle, ticks: Int, is_pedaling: Bool) {
  for _ in 0..ticks { bicycle.tick(is_pedaling) }
}

test "a second of pedaling spins the wheel, lights the lamp and tires the rider" {
  var bicycle = Bicycle()
  ride(edit bicycle, 100, true)
  expect bicycle.speed / fps == 10
  expect bicycle.brightness == 74
  expect bicycle.legs() == 92
}

test "the flywheel coasts, and the lamp goes out when it stops" {
  var bicycle = Bicycle()
  ride(edit bicycle, 200, true)
  ride(edit bicycle, 200, false)
  expect bicycle.speed > 10 * fps
  ride(edit bicycle, 1000, false)
  expect bicycle.speed == 0 and bicycle.brightness == 0
}

test "one long rest restores the legs, and the same time in short ones doesn't" {
  var rester = Bicycle(), tapper = Bicycle()
  ride(edit rester, 300, true)
  ride(edit rester, 300, false)
  for _ in 0..10 {
    ride(edit tapper, 30, true)
    ride(edit tapper, 30, false)
  }

  expect tapper.legs() == 76
  expect rester.legs() == 98
}

test "a rider who never rests gets a cramp, which passes even if the button is still held" {
  var bicycle = Bicycle()
  ride(edit bicycle, 1249, true)
  expect not bicycle.has_cramp
  ride(edit bicycle, 2, true)
  expect bicycle.has_cramp and not bicycle.is_pushing
  ride(edit bicycle, 300, true)
  expect bicycle.has_cramp
  ride(edit bicycle, 30, true)
  expect bicycle.is_pushing
}

test "with a limit of 60%, a cramp comes after 7.5 seconds, and ends at 25% on the gauge" {
  var bicycle = Bicycle(limit: 60)
  expect bicycle.legs() == 60
  ride(edit bicycle, 749, true)
  expect not bicycle.has_had_cramp
  bicycle.tick(true)
  expect bicycle.has_cramp

  while bicycle.has_cramp {
    expect bicycle.legs() < 25
    bicycle.tick(true)
  }

  expect bicycle.legs() == 25 and bicycle.has_had_cramp
}

test "a long rest brings the legs back to their limit, and no further" {
  var bicycle = Bicycle(limit: 60)
  ride(edit bicycle, each(0, 300, 750), true)
  ride(edit bicycle, 3000, false)
  expect bicycle.legs() == 60 and not bicycle.is_recovering()
}

test "legs at a limit of 60% push just as fresh ones do that have tired to 60%" {
  var limited = Bicycle(limit: 60), tired = Bicycle { ..Bicycle(), energy: 60_000 }
  ride(edit limited, 200, true)
  ride(edit tired, 200, true)
  expect limited.speed == tired.speed and limited.legs() == 44
}

expect glow_at(0) == 0
expect glow_at(11 * fps) == 75
expect glow_at(22 * fps) == 100
expect glow_at(top_speed) == 100
