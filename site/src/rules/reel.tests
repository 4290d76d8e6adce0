fn two_scenes() -> Film {
  var film = Film("Test", :speech, :pier, 30)
  film.splice(:chase, :forest, 20)
  film
}

test "at 12 frames a second, 36 frames pass in three seconds" {
  var reel = Reel(two_scenes())
  for _ in 0..3 * ticks_per_second { reel.turn(12 * fps) }
  expect reel.frame == 36 and reel.scene().kind == :chase
}

test "a still wheel holds the frame" {
  var reel = Reel(two_scenes())
  for _ in 0..500 { reel.turn(0) }
  expect reel.position() == 0.0
}

test "every frame is shown, whatever the speeds" (speeds: List<Speed>) {
  var reel = Reel(two_scenes()), shown: List<Int> = [0]
  for speed in speeds + List.filled(200, 30 * fps) {
    reel.turn(speed)
    if shown.last() != reel.frame { shown.push(reel.frame) }
  }

  expect reel.has_run_out and shown == List.filled_by(50, i => i)
}
