test "a tune starts with its scene, and strikes only on the beat" {
  scene = Scene { kind: :chase, place: :pier, start: 100, end: 300 }
  expect notes_at(scene, 100) == [69, 45]
  expect notes_at(scene, 101) == []
  expect notes_at(scene, 103) == [72]
  expect notes_at(scene, 145) == []
  expect notes_at(scene, 148) == [69, 45]
}

test "the piano is in tune inside the band, and a semitone out for every 3 frames a second outside" {
  expect hertz(69, :chase, 22_000) == 440.0 and hertz(69, :chase, 27_000) == 440.0
  expect hertz(69, :chase, 19_000).is_near(415.3, 0.1)
  expect hertz(69, :chase, 30_000).is_near(466.2, 0.1)
}
