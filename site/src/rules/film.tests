test "a spliced scene begins where the last one ended" {
  var film = Film("Test", :speech, :pier, 100)
  film.splice(:pie_fight, :rooftops, 50)
  expect film.scenes[1] == Scene { kind: :pie_fight, place: :rooftops, start: 100, end: 150 }
  expect film.frame_count() == 150
  expect film.scenes[1].name() == "the pie fight on the rooftops"
}

test "a scene's first 24 frames are its title card" {
  scene = Scene { kind: :kiss, place: :pier, start: 100, end: 200 }
  expect scene.is_card(100) and scene.is_card(123) and not scene.is_card(124)
}
