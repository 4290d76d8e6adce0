test "a film has a chase, a kiss and a speech, and no two scenes with one name" (
  number: FilmNumber,
  length: Length,
) {
  scenes = compose(number, length).scenes
  kinds = scenes.map(scene => scene.kind)
  expect scenes.size == length.scene_count
  expect kinds.has(:chase) and kinds.has(:kiss) and kinds.has(:speech)
  expect Set.of(scenes.map(scene => scene.name())).size == scenes.size
  for i in 1..kinds.size { expect kinds[i] != kinds[i - 1] }
  for scene in scenes { expect scene.length() >= card_frames + 45 }
}

test "a number always gives the same film, and the next number gives another" {
  expect compose(7, :feature) == compose(7, :feature)
  expect compose(7, :feature) != compose(8, :feature)
}

// The plot is shuffled until it has no repeat, and no proof says that that ends.
test "every film that an address can name gets made" {
  set_time_limit(120s)
  length = each(Length.all)
  for number in 1..=last_number {
    expect compose(number, length).scenes.size == length.scene_count
  }
}
