import ./front_page { headline }
import ./ratings { rate, rate_alike }
import ./review { Stars }

test "a paper names who's new, who's at home and all who have gone, and only the last has an ending" {
  var festival = Festival(1)
  rate(edit festival, [1, 5, 2, 3, 4, 5])
  expect headline(festival.total(), 5, 6) == "Village divided over film"
  expect comings_and_goings(festival)
    == ["New tomorrow: Pip, Gran.", "Staying home: Vicar.", "Gone for good: Col. Gruff."]

  // The vicar is due back, but he isn't new.
  rate(edit festival, [3, 3, 1, 3, 3, 3])
  expect comings_and_goings(festival)
    == ["New tomorrow: nobody.", "Staying home: nobody.", "Gone for good: Col. Gruff, Odile."]

  for stars in [Stars(3), 3, 2] {
    expect ending(festival) is none
    rate_alike(edit festival, stars)
  }

  expect comings_and_goings(festival) == ["Gone for good: Col. Gruff, Odile."]
  expect ending(festival)
    == "All five nights have played, so the festival ends with a total of 84 stars."
}

test "two stars from all six keep them all home, which ends the festival" {
  var festival = Festival(1)
  rate_alike(edit festival, 2)
  expect headline(festival.total(), 6, 6) == "Questions asked about cyclist"
  expect comings_and_goings(festival) == [
    "New tomorrow: nobody.",
    "Staying home: Col. Gruff, Mrs. Okoro, Vicar, PC Singh, Odile, Baker Bo.",
    "Gone for good: nobody.",
  ]
  expect ending(festival)
    == "Nobody is due tomorrow, so the festival ends with a total of 12 stars."
}
