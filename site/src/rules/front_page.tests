expect headline(12, 0, 12) == "Film plays to empty benches"
expect headline(54, 12, 12) == "Cyclist carried home in triumph"
expect [53, 42].all(stars => headline(stars, 12, 12) == "A fine night at the pictures")
expect [41, 33].all(stars => headline(stars, 12, 12) == "Village divided over film")
expect headline(32, 7, 12) == "Questions asked about cyclist"

// The average is over the four who came, and not the three who stayed.
expect [20, 18].all(stars => headline(stars, 4, 4) == "Cyclist carried home in triumph")
expect [17, 14].all(stars => headline(stars, 4, 4) == "A fine night at the pictures")
expect [13, 11].all(stars => headline(stars, 3, 4) == "Village divided over film")
expect headline(10, 3, 4) == "Questions asked about cyclist"

expect summary(1, 0, 1) == "Nobody stayed to the end, and the reviews add up to 1 star out of 5."

expect summary(58, 12, 12)
  == "Everyone stayed to the end, and the reviews add up to 58 stars out of 60."

expect summary(30, 7, 12)
  == "7 of 12 stayed to the end, and the reviews add up to 30 stars out of 60."

test "one guest who stays and gives three stars is a village divided" {
  expect headline(3, 1, 1) == "Village divided over film"
  expect summary(3, 1, 1)
    == "Everyone stayed to the end, and the reviews add up to 3 stars out of 5."
}
