// The paper's headline, and the line under it.

// It goes by the average of those who came, in hundredths of a star.
pub fn headline(stars: Int, seated: Int, came: Int) -> Str {
  if seated == 0 { return "Film plays to empty benches" }
  match 100 * stars / came {
    450..=500 => "Cyclist carried home in triumph"
    350..=449 => "A fine night at the pictures"
    275..=349 => "Village divided over film"
    else => "Questions asked about cyclist"
  }
}

pub fn summary(stars: Int, seated: Int, came: Int) -> Text {
  stayers = if seated == came {
    "Everyone"
  } else if seated == 0 {
    "Nobody"
  } else {
    "{seated} of {came}"
  }

  "{stayers} stayed to the end, and the reviews add up to {in_stars(stars)} out of {5 * came}."
}

fn in_stars(count: Int) -> Text { count.with_noun("star", "stars") }
