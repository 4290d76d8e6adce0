// What the paper says of a festival: who's coming tomorrow, and at the end how each night went.
import ./festival { Festival, NightNumber, night_count }
import ./studio { compose }
import ./villagers { villagers }

// After the last night there's no tomorrow, so only those who have gone are named.
pub fn comings_and_goings(festival: Festival) -> List<Text> {
  gone = "Gone for good: {names(festival.seats_of(:gone))}."
  if festival.nights.size == night_count { return [gone] }
  [
    "New tomorrow: {names(festival.newcomers())}.",
    "Staying home: {names(festival.seats_of(:at_home))}.",
    gone,
  ]
}

fn names(seats: [Int]) -> Text {
  if seats.is_empty() { "nobody" } else { seats.map(seat => villagers[seat].name).join(", ") }
}

pub fn ending(festival: Festival) -> Text? {
  if not festival.has_ended() { return none }
  why = if festival.nights.size == night_count {
    "All five nights have played"
  } else {
    "Nobody is due tomorrow"
  }

  "{why}, so the festival ends with a total of {festival.total()} stars."
}

pub fn film_of(festival: Festival, night: NightNumber) -> Text {
  (number, length) = festival.film_for(night)
  "Night {night}: “{compose(number, length).title}”, {length.name} No. {number}"
}
