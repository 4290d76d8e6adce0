// Finished nights, for tests that need a festival under way and don't want to ride it there.
import ./festival { Festival, Night }
import ./ledger { Ledger }
import ./review { Stars }
import ./studio { FilmNumber }
import ./villagers { every_seat }

// `stars` are in the guest list's order, for those who are due.
pub fn rate(edit festival: Festival, stars: [Stars], had_cramp: Bool = false) {
  due = festival.seats_of(:due)
  expect stars.size == due.size
  festival.add(Night {
    stars: every_seat.map(seat => due.find(seat).map(i => stars[i])),
    had_cramp,
  })
}

pub fn rate_alike(edit festival: Festival, stars: Stars, had_cramp: Bool = false) {
  rate(edit festival, List.filled(festival.seats_of(:due).size, stars), had_cramp: had_cramp)
}

// Finishes the night that this festival's address opens.
pub fn finish_night(
  edit ledger: Ledger,
  number: FilmNumber,
  stars: Stars,
  had_cramp: Bool = false,
) {
  var festival = ledger.open(number)
  rate_alike(edit festival, stars, had_cramp: had_cramp)
  expect ledger.count(festival)
}

// What a browser keeps once night 1 of this festival has had these stars.
pub fn after_first_night(number: FilmNumber, stars: [Stars], had_cramp: Bool = false) -> Ledger {
  var festival = Festival(number), ledger = Ledger()
  rate(edit festival, stars, had_cramp: had_cramp)
  expect ledger.count(festival)
  ledger
}

// In festival 1, only Baker Bo is due on night 2. Col. Gruff, Mrs. Okoro and the Vicar are at home.
pub fn before_bos_night() -> Ledger { after_first_night(1, [2, 2, 2, 1, 1, 3]) }

// In festival 2, only Pip is due on night 2. Night 1 had a cramp and five walkouts.
pub fn before_pips_night() -> Ledger { after_first_night(2, [1, 1, 1, 1, 1, 3], had_cramp: true) }
