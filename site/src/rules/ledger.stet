// What the browser keeps of festivals. Every tab shares it, so it decides which nights count.
import json { Json }
import ./festival { Festival }
import ./studio { FilmNumber }

pub type Ledger {
  // This is the last festival in which a night was finished.
  pub readonly kept: Festival? = none,
  pub readonly best_total: Int? = none,
  // With these, a tab can tell that its night has been finished elsewhere, even once another
  // festival has taken the place of its own.
  tallies: Map<FilmNumber, Size> = Map(),
}
  claim if @kept is some(festival) { @tallies.get(festival.number) == festival.tally() }
  // A tally never goes down, so a night that has counted once can never count again.
  claim every method {
    every number: FilmNumber { @tally_of(number) >= old @tally_of(number) }
  }

pub Ledger is Json

pub fn Ledger.new() -> Ledger { Ledger {} }

fn Ledger.tally_of(self, number: FilmNumber) -> Size { @tallies.get(number) else 0 }

pub fn Ledger.unfinished(self) -> Festival? {
  festival = try @kept
  if festival.has_ended() { none } else { festival }
}

// What a festival's address opens.
pub fn Ledger.open(self, number: FilmNumber) -> Festival {
  claim result.number == number and result.tally() == @tally_of(number)
  claim if @kept is some(festival) and festival.number == number and not festival.has_ended() {
    result == festival
  } else {
    result.nights.is_empty()
  }

  if @unfinished() is some(festival) and festival.number == number { return festival }
  Festival(number, earlier_nights: @tally_of(number))
}

// Whether this festival's next night has been finished already, as it may have been in another tab.
pub fn Ledger.is_ahead_of(self, festival: Festival) -> Bool {
  @tally_of(festival.number) > festival.tally()
}

// Counts the night that has just been added to this festival, unless it has been counted before.
pub fn Ledger.count(edit self, festival: Festival) -> Bool {
  claim result == (festival.tally() > old @tally_of(festival.number))
  claim @tally_of(festival.number) >= festival.tally()
  claim if result { @kept == festival } else { identical(self, old self) }

  // Only an ended festival can be the best, and it never lowers the best.
  claim @best_total
    == if result and festival.has_ended() {
      some(max(festival.total(), old @best_total else 0))
    } else {
      old @best_total
    }

  if festival.tally() <= @tally_of(festival.number) { return false }
  if festival.has_ended() { @best_total = max(festival.total(), @best_total else 0) }
  @tallies[festival.number] = festival.tally()
  @kept = festival
  true
}
