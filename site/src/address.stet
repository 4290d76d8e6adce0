// The address names the film or the festival, so that a friend can ride the same one. A part that's
// missing or bad has its default, and leaves the other part alone.
import router
import ./rules/bill { Bill }
import ./rules/ledger { Ledger }
import ./rules/studio { FilmNumber, Length }

pub fn read_number() -> FilmNumber {
  number = router.query("film")?.to_int() else return 1
  FilmNumber.of(number) else 1
}

pub fn read_bill(ledger: Ledger) -> Bill {
  name = router.query("length") else ""
  if name == "festival" { return :festival(ledger.open(read_number())) }
  :single(Length.from_name(name) else Length.short)
}

pub fn write(number: FilmNumber, bill: Bill) {
  router.replace("?film={number}&length={bill.name()}")
}
