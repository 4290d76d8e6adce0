import ./ratings { finish_night, rate_alike }
import ./review { Stars }

test "only the last festival with a finished night is kept, and only until it ends" {
  var ledger = Ledger()
  finish_night(edit ledger, 1, 3)
  expect ledger.open(1).total() == 18 and ledger.open(2).nights.is_empty()

  finish_night(edit ledger, 2, 4)
  expect ledger.open(1).nights.is_empty() and ledger.unfinished()?.number == 2

  finish_night(edit ledger, 2, 1)
  expect ledger.open(2).nights.is_empty() and ledger.unfinished() is none
}

test "the best is the highest total of a festival that has ended" {
  var ledger = Ledger()
  finish_night(edit ledger, 1, 5)
  expect ledger.best_total is none
  for (stars, best) in [(1, 6), (2, 12), (1, 12)] {
    finish_night(edit ledger, 2, Stars(stars))
    expect ledger.best_total == best
  }
}

test "a night counts once, whatever is finished between the first ride and the second" {
  var ledger = Ledger()
  finish_night(edit ledger, 1, 3)
  var rival = ledger.open(1)
  finish_night(edit ledger, 1, each(Stars(1), Stars(3)))
  if each(true, false) { finish_night(edit ledger, each(1, 2), 3) }
  expect ledger.is_ahead_of(rival)

  before = copy ledger
  rate_alike(edit rival, 5)
  expect not ledger.count(rival) and ledger == before
}

test "a night still counts if only another festival's has been finished meanwhile" {
  var ledger = Ledger()
  finish_night(edit ledger, 1, 3)
  var festival = ledger.open(1)
  finish_night(edit ledger, 2, 3)
  rate_alike(edit festival, 4)
  expect ledger.count(festival) and ledger.open(1).total() == 42
}

test "a ledger reads back, and one that has been tampered with can't be read" {
  var ledger = Ledger()
  finish_night(edit ledger, 1, 2)
  finish_night(edit ledger, 1, 3, had_cramp: true)
  finish_night(edit ledger, 1, 4)
  saved = json.encode(ledger)
  expect json.try_decode<Ledger>(saved) == ledger

  // These are a walkout who came back, six stars, a missing seat, and a tally that's out of step.
  (from, to) = each(("[3,", "[1,"), ("[3,", "[6,"), ("[3,", "["), ("[[1,3]]", "[[1,4]]"))
  expect json.try_decode<Ledger>(saved.replace(from, to)) is none
}
