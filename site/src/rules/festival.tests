import ./ratings { before_bos_night, rate, rate_alike }
import ./review { review_by }
import ./riders { Rider, ride_as }

fn names(seats: [Int]) -> Text { seats.map(seat => villagers[seat].name).join(", ") }

fn guests(festival: Festival) -> Text { names(festival.open_doors().taken_seats()) }

test "festivals 1 and 13 open with the first six villagers, a short film and fresh legs" {
  number = each(1, 13)
  show = Festival(number).open_doors()
  expect show.reel.film == compose(number, :short) and show.bicycle.legs() == 100
  expect names(show.taken_seats()) == "Col. Gruff, Mrs. Okoro, Vicar, PC Singh, Odile, Baker Bo"
}

test "festival 9999 goes round the guest list, and counts its films on from 1" {
  var festival = Festival(9999)
  expect guests(festival) == "Vicar, PC Singh, Odile, Baker Bo, Pip, Gran"
  expect names([1, 2, 3, 4, 5, 6].flat_map(place => festival.seats_of(:queued(place))))
    == "Farmer Ned, Mimi, Dr. Lin, Rosa, Col. Gruff, Mrs. Okoro"

  for (number, length) in [
    (9999, Length.short),
    (1, :short),
    (2, :feature),
    (3, :feature),
    (4, :epic),
  ] {
    expect festival.open_doors().reel.film == compose(number, length)
    rate_alike(edit festival, 3)
  }

  expect festival.has_ended()
}

test "a night that's ridden by turns has a cramp, five walkouts, and three stars from Pip" {
  var festival = Festival(2), show = festival.open_doors(), ticks = 0
  while not show.is_over() {
    show.run(10, ticks % 200 < 100)
    ticks += 1
  }

  expect show.audience.map(it => review_by(it).stars) == [1, 1, 1, 1, 1, 3]
  festival.add(Night.of(show))
  expect festival.total() == 8 and festival.nights[0].had_cramp
  expect names(festival.seats_of(:gone)) == "Mrs. Okoro, Vicar, PC Singh, Odile, Baker Bo"

  next = festival.open_doors()
  expect next.reel.film == compose(3, :short) and next.bicycle.legs() == 80
  expect names(next.taken_seats()) == "Pip"
}

test "reviews send people home and bring them in, and a cramp costs only the next night" {
  var festival = Festival(1), limits: List<Int> = [festival.open_doors().bicycle.limit]
  rate(edit festival, [1, 5, 2, 3, 4, 5])
  expect festival.total() == 20
  expect names(festival.newcomers()) == "Pip, Gran"
    and names(festival.seats_of(:at_home)) == "Vicar"
  expect guests(festival) == "Mrs. Okoro, PC Singh, Odile, Baker Bo, Pip, Gran"

  for night in 2..=5 {
    if night > 2 {
      expect guests(festival) == "Mrs. Okoro, Vicar, PC Singh, Odile, Baker Bo, Pip, Gran"
      expect festival.newcomers().is_empty()
    }

    limits.push(festival.open_doors().bicycle.limit)
    rate_alike(edit festival, 3, had_cramp: night is 2 | 4)
  }

  expect limits == [100, 90, 70, 75, 60] and festival.total() == 101 and festival.has_ended()
}

test "five stars from everyone fill the benches, for a total of 270" {
  var festival = Festival(1)
  while not festival.has_ended() { rate_alike(edit festival, 5) }
  expect festival.nights.map(night => night.attendance()) == [6, 12, 12, 12, 12]
  expect festival.total() == 270
}

test "a festival ends if everyone is staying home" {
  var festival = Festival(1)
  rate_alike(edit festival, 2)
  expect festival.has_ended() and festival.total() == 12
}

test "a festival goes on after an empty house, if someone is due back" {
  var festival = before_bos_night().open(1)
  expect guests(festival) == "Baker Bo"
  rate(edit festival, [1])
  expect guests(festival) == "Col. Gruff, Mrs. Okoro, Vicar"
}

test "never letting go on night 1 charts six walkouts in 10.4 seconds, and ends the festival" {
  var festival = Festival(1)
  show = ride_as(:sprinter, festival.open_doors())
  expect show.readings.size == 52 and show.readings.last()?.walkouts == 6
  festival.add(Night.of(show))
  expect festival.has_ended() and festival.total() == 6
}

test "in a whole festival, each night counts its reviews' stars, and no leaver is seen again" {
  var festival = Festival(each(1, 8, 9999)), leavers = Set<Int>(), total = 0
  rider = each(Rider.planner, Rider.tapper)
  while not festival.has_ended() {
    show = ride_as(rider, festival.open_doors())
    for spectator in show.audience {
      expect not leavers.has(spectator.seat)
      if spectator.has_left() { leavers.add(spectator.seat) }
      total += review_by(spectator).stars
    }

    festival.add(Night.of(show))
  }

  expect festival.total() == total
  if rider == :planner { expect festival.nights.size == 5 } else { expect not leavers.is_empty() }
}

// The model moves people from list to list, as README.md tells it under "Who comes".
test "who comes matches a plain model" (number: FilmNumber, ratings: [Stars; 54]) {
  var festival = Festival(number), queue = List.filled_by(12, i => (number - 1 + i) % 12)
  var tonight = List.filled_by(6, _ => queue.remove(0)), at_home = List<Int>()
  var written = 0, total = 0
  for _ in 0..5 {
    if tonight.is_empty() { break }
    tonight.sort()
    expect not festival.has_ended() and festival.open_doors().taken_seats() == tonight

    stars = ratings[written..written + tonight.size]
    written += tonight.size
    total += stars.sum(it => Int(it))
    var tomorrow = replace(edit at_home, [])
    for i, seat in tonight {
      if stars[i] == 2 { at_home.push(seat) }
      if stars[i] >= 3 { tomorrow.push(seat) }
      if stars[i] == 5 and not queue.is_empty() { tomorrow.push(queue.remove(0)) }
    }

    rate(edit festival, stars)
    expect festival.seats_of(:at_home) == at_home
    for i, seat in queue { expect festival.standing(seat) == :queued(i + 1) }
    tonight = tomorrow
  }

  expect festival.has_ended() and festival.total() == total
}
