// A festival is a run of nights, in which the reviews decide who comes and the legs wear down.
import json { Json }
import ./bicycle { LegLimit }
import ./review { Stars, stars_from }
import ./show { Show }
import ./studio { FilmNumber, Length, compose, last_number }
import ./villagers { every_seat, village_tastes, villagers }

pub const night_count = 5
pub type NightNumber = Int where 1 <= it <= night_count

const first_invited = 6
const cramp_penalty = 10

table plan_for(night: NightNumber) -> (Length, LegLimit) {
  1 => (:short, 100)
  2 => (:short, 90)
  3 => (:feature, 80)
  4 => (:feature, 75)
  5 => (:epic, 70)
}

// A finished night has the stars from each seat, which are none for someone who was away.
pub data Night { stars: List<Stars?>, had_cramp: Bool } where stars.size == villagers.size
pub Night is Json

pub fn Night.of(show: Show) -> Night {
  // Nobody who was away has a say, and one star means just that someone walked out.
  claim every seat in 0..villagers.size {
    (result.stars[seat] is none) == not show.taken_seats().has(seat)
  }

  claim every seat in 0..villagers.size {
    (result.stars[seat] == 1) == (show.spectator_at(seat) is some(it) and it.has_left())
  }

  claim result.had_cramp == show.bicycle.has_had_cramp

  stars = every_seat.map(seat => show.spectator_at(seat).map(it => stars_from(it)))
  Night { stars, had_cramp: show.bicycle.has_had_cramp }
}

pub fn Night.attendance(self) -> Int { @stars.count(it => it is not none) }

pub fn Night.total(self) -> Int { @stars.sum(it => Int(it else 0)) }

// Where a villager stands for the next night. The first in the queue has place 1.
pub type Standing = due | queued(place: Int) | at_home | gone

pub type Festival {
  pub readonly number: FilmNumber,
  pub readonly nights: List<Night> = [],
  // These were finished in earlier runs of the same festival.
  earlier_nights: Size = 0,
}
  claim @nights.size <= night_count
  // Whoever walks out of a finished night comes to no later one.
  // allow(slow-guard): there are five nights at most.
  claim every later in 0..@nights.size {
    every earlier in @nights[..later] {
      every seat in 0..villagers.size {
        earlier.stars[seat] != 1 or @nights[later].stars[seat] is none
      }
    }
  }
  // No method changes or drops a finished night.
  claim every method {
    @number == old @number
      and @nights.size >= old @nights.size
      and every i, night in old @nights { @nights[i] == night }
  }

pub Festival is Json

pub fn Festival.new(number: FilmNumber, earlier_nights: Size = 0) -> Festival {
  claim result.number == number and result.nights.is_empty() and result.tally() == earlier_nights

  Festival { number, earlier_nights }
}

// The nights that have been finished in this run and earlier ones. No two that count share a tally.
pub fn Festival.tally(self) -> Int { @earlier_nights + @nights.size }

pub fn Festival.total(self) -> Int { @nights.sum(night => night.total()) }

pub fn Festival.standing(self, seat: Int) -> Standing {
  require 0 <= seat < villagers.size

  if @nights.any(night => night.stars[seat] == 1) { return :gone }
  if @nights.last() is some(night) and night.stars[seat] == 2 { return :at_home }

  invited = first_invited + @nights.sum(night => night.stars.count(it => it == 5))
  ahead = (seat - (@number - 1)).floor_mod(villagers.size)
  if ahead < invited { :due } else { :queued(ahead - invited + 1) }
}

pub fn Festival.seats_of(self, standing: Standing) -> List<Int> {
  every_seat.filter(seat => @standing(seat) == standing)
}

// Those who are due, and haven't been before.
pub fn Festival.newcomers(self) -> List<Int> {
  @seats_of(:due).filter(seat => @nights.all(night => night.stars[seat] is none))
}

pub fn Festival.has_ended(self) -> Bool {
  @nights.size == night_count or @seats_of(:due).is_empty()
}

pub fn Festival.film_for(self, night: NightNumber) -> (FilmNumber, Length) {
  ((@number + night - 2) % last_number + 1, plan_for(night).0)
}

// The next night's show.
pub fn Festival.open_doors(self) -> Show {
  require not @has_ended()

  // Nobody who has walked out is let in again.
  claim every night in @nights {
    every seat in result.taken_seats() { night.stars[seat] != 1 }
  }

  // Just those who are due come, and each has their own tastes.
  claim every seat in 0..villagers.size {
    result.taken_seats().has(seat) == (@standing(seat) == :due)
  }

  claim every spectator in result.audience { spectator.tastes == villagers[spectator.seat].tastes }

  // Only last night's cramp counts against the legs.
  spec penalty = if @nights.last() is some(last_night) and last_night.had_cramp { 10 } else { 0 }
  claim result.bicycle.limit == [100, 90, 80, 75, 70][@nights.size] - penalty
  claim result.bicycle.legs() == result.bicycle.limit

  night = @nights.size + 1
  (number, length) = @film_for(night)
  is_sore = @nights.last()?.had_cramp else false
  limit = plan_for(night).1 - if is_sore { cramp_penalty } else { 0 }
  Show(compose(number, length), village_tastes, @seats_of(:due), limit: limit)
}

pub fn Festival.add(edit self, take night: Night) {
  require not @has_ended()
  require every_seat.all(seat => (night.stars[seat] is not none) == (@standing(seat) == :due))
  claim @nights == old @nights + [night] and @tally() == old @tally() + 1

  @nights.push(night)
}
