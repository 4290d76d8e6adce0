// The studio composes films. The same number and length always give the same film.
import random
import ./film { Film, Kind, Place, card_frames }

pub const last_number = 9999
pub type FilmNumber = Int where 1 <= it <= last_number

// Turns a random roll into any film but the current one.
pub fn another_number(current: FilmNumber, roll: Int) -> FilmNumber {
  require 0 <= roll < last_number - 1
  claim result != current

  (current + roll) % last_number + 1
}

pub table Length | label: Str | scene_count: Int {
  short          | "Short"    | 6
  feature        | "Feature"  | 9
  epic           | "Epic"     | 13
}

const title_openings: List<Text> = [
  "The Perils of", "The Return of", "A Kiss for", "The Ruin of", "No Supper for",
  "The Secret of", "Three Cheers for", "The Revenge of", "Farewell to", "The Trouble with",
]

const title_subjects: List<Text> = [
  "the Postman", "Lady Marrow", "the Beekeeper", "Captain Turnip", "the Baker's Niece",
  "Doctor Pudding", "the Lodger", "Miss Thimble", "the Tax Inspector", "Cousin Boris",
]

pub fn compose(number: FilmNumber, length: Length) -> Film {
  var rng = random.stream(number, Int(length))
  title = "{pick(edit rng, title_openings)} {pick(edit rng, title_subjects)}"
  kinds = plot(edit rng, length.scene_count)
  var film = Film(title, kinds[0], pick(edit rng, Place.all), frames_for(edit rng, kinds[0]))
  for kind in kinds[1..] {
    film.splice(kind, pick(edit rng, fresh_places(film, kind)), frames_for(edit rng, kind))
  }

  film
}

// Every film opens with a speech, and ends with a chase and then a kiss.
fn plot(edit rng: random.Rng, scene_count: Int) -> List<Kind> {
  var middle = List.filled_by(scene_count - 3, i => middle_scenes[i])
  loop {
    rng.shuffle(edit middle)
    kinds: List<Kind> = [Kind.speech] + middle + [Kind.chase, Kind.kiss]
    if not has_repeat(kinds) { return kinds }
  }
}

// A film takes as many of these as it has room for, so all films of one length are about as tiring.
const middle_scenes: List<Kind> = [
  :chase, :sunset, :pie_fight, :kiss, :chase, :speech, :pie_fight, :chase, :sunset, :pie_fight,
]

fn has_repeat(kinds: [Kind]) -> Bool {
  for i in 1..kinds.size {
    if kinds[i] == kinds[i - 1] { return true }
  }

  false
}

// No two scenes of a film may share both their kind and their place.
fn fresh_places(film: Film, kind: Kind) -> List<Place> {
  Place.all.filter(place => not film.scenes.any(it => it.kind == kind and it.place == place))
}

// A scene lasts from six to nine seconds at its best speed, after its card.
fn frames_for(edit rng: random.Rng, kind: Kind) -> Int {
  card_frames + (6 + rng.below(4)) * (kind.slowest + kind.fastest) / 2
}

fn pick<T: Copy>(edit rng: random.Rng, choices: [T]) -> T {
  rng.choice(choices) else panic("there's nothing to pick from")
}
