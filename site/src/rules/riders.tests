// Two ways to ride a show to its end: as a rider who watches the screen, or blindly, in timed
// spells.
import ./bicycle { fps }
import ./show { Show }
import ./studio { FilmNumber, Length, compose }
import ./villagers { every_seat, village_tastes }

pub type Rider =
  // Never touches the pedals.
  | idler
  // Never lets go.
  | sprinter
  // Taps to hold the middle of each scene's range.
  | tapper
  // Pedals to the top of the range and coasts to the bottom, and looks ahead to the next scene.
  | planner
  // Rides as the planner does, and then sprints through the last 60 frames.
  | bolter

// A rider decides about as often as a person can.
const decision_ms = 150

// These spells earn 31 stars in short film No. 1, which ends during the last of them.
pub const uneven_ride: List<Duration> = [
  2s, 1.5s, 0.5s, 1.5s, 0.5s, 1.5s, 1s, 0.5s, 0.5s, 1.5s, 0.5s, 1s, 0.5s, 0.5s,
  0.5s, 1s, 0.5s, 0.5s, 1s, 1s, 0.5s, 0.5s, 0.5s, 1s, 1s, 1s, 0.5s, 1s,
  1s, 6s, 2.5s, 1s, 0.5s, 1s, 1s, 1s, 0.5s, 1s, 1s, 5.5s, 0.5s, 2s,
]

// A single show, with the whole village in its seats.
pub fn full_house(number: FilmNumber, length: Length) -> Show {
  Show(compose(number, length), village_tastes, every_seat)
}

pub fn ride_as(rider: Rider, take show: Show) -> Show {
  while not show.is_over() {
    is_pedaling = rider.wants_to_pedal(show)
    for _ in 0..decision_ms / 10 { show.run(10, is_pedaling) }
  }

  show
}

// Starts out pedaling, and lets go or pedals again at the end of each spell. The last change is for
// good, so a ride with no spells never lets go.
pub fn ride_in_spells(take show: Show, spells: [Duration]) -> Show {
  var is_pedaling = true
  for spell in spells {
    for _ in 0..spell.ms() / 10 { show.run(10, is_pedaling) }
    is_pedaling = not is_pedaling
  }

  while not show.is_over() { show.run(10, is_pedaling) }
  show
}

fn Rider.wants_to_pedal(self, show: Show) -> Bool {
  kind = show.reel.scene().kind
  match self {
    :idler => false
    :sprinter => true
    :tapper => show.bicycle.speed < (kind.slowest + kind.fastest) * fps / 2
    :planner => plans_to_pedal(show)
    :bolter => plans_to_pedal(show) or show.reel.frame >= show.reel.film.frame_count() - 60
  }
}

fn plans_to_pedal(show: Show) -> Bool {
  scene = show.reel.scene()
  next = show.reel.film.scenes.get(show.reel.scene_index + 1) else scene
  frames_left = scene.end - show.reel.frame
  if next.kind.fastest < scene.kind.slowest and frames_left < scene.kind.slowest { return false }

  target = if show.bicycle.is_pushing { scene.kind.fastest - 1 } else { scene.kind.slowest }
  show.bicycle.speed < target * fps + 300
}
