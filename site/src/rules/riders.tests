// Ways of riding, for tests that play a whole show.
import ./bicycle { fps }
import ./show { Show }
import ./studio { FilmNumber, Length, compose }
import ./villagers { every_seat, village_tastes }

pub type Rider =
  // Never touches the pedals.
  | idler
  // Never lets go.
  | sprinter
  // Taps to hold the middle of each scene's range.
  | tapper
  // Pedals to the top of the range and coasts to the bottom, and looks ahead to the next scene.
  | planner
  // Rides as the planner does, and then sprints through the last 60 frames.
  | bolter

// A rider decides about as often as a person can.
const decision_ms = 150

pub fn opening_night(number: FilmNumber, length: Length) -> Show {
  Show(compose(number, length), village_tastes, every_seat)
}

pub fn play(number: FilmNumber, length: Length, rider: Rider) -> Show {
  ride_out(opening_night(number, length), rider)
}

pub fn ride_out(take show: Show, rider: Rider) -> Show {
  while not show.is_over() {
    is_pedaling = rider.wants_to_pedal(show)
    for _ in 0..decision_ms / 10 { show.run(10, is_pedaling) }
  }

  show
}

// Starts out pedaling, and lets go or pedals again at the end of each spell. The last change is for
// good, so a ride with no spells never lets go.
pub fn play_spells(number: FilmNumber, length: Length, spells: [Duration]) -> Show {
  var show = opening_night(number, length), is_pedaling = true
  for spell in spells {
    for _ in 0..spell.ms() / 10 { show.run(10, is_pedaling) }
    is_pedaling = not is_pedaling
  }

  while not show.is_over() { show.run(10, is_pedaling) }
  show
}

fn Rider.wants_to_pedal(self, show: Show) -> Bool {
  kind = show.reel.scene().kind
  match self {
    :idler => false
    :sprinter => true
    :tapper => show.bicycle.speed < (kind.slowest + kind.fastest) * fps / 2
    :planner => plans_to_pedal(show)
    :bolter => plans_to_pedal(show) or show.reel.frame >= show.reel.film.frame_count() - 60
  }
}

fn plans_to_pedal(show: Show) -> Bool {
  scene = show.reel.scene()
  next = show.reel.film.scenes.get(show.reel.scene_index + 1) else scene
  frames_left = scene.end - show.reel.frame
  if next.kind.fastest < scene.kind.slowest and frames_left < scene.kind.slowest { return false }

  target = if show.bicycle.is_pushing { scene.kind.fastest - 1 } else { scene.kind.slowest }
  show.bicycle.speed < target * fps + 300
}
