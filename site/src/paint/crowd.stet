// The benches, the people on them, and what they call out.
import ../rules/reaction { Reaction, face_for, reaction_of }
import ../rules/review { stars_from }
import ../rules/show { Show }
import ../rules/villagers { villagers }
import ./layout { Layout }
import ./pen { Pen, Point, sans, serif }
import ./people

// Someone who leaves fades into the dark over this many seconds.
const walk_seconds = 3.0

pub fn paint_crowd(pen: Pen, layout: Layout, show: Show, seconds: F64, seconds_gone: [F64]) {
  for seat, villager in villagers {
    ground = layout.seat(seat)
    gaze = ((layout.screen.center().0 - ground.0) / 200).clamp(-1.0, 1.0)
    name: Str? = if layout.has_names { villager.name } else { none }
    pen.at(ground, () => {
      if show.spectator_at(seat) is some(spectator) and not spectator.has_left() {
        face = if show.is_over() {
          face_for(stars_from(spectator))
        } else {
          reaction_of(spectator).face
        }

        paint_bench(pen, name, is_taken: true)
        paint_patience(pen, spectator.share_of_patience())
        people.paint_seated(pen, villager, face, gaze, seconds + F64(seat))
      } else {
        paint_bench(pen, name, is_taken: false)
      }
    })
  }

  // These come last, so that the front row doesn't hide them.
  for spectator in show.audience {
    seat = spectator.seat
    pen.at(layout.seat(seat), () => {
      if spectator.has_left() {
        paint_leaving(pen, seat, seconds_gone[seat])
      } else if spectator.is_asleep() and not show.is_over() {
        paint_snores(pen, seconds + F64(seat))
      } else if has_the_floor(seat, seconds) and not show.is_over() {
        paint_cry(
          pen,
          reaction_of(spectator),
          (0, if villagers[seat].is_child { -80 } else { -91 }),
        )
      }
    })
  }
}

// People take turns to call out, so that the bubbles don't bury them.
fn has_the_floor(seat: Int, seconds: F64) -> Bool {
  (seconds / 2.4 + F64(seat) * 0.38).floor_mod(1) < 0.5
}

fn paint_bench(pen: Pen, name: Str?, is_taken: Bool) {
  for x in [-24.0, 24.0] { pen.line("#4a3426", 5, [(x, -14), (x, -2)]) }
  pen.rect("#7a573d", -32, -18, 64, 7, radius: 2)
  if name is some(words) {
    pen.write(if is_taken { "#dfe6d8" } else { "#6d8580" }, "12px {sans}", words, (0, 17))
  }
}

// Under each spectator is a bar for the patience that's left.
fn paint_patience(pen: Pen, share: F64) {
  color = if share > 0.6 { "#7fd1a0" } else if share > 0.3 { "#f0b455" } else { "#f2705f" }
  pen.rect("#0c1819", -22, 4, 44, 4, radius: 2)
  pen.rect(color, -22, 4, 44 * share, 4, radius: 2)
}

fn paint_leaving(pen: Pen, seat: Int, seconds: F64) {
  if seconds >= walk_seconds { return }
  way = if seat % 2 == 0 { 1.0 } else { -1.0 }
  pen.faded(2 * (1 - seconds / walk_seconds), () => {
    pen.at((way * seconds * 55, 6), () => {
      pen.at((0, 0), facing: way, () => people.paint_walking(pen, villagers[seat], seconds))
      paint_cry(pen, :gone, (0, -96))
    })
  })
}

fn paint_snores(pen: Pen, seconds: F64) {
  for snore in 0..3 {
    rise = (seconds * 0.5 + F64(snore) / 3).floor_mod(1)
    spot = (22 + 16 * rise, -62 - 32 * rise)
    pen.faded(1.6 * (1 - rise), () => pen.write("#bcd2ff", "italic bold 18px {serif}", "z", spot))
  }
}

fn paint_cry(pen: Pen, reaction: Reaction, at: Point) {
  if reaction.cry.is_empty() { return }
  (paper, ink) = if reaction.is_unhappy() { ("#c9402f", "#ffffff") } else { ("#f6ead0", "#2a2118") }
  width = 14 + 6.6 * F64(reaction.cry.size)
  pen.at(at, () => {
    pen.rect(paper, -width / 2, -11, width, 20, radius: 9)
    pen.shape(paper, [(-5, 8), (0, 15), (5, 8)])
    pen.write(ink, "bold 12px {sans}", reaction.cry, (0, 0), room: width - 10)
  })
}
