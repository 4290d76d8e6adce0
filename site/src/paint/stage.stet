// The whole picture of the evening.
import ../rules/show { Show }
import ../rules/villagers { villagers }
import ./crowd
import ./layout
import ./machine
import ./movie
import ./pen { Area, Pen }
import ./village

// A Stage remembers the movements that are only for the eye, and that the rules know nothing of.
pub type Stage {
  seconds: F64 = 0.0,
  crank_angle: F64 = 0.0,
  position: F64 = 0.0,
  // This has, for each seat, how long ago its spectator got up to go.
  seconds_gone: List<F64> = List.filled(villagers.size, 0.0),
}

pub fn Stage.new() -> Stage { Stage {} }

pub fn Stage.follow(edit self, show: Show, elapsed_seconds: F64) {
  position = show.reel.position()
  if show.bicycle.is_pushing { @crank_angle -= (position - @position) * 0.55 }
  @position = position
  @seconds += elapsed_seconds
  for spectator in show.audience {
    edit gone = @seconds_gone[spectator.seat]
    gone = if spectator.has_left() { gone + elapsed_seconds } else { 0.0 }
  }
}

pub fn Stage.paint(self, pen: Pen, show: Show) {
  // While the film runs, each picture has the frame that's in the gate, and no other.
  spec is_running = show.has_begun() and not show.reel.has_run_out
  claim movie.paint_frame.calls.size == if is_running { 1 } else { 0 }
  claim before movie.paint_frame(_, _, scene, frame) {
    frame == show.reel.frame and scene == show.reel.film.scenes[show.reel.scene_index]
  }

  // The canvas isn't cleared once the frame is on it, and no notice covers the frame.
  claim before Pen.begin(_, _, _) { movie.paint_frame never called }
  claim if is_running { movie.paint_notice never called }

  green = layout.current()
  pen.begin(green.width, green.height)
  machine.paint_beam(pen, green, show.bicycle.brightness)
  village.paint_sheet(pen, green)
  paint_screen(pen, green.screen, show)
  crowd.paint_crowd(pen, green, show, @seconds, @seconds_gone)
  machine.paint_machine(pen, green, show, @crank_angle, @seconds)
}

fn paint_screen(pen: Pen, screen: Area, show: Show) {
  reel = show.reel
  if not show.has_begun() {
    movie.paint_notice(pen, screen, "Tonight", reel.film.title)
  } else if reel.has_run_out {
    movie.paint_notice(pen, screen, "The End", reel.film.title)
  } else {
    // The picture is only as strong as the lamp.
    light = F64(show.bicycle.brightness) / 100
    movie.paint_frame(pen, screen, reel.scene(), reel.frame)
    movie.paint_wear(pen, screen, reel.frame)
    pen.faded(1 - light, () => pen.cover("#23243f", screen))
  }
}
