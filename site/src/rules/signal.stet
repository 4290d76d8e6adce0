// What the dot on the strip tells the rider.
import ./show { Show }

pub type Signal = white | green | amber | red

pub fn signal_of(show: Show) -> Signal {
  spec is_on = show.has_begun() and not show.is_over()
  spec on_screen = show.sight()
  spec watchers = show.audience.filter(it => not it.has_left() and not it.is_asleep())

  // The dot never says that all is well while someone would complain of what's on the screen.
  claim if is_on and result is :green | :white {
    every watcher in watchers { not watcher.tastes.judge(on_screen).is_complaint() }
  }

  // Red is for a stall or a missed band, amber for a dim lamp, and white for a card off the band.
  spec is_stalled = is_on and on_screen.speed < 2000
  spec is_in_band = on_screen.kind.slowest * 1000 <= on_screen.speed
    and on_screen.speed <= on_screen.kind.fastest * 1000
  spec is_dim = watchers.any(watcher => on_screen.brightness < watcher.tastes.eyes.needs)
  claim (result == :red) == (is_stalled or not (is_in_band or on_screen.is_card))
  claim (result == :amber) == (is_on and is_in_band and is_dim and not on_screen.is_card)
  claim (result == :white) == (on_screen.is_card and not is_in_band and not is_stalled)

  sight = show.sight()
  if show.is_under_way() and sight.is_stalled() { return :red }
  if sight.is_card {
    return if sight.is_at_best_speed() { :green } else { :white }
  }

  if not sight.is_at_best_speed() { return :red }

  is_too_dark = show.audience.any(it => it.is_watching() and it.tastes.judge(sight) == :too_dark)
  if show.is_under_way() and is_too_dark { :amber } else { :green }
}
