import ./riders { full_house, ride_as }
import ./studio { compose }
import ./tastes { Tastes }
import ./villagers { villagers }

const gran = villagers[7].tastes
const lin = villagers[10].tastes
const sunset_lover = Tastes { favorite: :sunset, bugbear: :chase, pace: :easygoing }

fn hold_until(edit show: Show, speed: Int, is_done: fn(Show) -> Bool) {
  while not is_done(show) {
    expect not show.is_over()
    show.run(10, show.bicycle.speed < speed)
  }
}

// Short film No. 6 has a speech, and then a sunset whose card ends at frame 138.
fn in_the_sunset(guest: Tastes, speed: Int) -> Show {
  var show = Show(compose(6, :short), [guest, sunset_lover], [0, 1])
  hold_until(edit show, 14_000, it => it.reel.frame == 108)
  hold_until(edit show, speed, it => it.reel.frame == 137)
  expect signal_of(show) == :green
  hold_until(edit show, speed, it => it.reel.frame == 138)
  show
}

test "a sunset is amber for Gran or Dr. Lin at 7 frames a second, and green at 9.5" {
  guest = each(gran, lin)
  (slow, quick) = (in_the_sunset(guest, 7000), in_the_sunset(guest, 9500))
  expect slow.bicycle.brightness == 54 and signal_of(slow) == :amber
  expect quick.bicycle.brightness == 68 and signal_of(quick) == :green
}

test "a dim sunset turns green once whoever can't see it is asleep or gone" {
  (guest, leaves) = each((gran, false), (lin, false), (Tastes { ..lin, temper: :prickly }, true))
  var show = in_the_sunset(guest, 7000)
  hold_until(edit show, 7000, it => signal_of(it) != :amber)
  expect show.audience[0].has_left() == leaves and show.audience[0].is_asleep() == not leaves
  expect show.bicycle.brightness < guest.eyes.needs and signal_of(show) == :green
}

test "a still title card is red only from the first push until the show ends" {
  var show = full_house(1, :short)
  expect signal_of(show) == :white
  show.run(10, true)
  expect signal_of(show) == :red
  expect signal_of(ride_as(:idler, full_house(1, :short))) == :white
}
