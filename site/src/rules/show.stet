// One showing of a film, from the first turn of the pedals until the film or the audience runs out.
import ./bicycle { Bicycle, LegLimit, Speed, ticks_per_second }
import ./film { Film }
import ./reel { Reel }
import ./spectator { Spectator }
import ./tastes { Sight, Tastes }

const ms_per_tick = 1000 / ticks_per_second

// The audience looks at the screen five times a second.
const ticks_per_look = ticks_per_second / 5

// If the browser falls further behind than this, the show doesn't try to catch up.
const longest_lag_ms = 60

// The strip charts the evening from these, which are taken each time that the audience looks.
pub data Reading { position: F64, speed: Speed, walkouts: Int }

pub type Show {
  pub readonly reel: Reel,
  // Someone who's away has no part in a show, so a position in this list isn't a seat.
  pub readonly audience: List<Spectator>,
  pub readonly bicycle: Bicycle,
  pub readonly readings: List<Reading> = [],
  ticks: Int = 0,
  lag_ms: Int = 0,
}
  // Nobody joins the audience or changes seats, and the legs keep the limit that they began with.
  claim every method {
    @audience.size == old @audience.size
      and @bicycle.limit == old @bicycle.limit
      and every i, spectator in old @audience { @audience[i].seat == spectator.seat }
  }
  // Nobody has been there for a scene that hasn't played yet.
  claim every spectator in @audience { spectator.last_scene <= @reel.scene_index }
  // Nobody comes back. Whoever is seated has been there for every look so far, and as many are gone
  // as the last look left gone. These bind all code that has a show, and not just its methods.
  claim every spectator in @audience {
    spectator.has_left() or spectator.looks_sat_through() == @readings.size
  }
  claim @audience.count(spectator => spectator.has_left()) == (@readings.last()?.walkouts else 0)
  // The wheel starts from rest, so the first run of six ticks can't get past the first frame.
  claim @ticks >= 0 and @lag_ms <= longest_lag_ms
  claim if @ticks <= 6 {
    @bicycle.speed <= 125 * @ticks and @reel.distance() <= 750 * @ticks
  }
  claim if @ticks <= 6 { @reel.frame == 0 and not @reel.has_run_out }
  // Once the last frame has gone there's nothing to judge, so nobody leaves or changes their mind.
  // A run is left out because it has several ticks, and an earlier one may still have had a frame.
  claim every method except [run] {
    if @reel.has_run_out { identical(@audience, old @audience) }
  }
  // No method, including one that's added later, moves the film by more than a frame. Nor does it
  // touch the film or the audience without a turn of the reel, which app.stet allows only in a run.
  claim every pub method {
    @reel.frame == old @reel.frame or @reel.frame == old @reel.frame + 1
  }
  claim every pub method {
    if Reel.turn never called {
      identical(@reel, old @reel) and identical(@audience, old @audience)
    }
  }

// `tastes` has the whole village's, by seat, and `seats` says who has come.
pub fn Show.new(take film: Film, tastes: [Tastes], seats: [Int], limit: LegLimit = 100) -> Show {
  require seats.all(seat => 0 <= seat < tastes.size)
  claim result.reel.frame == 0 and identical(result.reel.film, film) and not result.has_begun()

  claim result.bicycle.limit == limit and result.bicycle.legs() == limit

  // Everyone arrives with their own tastes, awake, and having seen nothing.
  claim result.taken_seats() == seats
  claim every spectator in result.audience {
    spectator.tastes == tastes[spectator.seat]
      and spectator.seen.is_empty()
      and not spectator.is_asleep()
  }

  audience = seats.map(seat => Spectator(tastes[seat], seat))
  Show { reel: Reel(film), audience, bicycle: Bicycle(limit: limit) }
}

// The seats of all who came, including those who have since left.
pub fn Show.taken_seats(self) -> List<Int> { @audience.map(spectator => spectator.seat) }

// This is none for someone who's away, and not for someone who came and then left.
pub fn Show.spectator_at(self, seat: Int) -> read Spectator? {
  claim (result is none) == not @taken_seats().has(seat)
  claim if result is some(spectator) { spectator.seat == seat }

  @audience.first_where(spectator => spectator.seat == seat)
}

pub fn Show.seated_count(self) -> Int { @audience.count(spectator => not spectator.has_left()) }

pub fn Show.has_begun(self) -> Bool {
  claim result == (@ticks != 0)

  @ticks > 0
}

pub fn Show.is_over(self) -> Bool {
  claim result == (@reel.has_run_out or @audience.all(spectator => spectator.has_left()))

  @reel.has_run_out or @seated_count() == 0
}

pub fn Show.is_under_way(self) -> Bool { @has_begun() and not @is_over() }

// What's on the screen now.
pub fn Show.sight(self) -> Sight {
  claim result.speed == @bicycle.speed and result.brightness == @bicycle.brightness
  claim result.scene == @reel.scene_index and result.kind == @reel.film.scenes[result.scene].kind
  claim result.is_card == (@reel.frame < @reel.film.scenes[result.scene].start + 24)

  scene = @reel.scene()
  Sight {
    scene: @reel.scene_index,
    kind: scene.kind,
    is_card: scene.is_card(@reel.frame),
    speed: @bicycle.speed,
    brightness: @bicycle.brightness,
  }
}

// The page calls this once for each picture that it paints. It stops at each new frame of the film,
// so a slow browser slows the whole show down, and doesn't drop frames.
pub fn Show.run(edit self, elapsed_ms: Int, is_pedaling: Bool) {
  claim @reel.frame == old @reel.frame or @reel.frame == old @reel.frame + 1
  claim identical(@reel.film, old @reel.film)

  // No notice takes the place of the first frame or the last. Each is on the screen for a picture.
  claim if @reel.frame != old @reel.frame { old @has_begun() and not @reel.has_run_out }

  // The show keeps to the clock, and stops short only at a new frame or at its end.
  claim @ticks * 10 + @lag_ms == old @ticks * 10 + min(old @lag_ms + elapsed_ms, 60)
  claim @lag_ms < 10 or @reel.frame != old @reel.frame or @is_over()
  claim if @ticks != old @ticks { @ticks > old @ticks and @lag_ms >= 0 and not old @is_over() }
  claim Show.tick.calls.size == @ticks - old @ticks

  // The bicycle moves once in each tick, as the player asks.
  claim Bicycle.tick.calls.size == @ticks - old @ticks
  claim before Bicycle.tick(_, is_asked) { is_asked == is_pedaling }

  claim @audience.size == old @audience.size
  claim every i, spectator in old @audience {
    if spectator.has_left() { identical(@audience[i], spectator) }
  }

  // The audience takes a look at every 20th tick of the film, and nothing else changes them.
  claim if @film_ticks() / 20 == old @film_ticks() / 20 {
    identical(@audience, old @audience)
  } else {
    last Show.sight returned sight and have_looked(old @audience, @audience, sight)
  }

  frame = @reel.frame
  @lag_ms = min(@lag_ms + elapsed_ms, longest_lag_ms)
  while @lag_ms >= ms_per_tick and @reel.frame == frame and not @is_over() {
    // There's time for six ticks at most, which is too few to pass the first frame.
    invariant @ticks * 10 + max(@lag_ms, 0) <= old @ticks * 10 + 60
    invariant @reel.frame == frame or (old @ticks > 0 and not @reel.has_run_out)

    @lag_ms -= ms_per_tick
    @tick(is_pedaling)
  }
}

fn Show.tick(edit self, is_pedaling: Bool) {
  claim @reel.frame == old @reel.frame or @reel.frame == old @reel.frame + 1
  claim @ticks == old @ticks + 1 and @lag_ms == old @lag_ms

  // The wheel that the audience judges is the one that drives the film.
  claim @reel.has_run_out or @reel.distance() == old @reel.distance() + @bicycle.speed

  claim @audience.size == old @audience.size
  claim if @ticks % 20 == 0 and not @reel.has_run_out {
    have_looked(old @audience, @audience, @sight())
  } else {
    identical(@audience, old @audience)
  }

  @bicycle.tick(is_pedaling)
  @reel.turn(@bicycle.speed)

  @ticks += 1
  if @ticks % ticks_per_look != 0 or @reel.has_run_out { return }

  show_to(edit @audience, @sight())
  walkouts = @audience.count(spectator => spectator.has_left())
  @readings.push(Reading { position: @reel.position(), speed: @bicycle.speed, walkouts })
}

fn show_to(edit audience: List<Spectator>, sight: Sight) {
  proved require every spectator in audience { spectator.last_scene <= sight.scene }
  claim have_looked(old audience, audience, sight)
  claim every i, spectator in old audience {
    spectator.has_left() or audience[i].looks_sat_through() == spectator.looks_sat_through() + 1
  }

  for edit spectator in audience { spectator.watch(sight) }
}

// The ticks that have ended with a frame in the gate. The one in which the film runs out doesn't.
spec fn Show.film_ticks(self) -> Int {
  if @reel.has_run_out { @ticks - 1 } else { @ticks }
}

spec fn have_looked(before: [Spectator], after: [Spectator], on_screen: Sight) -> Bool {
  after.size == before.size
    and every i, spectator in before { has_looked(spectator, after[i], on_screen) }
}

// A spectator keeps their seat and their tastes, and sees what's on the screen unless they're
// asleep. That scene is their last so far, and any new nap is in it. Once they've left, nothing
// about them changes.
spec fn has_looked(before: Spectator, after: Spectator, on_screen: Sight) -> Bool {
  if before.has_left() { return identical(after, before) }

  nods_off = after.is_asleep() and not before.is_asleep()
  after.seat == before.seat
    and after.tastes == before.tastes
    and after.last_scene == on_screen.scene
    and after.seen == (if before.is_asleep() { before.seen } else { before.seen + [on_screen] })
    and after.naps == (if nods_off { before.naps + [on_screen.scene] } else { before.naps })
}
