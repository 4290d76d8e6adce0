// The bicycle: a rider's legs, the flywheel that they feed, and the lamp that it lights.

// The whole game moves in ticks, so it plays the same way on every screen.
pub const ticks_per_second = 100

// A speed is in thousandths of a frame a second, so this is one frame a second.
pub const fps = 1000
pub const top_speed = 30 * fps
pub type Speed = Int where 0 <= it <= top_speed

pub type Percent = Int where 0 <= it <= 100

// The most that the legs can have in a show. Below 25%, a cramp would never end.
pub type LegLimit = Int where 25 <= it <= 100

const fresh_legs = 100_000

// These are for one tick.
const strongest_push = 125
const weakest_push = 85
const friction = 8
const effort = 80
const fastest_recovery = 105

// Legs recover only once they've been still for a moment, and then faster and faster. So one long
// rest is worth more than many short ones, and tapping is no rest at all.
const ticks_to_settle = 35
const ticks_to_relax = ticks_to_settle + fastest_recovery

// A rider who runs out has a cramp until their legs are back to this.
const cramp_ends_at = 25_000

const full_lamp_speed = 22 * fps

pub type Bicycle {
  pub readonly speed: Speed = 0,
  pub readonly brightness: Percent = 0,
  pub readonly has_cramp: Bool = false,
  pub readonly has_had_cramp: Bool = false,
  pub readonly is_pushing: Bool = false,
  pub readonly limit: LegLimit,
  energy: Int,
  ticks_still: Int = 0,
}
  // The legs never exceed their limit, and no method moves that.
  claim 0 <= @energy and @energy * 100 <= @limit * fresh_legs
  claim every method { @limit == old @limit }
  claim 0 <= @ticks_still <= ticks_to_relax
  claim @has_cramp or @energy > 0

pub fn Bicycle.new(limit: LegLimit = 100) -> Bicycle {
  claim result.speed == 0 and not result.has_had_cramp
  claim result.limit == limit and result.legs() == limit

  Bicycle { limit, energy: energy_at(limit) }
}

fn energy_at(legs: Percent) -> Int { legs * fresh_legs / 100 }

pub fn Bicycle.legs(self) -> Percent {
  claim result <= @limit

  @energy * 100 / fresh_legs
}

pub fn Bicycle.is_recovering(self) -> Bool {
  @ticks_still > ticks_to_settle and @energy < energy_at(@limit)
}

pub fn Bicycle.tick(edit self, is_pedaling: Bool) {
  claim @is_pushing == (is_pedaling and not old @has_cramp)

  // Pedaling always tires the rider, and resting never does.
  claim if @is_pushing { @energy < old @energy } else { @energy >= old @energy }

  // Legs don't recover until they've been still for over a third of a second, so tapping is no
  // rest.
  claim if @is_pushing { @ticks_still == 0 } else { @ticks_still <= old @ticks_still + 1 }
  claim if @energy > old @energy { @ticks_still > 35 }

  // A cramp comes just when the legs run out, and lasts until they're a quarter restored.
  claim @has_cramp == if old @has_cramp { @energy * 4 < fresh_legs } else { @energy == 0 }
  claim @has_had_cramp == (old @has_had_cramp or @has_cramp)

  // The lamp follows the wheel, by one percent in each tick.
  claim (@brightness - old @brightness).abs() <= 1
  claim (@brightness - glow_at(@speed)).abs()
    == max((old @brightness - glow_at(@speed)).abs() - 1, 0)

  // Without the pedals, the wheel slows until it stops.
  claim @is_pushing or @speed < old @speed or @speed == 0

  // With them it speeds up, if it can, but only by a little at a time.
  claim if @is_pushing { @speed > old @speed or @speed == top_speed }
  claim @speed <= old @speed + 125

  @is_pushing = is_pedaling and not @has_cramp
  push = if @is_pushing { push_from(@energy) } else { 0 }
  @speed = (@speed + push - drag_at(@speed)).clamp(0, top_speed)
  @brightness += (glow_at(@speed) - @brightness).clamp(-1, 1)

  if @is_pushing {
    @ticks_still = 0
    @energy = max(@energy - effort, 0)
  } else {
    @ticks_still = min(@ticks_still + 1, ticks_to_relax)
    @energy = min(@energy + max(@ticks_still - ticks_to_settle, 0), energy_at(@limit))
  }

  @has_cramp = @energy == 0 or (@has_cramp and @energy < cramp_ends_at)
  if @has_cramp { @has_had_cramp = true }
}

fn push_from(energy: Int) -> Int {
  weakest_push + (strongest_push - weakest_push) * energy / fresh_legs
}

fn drag_at(speed: Speed) -> Int { friction + speed / 600 }

// The brightness that the lamp settles to. It rises quickly at first, and then levels off.
pub fn glow_at(speed: Speed) -> Percent {
  shortfall = max(full_lamp_speed - speed, 0)
  100 - 100 * shortfall * shortfall / (full_lamp_speed * full_lamp_speed)
}

// A still wheel gives no light, and a faster one never gives less.
pub proof fn speed_gives_light(slower: Speed, faster: Speed) {
  require slower <= faster

  claim glow_at(0) == 0 and glow_at(slower) <= glow_at(faster)
}
