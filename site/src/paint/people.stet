// The villagers' bodies, faces and hats.
import math
import ../rules/reaction { Face }
import ../rules/villagers { Villager }
import ./pen { Pen, Point }

const dark = "#2a2118"
const trousers = "#2c3050"

// The origin is the ground under the bench.
pub fn paint_seated(pen: Pen, villager: Villager, face: Face, gaze: F64, seconds: F64) {
  bounce = if face == :laugh { 3 * (seconds * 13).sin().abs() } else { 0.0 }
  tilt = match face {
    :asleep => 0.5 + 0.06 * (seconds * 2).sin()
    :frown => 0.1 * (seconds * 9).sin()
    :smile => 0.08 * (seconds * 2.5).sin()
    else => 0.0
  }

  feet = if villager.is_child { -7.0 } else { -2.0 }
  for x in [-6.0, 6.0] { pen.line(trousers, 7, [(x, -18), (x, feet)]) }
  pen.at((0, -15 - bounce), scale: size_of(villager), () => {
    paint_body(pen, villager, face)
    pen.at((0, -30), angle: tilt, () => {
      pen.at((0, -12), () => paint_head(pen, villager, face, gaze))
    })
  })
}

pub fn paint_walking(pen: Pen, villager: Villager, seconds: F64) {
  step = 9 * (seconds * 11).sin()
  for x in [-step, step] { pen.line(trousers, 7, [(0, -24), (x, -2)]) }
  pen.at((0, -22), scale: size_of(villager), () => {
    paint_body(pen, villager, :frown)
    pen.at((0, -42), () => paint_head(pen, villager, :frown, 1))
  })
}

fn size_of(villager: Villager) -> F64 {
  if villager.is_child { 0.82 } else { 1.0 }
}

// People throw up their arms to laugh, and fold them when they're cross.
fn paint_body(pen: Pen, villager: Villager, face: Face) {
  pen.rect(villager.coat, -14, -30, 28, 30, radius: 10)
  for side in [-1.0, 1.0] {
    hand: Point = match face {
      :laugh => (25 * side, -40)
      :frown | :squint => (-6 * side, -15)
      else => (6 * side, -3)
    }

    pen.line(villager.coat, 6, [(11 * side, -24), (18 * side, (hand.1 - 16) / 2), hand])
    pen.disc(villager.skin, hand, 3.4)
  }
}

// The origin is the middle of the head, and `gaze` runs from -1 for left to 1 for right.
pub fn paint_head(pen: Pen, villager: Villager, face: Face, gaze: F64) {
  pen.disc(villager.skin, (0, 0), 14)
  paint_hat(pen, villager)
  pen.at((3 * gaze, 0), () => {
    for side in [-1.0, 1.0] {
      pen.at((5 * side, 0), facing: side, () => paint_eye(pen, face))
    }

    paint_mouth(pen, face)
  })
}

fn paint_eye(pen: Pen, face: Face) {
  match face {
    :calm | :smile => pen.disc(dark, (0, 0), 1.8)
    :laugh => pen.ring(dark, 1.5, (0, 1), 2.4, from: 0.5)
    :asleep | :yawn => pen.ring(dark, 1.5, (0, -1), 2.4, to: 0.5)
    :squint => pen.line(dark, 1.5, [(2.5, -2), (-2, 0), (2.5, 2)])
    :frown => {
      pen.disc(dark, (0, 0.5), 1.6)
      pen.line(dark, 1.5, [(-3, -2), (3, -4.5)])
    }
  }
}

fn paint_mouth(pen: Pen, face: Face) {
  match face {
    :calm | :squint => pen.line(dark, 1.5, [(-2.5, 7), (2.5, 7)])
    :smile => pen.ring(dark, 1.5, (0, 4), 5, from: 0.08, to: 0.42)
    :laugh => pen.at((0, 5), angle: math.pi, () => pen.dome("#6b2020", (0, 0), 5.5))
    :frown => pen.ring(dark, 1.5, (0, 11), 4.5, from: 0.6, to: 0.9)
    :yawn => pen.oval("#6b2020", (0, 8), 3, 4)
    :asleep => pen.disc("#6b2020", (0, 8), 1.8)
  }
}

fn paint_hat(pen: Pen, villager: Villager) {
  hair = if villager.tastes.eyes == :weak { "#d5d5de" } else { "#4a2f22" }
  match villager.hat {
    :bare => pen.ring(hair, 5, (0, 0), 13, from: 0.53, to: 0.97)
    :cap => {
      pen.dome(villager.coat, (0, -6), 13)
      pen.line(villager.coat, 3.5, [(-12, -7), (20, -7)])
    }
    :bun => {
      pen.ring(hair, 6, (0, 0), 13, from: 0.5)
      pen.disc(hair, (0, -19), 6.5)
    }
    :top_hat => {
      pen.rect("#4b4763", -10, -29, 20, 20, radius: 2)
      pen.line("#4b4763", 4, [(-16, -9), (16, -9)])
    }
    :bonnet => {
      pen.ring(villager.coat, 8, (0, 0), 15, from: 0.42, to: 1.08)
      pen.disc("#f2705f", (11, -14), 4.5)
    }
    :beret => {
      pen.ring(dark, 5, (0, 0), 13, from: 0.4, to: 1.1)
      pen.oval("#c8463f", (-3, -13), 16, 6.5)
    }
    :pigtails => {
      pen.ring(hair, 6, (0, 0), 13, from: 0.5)
      for x in [-17.0, 17.0] { pen.disc(hair, (x, -9), 6.5) }
    }
    :helmet => {
      pen.oval(villager.coat, (0, -17), 11, 11)
      pen.line(villager.coat, 5, [(-14, -9), (14, -9)])
      pen.disc("#e8e2c8", (0, -16), 3)
    }
  }
}
