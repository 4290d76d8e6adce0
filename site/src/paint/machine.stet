// The rider, the bicycle and the projector. The origin is the ground under the pedals.
import math { pi, tau }
import ../rules/bicycle { Bicycle }
import ../rules/show { Show }
import ./layout { Layout }
import ./pen { Pen, Point, mix, reach, serif }

const steel = "#9aa3c0"
const brass = "#d6a24e"
const enamel = "#d9544a"
const skin = "#e8b48c"
const jersey = "#3fa796"

const crank = (0.0, -36.0)
const saddle = (-22.0, -100.0)
const handlebar = (40.0, -112.0)
const flywheel = (62.0, -44.0)
const projector = (148.0, -150.0)
const lens_length = 48.0

pub fn paint_machine(pen: Pen, layout: Layout, show: Show, crank_angle: F64, seconds: F64) {
  // The wheel is geared to the reel, so the film's position says how far it has turned.
  wheel_angle = -show.reel.position() * 0.4
  pen.at(layout.bicycle, scale: layout.bicycle_scale, () => {
    pen.glow("255 205 130", 0.1 + 0.2 * F64(show.bicycle.brightness) / 100, (50, -90), 190)
    pen.oval("#0c1819", (40, 2), 140, 9)
    paint_stand(pen)
    paint_leg(pen, crank_angle + pi, "#39406b")
    paint_bicycle(pen, wheel_angle)
    pen.at(projector, () => paint_projector(pen, show, wheel_angle), angle: layout.aim)
    paint_leg(pen, crank_angle, "#59639c")
    paint_rider(pen, show.bicycle, crank_angle, seconds)
  })
}

// The light spreads from the lens to whichever edge of the screen faces it.
pub fn paint_beam(pen: Pen, layout: Layout, brightness: Int) {
  (x, y) = reach(projector, pi / 2 - layout.aim, lens_length)
  lens = (layout.bicycle.0 + x * layout.bicycle_scale, layout.bicycle.1 + y * layout.bicycle_scale)
  screen = layout.screen
  corner = if lens.0 < screen.x { (screen.x, screen.y) } else { (screen.right(), screen.bottom()) }
  pen.faded(F64(brightness) / 100, () => {
    pen.shape("#ffe9b826", [lens, corner, (screen.x, screen.bottom())])
    pen.glow("255 233 184", 0.8, lens, 46)
    pen.glow("255 233 184", 0.3, screen.center(), 400)
  })
}

fn paint_stand(pen: Pen) {
  for foot in [-26.0, 0.0, 26.0] { pen.line("#7a573d", 5, [projector, (projector.0 + foot, 0)]) }

  for side in [-1.0, 1.0] {
    belt = [
      (flywheel.0 + 9 * side, flywheel.1 + 8 * side),
      (projector.0 + 5 * side, projector.1 + 5 * side),
    ]
    pen.line("#b59d72", 2, belt)
  }
}

fn paint_bicycle(pen: Pen, wheel_angle: F64) {
  rear = (-56.0, -44.0)
  paint_wheel(pen, rear, 34, wheel_angle, steel, 3)
  paint_wheel(pen, flywheel, 34, wheel_angle, brass, 10)
  for hub in [rear, flywheel] {
    pen.line("#565d7d", 4, [(hub.0 - 20, 0), hub, (hub.0 + 20, 0)])
  }

  pen.line(enamel, 5, [(-18, -88), rear, crank, (-18, -88), (44, -94), crank])
  pen.line(enamel, 5, [flywheel, handlebar])
  pen.line(steel, 4, [(-18, -88), saddle])
  pen.line("#3b2a20", 7, [(saddle.0 - 12, saddle.1 + 3), (saddle.0 + 10, saddle.1 + 4)])
  pen.disc(steel, crank, 9)
}

fn paint_wheel(pen: Pen, hub: Point, radius: F64, angle: F64, color: Str, rim: F64) {
  for spoke in 0..5 {
    pen.line(color, 2, [hub, reach(hub, angle + F64(spoke) * tau / 5, radius)])
  }

  pen.ring(color, rim, hub, radius)
  pen.disc(color, hub, 4)
}

// The film winds from the back reel onto the front one.
fn paint_projector(pen: Pen, show: Show, wheel_angle: F64) {
  shown = show.reel.position() / F64(show.reel.film.frame_count())
  for (hub, fullness) in [((-25.0, -46.0), 1 - shown), ((25.0, -46.0), shown)] {
    pen.line(steel, 3, [(0, 0), hub])
    pen.disc("#6b4524", hub, mix(6, 21, fullness))
    paint_wheel(pen, hub, 23, wheel_angle * 0.5, steel, 2.5)
  }

  pen.shape(brass, [(26, -7), (lens_length, -12), (lens_length, 12), (26, 7)])
  pen.rect("#434a70", -32, -19, 62, 38, radius: 7)
  pen.disc("#20233d", (-8, 0), 10)
  pen.faded(F64(show.bicycle.brightness) / 100, () => pen.disc("#ffe9b8", (-8, 0), 9))
}

fn paint_leg(pen: Pen, crank_angle: F64, color: Str) {
  bone = 43.0
  hip = (saddle.0, saddle.1 - 5)
  foot = reach(crank, crank_angle, 13)

  // The thigh and the shin make a triangle with the line from the hip to the foot.
  (across, down) = (foot.0 - hip.0, foot.1 - hip.1)
  bend = min(across.hypot(down) / (2 * bone), 1.0).acos()
  pen.line(steel, 3, [crank, foot])
  pen.line(color, 11, [hip, reach(hip, across.atan2(down) + bend, bone), foot])
  pen.line("#f0e4c8", 7, [(foot.0 - 3, foot.1 + 2), (foot.0 + 10, foot.1 + 2)])
}

// The rider leans in to push, sits up to rest, and reddens and sweats as their legs run out.
fn paint_rider(pen: Pen, bicycle: Bicycle, crank_angle: F64, seconds: F64) {
  tiredness = 1 - F64(bicycle.legs()) / 100
  lean = if bicycle.has_cramp {
    0.95
  } else if bicycle.is_pushing {
    0.62 + 0.04 * (2 * crank_angle).sin()
  } else {
    0.3 + 0.04 * tiredness * (seconds * 6).sin()
  }

  hip = (saddle.0, saddle.1 - 8)
  shoulder = reach(hip, pi - lean, 46)
  head = reach(hip, pi - lean, 70)
  pen.line(jersey, 22, [hip, shoulder])
  pen.line("#2f8577", 9, [shoulder, (mix(shoulder.0, handlebar.0, 0.4), -122), handlebar])
  pen.disc(skin, handlebar, 5)
  pen.at(head, () => paint_face(pen, tiredness, seconds))

  if bicycle.has_cramp {
    pen.write("#f2705f", "italic bold 22px {serif}", "Cramp!", (head.0, head.1 - 40))
  } else if bicycle.is_recovering() {
    pen.write("#7fd1a0", "italic 18px {serif}", "ahh…", (head.0, head.1 - 34))
  }
}

fn paint_face(pen: Pen, tiredness: F64, seconds: F64) {
  pen.disc(skin, (0, 0), 15)
  pen.faded(tiredness * 0.75, () => pen.disc("#e8503f", (0, 0), 15))
  pen.dome("#f0e4c8", (0, -5), 15)
  pen.line("#f0e4c8", 4, [(0, -6), (22, -6)])
  pen.disc("#2a2118", (8, 0), 1.9)
  pen.oval("#5a2020", (8, 8), 3.5, 1 + 3 * tiredness)
  for drop in 0..(tiredness * 4.5 - 1).to_int_clamped(0, 3) {
    fall = (seconds * 1.6 + F64(drop) / 3).floor_mod(1)
    pen.faded(1 - fall, () => pen.disc("#a8dcff", (-16 - 26 * fall, -10 + 34 * fall * fall), 3))
  }
}
