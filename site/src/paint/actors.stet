// The film's stick figures. Each is painted facing right, with its feet at the origin.
import ./pen { Pen, Point, reach }

pub const ink = "#2a2118"
pub const paper = "#f6ead0"

pub type Part = hero | sweetheart | villain | mayor

// The angles of a limb's upper and lower halves, as `reach` takes them.
pub type Limb = (F64, F64)

pub data Pose {
  lean: F64 = 0.0,
  front_arm: Limb = (0.3, 0.5),
  back_arm: Limb = (-0.3, -0.2),
  front_leg: Limb = (0.18, 0.1),
  back_leg: Limb = (-0.18, -0.15),
  is_splattered: Bool = false,
}

const hip = (0.0, -50.0)

// `phase` goes round once for every two steps, and `vigor` is 1 for a sprint.
pub fn stride(phase: F64, vigor: F64) -> Pose {
  swing = phase.sin() * vigor
  tuck = phase.cos() * vigor
  Pose {
    lean: 0.3 * vigor,
    front_arm: (-swing, -swing + 1.5 * vigor),
    back_arm: (swing, swing + 1.5 * vigor),
    front_leg: (swing, swing - 0.7 * (vigor + tuck)),
    back_leg: (-swing, -swing - 0.7 * (vigor - tuck)),
  }
}

pub fn paint_actor(pen: Pen, part: Part, pose: Pose) {
  paint_limb(pen, hip, pose.back_leg, 26)
  paint_limb(pen, hip, pose.front_leg, 26)
  pen.at(hip, () => paint_upper_body(pen, part, pose), angle: pose.lean)
}

fn paint_upper_body(pen: Pen, part: Part, pose: Pose) {
  shoulder = (0.0, -33.0)
  pen.line(ink, 4, [(0, 0), (0, -42)])
  match part {
    :sweetheart => pen.shape(ink, [(0, -30), (20, 20), (-20, 20)])
    :villain => pen.shape(ink, [(0, -40), (-4, 6), (-28, 0)])
    :mayor => {
      pen.oval(ink, (3, -16), 15, 21)
      pen.line(paper, 4, [(-6, -31), (14, -6)])
    }
    :hero => {}
  }

  paint_limb(pen, shoulder, pose.back_arm, 19)
  paint_limb(pen, shoulder, pose.front_arm, 19)
  pen.at((0, -55), () => paint_head(pen, part, pose.is_splattered))
}

fn paint_limb(pen: Pen, from: Point, limb: Limb, half: F64) {
  joint = reach(from, limb.0, half)
  pen.line(ink, 4, [from, joint, reach(joint, limb.1, half)])
}

fn paint_head(pen: Pen, part: Part, is_splattered: Bool) {
  pen.disc(paper, (0, 0), 13)
  pen.ring(ink, 3.5, (0, 0), 13)
  pen.disc(ink, (5, -2), 1.9)
  match part {
    :hero => {
      pen.line(ink, 3.5, [(-18, -11), (18, -11)])
      pen.rect(ink, -11, -20, 22, 9)
    }
    :sweetheart => {
      pen.ring(ink, 7, (0, 0), 13, from: 0.36, to: 0.84)
      pen.disc(ink, (-16, -11), 7)
    }
    :villain => {
      pen.line(ink, 3.5, [(-17, -11), (17, -11)])
      pen.rect(ink, -10, -37, 20, 26)
      pen.line(ink, 2.5, [(-1, 2), (3, 6), (10, 4), (17, 6), (21, 1)])
    }
    :mayor => pen.shape(ink, [(-22, -9), (0, -27), (22, -9)])
  }

  if is_splattered {
    for blob in [(9.0, -5.0), (13.0, 3.0), (4.0, 4.0), (9.0, 12.0)] {
      pen.ring(ink, 2, blob, 7)
      pen.disc("#fffdf5", blob, 7)
    }
  }
}
