// Paints any one frame of a film. A frame depends on its number alone, so the strip's previews are
// the very frames that the screen will show.
import math { pi }
import ../rules/film { Scene, card_frames }
import ./actors { Part, Pose, ink, paint_actor, paper, stride }
import ./pen { Area, Pen, mix, scatter, serif }
import ./sets { floor, frame_height, frame_width, paint_set }

// `frame` counts from the end of the title card, and `progress` runs from 0 to 1.
data Shot { scene: Scene, frame: Int, progress: F64 }

pub fn paint_frame(pen: Pen, area: Area, scene: Scene, frame: Int) {
  // A scene's first 24 frames are its title card, and each later one is the next of its action.
  claim paint_card.calls.size == if frame < scene.start + 24 { 1 } else { 0 }
  claim paint_action.calls.size == if frame < scene.start + 24 { 0 } else { 1 }
  claim before paint_action(_, acted, step) { acted == scene and step == frame - scene.start - 24 }

  in_frame(pen, area, () => {
    if scene.is_card(frame) {
      paint_card(pen, "THE {scene.kind.label.upper_ascii()}", scene.place.phrase)
    } else {
      paint_action(pen, scene, frame - scene.start - card_frames)
    }
  })
}

pub fn paint_notice(pen: Pen, area: Area, heading: Str, line: Str) {
  in_frame(pen, area, () => paint_card(pen, heading, line))
}

// Every frame has its own specks and scratches.
pub fn paint_wear(pen: Pen, area: Area, frame: Int) {
  in_frame(pen, area, () => {
    for speck in 0..4 {
      spot = (scatter(frame * 9 + speck) * frame_width, scatter(frame * 7 + speck) * frame_height)
      pen.disc("#6b5b4366", spot, 0.6 + 1.4 * scatter(frame + speck))
    }

    x = scatter(frame / 3) * frame_width * 2
    pen.line("#6b5b4333", 1, [(x, 0), (x + 2, frame_height)])
  })
}

fn in_frame(pen: Pen, area: Area, paint: fn()) {
  pen.inside(area, () => pen.at((area.x, area.y), paint, scale: area.width / frame_width))
}

fn paint_card(pen: Pen, heading: Str, line: Str) {
  pen.rect(ink, 0, 0, frame_width, frame_height)
  for (inset, width) in [(18.0, 3.0), (26.0, 1.0)] {
    (right, bottom) = (frame_width - inset, frame_height - inset)
    pen.line(paper, width, [
      (inset, inset),
      (right, inset),
      (right, bottom),
      (inset, bottom),
      (inset, inset),
    ])
  }

  pen.write(paper, "italic bold 44px {serif}", heading, (216, 120), room: 350.0)
  pen.line(paper, 1, [(170, 157), (262, 157)])
  pen.write(paper, "italic 24px {serif}", line, (216, 186), room: 350.0)
}

fn paint_action(pen: Pen, scene: Scene, frame: Int) {
  // Every kind of scene is painted in its own place, as that is in this very frame.
  claim paint_set.calls.size == 1
  claim before paint_set(_, place, shown, _) { place == scene.place and shown == frame }

  shot = Shot { scene, frame, progress: F64(frame) / F64(scene.length() - card_frames) }
  pen.rect(paper, 0, 0, frame_width, frame_height)
  match scene.kind {
    :chase => paint_chase(pen, shot)
    :pie_fight => paint_pie_fight(pen, shot)
    :speech => paint_speech(pen, shot)
    :kiss => paint_kiss(pen, shot)
    :sunset => paint_sunset(pen, shot)
  }
}

fn cast(pen: Pen, part: Part, x: F64, pose: Pose, facing: F64 = 1.0, lift: F64 = 0.0) {
  pen.at((x, floor - lift), () => paint_actor(pen, part, pose), facing: facing)
}

// The hero gains on the villain, and each of them hurdles the barrels that come by.
fn paint_chase(pen: Pen, shot: Shot) {
  run = F64(shot.frame) * 11
  barrel = 500 - run.floor_mod(620)
  paint_set(pen, shot.scene.place, shot.frame, scrolled: run)
  pen.rect(ink, barrel - 14, floor - 32, 28, 32, radius: 7)
  pen.line(paper, 2, [(barrel - 14, floor - 16), (barrel + 14, floor - 16)])

  runners = [
    (Part.villain, 330.0),
    (Part.hero, mix(130, 260, shot.progress)),
    (Part.mayor, mix(60, 90, shot.progress)),
  ]
  for i, (part, x) in runners {
    leap = max(1 - ((x - barrel) / 70).powi(2), 0.0)
    cast(pen, part, x, stride(F64(shot.frame) * 0.6 + F64(i) * 2, 1), lift: 44 * leap - 4)
  }
}

const reeling = Pose {
  lean: -0.45,
  front_arm: (2.2, 2.8),
  back_arm: (-2, -2.6),
  front_leg: (1, 0.6),
  is_splattered: true,
}

// The two take turns, and each turn is a wind-up, a flight and a splat.
fn paint_pie_fight(pen: Pen, shot: Shot) {
  frames_per_turn = 28
  turn = shot.frame / frames_per_turn
  beat = F64(shot.frame % frames_per_turn) / F64(frames_per_turn)
  rivals = [Part.villain, Part.hero]
  facing = if turn % 2 == 0 { -1.0 } else { 1.0 }
  (from, to) = (216 - 130 * facing, 216 + 130 * facing)
  is_hit = beat > 0.65

  paint_set(pen, shot.scene.place, shot.frame)
  cast(pen, rivals[turn % 2], from, throwing(beat, was_hit: turn > 0), facing: facing)
  cast(pen, rivals[1 - turn % 2], to, if is_hit { reeling } else { Pose {} }, facing: -facing)
  if is_hit {
    pen.write(ink, "bold 30px {serif}", "SPLAT!", (to - 24 * facing, 74))
  } else {
    flight = ((beat - 0.2) / 0.45).clamp(0.0, 1.0)
    spot = (mix(from - 36 * facing, to - 14 * facing, flight), 138 - 60 * (flight * pi).sin())
    pen.at(spot, () => paint_pie(pen), facing: facing, angle: flight * pi / 2)
  }
}

fn throwing(beat: F64, was_hit: Bool) -> Pose {
  arm = mix(4.2, 1.5, (beat - 0.15) * 6)
  Pose {
    lean: mix(-0.2, 0.25, beat * 3),
    front_arm: (arm, arm),
    is_splattered: was_hit and beat < 0.3,
  }
}

fn paint_pie(pen: Pen) {
  pen.dome(ink, (0, 0), 14)
  pen.dome("#fffdf5", (0, 0), 12)
  pen.shape(ink, [(-18, 0), (18, 0), (12, 8), (-12, 8)])
}

const speeches: List<List<Text>> = [
  ["Friends! Neighbors!", "I shall be brief.", "Firstly, the drains."],
  ["A villain walks among us!", "He could be anyone.", "He has a tall hat."],
  ["They said it couldn't be done.", "They were right.", "And yet, I go on."],
  ["Ask not where the pies went.", "Nor the pie money.", "Let us look forward!"],
]

fn paint_speech(pen: Pen, shot: Shot) {
  lines = speeches[(Int(shot.scene.place) + shot.scene.start) % speeches.size]
  wave = (F64(shot.frame) * 0.45).sin()
  paint_set(pen, shot.scene.place, shot.frame)
  pen.rect(ink, 72, floor - 30, 66, 30)
  orating = Pose {
    lean: 0.08 * wave,
    front_arm: (1.7 + 0.4 * wave, 2.5 + 0.6 * wave),
    back_arm: (-1, 0.6),
  }

  cast(pen, :mayor, 105, orating, lift: 30)
  for i, part in [Part.hero, Part.sweetheart, Part.villain] {
    nod = 0.07 * (F64(shot.frame) * 0.25 + F64(i) * 2).sin()
    cast(pen, part, 250 + 62 * F64(i), Pose { lean: nod }, facing: -1)
  }

  pen.rect(ink, 130, 22, 284, 48, radius: 14)
  pen.shape(ink, [(150, 66), (132, 96), (178, 66)])
  line = lines[(shot.progress * F64(lines.size)).to_int_clamped(0, lines.size - 1)]
  pen.write(paper, "italic 22px {serif}", line, (272, 47), room: 264.0)
}

fn paint_kiss(pen: Pen, shot: Shot) {
  gap = mix(130, 29, shot.progress / 0.4)
  swoon = ((shot.progress - 0.4) / 0.15).clamp(0.0, 1.0)
  embrace = Pose { lean: 0.28 * swoon, front_arm: (mix(0.4, 1.3, swoon), mix(0.6, 1.9, swoon)) }
  pose = if swoon > 0 { embrace } else { stride(F64(shot.frame) * 0.7, 0.35) }
  foot_up = Pose { ..pose, back_leg: (pose.back_leg.0, pose.back_leg.1 - 1.7 * swoon) }

  paint_set(pen, shot.scene.place, shot.frame)
  cast(pen, :hero, 216 - gap, pose)
  cast(pen, :sweetheart, 216 + gap, foot_up, facing: -1)
  for heart in 0..5 {
    rise = (shot.progress - 0.5 - 0.08 * F64(heart)) * 2
    spot = (216 + (scatter(heart + 2) - 0.5) * 220 * rise, 112 - 100 * rise)
    if rise > 0 { pen.heart("#a8443a", spot, 7 + 12 * rise) }
  }
}

fn paint_sunset(pen: Pen, shot: Shot) {
  sun = (216.0, mix(60, 215, shot.progress))
  pen.glow("226 150 70", 0.6, sun, 200)
  pen.disc("#d98a45", sun, 36)
  paint_set(pen, shot.scene.place, shot.frame)
  for bird in 0..3 {
    (x, y) = (40 + 34 * F64(bird) + F64(shot.frame) * 4, 44 + 30 * scatter(bird + 5))
    flap = 5 * (F64(shot.frame + bird) * 1.1).sin()
    pen.line(ink, 2, [(x - 9, y - flap), (x, y), (x + 9, y - flap)])
  }

  sitting = Pose { lean: -0.2, front_leg: (2, 0.9), back_leg: (1.7, 1.4), back_arm: (-0.7, -0.5) }
  cast(pen, :sweetheart, 70, sitting, lift: -46)
  cast(pen, :hero, 116, Pose { ..sitting, front_arm: (1.9, 2) }, lift: -46)
}
