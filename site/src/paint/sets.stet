// The scenery behind the actors.
import math { tau }
import ../rules/film { Place }
import ./actors { ink, paper }
import ./pen { Pen, reach, scatter }

pub const frame_width = 432.0
pub const frame_height = 288.0
pub const floor = 246.0

const far = "#dccba6"
const near = "#bda880"

// A set repeats, so a chase can run through it for as long as it likes.
pub fn paint_set(pen: Pen, place: Place, frame: Int, scrolled: F64 = 0.0) {
  shift = scrolled.floor_mod(frame_width)
  pen.at((-shift, floor), () => paint_scenery(pen, place, frame))
  if shift > 0 {
    pen.at((frame_width - shift, floor), () => paint_scenery(pen, place, frame))
  }

  pen.rect(near, 0, floor, frame_width, frame_height - floor)
  pen.line(ink, 2.5, [(0, floor), (frame_width, floor)])
  for mark in 0..6 {
    x = (F64(mark) * 72 - shift).floor_mod(frame_width)
    y = floor + 12 + F64(mark % 3) * 9
    pen.line("#8d7a58", 2, [(x, y), (x + 18, y)])
  }
}

fn paint_scenery(pen: Pen, place: Place, frame: Int) {
  match place {
    :street => paint_street(pen)
    :forest => paint_forest(pen)
    :rooftops => paint_rooftops(pen)
    :pier => paint_pier(pen, frame)
    :station => paint_station(pen, frame)
    :windmill => paint_windmill(pen, frame)
  }
}

fn paint_street(pen: Pen) {
  for shop in 0..4 {
    (x, height) = (F64(shop) * 108, 90 + 50 * scatter(shop + 3))
    pen.shape(far, [
      (x + 4, 0),
      (x + 4, -height),
      (x + 54, -height - 26),
      (x + 104, -height),
      (x + 104, 0),
    ])
    pen.rect(near, x + 20, -46, 24, 46)
    pen.rect(paper, x + 58, -48, 32, 26)
    pen.rect(paper, x + 44, -height + 4, 20, 22)
  }
}

fn paint_forest(pen: Pen) {
  for tree in 0..6 {
    (x, height) = (F64(tree) * 72 + 36, 110 + 80 * scatter(tree + 9))
    pen.line(near, 7, [(x, 0), (x, -40)])
    pen.shape(far, [(x - 36, -30), (x, -height * 0.8), (x + 36, -30)])
    pen.shape(far, [(x - 26, -height * 0.5), (x, -height), (x + 26, -height * 0.5)])
  }
}

fn paint_rooftops(pen: Pen) {
  for block in 0..8 {
    height = 24 + 60 * scatter(block + 30)
    pen.rect(far, F64(block) * 54, -height, 50, height)
  }

  for x in [30.0, 350.0] {
    pen.rect(near, x, -62, 40, 62)
    pen.rect(near, x - 4, -68, 48, 8)
    pen.rect(near, x + 6, -84, 10, 18)
    pen.rect(near, x + 24, -80, 10, 14)
  }
}

fn paint_pier(pen: Pen, frame: Int) {
  bob = 2 * (F64(frame) * 0.3).sin()
  pen.rect(far, 0, -70, frame_width, 70)
  pen.shape(near, [(340, -76 + bob), (392, -76 + bob), (382, -64 + bob), (350, -64 + bob)])
  pen.shape(near, [(366, -80 + bob), (366, -126 + bob), (392, -80 + bob)])
  pen.line(near, 4, [(0, -38), (frame_width, -38)])
  for post in 0..8 {
    pen.line(near, 5, [(F64(post) * 54 + 27, 0), (F64(post) * 54 + 27, -44)])
  }
}

fn paint_station(pen: Pen, frame: Int) {
  pen.rect(far, 20, -96, 170, 76, radius: 8)
  pen.rect(far, 204, -112, 64, 92)
  pen.rect(far, 260, -82, 124, 62, radius: 18)
  pen.shape(far, [(342, -80), (334, -120), (366, -120), (358, -80)])
  for x in [36.0, 88.0, 140.0, 218.0] { pen.rect(paper, x, -84, 34, 26) }
  for x in [52.0, 158.0, 236.0, 300.0, 352.0] { pen.disc(near, (x, -17), 17) }
  for puff in 0..3 {
    rise = (F64(frame) * 1.5 + F64(puff) * 24).floor_mod(72)
    pen.disc(far, (350 - rise * 0.7, -130 - rise), 7 + rise / 7)
  }
}

fn paint_windmill(pen: Pen, frame: Int) {
  hub = (344.0, -136.0)
  pen.oval(far, (130, 0), 130, 44)
  pen.shape(far, [(308, 0), (326, -136), (344, -156), (362, -136), (380, 0)])
  for sail in 0..4 {
    angle = F64(frame) * 0.05 + F64(sail) * tau / 4
    pen.shape(near, [hub, reach(hub, angle, 80), reach(hub, angle + 0.3, 82)])
  }
}
