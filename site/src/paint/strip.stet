// The strip previews the film. Under the pictures is a chart of each scene's best speeds, across
// which the wheel's own speed draws a line.
import ../rules/bicycle { fps, top_speed }
import ../rules/film { Kind, Scene, card_frames }
import ../rules/show { Reading, Show }
import ../rules/signal { Signal, signal_of }
import ./layout
import ./movie
import ./pen { Area, Pen, Point, mix, sans }

const strip_height = 176.0
const picture_top = 9.0
const picture_height = 48.0
const picture_width = 72.0
const chart_top = 72.0
const chart_bottom = 170.0
const margin = 14.0

const dot_radius = 8.5
const mark_radius = 7.5

// This much is kept clear between a walkout's mark and another, or the dot.
const mark_gap = 1.0

const usual_label_size = 12.0

// While the film runs, a label needs 9 CSS pixels. The half is for the canvas's rounded size.
const fewest_label_pixels = 9.5

// Close up, the gate stands still at this share of the width, and the film runs past it.
const gate_share = 0.25
const close_pixels_per_frame = 2.4

table color_of(kind: Kind) -> Str {
  :chase     => "#f08a5d"
  :pie_fight => "#ecc85a"
  :speech    => "#6fc3c9"
  :kiss      => "#ee93b8"
  :sunset    => "#b3a0f2"
}

// A Ruler says how far across the strip each frame is.
data Ruler { width: F64, origin: F64, pixels_per_frame: F64 }

// A `zoom` of 0 fits the whole film, and 1 is close up.
fn Ruler.new(width: F64, frame_count: Int, position: F64, zoom: F64) -> Ruler {
  Ruler {
    width,
    origin: mix(margin, width * gate_share - position * close_pixels_per_frame, zoom),
    pixels_per_frame: mix((width - 2 * margin) / F64(frame_count), close_pixels_per_frame, zoom),
  }
}

fn Ruler.x(self, frame: F64) -> F64 { @origin + frame * @pixels_per_frame }

fn Ruler.shows(self, from: F64, to: F64) -> Bool { to > 0 and from < @width }

fn Ruler.point(self, reading: Reading) -> Point { (@x(reading.position), y_of(reading.speed)) }

fn y_of(speed: Int) -> F64 { mix(chart_bottom, chart_top, F64(speed) / F64(top_speed)) }

pub fn paint_strip(pen: Pen, show: Show, zoom: F64) {
  film = show.reel.film
  width = if layout.is_upright() { 480.0 } else { 1200.0 }
  ruler = Ruler(width, film.frame_count(), show.reel.position(), zoom)
  label_size = if show.is_under_way() {
    max(usual_label_size, fewest_label_pixels * width / pen.css_width())
  } else {
    usual_label_size
  }

  pen.begin(width, strip_height)
  paint_sprockets(pen, ruler)
  for scene in film.scenes {
    paint_pictures(pen, ruler, scene)
    paint_band(pen, ruler, scene, label_size)
  }

  dot = (ruler.x(show.reel.position()), y_of(show.bicycle.speed))
  paint_trace(pen, ruler, show.readings, dot)
  paint_gate(pen, dot, signal_of(show))
  for mark in marks_for(ruler, show.readings, dot) { paint_mark(pen, mark) }
}

fn paint_sprockets(pen: Pen, ruler: Ruler) {
  pen.rect("#05060d", 0, 0, ruler.width, picture_height + 2 * picture_top)
  for y in [4.5, picture_height + 13.5] {
    pen.dotted_line("#4d5275", 4, 12, [(ruler.origin.floor_mod(12) - 12, y), (ruler.width, y)])
  }
}

// Each picture is the frame from the middle of the stretch that it covers, cropped to fit.
fn paint_pictures(pen: Pen, ruler: Ruler, scene: Scene) {
  span = F64(scene.length()) * ruler.pixels_per_frame
  count = (span / picture_width).ceil().to_int_clamped(1, 20)
  step = span / F64(count)
  for i in 0..count {
    left = ruler.x(F64(scene.start)) + F64(i) * step
    if not ruler.shows(left, left + step) { continue }
    middle = scene.start + scene.length() * (2 * i + 1) / (2 * count)
    crop = Area { x: left + 1.5, y: picture_top, width: step - 3, height: picture_height }
    whole = Area { ..crop, x: left + (step - picture_width) / 2, width: picture_width }
    pen.inside(
      crop,
      () => movie.paint_frame(pen, whole, scene, max(middle, scene.start + card_frames)),
    )
  }
}

// The band is faint under the title card, where any speed will do.
fn paint_band(pen: Pen, ruler: Ruler, scene: Scene, label_size: F64) {
  kind = scene.kind
  (left, right) = (ruler.x(F64(scene.start)), ruler.x(F64(scene.end)))
  action = ruler.x(F64(scene.start + card_frames))
  (top, bottom) = (y_of(kind.fastest * fps), y_of(kind.slowest * fps))

  pen.line("#2d3157", 1, [(left, chart_top - 4), (left, strip_height)])
  pen.faded(0.2, () => pen.rect(color_of(kind), left, top, right - left, bottom - top, radius: 4))
  pen.rect(color_of(kind), action, top, right - action, bottom - top, radius: 4)

  font = "600 {label_size.to_fixed(1)}px {sans}"
  room = max(right - left, 40.0)
  in_full = "{kind.label} {kind.slowest}–{kind.fastest}"
  is_roomy = right - action > 110 and pen.width_of(font, in_full) <= room
  label = if is_roomy { in_full } else { "{kind.label}" }

  // A label goes under its band, unless the strip's foot would cut it off.
  gap = 5 + label_size / 2
  y = if bottom + gap + label_size / 2 <= strip_height { bottom + gap } else { top - gap }
  pen.write(color_of(kind), font, label, ((action + right) / 2, y), room: room)
}

fn paint_trace(pen: Pen, ruler: Ruler, readings: [Reading], dot: Point) {
  var points = readings.map(reading => ruler.point(reading))
  points.push(dot)
  pen.line("#171a33", 4.5, points)
  pen.line("#ffffff", 2, points)
}

// A red mark on the line shows where someone left, and how many had left by then.
data Mark { spot: Point, walkouts: Int }

// The latest comes first. Its count takes in the earlier ones, so it stands for any that it
// touches.
fn marks_for(ruler: Ruler, readings: [Reading], dot: Point) -> List<Mark> {
  var marks = List<Mark>()
  for i, reading in reverse readings {
    if reading.walkouts == (readings[..i].last()?.walkouts else 0) { continue }
    spot = clear_of(dot, ruler.point(reading))
    if marks.all(later => distance(later.spot, spot) >= 2 * mark_radius + mark_gap) {
      marks.push(Mark { spot, walkouts: reading.walkouts })
    }
  }

  marks
}

// A mark that would touch the dot goes straight up, so it keeps its place in the film.
fn clear_of(dot: Point, spot: Point) -> Point {
  room = dot_radius + mark_radius + mark_gap
  if distance(dot, spot) >= room { return spot }
  across = dot.0 - spot.0
  (spot.0, dot.1 - (room * room - across * across).sqrt())
}

fn distance(a: Point, b: Point) -> F64 { (a.0 - b.0).hypot(a.1 - b.1) }

fn paint_mark(pen: Pen, mark: Mark) {
  (x, y) = mark.spot
  pen.disc("#c9402f", mark.spot, mark_radius)
  pen.write("#ffffff", "bold 10px {sans}", "{mark.walkouts}", (x, y + 0.5))
}

fn paint_gate(pen: Pen, dot: Point, signal: Signal) {
  pen.line("#f0b455", 2, [(dot.0, 0), (dot.0, strip_height)])
  pen.disc("#0c0e1f", dot, dot_radius)
  pen.disc(dot_color(signal), dot, 6)
}

table dot_color(signal: Signal) -> Str {
  :white => "#ffffff"
  :green => "#7fe8a8"
  :amber => "#ffb020"
  :red   => "#ff6a55"
}
