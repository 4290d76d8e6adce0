// The few shapes that every picture here is made of.
import browser
import math { tau }

pub type Point = (F64, F64)

pub data Area { x: F64, y: F64, width: F64, height: F64 }

pub fn Area.right(self) -> F64 { @x + @width }

pub fn Area.bottom(self) -> F64 { @y + @height }

pub fn Area.center(self) -> Point { (@x + @width / 2, @y + @height / 2) }

pub const serif = "Georgia, 'Liberation Serif', serif"
pub const sans = "system-ui, 'Liberation Sans', sans-serif"

pub data Pen { context: CanvasRenderingContext2D }

// Clears the canvas for a picture of this size, with as many pixels as the screen can show.
pub fn Pen.begin(self, width: F64, height: F64) {
  canvas = @context.canvas
  pixels = F64(canvas.client_width) * min(window.device_pixel_ratio, 2.0)
  across = pixels.to_int_clamped(1, 3000)
  down = (pixels * height / width).to_int_clamped(1, 3000)
  if canvas.width != across or canvas.height != down {
    canvas.width = across
    canvas.height = down
  }

  @context.set_transform(F64(across) / width, 0, 0, F64(down) / height, 0, 0)
  @context.clear_rect(0, 0, width, height)
  @context.line_cap = :round
  @context.line_join = :round
}

// How many CSS pixels the canvas takes up from side to side.
pub fn Pen.css_width(self) -> F64 { F64(@context.canvas.client_width) }

// Paints with the origin moved to `origin`. A `facing` of -1 flips left and right.
pub fn Pen.at(
  self,
  origin: Point,
  paint: fn(),
  scale: F64 = 1.0,
  facing: F64 = 1.0,
  angle: F64 = 0.0,
) {
  @context.save()
  @context.translate(origin.0, origin.1)
  @context.scale(scale * facing, scale)
  @context.rotate(angle)
  paint()
  @context.restore()
}

pub fn Pen.inside(self, area: Area, paint: fn()) {
  @context.save()
  @context.begin_path()
  @context.rect(area.x, area.y, area.width, area.height)
  @context.clip()
  paint()
  @context.restore()
}

pub fn Pen.faded(self, opacity: F64, paint: fn()) {
  before = @context.global_alpha
  @context.global_alpha = before * opacity.clamp(0.0, 1.0)
  paint()
  @context.global_alpha = before
}

pub fn Pen.line(self, color: Str, width: F64, points: [Point]) {
  @trace(points)
  @stroke(color, width)
}

pub fn Pen.dotted_line(self, color: Str, width: F64, spacing: F64, points: [Point]) {
  @context.save()
  @context.set_line_dash([spacing / 4, spacing * 3 / 4])
  @line(color, width, points)
  @context.restore()
}

pub fn Pen.shape(self, color: Str, points: [Point]) {
  @trace(points)
  @fill(color)
}

pub fn Pen.rect(self, color: Str, x: F64, y: F64, width: F64, height: F64, radius: F64 = 0.0) {
  @context.begin_path()
  @context.round_rect(x, y, width, height, radius)
  @fill(color)
}

pub fn Pen.cover(self, color: Str, area: Area) {
  @rect(color, area.x, area.y, area.width, area.height)
}

pub fn Pen.disc(self, color: Str, center: Point, radius: F64) {
  @oval(color, center, radius, radius)
}

pub fn Pen.oval(self, color: Str, center: Point, across: F64, down: F64) {
  @context.begin_path()
  @context.ellipse(center.0, center.1, across, down, 0, 0, tau)
  @fill(color)
}

// The top half of a disc.
pub fn Pen.dome(self, color: Str, center: Point, radius: F64) {
  @context.begin_path()
  @context.arc(center.0, center.1, radius, tau / 2, tau)
  @fill(color)
}

// `from` and `to` are in turns, clockwise from the right.
pub fn Pen.ring(
  self,
  color: Str,
  width: F64,
  center: Point,
  radius: F64,
  from: F64 = 0.0,
  to: F64 = 1.0,
) {
  @context.begin_path()
  @context.arc(center.0, center.1, radius, from * tau, to * tau)
  @stroke(color, width)
}

pub fn Pen.heart(self, color: Str, center: Point, size: F64) {
  (x, y) = center
  @context.begin_path()
  @context.move_to(x, y + size)
  @context.bezier_curve_to(
    x - 2 * size,
    y - 0.4 * size,
    x - 0.6 * size,
    y - 1.6 * size,
    x,
    y - 0.4 * size,
  )
  @context.bezier_curve_to(
    x + 0.6 * size,
    y - 1.6 * size,
    x + 2 * size,
    y - 0.4 * size,
    x,
    y + size,
  )
  @fill(color)
}

// A pool of light. `rgb` is three numbers, as in "255 220 150".
pub fn Pen.glow(self, rgb: Str, strength: F64, center: Point, radius: F64) {
  (x, y) = center
  light = @context.create_radial_gradient(x, y, 0, x, y, radius)
  light.add_color_stop(0, "rgb({rgb} / {strength.to_fixed(3)})")
  light.add_color_stop(1, "rgb({rgb} / 0)")
  @context.fill_style = light
  @context.fill_rect(x - radius, y - radius, 2 * radius, 2 * radius)
}

// Fills an area with colors that blend from its top to its bottom.
pub fn Pen.wash(self, top: Str, bottom: Str, area: Area) {
  blend = @context.create_linear_gradient(0, area.y, 0, area.bottom())
  blend.add_color_stop(0, top)
  blend.add_color_stop(1, bottom)
  @context.fill_style = blend
  @context.fill_rect(area.x, area.y, area.width, area.height)
}

pub fn Pen.write(
  self,
  color: Str,
  font: Str,
  words: Str,
  at: Point,
  align: CanvasTextAlign = :center,
  room: F64? = none,
) {
  @context.font = font
  @context.text_align = align
  @context.text_baseline = :middle
  @context.fill_style = color
  @context.fill_text(words, at.0, at.1, max_width: room else 10_000.0)
}

pub fn Pen.width_of(self, font: Str, words: Str) -> F64 {
  @context.font = font
  @context.measure_text(words).width
}

fn Pen.trace(self, points: [Point]) {
  @context.begin_path()
  for point in points { @context.line_to(point.0, point.1) }
}

fn Pen.fill(self, color: Str) {
  @context.fill_style = color
  @context.fill()
}

fn Pen.stroke(self, color: Str, width: F64) {
  @context.stroke_style = color
  @context.line_width = width
  @context.stroke()
}

// The point that's `length` away from `from`. An angle of 0 is straight down, and a positive one
// swings to the right.
pub fn reach(from: Point, angle: F64, length: F64) -> Point {
  (from.0 + length * angle.sin(), from.1 + length * angle.cos())
}

pub fn mix(from: F64, to: F64, share: F64) -> F64 { from + (to - from) * share.clamp(0.0, 1.0) }

// A number from 0 to 1 that looks random, and is always the same for the same `n`.
pub fn scatter(n: Int) -> F64 { ((F64(n) * 12.9898).sin() * 43758.5453).floor_mod(1.0) }
