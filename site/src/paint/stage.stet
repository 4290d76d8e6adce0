// The whole picture of the evening.
import ../rules/show { Show }
import ./layout
import ./pen { Pen }
import ./village

pub fn paint(pen: Pen, show: Show, seconds: F64) {
  green = layout.current()
  pen.begin(green.width, green.height)
  village.paint_green(pen, green, seconds)
  village.paint_sheet(pen, green)
  pen.faded(F64(show.bicycle.brightness) / 100, () => pen.cover("#f6ead0", green.screen))
}
