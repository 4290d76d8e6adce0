// Where things stand on the village green. site/layout.css says which layouts the page has and when
// each applies. Sideways has the same pictures as Wide.
import ./pen { Area, Point }

pub data Layout {
  width: F64,
  height: F64,
  horizon: F64,
  screen: Area,
  // This is the ground under the bicycle's pedals.
  bicycle: Point,
  bicycle_scale: F64,
  // This is how far the projector is tilted, in radians.
  aim: F64,
  first_seat: Point,
  seats_per_row: Int,
  seat_gap: F64,
  row_gap: F64,
  has_names: Bool = true,
}

const wide = Layout {
  width: 1200,
  height: 500,
  horizon: 338,
  screen: Area { x: 700, y: 28, width: 432, height: 288 },
  bicycle: (130, 470),
  bicycle_scale: 1.15,
  aim: -0.16,
  first_seat: (470, 410),
  seats_per_row: 6,
  seat_gap: 120,
  row_gap: 58,
}

const upright = Layout {
  width: 600,
  height: 620,
  horizon: 340,
  screen: Area { x: 84, y: 24, width: 432, height: 288 },
  bicycle: (72, 590),
  bicycle_scale: 0.7,
  aim: -0.7,
  first_seat: (254, 430),
  seats_per_row: 4,
  seat_gap: 88,
  row_gap: 82,
  has_names: false,
}

// This repeats layout.css's query for Upright, and the tests of fit check that the two agree.
pub fn is_upright() -> Bool {
  Window.matches_media("(width < 700px) and ((orientation: portrait) or (height >= 520px))")
}

pub fn current() -> Layout {
  if is_upright() { upright } else { wide }
}

// The ground under a seat. Every other row is set over, so that nobody's view is blocked.
pub fn Layout.seat(self, seat: Int) -> Point {
  row = seat / @seats_per_row
  across = F64(seat % @seats_per_row) + F64(row % 2) / 2
  (@first_seat.0 + across * @seat_gap, @first_seat.1 + F64(row) * @row_gap)
}
