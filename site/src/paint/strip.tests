import ../rules/riders { full_house, ride_in_spells }

fn marks_on(show: Show, width: F64, zoom: F64) -> (List<Mark>, Point) {
  ruler = Ruler(width, show.reel.film.frame_count(), show.reel.position(), zoom)
  dot = (ruler.x(show.reel.position()), y_of(show.bicycle.speed))
  (marks_for(ruler, show.readings, dot), dot)
}

// A mark is 15 across, and the dot 17.
fn expect_clear_marks(show: Show, width: F64, zoom: F64) {
  (marks, dot) = marks_on(show, width, zoom)
  expect (marks.first()?.walkouts else 0) == 12 - show.seated_count()
  for i, mark in marks {
    (x, y) = mark.spot
    expect (x - dot.0).hypot(y - dot.1) > 16 and 7.5 <= y <= 170
    for other in marks[..i] {
      expect (x - other.spot.0).hypot(y - other.spot.1) > 15 and other.walkouts > mark.walkouts
    }
  }
}

test "after 4 seconds of pedaling, no walkout mark overlaps another, and the last reads 12" {
  show = ride_in_spells(full_house(1, :short), [4s])
  (width, zoom) = (each(480.0, 1200.0), each(0.0, 1.0))
  expect_clear_marks(show, width, zoom)
  expect marks_on(show, width, zoom).0[0].walkouts == 12
}

test "marks that are well apart all stay, each on the line where someone left" {
  ruler = Ruler { width: 1200, origin: 0, pixels_per_frame: 1 }
  readings = [(10.0, 0), (100.0, 2), (150.0, 2), (200.0, 3), (210.0, 5)].map(
    ((position, walkouts)) => Reading { position, speed: 15 * fps, walkouts }
  )
  expect marks_for(ruler, readings, (300, 121))
    == [Mark { spot: (210, 121), walkouts: 5 }, Mark { spot: (100, 121), walkouts: 2 }]
}

test "at no point in a ride does a mark touch another or the dot" (
  spells: List<u8>,
  is_wide: Bool,
) {
  var show = full_house(1, :short)
  for i, tenths in spells + [u8(255)] {
    for _ in 0..tenths {
      for _ in 0..10 { show.run(10, i % 2 == 0) }
      for zoom in [0.0, 0.5, 1.0] {
        expect_clear_marks(show, if is_wide { 1200 } else { 480 }, zoom)
      }
    }

    if show.is_over() { return }
  }
}
