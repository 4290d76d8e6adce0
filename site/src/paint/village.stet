// The village green at night, and the bedsheet that serves as a screen.
import ./layout { Layout }
import ./pen { Area, Pen, Point, mix, scatter }

const house_color = "#191b38"
const wood = "#5d4130"
const bulb_colors: List<Text> = ["255 205 120", "255 140 120", "150 220 190", "255 235 190"]

// None of this moves, so it has a canvas of its own, behind the stage.
pub fn paint_green(pen: Pen, layout: Layout) {
  pen.begin(layout.width, layout.height)
  paint_sky(pen, layout)
  paint_hills(pen, layout)
  paint_church(pen, (layout.width * 0.46, layout.horizon))
  for house in 0..15 {
    paint_house(pen, house, (F64(house) * 84 - 20, layout.horizon))
  }

  grass = Area {
    x: 0,
    y: layout.horizon,
    width: layout.width,
    height: layout.height - layout.horizon,
  }

  pen.wash("#1f3a38", "#122423", grass)
  for tuft in 0..50 {
    (x, y) = (scatter(tuft + 300) * grass.width, grass.y + 10 + scatter(tuft + 400) * grass.height)
    pen.line("#2b4d44", 1.2, [(x - 3, y - 5), (x, y), (x + 1, y - 7), (x + 2, y), (x + 5, y - 4)])
  }

  paint_bulbs(pen, (-10, 170), (layout.screen.x - 16, 120))
  paint_bulbs(pen, (layout.screen.right() + 16, 120), (layout.width + 60, 150))
}

fn paint_sky(pen: Pen, layout: Layout) {
  pen.wash("#0b1030", "#4a3563", Area { x: 0, y: 0, width: layout.width, height: layout.horizon })
  for star in 0..70 {
    spot = (scatter(star + 100) * layout.width, scatter(star + 200) * layout.horizon * 0.7)
    pen.faded(0.3 + 0.7 * scatter(star + 500), () => pen.disc("#fff6dd", spot, 0.6 + scatter(star)))
  }

  moon = (max(layout.screen.x - 84, 34.0), 58.0)
  pen.glow("255 244 214", 0.22, moon, 90)
  pen.disc("#f8efd0", moon, 21)
  pen.disc("#e6dab4", (moon.0 - 6, moon.1 - 5), 5)
  pen.disc("#e6dab4", (moon.0 + 8, moon.1 + 7), 3.5)
}

fn paint_hills(pen: Pen, layout: Layout) {
  for hill in 0..4 {
    pen.oval("#2a2650", (F64(hill) * 380, layout.horizon + 10), 300, 80 + 40 * scatter(hill + 7))
  }
}

fn paint_church(pen: Pen, ground: Point) {
  pen.at(ground, () => {
    pen.shape(house_color, [(-17, 0), (-17, -105), (0, -165), (17, -105), (17, 0)])
    pen.disc("#d9c58e", (0, -90), 8)
    pen.line(house_color, 1.5, [(0, -96), (0, -90), (-4, -88)])
  })
}

fn paint_house(pen: Pen, house: Int, ground: Point) {
  height = 30 + 24 * scatter(house + 20)
  pen.at(ground, () => {
    pen.shape(house_color, [(0, 1), (0, -height), (35, -height - 26), (70, -height), (70, 1)])
    pen.rect(house_color, 50, -height - 24, 8, 20)
    for pane in 0..2 {
      color = if scatter(house * 2 + pane + 50) > 0.55 { "#e9b45f" } else { "#262a4d" }
      pen.rect(color, 15 + 30 * F64(pane), -height + 8, 9, 11)
    }
  })
}

fn paint_bulbs(pen: Pen, from: Point, to: Point) {
  count = max(((to.0 - from.0) / 42).to_int_clamped(0, 40), 2)
  cord = List.filled_by(count + 1, i => {
    share = F64(i) / F64(count)
    sag = (to.0 - from.0) * 0.25 * share * (1 - share)
    (mix(from.0, to.0, share), mix(from.1, to.1, share) + sag)
  })

  pen.line("#0b0d20", 1.5, cord)
  for i, (x, y) in cord[1..count] {
    rgb = bulb_colors[i % bulb_colors.size]
    pen.glow(rgb, 0.35, (x, y + 5), 16)
    pen.disc("rgb({rgb})", (x, y + 5), 3.2)
  }
}

pub fn paint_sheet(pen: Pen, layout: Layout) {
  screen = layout.screen
  for x in [screen.x - 16, screen.right() + 16] {
    pen.line(wood, 8, [(x, screen.y - 16), (x, layout.horizon + 14)])
  }

  for y in [screen.y - 5, screen.bottom() + 5] {
    pen.line("#b59d72", 1.5, [(screen.x - 16, y), (screen.right() + 16, y)])
  }

  pen.rect("#55587a", screen.x - 6, screen.y - 6, screen.width + 12, screen.height + 12, radius: 3)
}
