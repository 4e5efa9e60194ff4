// The classroom and the cupboard's frame, which never change.
import browser
import ../rules/space { cupboard_width, floor_y }
import ./brush { Pen, box, disc, fill, glow, oval, polygon, scatter }

// This is far enough to fill the widest window.
const reach = 3000.0
const paneling_y = 800.0
const post_width = 32.0

pub fn draw_room(pen: Pen) {
  draw_wallpaper(pen)
  draw_paneling(pen)
  glow(pen, 400.0, 250.0, 1150.0, "#ffd58a", 0.24)
  box(pen, -reach, floor_y - 25.0, 2.0 * reach, 200.0, "#5b3b2c")
  for y in [-25.0, -2.0, 26.0] { box(pen, -reach, floor_y + y, 2.0 * reach, 2.5, "#3a241c") }
  oval(pen, 400.0, floor_y + 2.0, 520.0, 26.0, "#00000050")
  draw_cupboard_back(pen)
}

fn draw_wallpaper(pen: Pen) {
  box(pen, -reach, -reach, 2.0 * reach, 2.0 * reach, "#232a4d")
  for column in -22..26 {
    x = F64(column) * 120.0
    box(pen, x - 30.0, -reach, 60.0, 2.0 * reach, "#ffffff06")
    for row in -6..6 {
      y = F64(row) * 150.0 + F64(column.floor_mod(2)) * 75.0
      draw_sparkle(pen, x, y, 7.0 + 6.0 * scatter(column * 31 + row), "#e9c87a38")
    }
  }
}

pub fn draw_sparkle(pen: Pen, x: F64, y: F64, radius: F64, color: Str) {
  pen.begin_path()
  pen.move_to(x, y - radius)
  for (across, down) in [(radius, 0.0), (0.0, radius), (-radius, 0.0), (0.0, -radius)] {
    pen.quadratic_curve_to(x, y, x + across, y + down)
  }

  fill(pen, color)
}

fn draw_paneling(pen: Pen) {
  box(pen, -reach, paneling_y, 2.0 * reach, 400.0, "#1b1d36")
  box(pen, -reach, paneling_y - 14.0, 2.0 * reach, 18.0, "#34365c")
  for column in -14..16 {
    box(pen, F64(column) * 200.0 + 20.0, paneling_y + 40.0, 160.0, 220.0, "#16172c", radius: 8.0)
  }
}

fn draw_cupboard_back(pen: Pen) {
  box(pen, -58.0, 20.0, cupboard_width + 116.0, floor_y - 45.0, "#00000030", radius: 14.0)
  for slat in 0..8 {
    x = F64(slat) * 100.0
    box(pen, x, 0.0, 100.0, floor_y - 14.0, "hsl(18 32% {13.0 + 3.0 * scatter(slat)}%)")
    box(pen, x, 0.0, 3.0, floor_y - 14.0, "#00000045")
    oval(pen, x + 50.0, 80.0 + 950.0 * scatter(slat + 40), 7.0, 16.0, "#00000026")
  }

  glow(pen, 400.0, 480.0, 480.0, "#ffb45e", 0.09)
}

// These go in front of the shelves, and hide their ends.
pub fn draw_posts(pen: Pen) {
  for left in [-post_width, cupboard_width] {
    middle = left + post_width / 2.0
    box(pen, left, -56.0, post_width, floor_y + 60.0, "#74432a")
    box(pen, left + 4.0, -56.0, 5.0, floor_y + 60.0, "#96603b")
    box(pen, left + post_width - 7.0, -56.0, 7.0, floor_y + 60.0, "#56301f")
    box(pen, left - 7.0, floor_y - 36.0, post_width + 14.0, 46.0, "#633823", radius: 6.0)
    polygon(pen, [(middle - 11.0, -60.0), (middle, -90.0), (middle + 11.0, -60.0)], "#a87a2e")
    box(pen, left - 6.0, -64.0, post_width + 12.0, 13.0, "#96603b", radius: 5.0)
    disc(pen, middle, -88.0, 15.0, "#d9a842")
    disc(pen, middle - 5.0, -93.0, 4.5, "#ffeab0")
  }
}
