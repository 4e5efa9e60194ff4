import browser
import ../rules/body { Tank, rim_y, tank_bottom_y }
import ../rules/space { floor_y }
import ./brush { Pen, box, disc, glow, line, oval, polygon, scatter }

const water_y = rim_y + 20.0

// What's in the tank is drawn between its back and its front.
pub fn draw_tank_back(pen: Pen, tank: Tank, seconds: F64) {
  width = tank.right - tank.left
  glow(pen, tank.left + width / 2.0, rim_y + 80.0, width, "#52e0d0", 0.25)
  box(pen, tank.left, water_y, width, floor_y - water_y, "#17697a")
  for index, share in [0.1, 0.16, 0.23, 0.8, 0.89] {
    draw_weed(pen, tank.left + width * share, 70.0 + 60.0 * scatter(index), seconds + F64(index))
  }

  box(pen, tank.left, tank_bottom_y, width, floor_y - tank_bottom_y, "#c2a672")
  for pebble in 0..16 {
    x = tank.left + 14.0 + (width - 28.0) * F64(pebble) / 15.0
    color = "hsl(28 18% {38.0 + 34.0 * scatter(pebble + 3)}%)"
    oval(pen, x, tank_bottom_y + 11.0 * scatter(pebble), 11.0, 7.0, color)
  }
}

fn draw_weed(pen: Pen, x: F64, height: F64, phase: F64) {
  stem = List.filled_by(9, joint => {
    up = F64(joint) / 8.0
    (x + 11.0 * up * (phase * 1.4 + up * 5.0).sin(), tank_bottom_y - height * up)
  })

  line(pen, stem, "#45b86b", 8.0)
}

pub fn draw_tank_front(pen: Pen, tank: Tank, seconds: F64) {
  width = tank.right - tank.left
  for bubble in 0..6 {
    risen = (seconds * 0.25 + scatter(bubble)).floor_mod(1.0)
    x = tank.left + width * (0.1 + 0.8 * scatter(bubble + 9))
    disc(pen, x, tank_bottom_y + (water_y - tank_bottom_y) * risen, 2.0 + 3.0 * risen, "#ffffff60")
  }

  surface = List.filled_by(25, i => {
    (tank.left + width * F64(i) / 24.0, water_y - 2.0 + 2.5 * (seconds * 2.5 + F64(i) * 0.7).sin())
  })

  polygon(pen, surface + [(tank.right, floor_y), (tank.left, floor_y)], "#5fe3e838")
  line(pen, surface, "#b8fbff", 3.0)
  walls = [(tank.left, rim_y), (tank.left, floor_y), (tank.right, floor_y), (tank.right, rim_y)]
  line(pen, walls, "#cdeff5", 6.0)
  line(
    pen,
    [(tank.left + 16.0, water_y + 18.0), (tank.left + 16.0, water_y + 70.0)],
    "#ffffff50",
    5.0,
  )
}
