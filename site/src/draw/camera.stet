import ../rules/space { cupboard_width, floor_y }

// The part of the room that always shows, in millimeters.
pub const top = -135.0
pub const bottom = floor_y + 45.0
pub const left = -45.0
pub const right = cupboard_width + 45.0

const least_font_pixels = 9.0

// The room's origin is at x and y on the canvas, and `scale` is in pixels to a millimeter.
pub data Camera { x: F64, y: F64, scale: F64 }

// Shows the whole cupboard, as large as it can be, in the middle of the canvas's bottom edge.
pub fn Camera.fitting(canvas_width: F64, canvas_height: F64) -> Camera {
  scale = min(canvas_width / (right - left), canvas_height / (bottom - top))
  Camera {
    x: (canvas_width - cupboard_width * scale) / 2.0,
    y: canvas_height - bottom * scale,
    scale,
  }
}

// The smallest font that's readable, in millimeters. `density` is the canvas's pixels to a CSS one.
pub fn Camera.least_font(self, density: F64) -> F64 {
  (least_font_pixels * density / @scale).ceil()
}

expect Camera.fitting(2000.0, 655.0) == Camera { x: 800.0, y: 67.5, scale: 0.5 }
expect Camera.fitting(445.0, 1000.0) == Camera { x: 22.5, y: 412.5, scale: 0.5 }
