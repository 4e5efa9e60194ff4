import ../rules/space { cupboard_width, floor_y }

// The part of the room that always shows, in millimeters.
const top = -135.0
const height = floor_y + 45.0 - top
const width = cupboard_width + 90.0

// The room's origin is at x and y on the canvas, and `scale` is in pixels to a millimeter.
pub data Camera { x: F64, y: F64, scale: F64 }

// Shows the whole cupboard, as large as it can be, in the middle of the canvas's bottom edge.
pub fn Camera.fitting(canvas_width: F64, canvas_height: F64) -> Camera {
  scale = min(canvas_width / width, canvas_height / height)
  Camera {
    x: (canvas_width - cupboard_width * scale) / 2.0,
    y: canvas_height - (top + height) * scale,
    scale,
  }
}

expect Camera.fitting(2000.0, 655.0) == Camera { x: 800.0, y: 67.5, scale: 0.5 }
expect Camera.fitting(445.0, 1000.0) == Camera { x: 22.5, y: 412.5, scale: 0.5 }
