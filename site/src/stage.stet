// The picture is two canvases, so that the room is only painted when it has been wiped.
import browser
import ./charm
import ./draw/brush { Pen }
import ./draw/camera { Camera }
import ./draw/room { draw_room }
import ./draw/scene { draw_scene }
import ./play/labels { labels_of }
import ./session

pub view Stage() {
  <div
    class="stage"
    on.pointerdown={charm.press_pointer(event)}
    on.pointermove={}
    on.contextmenu.prevent={}
  >
    <canvas aria-hidden="true" on.mount={await keep_room_painted(element)}></canvas>
    <canvas
      id="scene"
      role="img"
      aria-label="The cupboard"
      on.mount={await animate(element)}
    ></canvas>
    if session.is_paused {
      <p class="banner">"Paused"</p>
    } else if session.attempt.is_demonstration() {
      <p class="banner">"Teacher's turn"</p>
    }
    <ul class="sr-only" aria-label="The cupboard's labels, from the top down">
      for i, label in labels_of(session.attempt.game) key i {
        <li>"{label.subject}: {label.text}"</li>
      }
    </ul>
  </div>
}

fn keep_room_painted(canvas: HTMLCanvasElement) {
  pen = canvas.get_context("2d") else return

  // When the browser's graphics restart, it hands the canvas back blank.
  canvas.on_contextrestored(_ => paint_room(pen, canvas))
  loop {
    if resize(canvas) { paint_room(pen, canvas) }
    _ = await Window.next_frame()
  }
}

fn paint_room(pen: Pen, canvas: HTMLCanvasElement) {
  aim(pen, canvas)
  draw_room(pen)
}

fn animate(canvas: HTMLCanvasElement) {
  pen = canvas.get_context("2d") else return
  loop {
    _ = resize(canvas)
    aim(pen, canvas)
    draw_scene(pen, session.attempt, camera_for(canvas).least_font(window.device_pixel_ratio))
    _ = await Window.next_frame()
  }
}

// Gives the canvas a pixel for each of the screen's, and returns true if that changed it.
fn resize(canvas: HTMLCanvasElement) -> Bool {
  density = window.device_pixel_ratio
  width = (F64(canvas.client_width) * density).to_int_clamped(1, 8192)
  height = (F64(canvas.client_height) * density).to_int_clamped(1, 8192)
  if canvas.width == width and canvas.height == height { return false }
  canvas.width = width
  canvas.height = height
  true
}

fn camera_for(canvas: HTMLCanvasElement) -> Camera {
  Camera.fitting(F64(canvas.width), F64(canvas.height))
}

// Wipes the canvas, and sets the pen to draw in the room's millimeters.
fn aim(pen: Pen, canvas: HTMLCanvasElement) {
  camera = camera_for(canvas)
  pen.reset_transform()
  pen.clear_rect(0, 0, canvas.width, canvas.height)
  pen.set_transform(camera.scale, 0, 0, camera.scale, camera.x, camera.y)
}
