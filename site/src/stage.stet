// The canvas that the eruption is seen on.
import browser
import shading { vec2 }

import ./session

pub view Stage() {
  <canvas
    role="img"
    aria-label="A lava flow, creeping down a slope to the sea"
    on.mount={await animate(element)}
  ></canvas>
}

fn animate(canvas: HTMLCanvasElement) {
  pen = canvas.get_context("2d", alpha: false) else return
  loop {
    _ = await Window.next_frame()
    fit(canvas, pen)
    draw_map(pen)
  }
}

// Matches the canvas to its place on the screen, and sets the pen to draw in CSS pixels.
fn fit(canvas: HTMLCanvasElement, pen: CanvasRenderingContext2D) {
  size = vec2(F32(max(canvas.client_width, 1)), F32(max(canvas.client_height, 1)))
  sharpness = min(window.device_pixel_ratio, 2.0)
  width = (F64(size.x) * sharpness).to_int_clamped(1)
  height = (F64(size.y) * sharpness).to_int_clamped(1)
  if canvas.width != width { canvas.width = width }
  if canvas.height != height { canvas.height = height }
  pen.set_transform(sharpness, 0, 0, sharpness, 0, 0)
  session.resize(size)
}

fn draw_map(pen: CanvasRenderingContext2D) {
  picture = session.picture else return
  camera = session.camera
  pen.save()
  pen.transform(camera.scale, 0, 0, camera.scale, camera.origin.x, camera.origin.y)
  if camera.is_upright { pen.transform(0, 1, 1, 0, 0, 0) }
  pen.draw_image(picture, 0, 0, session.grid.columns - 1, session.grid.rows - 1)
  pen.restore()
}
