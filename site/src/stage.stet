// The canvas that the eruption is seen on.
import browser
import shading { vec2 }

import ./air_drawing { draw_air, make_sprites }
import ./effects
import ./film
import ./gob_drawing { draw_gob }
import ./hands
import ./lost_releases
import ./session
import ./stick_drawing { draw_stick }

pub view Stage() {
  <canvas
    id="lava"
    role="application"
    aria-label="The lava flow. The arrow keys move the stick, and Space pokes, scoops and drops."
    tabindex="0"
    on.mount={
      lost_releases.watch(element)
      await animate(element)
    }
    on.pointerdown={hands.pointer_down(event)}
    on.pointermove={hands.pointer_move(event)}
    on.pointerup={hands.pointer_up(event)}
    on.pointercancel={hands.pointer_up(event)}
    on.keydown={hands.key_down(event)}
    on.keyup={hands.key_up(event)}
  ></canvas>
}

fn animate(canvas: HTMLCanvasElement) {
  pen = canvas.get_context("2d", alpha: false) else return
  sprites = make_sprites()
  var last_frame = await Window.next_frame()
  loop {
    fit(canvas, pen)
    pen.clear_rect(0, 0, session.stage_size.x, session.stage_size.y)
    if not film.is_blank {
      film.draw(pen, session.camera)
      draw_stick(pen, session.stick, session.camera, session.stage_size)
      draw_air(pen, effects.air, session.camera, sprites)
      draw_gob(pen, session.stick, session.camera)
    }

    now = await Window.next_frame()
    session.pass_time(F32(min(now - last_frame, 200.0) / 1000.0))
    last_frame = now
  }
}

// Matches the canvas to its place on the screen, and sets the pen to draw in CSS pixels.
fn fit(canvas: HTMLCanvasElement, pen: CanvasRenderingContext2D) {
  size = vec2(F32(max(canvas.client_width, 1)), F32(max(canvas.client_height, 1)))
  sharpness = min(window.device_pixel_ratio, 2.0)
  width = (F64(size.x) * sharpness).to_int_clamped(1)
  height = (F64(size.y) * sharpness).to_int_clamped(1)
  if canvas.width != width { canvas.width = width }
  if canvas.height != height { canvas.height = height }
  pen.set_transform(sharpness, 0, 0, sharpness, 0, 0)
  session.resize(size)
}
