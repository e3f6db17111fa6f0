// The canvas that the eruption is seen on.
import browser
import shading { vec2 }

import ./air_drawing { draw_air, make_sprites }
import ./another
import ./effects
import ./film
import ./gob_drawing { draw_gob }
import ./session
import ./stick { Hand }
import ./stick_drawing { draw_stick }

// An arrow key moves the stick this many pixels.
const key_step: F32 = 14

pub view Stage() {
  <canvas
    id="lava"
    role="application"
    aria-label="The lava flow. The arrow keys move the stick, and Space pokes, scoops and drops."
    tabindex="0"
    on.mount={
      watch_for_lost_releases()
      await animate(element)
    }
    on.pointerdown={
      if another.is_second_press(event) { return }
      follow(event)
      if event.button == 0 { session.press_stick(hand_of(event)) }
    }
    on.pointermove={follow(event)}
    on.pointerup={session.release_stick(hand_of(event))}
    on.pointercancel={session.release_stick(hand_of(event))}
    on.keydown={steer(event)}
    on.keyup={if event.key == " " { session.release_stick(:keyboard) }}
    on.blur={session.release_stick(:keyboard)}
  ></canvas>
}

fn hand_of(event: PointerEvent) -> Hand {
  if event.touch or event.pen { :finger(event.id) } else { :mouse }
}

// The browser's menu can swallow the release of a button or a key. These hear the whole page, and
// do so before the canvas does, so the move that shows a release was lost cuts no gash.
fn watch_for_lost_releases() {
  // A finger's long press signals a menu too, and has to go on holding.
  window.on_contextmenu(_ => {
    session.release_stick(:mouse)
    session.release_stick(:keyboard)
  })

  window.on_pointermove(event => if event.buttons & 1 == 0 { release(event) }, capture: true)
  window.on_pointerdown(event => release(event), capture: true)
}

// A finger that leaves the screen is always reported, by pointerup or pointercancel.
fn release(event: browser.PointerEvent) {
  match event.pointer_type {
    "touch" => {}
    "pen" => session.release_stick(:finger(event.pointer_id))
    else => session.release_stick(:mouse)
  }
}

fn follow(event: PointerEvent) {
  session.move_stick(hand_of(event), vec2(F32(event.x), F32(event.y)))
}

fn steer(event: KeyEvent) {
  match event.key {
    "ArrowLeft" => nudge(-key_step, 0)
    "ArrowRight" => nudge(key_step, 0)
    "ArrowUp" => nudge(0, -key_step)
    "ArrowDown" => nudge(0, key_step)
    " " => if not event.repeat { session.press_stick(:keyboard) }
    else => return
  }

  event.prevent_default()
}

fn nudge(right: F32, down: F32) {
  spot = session.camera.to_stage(session.stick.tip) + vec2(right, down)

  // Even a new map leaves a sliver of margin, where a held arrow would put the stick out of action.
  sliver = session.camera.origin.map(margin => if margin < key_step { margin } else { 0 })
  session.move_stick(:keyboard, spot.max(sliver).min(session.stage_size - sliver))
}

fn animate(canvas: HTMLCanvasElement) {
  pen = canvas.get_context("2d", alpha: false) else return
  sprites = make_sprites()
  var last_frame = await Window.next_frame()
  loop {
    fit(canvas, pen)
    pen.clear_rect(0, 0, session.stage_size.x, session.stage_size.y)
    if not film.is_blank {
      film.draw(pen, session.camera)
      draw_stick(pen, session.stick, session.camera, session.stage_size)
      draw_air(pen, effects.air, session.camera, sprites)
      draw_gob(pen, session.stick, session.camera)
    }

    now = await Window.next_frame()
    session.pass_time(F32(min(now - last_frame, 200.0) / 1000.0))
    last_frame = now
  }
}

// Matches the canvas to its place on the screen, and sets the pen to draw in CSS pixels.
fn fit(canvas: HTMLCanvasElement, pen: CanvasRenderingContext2D) {
  size = vec2(F32(max(canvas.client_width, 1)), F32(max(canvas.client_height, 1)))
  sharpness = min(window.device_pixel_ratio, 2.0)
  width = (F64(size.x) * sharpness).to_int_clamped(1)
  height = (F64(size.y) * sharpness).to_int_clamped(1)
  if canvas.width != width { canvas.width = width }
  if canvas.height != height { canvas.height = height }
  pen.set_transform(sharpness, 0, 0, sharpness, 0, 0)
  session.resize(size)
}
