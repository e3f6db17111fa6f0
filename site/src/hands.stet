// Turns what the mouse, a finger, a pen and the keys do on the stage into what the stick does.
import shading { vec2 }

import ./another
import ./session
import ./stick { Hand }

const main_button = 0

// An arrow key moves the stick this many pixels.
const key_step: F32 = 14

pub fn hand_of(event: PointerEvent) -> Hand {
  if event.touch or event.pen { :finger(event.id) } else { :mouse }
}

pub fn pointer_down(event: PointerEvent) {
  if another.is_second_press(event) { return }
  pointer_move(event)
  if event.button == main_button { session.press_stick(hand_of(event)) }
}

pub fn pointer_move(event: PointerEvent) {
  session.move_stick(hand_of(event), vec2(F32(event.x), F32(event.y)))
}

pub fn pointer_up(event: PointerEvent) { session.release_stick(hand_of(event)) }

pub fn key_down(event: KeyEvent) {
  match event.key {
    "ArrowLeft" => nudge(-key_step, 0)
    "ArrowRight" => nudge(key_step, 0)
    "ArrowUp" => nudge(0, -key_step)
    "ArrowDown" => nudge(0, key_step)
    " " => if not event.repeat { session.press_stick(:keyboard) }
    else => return
  }

  event.prevent_default()
}

pub fn key_up(event: KeyEvent) {
  if event.key == " " { session.release_stick(:keyboard) }
}

fn nudge(right: F32, down: F32) {
  spot = session.camera.to_stage(session.stick.tip) + vec2(right, down)

  // Even a new map leaves a sliver of margin, where a held arrow would put the stick out of action.
  sliver = session.camera.origin.map(margin => if margin < key_step { margin } else { 0 })
  session.move_stick(:keyboard, spot.max(sliver).min(session.stage_size - sliver))
}
