// The stage doesn't always hear that a button or a key was let go. This lifts the stick at each
// sign that it has missed a release.
import browser

import ./hands { hand_of }
import ./session

pub fn watch(canvas: HTMLCanvasElement) {
  // Space is reported only to whatever has the focus.
  canvas.on_blur(_ => session.release_stick(:keyboard))

  // Nothing that's let go in another window is reported.
  window.on_blur(_ => {
    if session.stick.pressed_by is some(hand) { session.release_stick(hand) }
  })

  // The browser's menu can swallow a release. A long press by a finger or a pen signals a menu too,
  // and has to go on holding.
  window.on_contextmenu(_ => {
    session.release_stick(:mouse)
    session.release_stick(:keyboard)
  })

  // A pointer has been let go if it moves with its main button up, or goes down again. These hear
  // the whole page, and do so before the canvas does, so such a move cuts no gash.
  window.on_pointermove(event => if event.buttons & 1 == 0 { release(event) }, capture: true)
  window.on_pointerdown(event => release(event), capture: true)
}

fn release(event: browser.PointerEvent) {
  // A listener gets the browser's own event, and `hand_of` takes the kind that a view gets.
  kind = event.pointer_type
  pointer = PointerEvent { id: event.pointer_id, touch: kind == "touch", pen: kind == "pen" }

  // A finger that leaves the screen is always reported, by pointerup or pointercancel.
  if not pointer.touch { session.release_stick(hand_of(pointer)) }
}
