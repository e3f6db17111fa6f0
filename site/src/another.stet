// The Another button. It comes and goes over the map, so it guards against two stray presses:
// - A finger that drops a gob just there finds the button under it as it lifts, and clicks it.
// - The button goes once there's a twin, so a double click's second press finds the map under it.
import ./session

const double_click_milliseconds = 500.0

// Where the button was in the window, and when it was clicked.
data Click { left: F64, top: F64, width: F64, height: F64, time: F64 }

var last_click: Click? = none

pub view Another() {
  // Whether any press has begun on the button since it appeared.
  var was_pressed = false

  <button
    class="another"
    aria-keyshortcuts="A"
    on.pointerdown={@was_pressed = true}
    on.mousedown={
      // If the button hasn't gone yet, it would take the focus from the lava, and then go with it.
      if is_second_press(event) { event.prevent_default() }
    }
    on.click={
      is_stray_tap = (event.touch or event.pen) and not @was_pressed
      if is_stray_tap { return }
      session.ask_for_another()
      remember(event)

      // The button is about to go, and it's the lava that Space drops the twin on.
      Window.focus("lava")
    }
  >
    "Another"
  </button>
}

fn remember(click: PointerEvent) {
  // A key can click a button too, but no pointer is there.
  if click.click_count == 0 { return }
  (left, top) = (click.client_x - click.x, click.client_y - click.y)
  @last_click = Click {
    left,
    top,
    width: click.width,
    height: click.height,
    time: click.time_stamp,
  }
}

// Whether a press is the second of a double click on the button, which the map has to ignore.
// This goes by when the two happened, since a busy page may hear of them late.
pub fn is_second_press(press: PointerEvent) -> Bool {
  click = @last_click else return false
  press.time_stamp - click.time < double_click_milliseconds
    and 0.0 <= press.client_x - click.left <= click.width
    and 0.0 <= press.client_y - click.top <= click.height
}
