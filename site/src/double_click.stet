// Another goes as soon as there's a twin, so the second half of a double click finds the map under
// it. This tells such a press from one that's meant.

const most_milliseconds = 500.0

// Where the button was in the window, and when it was clicked.
data Click { left: F64, top: F64, width: F64, height: F64, time: F64 }

var last: Click? = none

pub fn begin(click: PointerEvent) {
  // A key can click a button too, but no pointer is there.
  if click.click_count == 0 { return }
  (left, top) = (click.client_x - click.x, click.client_y - click.y)
  @last = Click { left, top, width: click.width, height: click.height, time: click.time_stamp }
}

// This goes by when the two happened, since a busy page may hear of them late.
pub fn is_second_half(press: PointerEvent) -> Bool {
  click = @last else return false
  press.time_stamp - click.time < most_milliseconds
    and 0.0 <= press.client_x - click.left <= click.width
    and 0.0 <= press.client_y - click.top <= click.height
}
