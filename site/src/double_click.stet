// A lesson opens at the first click of a double-click, so the second lands on something that nobody
// has seen yet. This tells that second click or tap from other presses.

const longest_gap_ms = 500.0

// Two taps of one finger can land this many pixels apart.
const farthest_apart = 32.0

// Where in the window a click or a tap was, and when.
pub data Click { x: F64, y: F64, time_ms: F64 }

// This is none if it was the keyboard that pressed the button.
pub fn Click.of(event: PointerEvent) -> Click? {
  if event.click_count == 0 { return none }
  Click { x: event.client_x, y: event.client_y, time_ms: event.time_stamp }
}

// This goes by when the pointer came down, however much later a busy page hears of it.
pub fn is_second_click(press: PointerEvent, first: Click?) -> Bool {
  click = first else return false
  press.time_stamp - click.time_ms <= longest_gap_ms
    and (press.client_x - click.x).hypot(press.client_y - click.y) <= farthest_apart
}
