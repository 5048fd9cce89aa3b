// A lesson opens at the first click of a double-click, so the second lands on something that nobody
// has seen yet. That click or tap presses no button, and leaves no mark unless it draws a line.
import browser
import ./hand { BoxIndex, Spot, Stroke }
import ./tracing { Pointers, Tool, Tracing, distance_squared }

const longest_gap_ms = 500.0

// Two taps of one finger can land this many pixels apart.
const farthest_apart = 32.0

// A click can slip by less than this, in a box's units, and still not be a line.
const shortest_line = 25

// Where in the window a click or a tap was, and when.
data Click { x: F64, y: F64, time_ms: F64 }

// This is none if it was the keyboard that opened the lesson.
var first_click: Click? = none

// Whether the lesson's latest press was the second half of a double-click.
var is_second_click = false

// Call this with the click that opens a lesson.
pub fn begin(click: PointerEvent) {
  @is_second_click = false
  @first_click = if click.click_count == 0 {
    none
  } else {
    Click { x: click.client_x, y: click.client_y, time_ms: click.time_stamp }
  }
}

// Call this with every press in the lesson. A box hears of a press first, and only says where it
// landed, so this is what begins its stroke.
pub fn judge(press: PointerEvent, edit presses: Presses) {
  @is_second_click = follows_first_click(press)
  if presses.landing.take() is some(at) {
    presses.press(at.pointer, at.tool, at.box, at.spot, hold_back: @is_second_click)
  }
}

// This goes by when the pointer came down, however much later a busy page hears of it.
fn follows_first_click(press: PointerEvent) -> Bool {
  first = @first_click else return false
  press.time_stamp - first.time_ms <= longest_gap_ms
    and (press.client_x - first.x).hypot(press.client_y - first.y) <= farthest_apart
}

// Keeps a second click from the lesson's buttons. Stet drops most of them by itself, but not one
// that's held past the half second, or that the system finds too slow for a double-click.
pub fn shield(lesson: HTMLElement) {
  // It doesn't move the focus, or select a word.
  lesson.on_mousedown(press => if @is_second_click { press.prevent_default() }, capture: true)

  // Nor does it press a button, though the keyboard still can.
  lesson.on_click(
    click => if @is_second_click and click.detail > 0 { click.stop_propagation() },
    capture: true,
  )
}

data Landing { pointer: Int, tool: Tool, box: BoxIndex, spot: Spot }

// The presses in a lesson's boxes. They all go on to its pointers, but a second click is held back:
// it isn't shown, kept or taken for a stylus's writing unless it becomes a line.
pub type Presses {
  pub readonly pointers: Pointers,
  landing: Landing? = none,
  is_held_back: Bool = false,
}

pub fn Presses.new() -> Presses { Presses { pointers: Pointers() } }

pub fn Presses.land(edit self, pointer: Int, tool: Tool, box: BoxIndex, spot: Spot) {
  @landing = Landing { pointer, tool, box, spot }
}

fn Presses.press(
  edit self,
  pointer: Int,
  tool: Tool,
  box: BoxIndex,
  spot: Spot,
  hold_back: Bool = false,
) {
  claim @pointers.has_stylus == (old @pointers.has_stylus or (tool == :stylus and not hold_back))

  // After a stylus, a finger changes nothing.
  claim if tool == :finger and @pointers.has_stylus { identical(self, old self) }

  // A stylus or a mouse always begins a stroke, and so does a first finger when there's no stylus.
  claim if tool != :finger or (old @pointers.tracing is none and not @pointers.has_stylus) {
    @pointers.tracing == Tracing { pointer, tool, box, spots: [spot] }
      and @is_held_back == hold_back
  }

  if not @pointers.admits(tool) { return }
  @is_held_back = hold_back
  if hold_back {
    @pointers.begin_stroke(pointer, tool, box, spot)
  } else {
    @pointers.press(pointer, tool, box, spot)
  }
}

pub fn Presses.drag(edit self, pointer: Int, spot: Spot) {
  claim @pointers.has_stylus == old @pointers.has_stylus

  if @pointers.tracing?.pointer != pointer { return }
  @is_held_back = @stays_a_click(spot)
  @pointers.drag(pointer, spot)
}

// Gives the finished stroke, if this is the pointer that was writing.
pub fn Presses.lift(edit self, pointer: Int, spot: Spot) -> Stroke? {
  spec writing = old @pointers.tracing
  claim @pointers.has_stylus
    == (old @pointers.has_stylus or (result is not none and writing?.tool == :stylus))

  // Only a second click that has stayed in its place leaves no mark.
  claim (result is not none)
    == (writing is some(held)
      and held.pointer == pointer
      and (not old @is_held_back or distance_squared(held.spots[0], spot) >= 25 * 25))

  (tool, is_click) = (try @pointers.tracing?.tool, @stays_a_click(spot))
  stroke = try @pointers.lift(pointer, spot)
  if is_click { return none }
  @pointers.remember(tool)
  stroke
}

pub fn Presses.drop_stroke(edit self) {
  claim @pointers.has_stylus == old @pointers.has_stylus

  @pointers.drop_stroke()
}

// The stroke that a box shows while it's being written.
pub fn Presses.wet_stroke(self, box: BoxIndex) -> Stroke? {
  held = try @pointers.tracing
  if held.box == box and not @is_held_back { held.spots } else { none }
}

fn Presses.stays_a_click(self, spot: Spot) -> Bool {
  @is_held_back
    and @pointers.tracing is some(held)
    and distance_squared(held.spots[0], spot) < shortest_line * shortest_line
}
