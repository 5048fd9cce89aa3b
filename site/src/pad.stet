// A pad is one box with guidelines, in which to write a sample.
import browser
import ./double_click { Presses }
import ./hand {
  BoxIndex, Sample, Spot, Stroke, ascender_line, box_bottom, box_top, box_width, descender_line,
  waist_line,
}
import ./paths { curve_path }
import ./shape { Shape, smoothed }
import ./tracing { Tool, spot_at }

pub view Pad(sample: Sample, box: BoxIndex, edit presses: Presses, on.stroke: Stroke) {
  // The stroke begins when this event reaches the lesson.
  fn press(event: PointerEvent) {
    if event.button == 0 and is_inside(event) {
      @presses.land(event.id, tool_of(event), box, spot_under(event))
    }
  }

  fn lift(event: PointerEvent) {
    if @presses.lift(event.id, spot_under(event)) is some(stroke) { on.stroke(stroke) }
  }

  <svg
    class="pad"
    viewBox="0 {box_top} {box_width} {box_bottom - box_top}"
    role="img"
    aria-label="Sample {box + 1}"
    on.pointerdown={press(event)}
    on.pointermove={for spot in spots_passed(event) { @presses.drag(event.id, spot) }}
    on.pointerup={lift(event)}
    on.pointercancel={if @presses.pointers.tracing?.pointer == event.id { @presses.drop_stroke() }}
    // A browser gives a broad touch to the nearest thing that hears clicks. Without this, that
    // would be a button, even if the touch's middle is in the box.
    on.mount={element.on_click(_ => {})}
  >
    <Guidelines/>
    <Followed letter={Shape.of(sample)}/>
    if @presses.wet_stroke(box) is some(spots) {
      <path class="line wet" d={curve_path([smoothed(spots)])}/>
    }
  </svg>
}

fn tool_of(event: PointerEvent) -> Tool {
  // A palm is only ignored if it's taken for a finger, and the pen for a stylus.
  claim (result == :finger) == event.touch
  claim (result == :stylus) == (event.pen and not event.touch)

  if event.touch { :finger } else if event.pen { :stylus } else { :mouse }
}

// The box is also given a broad touch that has just missed it.
fn is_inside(event: PointerEvent) -> Bool {
  0.0 <= event.x <= event.width and 0.0 <= event.y <= event.height
}

fn spot_under(event: PointerEvent) -> Spot { spot_at(event.x, event.y, event.width) }

// A busy page gets one event for all the moves that it has missed. Some browsers can't list them.
fn spots_passed(event: PointerEvent) -> List<Spot> {
  merged = browser.event_of(event.handle)?.as<browser.PointerEvent>()
    else panic("it isn't a pointer's event")
  moves = merged.get_coalesced_events() catch _ { [] }
  if moves.is_empty() { return [spot_under(event)] }

  (left, top) = (event.client_x - event.x, event.client_y - event.y)
  moves.map(move => spot_at(move.client_x - left, move.client_y - top, event.width))
}

view Guidelines() {
  <rect class="band" y={waist_line} width={box_width} height={-waist_line}/>
  <path class="guide" d="M0,{ascender_line} H{box_width} M0,{descender_line} H{box_width}"/>
  <path class="guide waist" d="M0,{waist_line} H{box_width}"/>
  <path class="guide baseline" d="M0,0 H{box_width}"/>
}

// A sample, with the places where its pen was found to enter and leave.
view Followed(letter: Shape) {
  <path class="line dry" d={curve_path(letter.strokes)}/>
  if letter.entry_point() is some(at) { <circle class="entry" cx={at.x} cy={at.y} r="13"/> }
  if letter.exit_point() is some(at) { <circle class="exit" cx={at.x} cy={at.y} r="8"/> }
}
