// The dial, and a website's opinion of whoever turned it. The picture answers the pointer, and a
// hidden slider answers keys and screen readers.
import icons { Icon }
import ./desk
import ./manner { Humanity }

const dial_width = 320.0
const pivot_x = 160.0
const pivot_y = 130.0

// The needle swings this many degrees each way from upright.
const swing = 90.0

const passing_mark = 40

table verdict(humanity: Humanity) -> Str {
  0..=12  => "Beep. Access denied."
  13..=39 => "Suspiciously neat."
  40..=64 => "Probably a person."
  65..=87 => "Has had a long day."
  else    => "No machine is this tired."
}

pub view Dial() {
  var is_turning = false

  <div class="dial">
    <input
      class="sr-only"
      type="range"
      min="0"
      max="100"
      aria-label="How human"
      value={desk.humanity}
      on.input={desk.turn_dial(value)}
    />
    <svg
      id="dial"
      viewBox="0 0 {dial_width} 172"
      aria-hidden="true"
      on.pointerdown={
        @is_turning = event.button == 0
        if @is_turning { turn_toward(event) }
      }
      on.pointermove={if @is_turning { turn_toward(event) }}
      on.pointerup={@is_turning = false}
      on.pointercancel={@is_turning = false}
    >
      <Face/>
    </svg>
    <Verdict/>
  </div>
}

fn turn_toward(event: PointerEvent) {
  scale = dial_width / event.width
  degrees = (event.x * scale - pivot_x).atan2(pivot_y - event.y * scale).to_degrees()
  desk.turn_dial((50.0 + 50.0 * degrees / swing).round().to_int_clamped(0, 100))
}

fn angle_of(setting: Int) -> F64 { swing * F64(setting - 50) / 50.0 }

view Face() {
  <g transform="translate({pivot_x} {pivot_y})">
    for setting in 0..=100 by 4 {
      // The marks lose their composure along with the writing.
      wobble = F64(setting * setting) / 750.0
      <path
        class="mark"
        class.reached={setting <= desk.humanity}
        d="M0,-96 c{wobble},-8 {-wobble},-16 0,-24"
        transform="rotate({angle_of(setting)})"
      />
    }
    <g class="needle" transform="rotate({angle_of(desk.humanity)})">
      <path d="M-9,-24 L0,-90 L9,-24Z"/>
      <circle r="31"/>
    </g>
    <text class="reading" y="8">"{desk.humanity}"</text>
    <text class="robotic" x="-108" y="26">"ROBOTIC"</text>
    <text class="human" x="108" y="25">"hopelessly"</text>
    <text class="human" x="112" y="39">"human"</text>
  </g>
}

view Verdict() {
  live passes = desk.humanity >= passing_mark

  <div class="verdict" class.passes={@passes}>
    <span class="tick" role="img" aria-label={if @passes { "Passed" } else { "Failed" }}>
      <Icon name={if @passes { icons.check } else { icons.x }}/>
    </span>
    <strong>"I’m not a robot"</strong>
    <small>{verdict(desk.humanity)}</small>
  </div>
}
