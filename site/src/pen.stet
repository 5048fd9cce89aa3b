// This moves the pen across the card.
import ./copybook
import ./desk
import ./pacing { Glimpse, Progress }

const steps_a_second = 560.0

var progress = Progress {}

// What the desk had when the pen last looked.
var last_typed = List<Text>()
var last_seed = 0

live letter_count = desk.note?.letters.size else 0

pub live done = min(@progress.done, @letter_count)
pub live is_writing = @done < @letter_count and copybook.lesson is none

pub live glimpse = if @is_writing and desk.note is some(note) {
  @progress.glimpse(note)
} else {
  none
}

pub fn finish() { @progress = Progress { done: @letter_count } }

// Shows what's now on the desk all at once, and doesn't take it for an edit or a new sitting.
pub fn show_whole() {
  (@last_typed, @last_seed) = (desk.typed, desk.seed)
  finish()
}

task write {
  run while @is_writing

  var last_frame = await Window.next_frame()
  loop {
    if Window.matches_media("(prefers-reduced-motion: reduce)") { return finish() }
    now = await Window.next_frame()

    // A hidden tab gets no frames, so the gap is limited.
    seconds = min(now - last_frame, 100.0) / 1000.0
    last_frame = now
    if desk.note is some(note) { @progress.advance(note, seconds * steps_a_second) }
  }
}

task follow_edits {
  restart on desk.typed

  @progress.follow_edit(@last_typed, desk.typed)
  @last_typed = desk.typed
}

task follow_sittings {
  restart on desk.seed

  if desk.seed != @last_seed { @progress = Progress {} }
  @last_seed = desk.seed
}

task follow_hand {
  restart on desk.writer, copybook.own

  @progress = Progress {}
}

// A fountain pen, whose nib is at the origin of its drawing.
pub view FountainPen(at: Glimpse) {
  live lift = if at.is_down { 0 } else { 60 }

  <g class="pen" transform="translate({at.tip.x} {at.tip.y})" stroke-width="14">
    <path d="M0,0 L-130,-700 V-2700 H130 V-700Z" transform="rotate(112)" opacity="0.09"/>
    <g transform="translate(0 {-@lift}) rotate(42)">
      <path
        d="M0,0 C-30,-190 -130,-330 -125,-430 L-80,-640 H80 L125,-430 C130,-330 30,-190 0,0Z"
        fill="#d2a847"
      />
      <path d="M0,-30 V-380 m0,-25 a22,22 0 1 0 1,0" fill="none" stroke="#6f5214"/>
      <path d="M-105,-620 L-130,-1150 H130 L105,-620Z" fill="#201d22"/>
      <path d="M-145,-1150 V-2700 C-145,-3150 145,-3150 145,-2700 V-1150Z" fill="#a53422"/>
      <path d="M-148,-1130 v-90 h296 v90Z" fill="#d2a847"/>
      <path
        d="M-75,-1330 V-2700"
        stroke="white"
        stroke-width="40"
        stroke-linecap="round"
        opacity="0.25"
      />
    </g>
  </g>
}
