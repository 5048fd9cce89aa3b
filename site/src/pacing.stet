// This works out how much of a note has been written at some moment, and where the pen is. The pen
// takes one step for each point of the ink.
import ./crossing { Point, Trail }
import ./ink { to_point, to_vector }
import ./note { Note }

// In the air, a step covers this many of a sample's units.
const stride = 14.0

// `done` letters are finished, and the pen is some steps into the next.
pub data Progress { done: Size = 0, steps: F64 = 0.0 }

// The ink of the letter that's being written, and the pen above it.
pub data Glimpse { trails: List<Trail>, tip: Point, is_down: Bool }

data Leg { trail: Trail, is_down: Bool }

pub fn Progress.advance(edit self, note: Note, steps: F64) {
  @steps += steps
  while @done < note.letters.size {
    needed = F64(route(note, @done).sum(leg => leg.trail.size))
    if @steps < needed { return }
    self = Progress { done: @done + 1, steps: @steps - needed }
  }

  @steps = 0.0
}

// When the message is edited, the pen goes back to the first character that changed.
pub fn Progress.follow_edit(edit self, before: [Text], after: [Text]) {
  var same = 0
  while same < min(before.size, after.size) and before[same] == after[same] { same += 1 }
  if same <= @done { self = Progress { done: same } }
}

pub fn Progress.glimpse(self, note: Note) -> Glimpse? {
  if @done >= note.letters.size { return none }
  var seen: Glimpse? = none, trails = List<Trail>(), left = @steps.to_int_clamped(0)
  for leg in route(note, @done) {
    reached = min(left, leg.trail.size - 1)
    if leg.is_down { trails.push(leg.trail[..=reached]) }
    seen = Glimpse { trails, tip: leg.trail[reached], is_down: leg.is_down }
    left -= leg.trail.size
    if left < 0 { break }
  }

  seen
}

// A letter's join and then its strokes, with a hop through the air wherever they don't meet.
fn route(note: Note, index: Int) -> List<Leg> {
  var legs = List<Leg>(), tip = resting_place(note, index)
  for trail in note.letters[index].trails() {
    start = trail.first() else continue
    if tip is some(from) and from != start { legs.push(hop(from, start, note.scale)) }
    legs.push(Leg { trail, is_down: true })
    tip = trail.last()
  }

  legs
}

// Where the letters before this one left the pen.
fn resting_place(note: Note, index: Int) -> Point? {
  before = try note.letters[..index].last_where(letter => not letter.ink.strokes.is_empty())
  (try before.ink.strokes.last()).last()
}

fn hop(from: Point, to: Point, scale: F64) -> Leg {
  (start, end) = (to_vector(from), to_vector(to))
  count = ((end - start).length() / scale / stride).to_int_clamped(2, 120)
  trail = List.filled_by(count, i => to_point(start.toward(end, F64(i) / F64(count))))
  Leg { trail, is_down: false }
}
