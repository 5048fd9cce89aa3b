// This looks for a line from where the pen leaves one letter to where it enters the next. The
// curves are only proposals, and the checks in crossing.stet and grazing.stet decide.
import ./crossing { Point, Trail, clear_stays_off, is_clear, stays_off }
import ./curve { Arc, Vector }
import ./grazing { grazes }
import ./ink { Ink, to_point, to_vector }

const pieces_in_a_join = 12

// A blocked link keeps the line that was turned down, so that the page can show why.
pub type Link = lifted | joined(Trail) | blocked(Trail)

// The line runs from one letter's exit to the other's entry, and meets neither on the way. This is
// the rule, so it calls none of the code that makes or checks a join.
pub spec fn cuts_neither(line: [Point], left: Ink, right: Ink) -> Bool {
  opaque
  line.size >= 2
    and 0 <= left.exit < left.strokes.size
    and 0 <= right.entry < right.strokes.size
    and left.strokes[left.exit].last() == line[0]
    and right.strokes[right.entry].first() == line[line.size - 1]
    and stays_off(line, left.strokes)
    and stays_off(line, right.strokes)
}

fn connects_cleanly(line: [Point], left: Ink, right: Ink) -> Bool {
  claim if result { cuts_neither(line, left, right) } by {
    // The exact check misses no meeting point, with either letter.
    if result {
      clear_stays_off(line, left.strokes)
      clear_stays_off(line, right.strokes)
    }
  }

  line.size >= 2
    and left.exit_point() == line[0]
    and right.entry_point() == line[line.size - 1]
    and is_clear(line, left.strokes)
    and is_clear(line, right.strokes)
}

// A pen doesn't go backward to join on, or farther than `reach`.
pub fn link(left: Ink, right: Ink, reach: F64, nib: F64) -> Link {
  claim if result is :joined(line) { cuts_neither(line, left, right) }

  (some(exit), some(entry)) = (left.exit_point(), right.entry_point()) else return :lifted
  (from, to) = (to_vector(exit), to_vector(entry))
  if to.x <= from.x or (to - from).length() > reach { return :lifted }

  arcs = proposals(from, left.exit_heading(), right.entry_heading(), to)
  for arc in arcs {
    line =
      List.filled_by(pieces_in_a_join + 1, i => to_point(arc.at(F64(i) / F64(pieces_in_a_join))))
    if not connects_cleanly(line, left, right) { continue }
    if grazes(line, left.strokes, nib) or grazes(line.reversed(), right.strokes, nib) { continue }
    return :joined(line)
  }

  :blocked([exit, entry])
}

// The most graceful comes first.
fn proposals(from: Vector, leaving: Vector, arriving: Vector, to: Vector) -> List<Arc> {
  (span, along) = ((to - from).length(), (to - from).direction())

  // A stroke that's heading right flows into the join. One that ends going down turns up in a small
  // hook, and any other meets the join at a corner.
  turning = if leaving.y > 0.7 { Vector { x: 1.0, y: 0.6 } } else { along + Vector { x: 1.0 } }
  onward = if leaving.x > 0.3 { leaving } else { turning.direction() }
  inward = if arriving.x > 0.3 and arriving.dot(along) > 0.3 { arriving } else { along }

  flowing = Arc { from, leaving: onward * span * 0.35, arriving: inward * span * 0.35, to }
  straight = Arc { from, leaving: along * span / 3.0, arriving: along * span / 3.0, to }

  // A round letter, such as an a, starts on its far side and heads back, so the pen may climb over
  // it from the last letter's tail. An arch anywhere else would look like a stray loop.
  if arriving.x > -0.75 or leaving.x <= 0.3 { return [flowing, straight] }
  climb = Vector { x: 0.25, y: -0.2 }
  arched = Arc { from, leaving: climb * span, arriving: Vector { x: 0.66, y: 0.42 } * span, to }
  [flowing, straight, arched]
}
