// Stiffening and straying can bring two letters together, or two rows. This moves them apart again,
// by no more than it takes, so most aren't moved at all.
import ./curve { Vector }
import ./lines { Seat }
import ./shape { Bounds, Shape }

// These are in a sample's units. The gap is a little more than the width of the pen's line.
const least_gap = 8.0
const lane_width = 4.0

// How far to move each letter. One that moves right takes the rest of its row along, and a row that
// moves down takes the rows below it.
pub fn nudges(letters: [Shape], seats: [Seat]) -> List<Vector> {
  proved require seats.size == letters.size
  claim result.size == letters.size

  var moves = List<Vector>(), drop = 0.0, start = 0
  var above = Front.facing(:down, letters)
  for end in 1..=letters.size {
    invariant moves.size == start and start < end

    if end < letters.size and seats[end].row == seats[start].row { continue }
    row = letters[start..end]
    shifts = spread(row)
    for i, letter in row {
      drop += above.push_needed(letter, Vector { x: shifts[i], y: drop })
    }

    for i, letter in row {
      moves.push(Vector { x: shifts[i], y: drop })
      above.cover(letter, moves[start + i])
    }

    start = end
  }

  moves
}

// How far right each of a row's letters has to go.
fn spread(row: [Shape]) -> List<F64> {
  var shifts = List<F64>(), shift = 0.0
  var before = Front.facing(:right, row)
  for letter in row {
    shift += before.push_needed(letter, Vector { x: shift })
    before.cover(letter, Vector { x: shift })
    shifts.push(shift)
  }

  shifts
}

type Way = right | down

fn Way.along(self, point: Vector) -> F64 {
  if self == :right { point.x } else { point.y }
}

fn Way.across(self, point: Vector) -> F64 {
  if self == :right { point.y } else { point.x }
}

// How far the ink has got in some direction, in each of many narrow lanes. The first and last lanes
// also stand for all that's beyond them.
type Front { way: Way, edge: F64, lanes: List<F64> }

fn Front.facing(way: Way, letters: [Shape]) -> Front {
  box = Bounds.of(letters.flat_map(letter => letter.strokes))
  (edge, breadth) = if way == :right { (box.top, box.height()) } else { (box.left, box.width()) }
  Front {
    way,
    edge,
    lanes: List.filled((breadth / lane_width).to_int_clamped(0) + 1, -F64.infinity()),
  }
}

fn Front.lane(self, across: F64) -> Int {
  ((across - @edge) / lane_width).to_int_clamped(0, @lanes.size - 1)
}

// How much farther a letter has to go, for every piece of its strokes to be ahead of the front.
fn Front.push_needed(self, letter: Shape, offset: Vector) -> F64 {
  var needed = 0.0
  for stroke in letter.strokes {
    for j in 0..stroke.size {
      (low, high) = corners(stroke, j, offset)
      for lane in @lane(@way.across(low))..=@lane(@way.across(high)) {
        needed = max(needed, @lanes[lane] - @way.along(low))
      }
    }
  }

  needed
}

// Moves the front past a letter, and past the gap around it.
fn Front.cover(edit self, letter: Shape, offset: Vector) {
  for stroke in letter.strokes {
    for j in 0..stroke.size {
      (low, high) = corners(stroke, j, offset)
      for lane in @lane(@way.across(low) - least_gap)..=@lane(@way.across(high) + least_gap) {
        @lanes[lane] = max(@lanes[lane], @way.along(high) + least_gap)
      }
    }
  }
}

// The top left and bottom right of the piece that ends at a stroke's point j.
fn corners(stroke: [Vector], j: Int, offset: Vector) -> (Vector, Vector) {
  (from, to) = (stroke[max(j - 1, 0)], stroke[j])
  (
    Vector { x: min(from.x, to.x) + offset.x, y: min(from.y, to.y) + offset.y },
    Vector { x: max(from.x, to.x) + offset.x, y: max(from.y, to.y) + offset.y },
  )
}
