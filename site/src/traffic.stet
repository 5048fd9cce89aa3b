// A join is made between two letters, but it may swing out as far as a third, even in another row.
// This checks it against all of the card's letters.
import ./crossing { Point, Trail, clear_stays_off, farthest, is_clear, stays_off }
import ./grazing { grazes }
import ./ink { Ink }

// The line meets no stroke of the letter, unless that's at one of its own two ends.
pub spec fn misses(line: [Point], letter: Ink) -> Bool {
  opaque
  stays_off(line, letter.strokes)
}

// The letters on a card, each with a frame by which it's quickly seen to be out of the way.
pub type Traffic { pub readonly inks: List<Ink>, frames: List<Frame> }
  claim @frames.size == @inks.size
  claim every k in 0..@inks.size { @frames[k].holds(@inks[k].strokes) }

pub fn Traffic.of(inks: [Ink]) -> Traffic {
  claim result.inks == inks

  Traffic { inks, frames: inks.map(ink => Frame.around(ink.strokes)) }
}

// Whether there's room for the line that joins the letter at `to` to the one before it.
pub fn Traffic.lets_by(self, line: Trail, to: Int, nib: F64) -> Bool {
  claim if result {
    every k in 0..@inks.size { misses(line, @inks[k]) }
  }

  own = Frame.around([line])
  margin = nib.ceil().to_int_clamped(0, farthest)
  for k, ink in @inks {
    if own.gap(@frames[k]) <= margin {
      is_third = k != to and k + 1 != to
      if not is_clear(line, ink.strokes) { return false }
      if is_third and grazes(line, ink.strokes, nib) { return false }
    }

    // A letter whose frame is apart from the line's would pass the exact check too.
    proof clear_stays_off(line, ink.strokes)
  }

  true
}

data Frame { low: Point, high: Point }

// With no strokes, the frame is inside out, and so is far from every other.
fn Frame.around(strokes: [Trail]) -> Frame {
  claim result.holds(strokes)

  var low = Point { x: farthest, y: farthest }, high = Point { x: -farthest, y: -farthest }
  for stroke in strokes {
    for point in stroke {
      low = Point { x: min(low.x, point.x), y: min(low.y, point.y) }
      high = Point { x: max(high.x, point.x), y: max(high.y, point.y) }
    }
  }

  Frame { low, high }
}

spec fn Frame.holds(self, strokes: [Trail]) -> Bool {
  every stroke in strokes {
    every point in stroke {
      @low.x <= point.x <= @high.x and @low.y <= point.y <= @high.y
    }
  }
}

fn Frame.gap(self, other: Frame) -> Int {
  max(
    max(@low.x - other.high.x, other.low.x - @high.x),
    max(@low.y - other.high.y, other.low.y - @high.y),
  )
}
