// This sets letters side by side by their outlines, so that a slanted f or a capital T can lean
// over its neighbor without hitting it.
import ./curve { Vector }
import ./hand { box_bottom, box_top }
import ./shape { Bounds, Shape }

const band_height = 20
const band_count = (box_bottom - box_top) / band_height

// How far the right letter's left edge has to be from the left letter's, to leave a gap between
// their ink at every height.
pub fn advance(left: Shape, right: Shape, gap: F64) -> F64 {
  (left_box, right_box) = (Bounds.of(left.strokes), Bounds.of(right.strokes))

  // However well they'd nest, each letter's middle stays to the right of the one before.
  deepest_tuck = min(min(left_box.width(), right_box.width()) * 0.6, 70.0)
  var needed = left_box.width() - deepest_tuck

  outline = right_outline(left)
  for stroke in right.strokes {
    for point in stroke {
      needed = max(needed, outline[band(point)] - left_box.left - (point.x - right_box.left))
    }
  }

  needed + gap + elbow_room(left_box) + elbow_room(right_box)
}

// How wide the space at `index` is. Its neighbors keep the room that they'd have within a word.
pub fn space_width(letters: [Shape], index: Int, gap: F64) -> F64 {
  var width = gap
  for neighbor in [index - 1, index + 1] {
    if letters.get(neighbor) is some(letter) { width += elbow_room(Bounds.of(letter.strokes)) }
  }

  width
}

// A bare stem, such as a printed l, needs more room than its ink takes up.
fn elbow_room(box: Bounds) -> F64 {
  if box.height() < 70.0 { 0.0 } else { max(40.0 - box.width(), 0.0) / 2.0 }
}

// How far right the ink reaches in each band, or in the bands on either side of it.
fn right_outline(letter: Shape) -> List<F64> {
  var outline = List.filled(band_count, -F64.infinity())
  for stroke in letter.strokes {
    for point in stroke {
      for near in max(band(point) - 1, 0)..min(band(point) + 2, band_count) {
        outline[near] = max(outline[near], point.x)
      }
    }
  }

  outline
}

fn band(point: Vector) -> Int {
  ((point.y - F64(box_top)) / F64(band_height)).to_int_clamped(0, band_count - 1)
}
