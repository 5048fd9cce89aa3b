// A tracing is a stroke whose pen is still on the paper.
import ./hand { BoxIndex, Spot, Stroke, box_bottom, box_top, box_width }

// Smaller moves than this are mostly jitter, and would use up storage.
const smallest_move = 9

pub data Tracing { pointer: Int, box: BoxIndex, spots: Stroke }

pub fn Tracing.move_to(edit self, spot: Spot) {
  if @is_away_from(spot, smallest_move) { @spots.push(spot) }
}

// The stroke ends where the pen lifted, since that's where a join will start from.
pub fn Tracing.lift_at(self, spot: Spot) -> Stroke {
  if @is_away_from(spot, 3) { @spots + [spot] } else { @spots }
}

fn Tracing.is_away_from(self, spot: Spot, distance: Int) -> Bool {
  last = @spots[@spots.size - 1]
  (spot.x - last.x).pow(2) + (spot.y - last.y).pow(2) >= distance * distance
}

// The spot under a pointer, in a box that's shown `width` pixels wide. It stops at the box's edges.
pub fn spot_at(x: F64, y: F64, width: F64) -> Spot {
  scale = F64(box_width) / width
  Spot {
    x: (x * scale).round().to_int_clamped(0, box_width),
    y: (y * scale + F64(box_top)).round().to_int_clamped(box_top, box_bottom),
  }
}
