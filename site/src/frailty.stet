// These are the ways in which a human hand strays. Lengths are in a sample's units, where a small
// letter is 100 high.
import extra/perlin
import ./curve { Vector }
import ./manner { Manner }

// The writer notices the margin when this much of the row is left.
const crowded_share = 0.35

// The hand is as tired as it gets after this many characters.
const stamina = 130.0

// One sitting at the desk, writing rows of some width.
pub data Frailty { manner: Manner, seed: Int, row_width: F64 }

// How much writing a row can be made to hold. Crowding squeezes exactly this into its width.
pub fn Frailty.room(self) -> F64 {
  @row_width * (1.0 - crowded_share + crowded_share / (1.0 - @squeeze()))
}

fn Frailty.squeeze(self) -> F64 { 0.33 * @manner.crowding }

// Moves a point of the character at `index`, which is measured from the start of its row's
// baseline. Neighbors stray together, so they don't run into each other.
pub fn Frailty.stray(self, point: Vector, row: Int, index: Int) -> Vector {
  (x, cramp) = @crowd(point.x)
  tiredness = @manner.fatigue * min(F64(index) / stamina, 1.0)
  drift = @manner.drift
  along = Vector { x: point.x, y: 5000.0 * F64(row) + 777.0 }

  size =
    (1.0 + 0.2 * drift * @wave(1, along, 520.0)) * (1.0 - 0.3 * tiredness) * (1.0 - 0.2 * cramp)
  slant = 0.2 * drift.sqrt() + 0.36 * drift * @wave(2, along, 2900.0) + 0.25 * tiredness
  wander = 26.0 * drift * @wave(3, along, 1800.0)
  sag = 70.0 * tiredness * (x / @row_width - 0.4) + 85.0 * cramp * cramp

  spot = along + Vector { y: point.y }
  tremor = Vector { x: @wave(4, spot, 75.0), y: @wave(5, spot, 75.0) } * 6.0 * tiredness
  Vector { x: x - slant * size * point.y, y: size * point.y + wander + sag } + tremor
}

// Gives where a place along the row ends up, and how cramped it is there, from 0 to 1.
fn Frailty.crowd(self, x: F64) -> (F64, F64) {
  zone = @row_width * crowded_share
  depth = (x - (@row_width - zone)) / zone
  if depth <= 0.0 { return (x, 0.0) }
  squeezed = depth / (1.0 + @squeeze() * depth)
  (@row_width - zone + squeezed * zone, squeezed * @manner.crowding)
}

// Smooth noise from -1 to 1. Each channel is unrelated to the others.
fn Frailty.wave(self, channel: u64, at: Vector, length: F64) -> F64 {
  perlin.Noise { grid_spacing: length, seed: (u64.wrap(@seed) *% 8) +% channel }.sample(at.x, at.y)
}
