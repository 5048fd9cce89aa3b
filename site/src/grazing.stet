// The pen's line has a width, so a join can run into a letter's ink without meeting the middle of
// any of its lines. This looks for that.
import ./crossing { Point, Trail }
import ./curve { Vector }
import ./ink { to_vector }

data Piece { from: Vector, to: Vector }

// Whether a line comes within a nib's width of some strokes, once it has been clear of them. It may
// set off along one, as a join does along the stem of a u.
pub fn grazes(line: [Point], strokes: [Trail], nib: F64) -> Bool {
  // The line is only looked at once in each stride, so the reach allows for what's in between.
  stride = nib / 4.0
  reach = nib + stride / 2.0
  var has_left = false
  for i in 1..line.size {
    piece = Piece { from: to_vector(line[i - 1]), to: to_vector(line[i]) }
    near = pieces_near(piece, strokes, reach)
    steps = ((piece.to - piece.from).length() / stride).ceil().to_int_clamped(1)
    for step in 0..=steps {
      place = piece.from.toward(piece.to, F64(step) / F64(steps))
      is_touching = near.any(other => other.distance_to(place) <= reach)
      if is_touching and has_left { return true }
      if not is_touching { has_left = true }
    }
  }

  false
}

fn pieces_near(piece: Piece, strokes: [Trail], reach: F64) -> List<Piece> {
  var near = List<Piece>()
  for stroke in strokes {
    for j in 0..stroke.size {
      other = Piece { from: to_vector(stroke[max(j - 1, 0)]), to: to_vector(stroke[j]) }
      if piece.lead_over(other) <= reach and other.lead_over(piece) <= reach { near.push(other) }
    }
  }

  near
}

// How far all of this piece is to the right of the other, or below it, whichever is more.
fn Piece.lead_over(self, other: Piece) -> F64 {
  max(
    min(@from.x, @to.x) - max(other.from.x, other.to.x),
    min(@from.y, @to.y) - max(other.from.y, other.to.y),
  )
}

fn Piece.distance_to(self, place: Vector) -> F64 {
  span = @to - @from
  share = if @from == @to { 0.0 } else { (place - @from).dot(span) / span.dot(span) }
  (place - @from.toward(@to, share.clamp(0.0, 1.0))).length()
}
