// This turns the few places where a pen was seen into the smooth line that it drew.

// A place or a direction, with y pointing down.
pub data Vector { x: F64 = 0.0, y: F64 = 0.0 }
pub Vector is vector

pub type Curve = List<Vector>

pub fn Vector.length(self) -> F64 { @dot(self).sqrt() }
pub fn Vector.dot(self, other: Vector) -> F64 { @x * other.x + @y * other.y }
pub fn Vector.toward(self, other: Vector, share: F64) -> Vector { self + (other - self) * share }

// A vector of zero has no direction, and stays zero.
pub fn Vector.direction(self) -> Vector {
  if @length() == 0.0 { self } else { self / @length() }
}

pub fn length(curve: [Vector]) -> F64 {
  var total = 0.0
  for i in 1..curve.size { total += (curve[i] - curve[i - 1]).length() }
  total
}

// A cubic Bézier curve that sets off along `leaving`, and ends up going along `arriving`.
pub data Arc { from: Vector, leaving: Vector, arriving: Vector, to: Vector }

pub fn Arc.at(self, share: F64) -> Vector {
  (second, third) = (@from + @leaving, @to - @arriving)
  middle = second.toward(third, share)
  early = @from.toward(second, share).toward(middle, share)
  late = middle.toward(third.toward(@to, share), share)
  early.toward(late, share)
}

// A curve through all of the places, whose points are about `spacing` apart.
pub fn smooth(places: [Vector], spacing: F64) -> Curve {
  claim if not places.is_empty() { result.size >= 1 }

  var curve: Curve = [places.first() else return []]
  for i in 1..places.size {
    (from, to) = (places[i - 1], places[i])
    chord = to - from
    before = if i >= 2 { from - places[i - 2] } else { chord }
    after = if i + 1 < places.size { places[i + 1] - to } else { chord }
    arc = Arc { from, leaving: tangent(chord, before), arriving: tangent(chord, after), to }
    steps = (chord.length() / spacing).ceil().to_int_clamped(0, 200)
    for step in 1..=steps { curve.push(arc.at(F64(step) / F64(steps))) }
  }

  curve
}

// A pause, or a turn of well over a right angle, is kept as a corner, like the point of a v.
fn tangent(chord: Vector, neighbor: Vector) -> Vector {
  is_corner = neighbor.length() == 0.0 or chord.direction().dot(neighbor.direction()) < -0.25
  heading = if is_corner { chord } else { chord.direction() + neighbor.direction() }
  heading.direction() * chord.length() * 0.36
}
