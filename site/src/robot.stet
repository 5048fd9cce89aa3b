// This redraws a letter as a plotter would, in straight lines between the points of a grid.
import ./curve { Curve, Vector }
import ./shape { Bounds, Shape }

pub const cell_width = 116.0
const widest_letter = 80.0
const grid = 20.0

// A bend that's shallower than this is ironed out.
const slightest_bend = 11.0

pub fn stiffen(letter: Shape, stiffness: F64) -> Shape {
  claim result.strokes.size == letter.strokes.size

  if stiffness == 0.0 { return letter }
  box = Bounds.of(letter.strokes)
  Shape { ..letter, strokes: letter.strokes.map(stroke => stiffen_stroke(stroke, box, stiffness)) }
}

fn stiffen_stroke(stroke: Curve, box: Bounds, stiffness: F64) -> Curve {
  squeeze = widest_letter / max(box.width(), widest_letter)
  var plotted = stroke.map(point => Vector { x: (point.x - box.left) * squeeze, y: point.y })
  straighten(edit plotted)
  List.filled_by(stroke.size, i => stroke[i].toward(plotted[i], stiffness))
}

// This finds the corners by Douglas and Peucker's method, and lines up the points between them.
fn straighten(edit stroke: Curve) {
  original = copy stroke
  var stretches: List<(Int, Int)> = [(0, stroke.size - 1)]
  while stretches.pop() is some((first, last)) {
    if sharpest_bend(original[first..=last]) is some(offset) {
      stretches.extend([(first, first + offset), (first + offset, last)])
      continue
    }

    (from, to) = (snap(original[first]), snap(original[last]))
    for i in first..=last {
      stroke[i] = from.toward(to, F64(i - first) / F64(max(last - first, 1)))
    }
  }
}

// The point that's farthest from a straight line between the two ends, if that's far enough.
fn sharpest_bend(points: [Vector]) -> Int? {
  (from, chord) = (points[0], points[points.size - 1] - points[0])
  var sharpest: Int? = none, farthest = slightest_bend
  for i in 1..points.size - 1 {
    along = (points[i] - from).dot(chord.direction()).clamp(0.0, chord.length())
    distance = (points[i] - from - chord.direction() * along).length()
    if distance > farthest { (sharpest, farthest) = (i, distance) }
  }

  sharpest
}

fn snap(point: Vector) -> Vector {
  Vector { x: (point.x / grid).round(), y: (point.y / grid).round() } * grid
}
