// A shape is a sample that has been smoothed, and whose pen has been followed in and out.
import ./curve { Curve, Vector }
import ./hand { Sample, Stroke, waist_line }

const point_spacing = 8.0

// The pen enters at the start of the stroke `entry`, and leaves at the end of the stroke `exit`.
pub data Shape { strokes: List<Curve>, entry: Int = 0, exit: Int = 0 }

pub fn Shape.of(sample: Sample) -> Shape {
  claim result.strokes.size == sample.strokes.size
  claim every k in 0..sample.strokes.size { result.strokes[k].size >= 1 }
  claim if sample.is_written() { 0 <= result.entry <= result.exit < sample.strokes.size }

  strokes = sample.strokes.map(smoothed)
  in_body = body_of(strokes)
  Shape {
    strokes,
    entry: in_body.find(true) else 0,
    exit: in_body.find_last_where(it => it) else 0,
  }
}

pub fn smoothed(stroke: Stroke) -> Curve {
  curve.smooth(stroke.map(spot => Vector { x: F64(spot.x), y: F64(spot.y) }), point_spacing)
}

// Which strokes a letter may join on by. Dots, accents and crossbars aren't among them, however
// large they are and whenever they were drawn, unless the character has nothing else.
fn body_of(strokes: [Curve]) -> List<Bool> {
  has_body = not strokes.all(is_mark)
  lengths = strokes.map(it => if has_body and is_mark(it) { none } else { some(curve.length(it)) })
  longest = lengths.filter_map(it => it).max() else return []
  lengths.map(it => it is some(length) and length >= longest * 0.25)
}

fn is_mark(stroke: Curve) -> Bool {
  box = Bounds.of([stroke])
  is_dot = max(box.width(), box.height()) < 20.0
  is_accent = box.bottom < F64(waist_line)
  is_cedilla = box.top > F64(waist_line) * 0.1
  is_crossbar = box.height() < box.width() * 0.4 and box.bottom < F64(waist_line) * 0.4
  is_dot or is_accent or is_cedilla or is_crossbar
}

// A point for each of the other's points, stroke by stroke, with the same entry and exit.
pub spec fn Shape.follows(self, other: Shape) -> Bool {
  @entry == other.entry
    and @exit == other.exit
    and @strokes.size == other.strokes.size
    and every k in 0..@strokes.size { @strokes[k].size == other.strokes[k].size }
}

pub fn Shape.moved(self, offset: Vector) -> Shape {
  claim result.follows(self)

  Shape { ..self, strokes: @strokes.map(stroke => stroke.map(point => point + offset)) }
}

pub fn Shape.entry_point(self) -> Vector? { (try @strokes.get(@entry)).first() }
pub fn Shape.exit_point(self) -> Vector? { (try @strokes.get(@exit)).last() }

pub data Bounds { left: F64 = 0.0, right: F64 = 0.0, top: F64 = 0.0, bottom: F64 = 0.0 }

pub fn Bounds.of(strokes: [Curve]) -> Bounds {
  start = strokes.first()?.first() else return Bounds {}
  var box = Bounds { left: start.x, right: start.x, top: start.y, bottom: start.y }
  for stroke in strokes {
    for point in stroke {
      (box.left, box.right) = (min(box.left, point.x), max(box.right, point.x))
      (box.top, box.bottom) = (min(box.top, point.y), max(box.bottom, point.y))
    }
  }

  box
}

pub fn Bounds.width(self) -> F64 { @right - @left }
pub fn Bounds.height(self) -> F64 { @bottom - @top }
