// Ink is a letter in its final place on the card.
import ./crossing { Point, Trail, farthest }
import ./curve { Vector }
import ./shape { Shape }

// The pen enters at the start of the stroke `entry`, and leaves at the end of the stroke `exit`.
pub data Ink { strokes: List<Trail>, entry: Int = 0, exit: Int = 0 }

// A point for each of the shape's points, stroke by stroke, with the same entry and exit.
pub spec fn Ink.follows(self, shape: Shape) -> Bool {
  @entry == shape.entry
    and @exit == shape.exit
    and @strokes.size == shape.strokes.size
    and every k in 0..@strokes.size { @strokes[k].size == shape.strokes[k].size }
}

pub fn Ink.entry_point(self) -> Point? { (try @strokes.get(@entry)).first() }
pub fn Ink.exit_point(self) -> Point? { (try @strokes.get(@exit)).last() }

pub fn Ink.entry_heading(self) -> Vector { heading(@strokes[@entry]) }
pub fn Ink.exit_heading(self) -> Vector { -heading(@strokes[@exit].reversed()) }

// The way that a stroke sets off. It looks two points ahead, since a pen jitters as it lands.
fn heading(stroke: [Point]) -> Vector {
  (to_vector(stroke[min(2, stroke.size - 1)]) - to_vector(stroke[0])).direction()
}

pub fn to_vector(point: Point) -> Vector { Vector { x: F64(point.x), y: F64(point.y) } }

pub fn to_point(place: Vector) -> Point {
  Point {
    x: place.x.round().to_int_clamped(-farthest, farthest),
    y: place.y.round().to_int_clamped(-farthest, farthest),
  }
}
