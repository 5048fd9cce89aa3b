// This redraws a letter as a cheap plotter would, by stepping between the points of a grid.
import ./curve { Vector }
import ./shape { Bounds, Shape }

pub const cell_width = 122.0
const widest_letter = 100.0
const grid = 25.0

pub fn stiffen(letter: Shape, stiffness: F64) -> Shape {
  claim result.follows(letter)

  box = Bounds.of(letter.strokes)
  strokes = letter.strokes.map(stroke => stroke.map(it => it.toward(plotted(it, box), stiffness)))
  Shape { ..letter, strokes }
}

fn plotted(point: Vector, box: Bounds) -> Vector {
  squeeze = widest_letter / max(box.width(), widest_letter)
  snap(Vector { x: (point.x - box.left) * squeeze, y: point.y })
}

fn snap(point: Vector) -> Vector {
  Vector { x: (point.x / grid).round(), y: (point.y / grid).round() } * grid
}
