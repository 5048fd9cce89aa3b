// This chooses how large to write, and puts each letter in its place on the card.
import ./clearance
import ./curve { Vector }
import ./frailty { Frailty }
import ./ink { Ink, to_point }
import ./lines { Kind, Span }
import ./manner { Manner }
import ./robot
import ./script { Pick }
import ./shape { Bounds, Shape }
import ./spacing
import ./symbols { is_line_break, needs_ink }

pub const inches_wide = 7
pub const inches_high = 5

// These are in the card's own units.
const units_per_inch = 2000
pub const card_width = inches_wide * units_per_inch
pub const card_height = inches_high * units_per_inch
const writing_width = 11_400.0
const writing_height = 8_000.0
const least_margin = 500.0

// These are in a sample's own units, in which a small letter is 100 high.
const least_row_pitch = 310.0
const letter_gap = 27.0
const word_gap = 88.0

// A scale is the number of the card's units in one of a sample's.
const largest_scale = 7.0
const scale_for_splitting_words = 2.5

pub data Layout { inks: List<Ink>, scale: F64 }

pub fn lay_out(picks: [Pick], manner: Manner, seed: Int) -> Layout {
  claim result.inks.size == picks.size
  claim every i in 0..picks.size { result.inks[i].strokes.size == picks[i].sample.strokes.size }
  claim every i in 0..picks.size { result.inks[i].follows(Shape.of(picks[i].sample)) }

  shapes = picks.map(pick => robot.stiffen(Shape.of(pick.sample), manner.stiffness))
  spans = measure(picks, shapes, manner.stiffness)
  scale = fitting_scale(spans, row_pitch(shapes))
  frailty = Frailty { manner, seed, row_width: writing_width / scale }
  center_on_card(set_in_rows(shapes, spans, frailty), scale)
}

fn set_in_rows(shapes: [Shape], spans: [Span], frailty: Frailty) -> List<Shape> {
  proved require spans.size == shapes.size
  claim result.size == shapes.size
  claim every i in 0..shapes.size { result[i].follows(shapes[i]) }

  pitch = row_pitch(shapes)
  seats = lines.wrap(spans, frailty.room())
  var placed = List<Shape>()
  for i, seat in seats {
    box = Bounds.of(shapes[i].strokes)
    slack = spans[i].right - spans[i].left - box.width()
    along = Vector { x: seat.x + slack / 2.0 - box.left }
    down = Vector { y: F64(seat.row) * pitch }
    strokes = shapes[i].strokes.map(stroke => {
      stroke.map(point => frailty.stray(point + along, seat.row, i) + down)
    })

    placed.push(Shape { ..shapes[i], strokes })
  }

  nudges = clearance.nudges(placed, seats)
  List.filled_by(placed.size, i => placed[i].moved(nudges[i]))
}

// If tall or leaning letters would reach the edge, the whole note is made a little smaller.
fn center_on_card(shapes: [Shape], wanted_scale: F64) -> Layout {
  claim result.inks.size == shapes.size
  claim every i in 0..shapes.size { result.inks[i].follows(shapes[i]) }

  box = Bounds.of(shapes.flat_map(shape => shape.strokes))
  card = Vector { x: F64(card_width), y: F64(card_height) }
  safe = card - 2.0 * least_margin
  overshoot = max(box.width() / safe.x, box.height() / safe.y) * wanted_scale
  scale = wanted_scale / max(overshoot, 1.0)
  origin = (card - Vector { x: box.left + box.right, y: box.top + box.bottom } * scale) / 2.0
  inks = shapes.map(shape => {
    strokes = shape.strokes.map(stroke => stroke.map(point => to_point(origin + point * scale)))
    Ink { strokes, entry: shape.entry, exit: shape.exit }
  })

  Layout { inks, scale }
}

// A hand that overflows its guidelines gets more room between its rows.
fn row_pitch(shapes: [Shape]) -> F64 {
  max(least_row_pitch, Bounds.of(shapes.flat_map(shape => shape.strokes)).height())
}

// Sets the whole message along one long line. A robot gives every character the same room.
fn measure(picks: [Pick], shapes: [Shape], stiffness: F64) -> List<Span> {
  claim result.size == shapes.size

  var spans = List<Span>()
  for i, shape in shapes {
    kind = kind_of(picks[i].symbol)
    width = if kind == :ink {
      Bounds.of(shape.strokes).width()
    } else {
      spacing.space_width(shapes, i, word_gap)
    }

    var left = spans.last()?.right else 0.0
    if kind == :ink and spans.last() is some(before) and before.kind == :ink {
      snug = before.left + spacing.advance(shapes[i - 1], shape, letter_gap)
      left = blend(snug, left, stiffness)
    }

    // A wide letter only fits a robot's cell once it's fully stiff.
    cell = if kind == :ink { max(robot.cell_width, width) } else { robot.cell_width }
    spans.push(Span { kind, left, right: left + blend(width, cell, stiffness) })
  }

  spans
}

fn blend(from: F64, to: F64, share: F64) -> F64 { from + (to - from) * share }

fn kind_of(symbol: Str) -> Kind {
  if is_line_break(symbol) { :line_break } else if needs_ink(symbol) { :ink } else { :space }
}

// The largest scale at which every row fits on the card.
fn fitting_scale(spans: [Span], pitch: F64) -> F64 {
  whole_words = writing_width / (lines.longest_word(spans) + 1.0)
  var scale = whole_words.clamp(scale_for_splitting_words, largest_scale)
  while F64(rows_needed(spans, writing_width / scale)) * pitch * scale > writing_height {
    scale *= 0.96
  }

  scale
}

// The ink is centered on the card, so blank rows before and after it don't count.
fn rows_needed(spans: [Span], room: F64) -> Int {
  first = spans.find_where(span => span.kind == :ink) else return 0
  last = spans.find_last_where(span => span.kind == :ink) else return 0
  seats = lines.wrap(spans, room)
  seats[last].row - seats[first].row + 1
}
