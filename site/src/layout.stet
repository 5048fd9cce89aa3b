// This chooses how large to write, and puts each letter in its place on the card.
import ./curve { Vector }
import ./frailty { Frailty }
import ./ink { Ink, to_point }
import ./lines { Kind, Seat, Span }
import ./manner { Manner }
import ./robot
import ./script { Pick }
import ./shape { Bounds, Shape }
import ./spacing
import ./symbols { is_line_break, needs_ink }

// The card is seven inches by five.
pub const card_width = 14_000
pub const card_height = 10_000
const writing_width = 11_400.0
const writing_height = 8_000.0

// These are in a sample's own units, in which a small letter is 100 high.
pub const row_pitch = 310.0
const letter_gap = 25.0
const word_gap = 88.0

// A scale is the number of the card's units in one of a sample's.
const largest_scale = 7.0
const scale_for_splitting_words = 2.5

pub data Layout { inks: List<Ink>, scale: F64, first_baseline: F64 }

pub fn lay_out(picks: [Pick], manner: Manner, seed: Int) -> Layout {
  claim result.inks.size == picks.size
  claim every i in 0..picks.size { result.inks[i].strokes.size == picks[i].sample.strokes.size }

  shapes = picks.map(pick => robot.stiffen(Shape.of(pick.sample), manner.stiffness))
  spans = measure(picks, shapes, manner.stiffness)
  scale = fitting_scale(spans)
  frailty = Frailty { manner, seed, row_width: writing_width / scale }
  seats = lines.wrap(spans, frailty.room())
  origin = centered_origin(spans, seats, scale)

  var inks = List<Ink>()
  for i, shape in shapes {
    box = Bounds.of(shape.strokes)
    slack = spans[i].right - spans[i].left - box.width()
    shift = Vector { x: seats[i].x + slack / 2.0 - box.left }
    row = seats[i].row
    row_start = origin + Vector { y: F64(row) * row_pitch * scale }
    strokes = shape.strokes.map(stroke => {
      stroke.map(point => to_point(row_start + frailty.stray(point + shift, row, i) * scale))
    })

    inks.push(Ink { strokes, entry: shape.entry, exit: shape.exit })
  }

  Layout { inks, scale, first_baseline: origin.y }
}

// Sets the whole message along one long line. A robot gives every character the same room.
fn measure(picks: [Pick], shapes: [Shape], stiffness: F64) -> List<Span> {
  var spans = List<Span>()
  for i, shape in shapes {
    kind = kind_of(picks[i].symbol)
    width = if kind == :ink { Bounds.of(shape.strokes).width() } else { word_gap }
    var left = spans.last()?.right else 0.0
    if kind == :ink and spans.last() is some(before) and before.kind == :ink {
      snug = before.left + spacing.advance(shapes[i - 1], shape, letter_gap)
      left = blend(snug, left, stiffness)
    }

    spans.push(Span { kind, left, right: left + blend(width, robot.cell_width, stiffness) })
  }

  spans
}

fn blend(from: F64, to: F64, share: F64) -> F64 { from + (to - from) * share }

fn kind_of(symbol: Str) -> Kind {
  if is_line_break(symbol) { :line_break } else if needs_ink(symbol) { :ink } else { :space }
}

// The largest scale at which every row fits on the card.
fn fitting_scale(spans: [Span]) -> F64 {
  whole_words = writing_width / (lines.longest_word(spans) + 1.0)
  var scale = whole_words.clamp(scale_for_splitting_words, largest_scale)
  while extent(spans, lines.wrap(spans, writing_width / scale)).y * scale > writing_height {
    scale *= 0.96
  }

  scale
}

// The width and the height of the rows, as far as the last of the ink.
fn extent(spans: [Span], seats: [Seat]) -> Vector {
  var size = Vector {}
  for i, span in spans {
    if span.kind != :ink { continue }
    size.x = max(size.x, seats[i].x + span.right - span.left)
    size.y = F64(seats[i].row + 1) * row_pitch
  }

  size
}

// Where the first baseline has to start for the writing to be in the middle of the card.
fn centered_origin(spans: [Span], seats: [Seat], scale: F64) -> Vector {
  size = extent(spans, seats) * scale
  Vector {
    x: (F64(card_width) - min(size.x, writing_width)) / 2.0,
    y: (F64(card_height) - size.y) / 2.0 + row_pitch * 0.65 * scale,
  }
}
