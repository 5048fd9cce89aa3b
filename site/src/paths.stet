// This turns ink into SVG path data. The pen's line is drawn through exactly the points that the
// joins were checked against, with no smoothing afterward.
import math { pi }
import ./crossing { Point, Trail }
import ./curve { Curve, Vector }
import ./ink { to_point, to_vector }
import ./path_data {
  Move, draws, moves_along, read_move, read_moves, reads_each_part, reads_each_word,
}

pub fn nib_width(scale: F64) -> F64 { (7.5 * scale).round_to(1) }

pub fn line_path(trails: [Trail]) -> Text {
  claim draws(result, trails)

  lines = trails.map(polyline)
  proof if lines.size >= 1 { reads_each_part(lines) }
  proof flat_map_same(lines, line => read_moves(line), trails, trail => moves_along(trail))
  lines.join(" ")
}

pub fn curve_path(curves: [Curve]) -> Text { line_path(curves.map(it => it.map(to_point))) }

// A lone point needs a line of no length, or its round cap isn't drawn.
fn polyline(trail: [Point]) -> Text {
  require not trail.is_empty()
  claim read_moves(result) == moves_along(trail)

  words = List.filled_by(max(trail.size, 2), i => word(trail[min(i, trail.size - 1)], i == 0))
  proof reads_each_word(words)  // No word has a space, so they come apart as they were joined.
  words.join(" ")
}

fn word(point: Point, is_lifted: Bool) -> Text {
  claim read_move(result) == Move { is_lifted, x: point.x, y: point.y }
  claim not result.bytes.has(' ')

  proof int_reads_back(point.x, 0)
  proof int_reads_back(point.y, 0)
  proof cut_join(signed_decimal(point.x), ',', signed_decimal(point.y))
  if is_lifted { "M{point.x},{point.y}" } else { "{point.x},{point.y}" }
}

// A nib spreads as it's pulled downward, and ink pools where it rests. These are the swellings, to
// be filled in over the line.
pub fn swell_path(trails: [Trail], nib: F64) -> Text {
  swellings = trails.flat_map(downstrokes).map(run => swelling(run, nib))
  pools = trails.filter_map(trail => pool(trail, nib))
  (swellings + pools).map(outline => "{polyline(outline)}Z").join(" ")
}

// Without this, a full stop would be no wider than a hairline.
fn pool(trail: [Point], nib: F64) -> Trail? {
  center = to_vector(try trail.first())
  if trail.any(point => (to_vector(point) - center).length() > nib) { return none }
  List.filled_by(12, i => {
    angle = F64(i) * pi / 6.0
    to_point(center + Vector { x: angle.cos(), y: angle.sin() } * nib)
  })
}

fn downstrokes(trail: [Point]) -> List<Trail> {
  var runs = List<Trail>(), start = 0
  for end in 1..=trail.size {
    if end < trail.size and trail[end].y > trail[end - 1].y { continue }
    if end - start >= 4 { runs.push(trail[start..end]) }
    start = end
  }

  runs
}

// An outline that goes down one side of a downstroke, and back up the other.
fn swelling(run: [Point], nib: F64) -> Trail {
  var down: Trail = [], up: Trail = []
  for i in 1..run.size - 1 {
    along = (to_vector(run[i + 1]) - to_vector(run[i - 1])).direction()
    pressure = (pi * F64(i) / F64(run.size - 1)).sin() * along.y
    across = Vector { x: along.y, y: -along.x } * nib * (0.42 + 0.42 * pressure)
    down.push(to_point(to_vector(run[i]) + across))
    up.push(to_point(to_vector(run[i]) - across))
  }

  down + up.reversed()
}
