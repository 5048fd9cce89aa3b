// This decides whether a connecting line touches a letter. Ink on the card has whole-number
// coordinates, so that no answer depends on rounding.

pub const farthest = 100_000

pub type Coordinate = Int where -farthest <= it <= farthest
pub data Point { x: Coordinate, y: Coordinate }

// Straight pieces that run from each point to the next. A single point is a dot.
pub type Trail = List<Point>

// Whether a trail stays off some ink all the way, apart from at its own two ends.
pub fn is_clear(trail: [Point], ink: [Trail]) -> Bool {
  claim result == (every i in 1..trail.size {
    every stroke in ink {
      every j in 0..stroke.size { piece_is_clear(trail, i, stroke, j) }
    }
  })

  for i in 1..trail.size {
    for stroke in ink {
      for j in 0..stroke.size {
        if not piece_is_clear(trail, i, stroke, j) { return false }
      }
    }
  }

  true
}

// A piece is numbered by the point that it ends at. A stroke's piece 0 is just its first point.
fn piece_is_clear(trail: [Point], i: Int, stroke: [Point], j: Int) -> Bool {
  require 1 <= i < trail.size and 0 <= j < stroke.size

  (a, b) = (trail[i - 1], trail[i])
  (c, d) = (stroke[max(j - 1, 0)], stroke[j])
  are_apart(a, b, c, d)
    or (i == 1 and leaves(a, b, c, d))
    or (i == trail.size - 1 and leaves(b, a, c, d))
}

// True only if the pieces from a to b and from c to d have no point in common.
fn are_apart(a: Point, b: Point, c: Point, d: Point) -> Bool {
  max(a.x, b.x) < min(c.x, d.x)
    or max(c.x, d.x) < min(a.x, b.x)
    or max(a.y, b.y) < min(c.y, d.y)
    or max(c.y, d.y) < min(a.y, b.y)
    or have_same_sign(side(a, b, c), side(a, b, d))
    or have_same_sign(side(c, d, a), side(c, d, b))
}

// True only if those pieces have no point in common but a.
fn leaves(a: Point, b: Point, c: Point, d: Point) -> Bool {
  if c == d { c == a and a != b } else { side(c, d, a) == 0 and side(c, d, b) != 0 }
}

// This is positive on one side of the line through a and b, negative on the other, and 0 on it.
fn side(a: Point, b: Point, point: Point) -> Int {
  (b.x - a.x) * (point.y - a.y) - (b.y - a.y) * (point.x - a.x)
}

fn have_same_sign(m: Int, n: Int) -> Bool { (m > 0 and n > 0) or (m < 0 and n < 0) }

// The rest of this file shows that the check means what it should.

// Going s nths of the way from a to b gets to the same place as going t nths from c to d.
spec fn meet(a: Point, b: Point, c: Point, d: Point, s: Int, t: Int, n: Int) -> Bool {
  n > 0
    and 0 <= s <= n
    and 0 <= t <= n
    and a.x * (n - s) + b.x * s == c.x * (n - t) + d.x * t
    and a.y * (n - s) + b.y * s == c.y * (n - t) + d.y * t
}

// Wherever the trail meets the ink, that's its very start or its very end. This is plain geometry,
// and shares nothing with the check above.
pub spec fn stays_off(trail: [Point], ink: [Trail]) -> Bool {
  every i in 1..trail.size {
    every k in 0..ink.size {
      every j in 0..ink[k].size {
        every at: Meeting {
          if meet(trail[i - 1], trail[i], ink[k][max(j - 1, 0)], ink[k][j], at.s, at.t, at.n) {
            (i == 1 and at.s == 0) or (i == trail.size - 1 and at.s == at.n)
          }
        }
      }
    }
  }
}

spec data Meeting { s: Int, t: Int, n: Int }

pub proof fn clear_stays_off(trail: [Point], ink: [Trail]) {
  require is_clear(trail, ink)
  claim stays_off(trail, ink)

  prove every i in 1..trail.size {
    every k in 0..ink.size {
      every j in 0..ink[k].size {
        every at: Meeting {
          if meet(trail[i - 1], trail[i], ink[k][max(j - 1, 0)], ink[k][j], at.s, at.t, at.n) {
            (i == 1 and at.s == 0) or (i == trail.size - 1 and at.s == at.n)
          }
        }
      }
    }
  } by {
    meets_only_at_its_ends(trail, ink, i, k, j, at.s, at.t, at.n)
  }
}

proof fn meets_only_at_its_ends(
  trail: [Point],
  ink: [Trail],
  i: Int,
  k: Int,
  j: Int,
  s: Int,
  t: Int,
  n: Int,
) {
  require is_clear(trail, ink)
  require 1 <= i < trail.size and 0 <= k < ink.size and 0 <= j < ink[k].size
  require meet(trail[i - 1], trail[i], ink[k][max(j - 1, 0)], ink[k][j], s, t, n)
  claim (i == 1 and s == 0) or (i == trail.size - 1 and s == n)

  (a, b, c, d) = (trail[i - 1], trail[i], ink[k][max(j - 1, 0)], ink[k][j])
  spans_overlap(a.x, b.x, c.x, d.x, s, t, n)
  spans_overlap(a.y, b.y, c.y, d.y, s, t, n)
  ends_straddle(a, b, c, d, s, t, n)
  ends_straddle(c, d, a, b, t, s, n)
}

// Along one axis, pieces that meet have to overlap.
proof fn spans_overlap(a: Int, b: Int, c: Int, d: Int, s: Int, t: Int, n: Int) {
  require n > 0 and 0 <= s <= n and 0 <= t <= n
  require a * (n - s) + b * s == c * (n - t) + d * t
  claim max(a, b) >= min(c, d) and max(c, d) >= min(a, b)
  claim if c == d and c == a and a != b { s == 0 }
  claim if c == d and c == b and a != b { s == n }
}

// A piece that meets a line can't have both of its ends on one side of it.
proof fn ends_straddle(a: Point, b: Point, c: Point, d: Point, s: Int, t: Int, n: Int) {
  require meet(a, b, c, d, s, t, n)
  claim not have_same_sign(side(c, d, a), side(c, d, b))
  claim if side(c, d, a) == 0 and side(c, d, b) != 0 { s == 0 }
  claim if side(c, d, b) == 0 and side(c, d, a) != 0 { s == n }

  prove side(c, d, a) * (n - s) + side(c, d, b) * s == 0
}
