import ./crossing { is_clear }
import ./edith { ediths_hand }
import ./fixtures { babble, bounds, distance, gap, jumble, scribbled_hand, stroke }
import ./hand { Hand, Sample }
import ./ink { to_vector }
import ./manner { Humanity, best_behavior }
import ./paths { nib_width }
import ./script { pick_samples }

// Rounding to the card's units can bring two points this much closer, or farther apart.
const rounding = 1.5

fn place(hand: Hand, message: Str, humanity: Humanity, seed: Int) -> (List<Pick>, Layout) {
  manner = Manner.at(humanity)
  picks = pick_samples(hand, symbols.split(message), manner.variety, seed)
    else panic("a sample is missing")
  (picks, lay_out(picks, manner, seed))
}

// Every letter is on the card, and the pen's width away from every other letter, in any row.
fn expect_apart(hand: Hand, message: Str, humanity: Humanity, seed: Int) {
  (_, placed) = place(hand, message, humanity, seed)
  inks = placed.inks.filter(ink => not ink.strokes.is_empty())
  boxes = inks.map(bounds)
  nib = nib_width(placed.scale)
  for i, a in boxes {
    expect nib < a.left and a.right < F64(card_width) - nib
    expect nib < a.top and a.bottom < F64(card_height) - nib
    for j, b in boxes {
      if i == j or gap(a, b) > nib { continue }
      for line in inks[i].strokes {
        for k, point in line {
          piece = [line[max(k - 1, 0)], point]
          if gap(Bounds.of([piece.map(to_vector)]), b) > nib { continue }
          expect is_clear(piece, inks[j].strokes)
          expect distance(to_vector(point), inks[j].strokes) > nib - rounding
        }
      }
    }
  }
}

test "Edith's letters and rows never run into each other" (humanity: Humanity, seed: u16) {
  set_time_limit(120s)
  expect_apart(ediths_hand, jumble(seed, 200), humanity, seed)
}

test "scribbles of any size never run into each other" (humanity: Humanity, seed: u16) {
  set_time_limit(120s)
  expect_apart(scribbled_hand(seed), babble(seed, 60), humanity, seed)
}

test "a drifting row keeps off the tails of the row above" {
  message = "gypsy jiffy\nhalf black\n".repeat(4)
  for seed in 0..8 { expect_apart(ediths_hand, message, each(62, 100), seed) }
}

test "wide letters stay apart while they're half stiff" {
  var hand = Hand()
  _ = hand.add("z", Sample { strokes: [stroke([(0, -100), (360, -100), (0, 0), (360, 0)])] })
  expect_apart(hand, "zzz", each(0..25), 1)
}

test "rows that fill their boxes don't touch" {
  var hand = Hand()
  _ = hand.add("l", Sample { strokes: [stroke([(100, -260), (100, 140)])] })
  expect_apart(hand, "ll\nll\nll", each(0, 25, 100), 1)
}

// A point of a smoothed sample and the same point of its ink. Both are in a sample's units, and are
// measured from the middle of the letter.
data Pair { given: Vector, drawn: Vector }

fn pairs_of(sample: Sample, ink: Ink, scale: F64) -> List<Pair> {
  given = centered(Shape.of(sample).strokes.flat_map(line => line))
  drawn = centered(ink.strokes.flat_map(line => line.map(point => to_vector(point) / scale)))
  List.filled_by(given.size, i => Pair { given: given[i], drawn: drawn[i] })
}

fn centered(points: [Vector]) -> List<Vector> {
  var middle = Vector {}
  for point in points { middle += point / F64(points.size) }
  points.map(point => point - middle)
}

// Where a step to the right and a step down end up, in the stretch and slant that fit best. It's a
// least-squares fit, which takes a dot or a bare stem to be unchanged in any way that can't show.
fn best_fit(pairs: [Pair]) -> (Vector, Vector) {
  weight = 2000.0
  var xx = weight, xy = 0.0, yy = weight
  var by_x = Vector { x: weight }, by_y = Vector { y: weight }
  for Pair { given, drawn } in pairs {
    (xx, xy, yy) = (xx + given.x * given.x, xy + given.x * given.y, yy + given.y * given.y)
    (by_x, by_y) = (by_x + drawn * given.x, by_y + drawn * given.y)
  }

  determinant = xx * yy - xy * xy
  ((by_x * yy - by_y * xy) / determinant, (by_y * xx - by_x * xy) / determinant)
}

// How far the ink is from its sample at the worst point, once that's been stretched and slanted.
fn misfit(pairs: [Pair], right: Vector, down: Vector) -> F64 {
  var worst = 0.0
  for Pair { given, drawn } in pairs {
    worst = max(worst, (right * given.x + down * given.y - drawn).length())
  }

  worst
}

type Stiff = Int where 0 <= it <= best_behavior
type Loose = Int where best_behavior <= it <= 100

test "up to best behavior, ink is its sample, narrowed and pulled toward a grid" (
  humanity: Stiff,
  seed: u16,
) {
  set_time_limit(120s)
  (picks, placed) = place(scribbled_hand(seed), babble(seed, 40), humanity, seed)
  stiffness = F64(best_behavior - humanity) / F64(best_behavior)
  allowed = 25.0 * stiffness + rounding / placed.scale
  for i, pick in picks {
    width = Bounds.of(Shape.of(pick.sample).strokes).width()
    narrowing = if width > 100.0 { 1.0 - stiffness * (1.0 - 100.0 / width) } else { 1.0 }
    for Pair { given, drawn } in pairs_of(pick.sample, placed.inks[i], placed.scale) {
      expect (drawn.x - given.x * narrowing).abs() < allowed and (drawn.y - given.y).abs() < allowed
    }
  }
}

test "past that, Edith's letters are stretched and slanted, but hardly bent" (
  humanity: Loose,
  seed: u16,
) {
  set_time_limit(120s)
  (picks, placed) = place(ediths_hand, jumble(seed, 160), humanity, seed)
  turned = F64(humanity - best_behavior) / F64(100 - best_behavior)
  for i, pick in picks {
    pairs = pairs_of(pick.sample, placed.inks[i], placed.scale)
    (right, down) = best_fit(pairs)
    expect misfit(pairs, right, down) < 19.0 * turned + 1.0
    expect 0.99 - 0.7 * turned < right.x < 1.01 + 0.35 * turned
    expect 0.99 - 0.65 * turned < down.y < 1.01 + 0.3 * turned
    expect right.y.abs() < 0.01 + 0.45 * turned and down.x.abs() < 0.01 + 0.8 * turned.sqrt()
  }
}

test "past that, a scribble is never flipped, and is bent by little for its size" (
  humanity: Loose,
  seed: u16,
) {
  set_time_limit(120s)
  (picks, placed) = place(scribbled_hand(seed), babble(seed, 80), humanity, seed)
  turned = F64(humanity - best_behavior) / F64(100 - best_behavior)
  for i, pick in picks {
    pairs = pairs_of(pick.sample, placed.inks[i], placed.scale)
    (right, down) = best_fit(pairs)
    box = Bounds.of(Shape.of(pick.sample).strokes)
    allowed = (15.0 + (box.width() + box.height()) / 8.0) * turned + 2.0 * rounding / placed.scale
    expect misfit(pairs, right, down) < allowed and right.x > 0.0 and down.y > 0.0
  }
}
