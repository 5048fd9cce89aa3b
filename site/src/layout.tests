import random
import ./crossing { Point, is_clear }
import ./edith { ediths_hand }
import ./fixtures { babble, scribbled_hand, stroke }
import ./hand { Hand, Sample }
import ./ink { to_vector }
import ./manner { Humanity }
import ./paths { nib_width }
import ./script { pick_samples }

// Rounding to the card's units can bring two points this much closer, or farther apart.
const rounding = 1.5

fn place(hand: Hand, message: Str, humanity: Humanity, seed: Int) -> (List<Pick>, Layout) {
  manner = Manner.at(humanity)
  picks = pick_samples(hand, symbols.split(message), manner.variety, seed)
    else panic("a sample is missing")
  (picks, lay_out(picks, manner, seed))
}

// Words made of all that Edith can write, with more small letters than the rest.
fn jumble(seed: Int, length: Int) -> Text {
  var rng = random.new(seed)
  keys = ediths_hand.sheets.keys()
  List
    .filled_by(length, _ => {
      if rng.below(6) == 0 { return " " }
      among = if rng.below(2) == 0 { 26 } else { keys.size }
      keys[rng.below(among)]
    })
    .join("")
}

fn bounds(ink: Ink) -> Bounds { Bounds.of(ink.strokes.map(it => it.map(to_vector))) }

fn gap(a: Bounds, b: Bounds) -> F64 {
  max(max(a.left - b.right, b.left - a.right), max(a.top - b.bottom, b.top - a.bottom))
}

// How far a point is from the nearest of a letter's lines.
fn distance(point: Point, ink: Ink) -> F64 {
  var nearest = F64.infinity()
  for line in ink.strokes {
    for j in 0..line.size {
      (from, to) = (to_vector(line[max(j - 1, 0)]), to_vector(line[j]))
      along = (to_vector(point) - from).dot(to - from) / max((to - from).dot(to - from), 1.0)
      nearest = min(nearest, (to_vector(point) - from.toward(to, along.clamp(0.0, 1.0))).length())
    }
  }

  nearest
}

// Every letter is on the card, and the pen's width away from every other letter, in any row.
fn expect_apart(hand: Hand, message: Str, humanity: Humanity, seed: Int) {
  (_, placed) = place(hand, message, humanity, seed)
  inks = placed.inks.filter(ink => not ink.strokes.is_empty())
  boxes = inks.map(bounds)
  nib = nib_width(placed.scale)
  for i, a in boxes {
    expect nib < a.left and a.right < F64(card_width) - nib
    expect nib < a.top and a.bottom < F64(card_height) - nib
    for j, b in boxes {
      if i == j or gap(a, b) > nib { continue }
      for line in inks[i].strokes {
        for k, point in line {
          piece = [line[max(k - 1, 0)], point]
          if gap(Bounds.of([piece.map(to_vector)]), b) > nib { continue }
          expect is_clear(piece, inks[j].strokes) and distance(point, inks[j]) > nib - rounding
        }
      }
    }
  }
}

test "Edith's letters and rows never run into each other" (humanity: Humanity, seed: u16) {
  set_time_limit(120s)
  expect_apart(ediths_hand, jumble(seed, 200), humanity, seed)
}

test "scribbles of any size never run into each other" (humanity: Humanity, seed: u16) {
  set_time_limit(120s)
  expect_apart(scribbled_hand(seed), babble(seed, 60), humanity, seed)
}

test "a drifting row keeps off the tails of the row above" {
  message = "gypsy jiffy\nhalf black\n".repeat(4)
  for seed in 0..8 { expect_apart(ediths_hand, message, each(62, 100), seed) }
}

test "wide letters stay apart while they're half stiff" {
  var hand = Hand()
  _ = hand.add("z", Sample { strokes: [stroke([(0, -100), (360, -100), (0, 0), (360, 0)])] })
  expect_apart(hand, "zzz", each(0..25), 1)
}

test "rows that fill their boxes don't touch" {
  var hand = Hand()
  _ = hand.add("l", Sample { strokes: [stroke([(100, -260), (100, 140)])] })
  expect_apart(hand, "ll\nll\nll", each(0, 25, 100), 1)
}
