// These are small samples, hands and notes for the other tests to use.
import random
import ./crossing { Point, Trail }
import ./curve { Vector }
import ./edith { ediths_hand }
import ./hand { BoxIndex, Hand, Sample, Sheet, Spot, Stroke, box_bottom, box_top, box_width }
import ./ink { Ink, to_vector }
import ./manner { Humanity, Manner, best_behavior }
import ./note { Note, compose }
import ./shape { Bounds }
import ./symbols

pub fn stroke(places: [(Int, Int)]) -> Stroke { places.map(((x, y)) => Spot { x, y }) }

// A single line that rises from the baseline to the waist line.
pub fn slash(width: Int) -> Sample { Sample { strokes: [stroke([(0, 0), (width, -100)])] } }

// A hand that has one more sample of a character for each time that it's listed.
pub fn hand_of(characters: Str) -> Hand {
  var hand = Hand()
  for character in characters.chars {
    symbol = "{character}"
    _ = hand.add(symbol, slash(60 + 20 * hand.samples(symbol).size))
  }

  hand
}

// A sheet with these samples in its boxes, even if some are empty or the same.
pub fn sheet_of(boxes: [Sample]) -> Sheet {
  var sheet = Sheet()
  for box, sample in boxes {
    for line in sample.strokes { sheet.add_stroke(box, line) }
  }

  sheet
}

// The hand once that box's star has been pressed.
pub fn starring(take hand: Hand, symbol: Str, box: BoxIndex) -> Hand {
  hand.sheets[symbol].toggle_star(box)
  hand
}

// The note for a message that has all its samples. The page's first sitting has the seed 1.
pub fn note_of(
  hand: Hand,
  message: Str,
  humanity: Humanity = best_behavior,
  seed: Int = 1,
) -> Note {
  compose(hand, symbols.split(message), Manner.at(humanity), seed) else panic("a sample is missing")
}

pub fn trail(places: [(Int, Int)]) -> Trail { places.map(((x, y)) => Point { x, y }) }

// A hand of scribbles for the letters a to f, anywhere from a dot to a whole box in size.
pub fn scribbled_hand(seed: Int) -> Hand {
  var hand = Hand(), rng = random.new(seed)
  for symbol in ["a", "b", "c", "d", "e", "f"] {
    for _ in 0..=rng.below(3) { _ = hand.add(symbol, scribble(edit rng)) }
  }

  hand
}

fn scribble(edit rng: random.Rng) -> Sample {
  width = [0, 15, 60, 110, 200, box_width][rng.below(6)]
  heights = [
    (0, 0),
    (-100, 0),
    (-200, 0),
    (-100, 100),
    (-260, -200),
    (90, 140),
    (box_top, box_bottom),
  ]
  (top, bottom) = heights[rng.below(heights.size)]
  left = rng.below(box_width - width + 1)
  var sample = Sample {}
  for _ in 0..=rng.below(3) {
    sample.strokes.push(List.filled_by(1 + rng.below(5), _ => {
      Spot { x: left + rng.below(width + 1), y: top + rng.below(bottom - top + 1) }
    }))
  }

  sample
}

// Words in those letters, with the odd line break.
pub fn babble(seed: Int, length: Int) -> Text {
  var rng = random.stream(seed, 1)
  keys = "abcdefabcdefabcdefabcdefabcdefabcdef      \n"
  List.filled_by(length, _ => "{Char(keys[rng.below(keys.size)])}").join("")
}

// Words made of all that Edith can write, with more small letters than the rest.
pub fn jumble(seed: Int, length: Int) -> Text {
  var rng = random.new(seed)
  keys = ediths_hand.sheets.keys()
  List
    .filled_by(length, _ => {
      if rng.below(6) == 0 { return " " }
      among = if rng.below(2) == 0 { 26 } else { keys.size }
      keys[rng.below(among)]
    })
    .join("")
}

// How far a place is from the nearest of some lines.
pub fn distance(place: Vector, lines: [Trail]) -> F64 {
  var nearest = F64.infinity()
  for line in lines {
    for j in 0..line.size {
      (from, to) = (to_vector(line[max(j - 1, 0)]), to_vector(line[j]))
      along = (place - from).dot(to - from) / max((to - from).dot(to - from), 1.0)
      nearest = min(nearest, (place - from.toward(to, along.clamp(0.0, 1.0))).length())
    }
  }

  nearest
}

pub fn bounds(ink: Ink) -> Bounds { Bounds.of(ink.strokes.map(it => it.map(to_vector))) }

pub fn gap(a: Bounds, b: Bounds) -> F64 {
  max(max(a.left - b.right, b.left - a.right), max(a.top - b.bottom, b.top - a.bottom))
}
