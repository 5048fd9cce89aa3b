// These are small samples and hands for the other tests to use.
import random
import ./crossing { Point, Trail }
import ./hand { Hand, Sample, Spot, Stroke, box_bottom, box_top, box_width }

pub fn stroke(places: [(Int, Int)]) -> Stroke { places.map(((x, y)) => Spot { x, y }) }

// A single line that rises from the baseline to the waist line.
pub fn slash(width: Int) -> Sample { Sample { strokes: [stroke([(0, 0), (width, -100)])] } }

// A hand that has one more sample of a character for each time that it's listed.
pub fn hand_of(characters: Str) -> Hand {
  var hand = Hand()
  for character in characters.chars {
    symbol = "{character}"
    _ = hand.add(symbol, slash(60 + 20 * hand.samples(symbol).size))
  }

  hand
}

pub fn trail(places: [(Int, Int)]) -> Trail { places.map(((x, y)) => Point { x, y }) }

// A hand of scribbles for the letters a to f, anywhere from a dot to a whole box in size.
pub fn scribbled_hand(seed: Int) -> Hand {
  var hand = Hand(), rng = random.new(seed)
  for symbol in ["a", "b", "c", "d", "e", "f"] {
    for _ in 0..=rng.below(3) { _ = hand.add(symbol, scribble(edit rng)) }
  }

  hand
}

fn scribble(edit rng: random.Rng) -> Sample {
  width = [0, 15, 60, 110, 200, box_width][rng.below(6)]
  heights = [
    (0, 0),
    (-100, 0),
    (-200, 0),
    (-100, 100),
    (-260, -200),
    (90, 140),
    (box_top, box_bottom),
  ]
  (top, bottom) = heights[rng.below(heights.size)]
  left = rng.below(box_width - width + 1)
  var sample = Sample {}
  for _ in 0..=rng.below(3) {
    sample.strokes.push(List.filled_by(1 + rng.below(5), _ => {
      Spot { x: left + rng.below(width + 1), y: top + rng.below(bottom - top + 1) }
    }))
  }

  sample
}

// Words in those letters, with the odd line break.
pub fn babble(seed: Int, length: Int) -> Text {
  var rng = random.stream(seed, 1)
  keys = "abcdefabcdefabcdefabcdefabcdefabcdef      \n"
  List.filled_by(length, _ => "{Char(keys[rng.below(keys.size)])}").join("")
}
