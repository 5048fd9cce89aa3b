// These are small samples and hands for the other tests to use.
import ./crossing { Point, Trail }
import ./hand { Hand, Sample, Spot, Stroke }

pub fn stroke(places: [(Int, Int)]) -> Stroke { places.map(((x, y)) => Spot { x, y }) }

// A single line that rises from the baseline to the waist line.
pub fn slash(width: Int) -> Sample { Sample { strokes: [stroke([(0, 0), (width, -100)])] } }

// A hand that has one more sample of a character for each time that it's listed.
pub fn hand_of(characters: Str) -> Hand {
  var hand = Hand()
  for character in characters.chars {
    symbol = "{character}"
    _ = hand.add(symbol, slash(60 + 20 * hand.samples(symbol).size))
  }

  hand
}

pub fn trail(places: [(Int, Int)]) -> Trail { places.map(((x, y)) => Point { x, y }) }
