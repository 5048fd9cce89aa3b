// Edith lends her hand to anyone who hasn't written their own yet.
import ./hand { Hand, Sample, Spot, Stroke }

// Each line is a character and then one sample of it, with a slash between strokes. Heights count
// upward from the baseline, and a place that's given twice is a corner.
const samples: Str = embed "ediths_hand.txt"

// This puts her letters near the middle of their boxes.
const indent = 130

pub const ediths_hand: Hand = parse_hand(samples)

fn parse_hand(text: Str) -> Hand {
  var hand = Hand()
  for line in text.lines() {
    (symbol, some(strokes)) = line.cut(' ') else panic("a line has no strokes")
    sample = Sample { strokes: strokes.split_text(" / ").map(parse_stroke) }
    if not hand.add(symbol, sample) { panic("a character has too many samples") }
  }

  hand
}

fn parse_stroke(text: Str) -> Stroke { text.words().list().map(parse_spot) }

fn parse_spot(text: Str) -> Spot {
  [some(x), some(y)] = text.split_text(",").map(it => it.to_int()) else panic("a place isn't x,y")
  Spot { x: x + indent, y: -y }
}

// Edith's hand, with your samples for any characters that she never wrote.
pub fn borrow(own: Hand) -> Hand {
  claim every symbol: Text {
    result.sheets.get(symbol)
      == if ediths_hand.sheets.has(symbol) {
        ediths_hand.sheets.get(symbol)
      } else {
        own.sheets.get(symbol)
      }
  }

  var hand = own
  for symbol, sheet in ediths_hand.sheets { hand.sheets[symbol] = sheet }
  hand
}
