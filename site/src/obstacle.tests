import random
import ./edith { ediths_hand }

fn obstacle_to(message: Str) -> Obstacle? {
  Obstacle.first(ediths_hand, script.characters(ediths_hand, message))
}

test "a right-to-left letter is listed once, whatever points it has" {
  expect obstacle_to("ב\u{5bc}אב a אב\u{5b8}") == some(:right_to_left(['ב', 'א']))
}

test "the digits and signs of those scripts aren't letters, and nor is the alef of mathematics" {
  symbol = each("\u{663}", "\u{61f}", "\u{5be}", "₪", "ℵ")
  expect obstacle_to(symbol) == some(:missing([symbol]))
}

test "no right-to-left letter slips through as its spelling is made plain" {
  set_time_limit(120s)
  for code in 0..=0x10ffff {
    character = Char.of(code) else continue
    if is_right_to_left_letter(character) {
      typed = script.characters(Hand(), "a{character}\u{200d}")
      expect Obstacle.first(Hand(), typed) is some(:right_to_left([_]))
    }
  }
}

const line_breaks: List<Text> = ["\n", "\r\n", "\r", "\u{2028}", "\u{2029}"]
const blank_lines: List<Text> = ["", " ", "\t\u{a0}", "\u{200f}"]

test "lines count from the first visible one to the last, however they're broken" (seed: u16) {
  var rng = random.new(seed)
  (before, counted, after) = (rng.below(25), 15 + rng.below(12), rng.below(25))
  var lines =
    List.filled_by(before + counted + after, _ => blank_lines[rng.below(blank_lines.size)])
  for place in [0, rng.below(counted), counted - 1] { lines[before + place] += "a b " }

  found = obstacle_to(lines.join(line_breaks[rng.below(line_breaks.size)]))
  expect found == if counted > 20 { some(Obstacle.too_many_lines(counted - 20)) } else { none }
}

test "rows that the page wraps don't count as lines" {
  typed = script.characters(ediths_hand, "a\n".repeat(19) + "mmm ".repeat(90) + "m")
  note = note_for(ediths_hand, typed, Manner.at(25), 1) else panic("it was refused")

  // The pen goes back to the left partway through the 20th line.
  starts = note.letters.filter_map(letter => letter.ink.entry_point())
  expect starts[20..].any(start => start.x < starts[20].x)
}
