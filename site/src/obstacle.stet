// An obstacle is the reason that a message has no note.
import ./hand { Hand }
import ./manner { Manner }
import ./note { Note, compose }
import ./script { lacks }
import ./symbols { is_line_break, is_right_to_left_letter, needs_ink }

pub const most_characters = 400

pub type Obstacle =
  | too_long(extra: Int)
  | right_to_left(letters: List<Char>)
  | blank
  | missing(symbols: List<Text>)

// If a message has several, this is the one to deal with first.
pub fn Obstacle.first(hand: Hand, typed: [Text]) -> Obstacle? {
  claim (result is none) == (suits_a_card(typed) and not typed.any(symbol => lacks(hand, symbol)))

  // Each reason is given just when it's true, and none before it is.
  claim (result is some(:too_long(_))) == (typed.size > 400)
  claim (result is some(:right_to_left(_)))
    == (typed.size <= 400 and typed.any(symbol => runs_right_to_left(symbol)))

  // Samples are asked for just when they're all that a message needs.
  claim (result is some(:missing(_)))
    == (suits_a_card(typed) and typed.any(symbol => lacks(hand, symbol)))
  claim if result is some(:missing(wanted)) { wanted == script.missing(hand, typed) }

  if typed.size > most_characters { return :too_long(typed.size - most_characters) }

  letters = right_to_left_letters(typed)
  if not letters.is_empty() { return :right_to_left(letters) }
  if not typed.any(symbol => needs_ink(symbol)) { return :blank }

  wanted = script.missing(hand, typed)
  if wanted.is_empty() { none } else { :missing(wanted) }
}

// Each letter is listed once, in the order typed, and without any vowel points that are on it.
fn right_to_left_letters(typed: [Text]) -> List<Char> {
  claim every letter: Char {
    result.has(letter)
      == (is_right_to_left_letter(letter) and typed.any(symbol => symbol.char_list().has(letter)))
  }

  claim every later in 0..result.size { not result[..later].has(result[later]) }

  var letters = List<Char>()
  for symbol in typed {
    for character in symbol.char_list() {
      if is_right_to_left_letter(character) and not letters.has(character) {
        letters.push(character)
      }
    }
  }

  letters
}

// The note to show and save, unless something stands in its way.
pub fn note_for(hand: Hand, typed: [Text], manner: Manner, seed: Int) -> Note? {
  // The card has either a note or a reason, and the note is the one that was composed.
  claim (result is none) == (Obstacle.first(hand, typed) is not none)
  claim result is none or identical(result, compose(hand, typed, manner, seed))

  // Nobody gets a card that reads backward, or that has too many lines to read.
  claim if result is some(note) {
    every letter in note.letters { not runs_right_to_left(letter.pick.symbol) }
  }

  claim if result is some(note) { fits_in_lines(note.letters.map(it => it.pick.symbol), 20) }

  if Obstacle.first(hand, typed) is none { compose(hand, typed, manner, seed) } else { none }
}

spec fn suits_a_card(typed: [Text]) -> Bool {
  typed.size <= 400
    and typed.any(symbol => needs_ink(symbol))
    and not typed.any(symbol => runs_right_to_left(symbol))
    and fits_in_lines(typed, 20)
}

spec fn runs_right_to_left(symbol: Str) -> Bool { symbol.char_list().any(is_right_to_left_letter) }

// No two visible characters have that many line breaks between them.
spec fn fits_in_lines(typed: [Text], lines: Int) -> Bool {
  every to in 0..typed.size {
    every from in 0..=to {
      if needs_ink(typed[from]) and needs_ink(typed[to]) {
        typed[from..to].count(symbol => is_line_break(symbol)) < lines
      }
    }
  }
}
