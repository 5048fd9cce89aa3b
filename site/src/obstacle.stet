// An obstacle is the reason that a message has no note.
import ./hand { Hand }
import ./manner { Manner }
import ./note { Note, compose }
import ./script { lacks }
import ./symbols { is_line_break, is_right_to_left_letter, needs_ink }

pub const most_characters = 400
const most_lines = 20

pub type Obstacle =
  | too_long(extra: Int)
  | right_to_left(letters: List<Char>)
  | too_many_lines(extra: Int)
  | blank
  | missing(symbols: List<Text>)
  // The rest are only for the cards of a stack.
  | too_many_cards(extra: Int)
  | unknown_name(name: Text)
  | ambiguous_name(name: Text)
  | extra_text
  | empty_cell(column: Text)

// If a message has several, this is the one to deal with first.
pub fn Obstacle.first(hand: Hand, typed: [Text]) -> Obstacle? {
  claim (result is none) == (suits_a_card(typed) and not typed.any(symbol => lacks(hand, symbol)))

  // Each reason is given just when it's true, and none before it is.
  claim (result is some(:too_long(_))) == (typed.size > 400)
  claim (result is some(:right_to_left(_))) == (typed.size <= 400 and typed.any(runs_right_to_left))
  claim (result is some(:too_many_lines(_)))
    == (typed.size <= 400
      and result is not some(:right_to_left(_))
      and not fits_in_lines(typed, 20))

  // It asks for just what has to go.
  claim if result is some(:right_to_left(letters)) { letters == right_to_left_letters(typed) }
  claim if result is some(:too_many_lines(extra)) {
    fits_in_lines(typed, 20 + extra) and not fits_in_lines(typed, 20 + extra - 1)
  }

  // Samples are asked for just when they're all that a message needs.
  claim (result is some(:missing(_)))
    == (suits_a_card(typed) and typed.any(symbol => lacks(hand, symbol)))
  claim if result is some(:missing(wanted)) { wanted == script.missing(hand, typed) }

  if typed.size > most_characters { return :too_long(typed.size - most_characters) }

  letters = right_to_left_letters(typed)
  if not letters.is_empty() { return :right_to_left(letters) }

  lines = line_count(typed)
  if lines > most_lines { return :too_many_lines(lines - most_lines) }
  if not typed.any(needs_ink) { return :blank }

  wanted = script.missing(hand, typed)
  if wanted.is_empty() { none } else { :missing(wanted) }
}

// Each letter is listed once, in the order typed, and without any vowel points that are on it.
fn right_to_left_letters(typed: [Text]) -> List<Char> {
  claim every letter: Char {
    result.has(letter)
      == (is_right_to_left_letter(letter) and typed.any(symbol => symbol.char_list().has(letter)))
  }

  claim every later in 0..result.size { not result[..later].has(result[later]) }

  var letters = List<Char>()
  for symbol in typed {
    for character in symbol.char_list() {
      if is_right_to_left_letter(character) and not letters.has(character) {
        letters.push(character)
      }
    }
  }

  letters
}

// Lines count from the first that has a visible character to the last.
fn line_count(typed: [Text]) -> Int {
  claim fits_in_lines(typed, result) and (result == 0 or not fits_in_lines(typed, result - 1))

  first = typed.find_where(needs_ink) else return 0
  last = typed.find_last_where(needs_ink) else return 0

  // No part of that stretch has more line breaks than the whole.
  prove every to in first..=last {
    every from in first..=to {
      typed[from..to].count(is_line_break) <= typed[first..last].count(is_line_break)
    }
  } by {
    prove typed[first..last] == typed[first..from] + typed[from..to] + typed[to..last]
  }

  typed[first..last].count(is_line_break) + 1
}

// The note to show and save, unless something stands in its way.
pub fn note_for(hand: Hand, typed: [Text], manner: Manner, seed: Int) -> Note? {
  // The card has either a note or a reason, and the note is the one that was composed.
  claim (result is none) == (Obstacle.first(hand, typed) is not none)
  claim result is none or identical(result, compose(hand, typed, manner, seed))

  // Nobody gets a card that reads backward, or that has too many lines to read.
  claim if result is some(note) {
    every letter in note.letters { not runs_right_to_left(letter.pick.symbol) }
  }

  claim if result is some(note) { fits_in_lines(note.letters.map(it => it.pick.symbol), 20) }

  if Obstacle.first(hand, typed) is none { compose(hand, typed, manner, seed) } else { none }
}

spec fn suits_a_card(typed: [Text]) -> Bool {
  typed.size <= 400
    and typed.any(needs_ink)
    and not typed.any(runs_right_to_left)
    and fits_in_lines(typed, 20)
}

spec fn runs_right_to_left(symbol: Str) -> Bool { symbol.char_list().any(is_right_to_left_letter) }

// No two visible characters have that many line breaks between them.
spec fn fits_in_lines(typed: [Text], lines: Int) -> Bool {
  every to in 0..typed.size {
    every from in 0..=to {
      if needs_ink(typed[from]) and needs_ink(typed[to]) {
        typed[from..to].count(is_line_break) < lines
      }
    }
  }
}
