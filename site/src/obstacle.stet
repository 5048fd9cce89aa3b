// An obstacle is the reason that a message has no note.
import ./hand { Hand }
import ./manner { Manner }
import ./note { Note, compose }
import ./script
import ./symbols { needs_ink }

pub const most_characters = 400

pub type Obstacle = too_long(extra: Int) | blank | missing(symbols: List<Text>)

// If a message has several, this is the one to deal with first.
pub fn Obstacle.first(hand: Hand, typed: [Text]) -> Obstacle? {
  if typed.size > most_characters { return :too_long(typed.size - most_characters) }
  if not typed.any(symbol => needs_ink(symbol)) { return :blank }

  wanted = script.missing(hand, typed)
  if wanted.is_empty() { none } else { :missing(wanted) }
}

// The note to show and save, unless something stands in its way.
pub fn note_for(hand: Hand, typed: [Text], manner: Manner, seed: Int) -> Note? {
  if Obstacle.first(hand, typed) is none { compose(hand, typed, manner, seed) } else { none }
}
