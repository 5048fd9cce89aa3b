// A note is a message in ink. This is where the page's rules come together.
import unicode
import ./crossing { Trail }
import ./hand { Hand }
import ./ink { Ink }
import ./join { Link, cuts_neither }
import ./layout { Layout }
import ./manner { Manner }
import ./paths { nib_width }
import ./script { Pick, heeds_star, is_from, lacks, may_follow }
import ./shape { Shape }
import ./traffic { Traffic, misses }

// The longest join, in a sample's units. A line from the baseline to the top of a printed l would
// be longer, and would make two of them look like an N.
const longest_join = 170.0

// `link` is how the pen came here from the letter before. A blank is a letter with no strokes.
pub data Letter { pick: Pick, ink: Ink, link: Link }

// All of a letter's ink, in the order that it's written.
pub fn Letter.trails(self) -> List<Trail> {
  claim result == @made_join() + @ink.strokes

  if @link is :joined(line) { [line] + @ink.strokes } else { @ink.strokes }
}

// The line that leads into a letter, if it's joined. One that was refused is no part of the note.
pub spec fn Letter.made_join(self) -> List<Trail> {
  match @link {
    :joined(line) => [line]
    :blocked(_) | :lifted => []
  }
}

pub type Note { pub readonly letters: List<Letter>, pub readonly scale: F64 }
  // Letters are joined only when the connecting line cuts through neither.
  claim every i in 0..@letters.size {
    if @letters[i].link is :joined(line) {
      i > 0 and cuts_neither(line, @letters[i - 1].ink, @letters[i].ink)
    }
  }
  // Nor does it cut through any other letter on the card.
  claim every i in 0..@letters.size {
    if @letters[i].link is :joined(line) {
      every k in 0..@letters.size { misses(line, @letters[k].ink) }
    }
  }
  // No letter loses a stroke or gains one.
  claim every letter in @letters { letter.ink.strokes.size == letter.pick.sample.strokes.size }
  // Nor does it lose any part of one, and the pen enters and leaves where it does in the sample.
  claim every letter in @letters { letter.ink.follows(Shape.of(letter.pick.sample)) }

pub fn compose(hand: Hand, typed: [Text], manner: Manner, seed: Int) -> Note? {
  // Nothing is written while a sample is missing, and nothing else stops a note.
  claim (result is none) == typed.any(symbol => lacks(hand, symbol))
  claim if result is some(note) { spells(note.letters, hand, typed) }
  claim if result is some(note) {
    every i in 1..note.letters.size {
      may_follow(hand, note.letters[i - 1].pick, note.letters[i].pick)
    }
  }

  // A starred sample is always used, unless the letter just before has used it.
  claim if result is some(note) {
    every i in 0..note.letters.size {
      heeds_star(hand, note.letters[i].pick)
        or (i > 0 and typed[i - 1] == typed[i] and heeds_star(hand, note.letters[i - 1].pick))
    }
  }

  // Only small letters are joined, and a stiff hand joins nothing.
  claim if result is some(note) {
    every i in 1..note.letters.size {
      if note.letters[i].link is :joined(_) {
        manner.joins_up() and is_small(typed[i - 1]) and is_small(typed[i])
      }
    }
  }

  picks = try script.pick_samples(hand, typed, manner.variety, seed)
  join_up(picks, layout.lay_out(picks, manner, seed), manner)
}

// Joins are made last, so that nothing moves a letter after its joins have been checked.
fn join_up(picks: [Pick], placed: Layout, manner: Manner) -> Note {
  proved require placed.inks.size == picks.size
  proved require every i in 0..picks.size {
    placed.inks[i].strokes.size == picks[i].sample.strokes.size
      and placed.inks[i].follows(Shape.of(picks[i].sample))
  }

  claim result.letters.size == picks.size
  claim every i in 0..picks.size { identical(result.letters[i].pick, picks[i]) }
  claim every i in 1..picks.size {
    if result.letters[i].link is :joined(_) {
      manner.joins_up() and is_small(picks[i - 1].symbol) and is_small(picks[i].symbol)
    }
  }

  nib = nib_width(placed.scale)
  traffic = Traffic.of(placed.inks)
  var letters = List<Letter>()
  for i, pick in picks {
    are_small = i > 0 and is_small(picks[i - 1].symbol) and is_small(pick.symbol)
    var link: Link = if are_small and manner.joins_up() {
      join.link(placed.inks[i - 1], placed.inks[i], longest_join * placed.scale, nib)
    } else {
      :lifted
    }

    if link is :joined(line) and not traffic.lets_by(line, i, nib) { link = :blocked(line) }
    letters.push(Letter { pick, ink: placed.inks[i], link })
  }

  Note { letters, scale: placed.scale }
}

// The letters are exactly the typed characters, in order, each from one of its own samples.
spec fn spells(letters: [Letter], hand: Hand, typed: [Text]) -> Bool {
  letters.size == typed.size and every i in 0..typed.size {
    letters[i].pick.symbol == typed[i] and is_from(hand, letters[i].pick)
  }
}

// Only small letters are joined. A line out of a capital can change it, as from a P to an R.
fn is_small(symbol: Str) -> Bool { symbol.char_list().any(unicode.is_lower) }
