// A symbol is one character as a reader would count it, even if it's made of several code points,
// as a flag or an accented letter may be.
import unicode

pub fn split(message: Str) -> List<Text> {
  var symbols = List<Text>()
  for symbol in unicode.graphemes(message) { symbols.push(symbol) }
  symbols
}

// The symbols that a reader would see in some text, each spelled plainly.
pub fn seen_in(text: Str) -> List<Text> {
  var symbols = List<Text>()
  for symbol in split(text).filter(takes_room) {
    // A soft hyphen or its like may have come between a letter and its accent.
    last = symbols.size - 1
    if last >= 0 and symbol.char_list().all(is_accent_or_unseen) and takes_accent(symbols[last]) {
      symbols[last].add(symbol)
    } else {
      symbols.push(symbol)
    }
  }

  symbols.map(plain)
}

// The usual spelling of a symbol, for all those that look the same in handwriting. An accent may be
// encoded apart from its letter, and unseen characters may follow either. Those only stay if they
// join two pieces, as in a family's emoji, or are the tags that say whose a flag is.
pub fn plain(symbol: Str) -> Text {
  (pieces, _) = unicode.split_suffix_where(symbol, is_accent_or_unseen)
  flag_size = tagged_flag_size(symbol)
  var seen = ""
  for (at, character) in unicode.char_indices(symbol) {
    joins = is_joiner(character) and at < pieces.size
    names_flag = character is '\u{e0020}'..='\u{e007f}' and at < flag_size
    if joins or names_flag or not unicode.is_default_ignorable(character) {
      seen.push_char(character)
    }
  }

  unicode.nfc(seen)
}

// A flag such as Scotland's is a black one, some tags, and an end tag. This is 0 for anything else.
fn tagged_flag_size(symbol: Str) -> Size {
  (flag, some(rest)) = symbol.cut_text("\u{e007f}") else return 0
  if flag.starts_with("🏴") and flag != "🏴" { symbol.size - rest.size } else { 0 }
}

// Whether a symbol has an unseen character that couldn't join anything.
pub fn has_stray(symbol: Str) -> Bool {
  symbol.char_list().any(it => unicode.is_default_ignorable(it) and not is_joiner(it))
}

// These are the joiners, the requests to draw an emoji plain or in color, and Korean's blank vowel.
fn is_joiner(character: Char) -> Bool {
  character is '\u{200c}' | '\u{200d}' | '\u{fe0e}' | '\u{fe0f}' | '\u{1160}'
}

fn is_accent_or_unseen(character: Char) -> Bool {
  unicode.mark_category(character) == :nonspacing_mark or unicode.is_default_ignorable(character)
}

fn takes_accent(symbol: Str) -> Bool {
  not is_line_break(symbol) and symbol is not "\t" | "\u{b}" | "\u{c}" | "\u{85}"
}

// A soft hyphen or a zero-width space is neither ink nor a blank.
pub fn takes_room(symbol: Str) -> Bool {
  symbol.char_list().any(character => is_visible(character) or character is '\t'..='\r' | '\u{85}')
}

// Spaces, line breaks and invisible characters leave no ink, so nobody is asked to write them.
pub fn needs_ink(symbol: Str) -> Bool { unicode.trim(symbol).char_list().any(is_visible) }

// Whether some text has any visible character.
pub fn has_ink(text: Str) -> Bool {
  for symbol in unicode.graphemes(text) {
    if needs_ink(symbol) { return true }
  }

  false
}

// Whether this text is one visible character, and so can have samples.
pub fn is_writable(text: Str) -> Bool { split(text).size == 1 and needs_ink(text) }

fn is_visible(character: Char) -> Bool {
  is_control = character is '\u{0}'..='\u{1f}' | '\u{7f}'..='\u{9f}'
  not is_control and not unicode.is_default_ignorable(character)
}

pub fn is_line_break(symbol: Str) -> Bool {
  symbol is "\n" | "\r\n" | "\r" | "\u{2028}" | "\u{2029}"
}

// Unicode sets these blocks aside for the scripts that run from right to left.
pub fn is_right_to_left_letter(character: Char) -> Bool {
  match character {
    '\u{590}'..='\u{8ff}' | '\u{fb1d}'..='\u{fdff}' | '\u{fe70}'..='\u{feff}'
      | '\u{10800}'..='\u{10fff}' | '\u{1e800}'..='\u{1efff}' => unicode.is_letter(character)
    else => false
  }
}
