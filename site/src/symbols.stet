// A symbol is one character as a reader would count it, even if it's made of several code points,
// as a flag or an accented letter may be.
import unicode

pub fn split(message: Str) -> List<Text> {
  var symbols = List<Text>()
  for symbol in unicode.graphemes(message) { symbols.push(symbol) }
  symbols
}

// The usual spelling of a symbol, for all those that look the same in handwriting. An accent may be
// encoded apart from its letter, and a heart may be followed by a request to draw it in color.
pub fn plain(symbol: Str) -> Text {
  (seen, _) = unicode.split_suffix_where(symbol, is_style_hint)
  unicode.nfc(seen)
}

fn is_style_hint(character: Char) -> Bool {
  character is '\u{200c}' | '\u{200d}' | '\u{fe0e}' | '\u{fe0f}'
}

// A soft hyphen or a zero-width space is neither ink nor a blank.
pub fn takes_room(symbol: Str) -> Bool {
  symbol.char_list().any(character => is_visible(character) or character is '\t'..='\r' | '\u{85}')
}

// Spaces, line breaks and invisible characters leave no ink, so nobody is asked to write them.
pub fn needs_ink(symbol: Str) -> Bool { unicode.trim(symbol).char_list().any(is_visible) }

// Whether some text has any visible character.
pub fn has_ink(text: Str) -> Bool {
  for symbol in unicode.graphemes(text) {
    if needs_ink(symbol) { return true }
  }

  false
}

// Whether this text is one visible character, and so can have samples.
pub fn is_writable(text: Str) -> Bool { split(text).size == 1 and needs_ink(text) }

fn is_visible(character: Char) -> Bool {
  is_control = character is '\u{0}'..='\u{1f}' | '\u{7f}'..='\u{9f}'
  not is_control and not unicode.is_default_ignorable(character)
}

pub fn is_line_break(symbol: Str) -> Bool {
  symbol is "\n" | "\r\n" | "\r" | "\u{2028}" | "\u{2029}"
}

// Unicode sets these blocks aside for the scripts that run from right to left.
pub fn is_right_to_left_letter(character: Char) -> Bool {
  match character {
    '\u{590}'..='\u{8ff}' | '\u{fb1d}'..='\u{fdff}' | '\u{fe70}'..='\u{feff}'
      | '\u{10800}'..='\u{10fff}' | '\u{1e800}'..='\u{1efff}' => unicode.is_letter(character)
    else => false
  }
}
