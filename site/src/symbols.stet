// A symbol is one character as a reader would count it, even if it's made of several code points,
// as a flag or an accented letter may be. This tells what kind of symbol each one is.
import unicode

pub fn split(message: Str) -> List<Text> {
  var symbols = List<Text>()
  for symbol in unicode.graphemes(message) { symbols.push(symbol) }
  symbols
}

// What one code point does in a message. Spaces and accents count as printed.
type Effect = printed | moves_pen | unseen

fn effect_of(character: Char) -> Effect {
  match character {
    // Of the control characters, only tabs and the various line feeds do anything.
    '\t'..='\r' | '\u{85}' => :moves_pen
    '\u{0}'..='\u{1f}' | '\u{7f}'..='\u{9f}' => :unseen
    else => if unicode.is_default_ignorable(character) { :unseen } else { :printed }
  }
}

// A symbol is either unseen, as a soft hyphen is, or else it takes room, as ink or as a blank.
pub fn takes_room(symbol: Str) -> Bool { symbol.char_list().any(it => effect_of(it) != :unseen) }

// Blanks and unseen symbols leave no ink, so nobody is asked to write them.
pub fn needs_ink(symbol: Str) -> Bool {
  unicode.trim(symbol).char_list().any(it => effect_of(it) == :printed)
}

pub fn is_line_break(symbol: Str) -> Bool {
  symbol is "\n" | "\r\n" | "\r" | "\u{2028}" | "\u{2029}"
}

// An accent can sit on a space, but not on a blank that only moves the pen.
pub fn takes_accent(symbol: Str) -> Bool {
  not is_line_break(symbol) and symbol.char_list().all(it => effect_of(it) != :moves_pen)
}

// Whether any symbol of some text needs ink.
pub fn has_ink(text: Str) -> Bool {
  for symbol in unicode.graphemes(text) {
    if needs_ink(symbol) { return true }
  }

  false
}

// Whether some text is just one symbol that needs ink, and so can have samples.
pub fn is_writable(text: Str) -> Bool { split(text).size == 1 and needs_ink(text) }

// Unicode sets these blocks aside for the scripts that run from right to left.
pub fn is_right_to_left_letter(character: Char) -> Bool {
  match character {
    '\u{590}'..='\u{8ff}' | '\u{fb1d}'..='\u{fdff}' | '\u{fe70}'..='\u{feff}'
      | '\u{10800}'..='\u{10fff}' | '\u{1e800}'..='\u{1efff}' => unicode.is_letter(character)
    else => false
  }
}
