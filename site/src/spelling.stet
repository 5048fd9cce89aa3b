// One symbol can be encoded in several ways, and its samples are kept under just one. So a message
// is cut into the symbols that can be seen, each gets its plain spelling, and that's only changed
// if the hand has its samples under another.
import unicode
import ./hand { Hand }
import ./symbols { needs_ink, takes_accent, takes_room }

// The symbols that a reader would see in some text, each spelled plainly.
pub fn seen_in(text: Str) -> List<Text> {
  var seen = List<Text>()
  for symbol in symbols.split(text).filter(takes_room) {
    // A soft hyphen or its like may have come between a letter and its accent.
    last = seen.size - 1
    if last >= 0 and symbol.char_list().all(is_trailing) and takes_accent(seen[last]) {
      seen[last].add(symbol)
    } else {
      seen.push(symbol)
    }
  }

  seen.map(plain)
}

// The usual spelling of a symbol, for all those that look the same in handwriting. Its accents are
// combined with their letter. Its unseen characters are left out, unless they shape it from between
// its pieces, as in a family's emoji, or are the tags that say whose a flag is.
fn plain(symbol: Str) -> Text {
  (pieces, _) = unicode.split_suffix_where(symbol, is_trailing)
  flag_size = tagged_flag_size(symbol)
  var kept = ""
  for (at, character) in unicode.char_indices(symbol) {
    shapes_pieces = is_shaping(character) and at < pieces.size
    names_flag = character is '\u{e0020}'..='\u{e007f}' and at < flag_size
    if shapes_pieces or names_flag or not unicode.is_default_ignorable(character) {
      kept.push_char(character)
    }
  }

  unicode.nfc(kept)
}

// An accent or an unseen character trails a piece of a symbol, and isn't a piece itself.
fn is_trailing(character: Char) -> Bool {
  unicode.mark_category(character) == :nonspacing_mark or unicode.is_default_ignorable(character)
}

// These unseen characters can change how a symbol's pieces are drawn. They're the non-joiner and
// the joiner, the requests to draw an emoji plain or in color, and Korean's blank vowel.
fn is_shaping(character: Char) -> Bool {
  character is '\u{200c}' | '\u{200d}' | '\u{fe0e}' | '\u{fe0f}' | '\u{1160}'
}

// A flag such as Scotland's is a black one, some tags, and an end tag. This is 0 for anything else.
fn tagged_flag_size(symbol: Str) -> Size {
  (flag, some(rest)) = symbol.cut_text("\u{e007f}") else return 0
  if flag.starts_with("🏴") and flag != "🏴" { symbol.size - rest.size } else { 0 }
}

// For each plain spelling that has no samples, another that has, as one from an older build may.
// Among several it's the last whose unseen characters are all shaping ones, or else the first.
pub fn stand_ins(hand: Hand) -> Map<Text, Text> {
  var keys = Map<Text, Text>()
  for key in hand.sheets.keys() {
    if not needs_ink(key) or not hand.knows(key) { continue }
    usual = plain(key)
    if hand.knows(usual) { continue }

    is_first = not keys.has(usual)
    if is_first or key.char_list().filter(unicode.is_default_ignorable).all(is_shaping) {
      keys[usual] = key
    }
  }

  keys
}
