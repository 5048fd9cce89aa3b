expect split("Ce\u{301} 🇫🇷") == ["C", "e\u{301}", " ", "🇫🇷"]

test "splitting a message loses nothing" (message: Text) {
  expect split(message).join("") == message
}

test "only what can be seen needs ink" {
  expect needs_ink(each("a", ".", "é", "❤️", "字"))
  expect not needs_ink(each(" ", "\n", "\t", "\u{a0}", "\u{200b}", "\u{7}"))
}

test "every letter, digit and ASCII sign needs ink, but for Korean's blank fillers" {
  for character in '!'..='~' { expect needs_ink("{character}") }
  for character in '\u{a0}'..='\u{d7ff}' {
    is_filler = character is '\u{115f}' | '\u{1160}' | '\u{3164}'
    if (unicode.is_letter(character) or unicode.is_digit(character)) and not is_filler {
      expect needs_ink("{character}")
    }
  }
}

test "only one visible character is writable" {
  expect is_writable(each("a", "e\u{301}", "🇫🇷", "👩‍👧"))
  expect not is_writable(each("", " ", "\n", "\u{200b}", "hello", "a ", "fi"))
}

test "whatever a note may ask for is writable" (message: Text) {
  for symbol in split(message) { expect is_writable(symbol) == needs_ink(symbol) }
}
