expect split("Ce\u{301} 🇫🇷") == ["C", "e\u{301}", " ", "🇫🇷"]

test "splitting a message loses nothing" (message: Text) {
  expect split(message).join("") == message
}

test "only what can be seen needs ink" {
  expect needs_ink(each("a", ".", "é", "❤️", "字"))
  expect not needs_ink(each(" ", "\n", "\t", "\u{a0}", "\u{200b}", "\u{7}"))
}

test "every letter, digit and ASCII sign needs ink, but for Korean's blank fillers" {
  for character in '!'..='~' { expect needs_ink("{character}") }
  for character in '\u{a0}'..='\u{d7ff}' {
    is_filler = character is '\u{115f}' | '\u{1160}' | '\u{3164}'
    if (unicode.is_letter(character) or unicode.is_digit(character)) and not is_filler {
      expect needs_ink("{character}")
    }
  }
}

test "only one visible character is writable" {
  expect is_writable(each("a", "e\u{301}", "🇫🇷", "👩‍👧"))
  expect not is_writable(each("", " ", "\n", "\u{200b}", "hello", "a ", "fi"))
}

test "whatever a note may ask for is writable" (message: Text) {
  for symbol in split(message) { expect is_writable(symbol) == needs_ink(symbol) }
}

test "only unseen characters take no room" {
  expect takes_room(each("a", " ", "\t", "\n", "\r\n", "\u{a0}", "\u{3000}"))
  expect not takes_room(each("\u{ad}", "\u{200b}", "\u{feff}", "\u{7}"))
}

const right_to_left_scripts = """
  Adlam Arabic Avestan Chorasmian Cypriot Elymaic Garay Hanifi_Rohingya Hatran Hebrew
  Imperial_Aramaic Inscriptional_Pahlavi Inscriptional_Parthian Kharoshthi Lydian Mandaic
  Manichaean Mende_Kikakui Meroitic_Cursive Meroitic_Hieroglyphs Nabataean Nko Old_Hungarian
  Old_North_Arabian Old_Sogdian Old_South_Arabian Old_Turkic Old_Uyghur Palmyrene Phoenician
  Psalter_Pahlavi Samaritan Sidetic Sogdian Syriac Thaana Yezidi
  """

// Several of those scripts share this letter, so Unicode gives it to none of them.
const tatweel = '\u{640}'

test "in all of Unicode, just the letters of those scripts run from right to left" {
  set_time_limit(120s)
  scripts = right_to_left_scripts.words().list().map(name => {
    unicode.Script.from_name(name.lower_ascii()) else panic("there's no such script")
  })

  for code in 0..=0x10ffff {
    character = Char.of(code) else continue
    is_theirs = scripts.has(unicode.script(character)) or character == tatweel
    expect is_right_to_left_letter(character) == (is_theirs and unicode.is_letter(character))
  }
}
