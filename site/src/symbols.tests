expect split("Ce\u{301} 🇫🇷") == ["C", "e\u{301}", " ", "🇫🇷"]

test "splitting a message loses nothing" (message: Text) {
  expect split(message).join("") == message
}

test "only what can be seen needs ink" {
  expect needs_ink(each("a", ".", "é", "❤️", "字"))
  expect not needs_ink(each(" ", "\n", "\t", "\u{a0}", "\u{200b}", "\u{7}"))
}
