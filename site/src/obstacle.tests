import ./edith { ediths_hand }

fn obstacle_to(message: Str) -> Obstacle? {
  Obstacle.first(ediths_hand, script.characters(ediths_hand, message))
}

test "a right-to-left letter is listed once, whatever points it has" {
  expect obstacle_to("ב\u{5bc}אב a אב\u{5b8}") == some(:right_to_left(['ב', 'א']))
}

test "the digits and signs of those scripts aren't letters, and nor is the alef of mathematics" {
  symbol = each("\u{663}", "\u{61f}", "\u{5be}", "₪", "ℵ")
  expect obstacle_to(symbol) == some(:missing([symbol]))
}

test "no right-to-left letter slips through as its spelling is made plain" {
  set_time_limit(120s)
  for code in 0..=0x10ffff {
    character = Char.of(code) else continue
    if is_right_to_left_letter(character) {
      typed = script.characters(Hand(), "a{character}\u{200d}")
      expect Obstacle.first(Hand(), typed) is some(:right_to_left([_]))
    }
  }
}
