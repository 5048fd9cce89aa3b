import ./fixtures { hand_of }

fn choices(hand: Hand, message: Str, variety: F64) -> List<Int>? {
  picks = try pick_samples(hand, symbols.split(message), variety, 7)
  picks.map(pick => pick.choice)
}

test "what's missing is asked for once, in the order that it was typed" {
  expect missing(hand_of("el"), symbols.split("oh, Hello\n")) == ["o", "h", ",", "H"]
  expect choices(hand_of("el"), "hello", 0.0) is none
}

test "with no variety, only a doubled letter leaves the first sample" {
  expect choices(hand_of("aaabb"), "abba aaa", 0.0) == [0, 0, 1, 0, 0, 0, 1, 0]
}

test "a lone sample is used twice" { expect choices(hand_of("o"), "oo", 1.0) == [0, 0] }

test "with full variety, every sample gets used" {
  used = choices(hand_of("aaab"), "ab".repeat(30), 1.0) else []
  expect used.has(each(0, 1, 2))
}
