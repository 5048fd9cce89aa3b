import ./fixtures { hand_of, jumble, sheet_of, slash, stroke }

fn choices(hand: Hand, message: Str, variety: F64) -> List<Int>? {
  picks = try pick_samples(hand, symbols.split(message), variety, 7)
  picks.map(pick => pick.choice)
}

test "what's missing is asked for once, in the order that it was typed" {
  expect missing(hand_of("el"), symbols.split("oh, Hello\n")) == ["o", "h", ",", "H"]
  expect choices(hand_of("el"), "hello", 0.0) is none
}

test "a sample under a character's plain spelling is used ahead of one under another" {
  var hand = hand_of("")
  _ = hand.add("e\u{301}", slash(60))
  expect characters(hand, "é e\u{301}") == ["e\u{301}", " ", "e\u{301}"]
  _ = hand.add("é", slash(80))
  expect characters(hand, "é e\u{301}") == ["é", " ", "é"]
}

test "a message with nothing unseen in it is taken exactly as it's typed" (seed: u16) {
  message = "{jumble(seed, 50)}\n\t "
  expect characters(hand_of("abc"), message).join("") == message
}

test "with no variety, only a doubled letter leaves the first sample" {
  expect choices(hand_of("aaabb"), "abba aaa", 0.0) == [0, 0, 1, 0, 0, 0, 1, 0]
}

test "a lone sample is used twice" { expect choices(hand_of("o"), "oo", 1.0) == [0, 0] }

test "with full variety, every sample gets used" {
  used = choices(hand_of("aaab"), "ab".repeat(30), 1.0) else []
  expect used.has(each(0, 1, 2))
}

fn hand_with_ls(boxes: [Sample]) -> Hand {
  Hand { sheets: Map.of(["l"], it => (it, sheet_of(boxes))) }
}

fn stem(x: Int) -> Sample { Sample { strokes: [stroke([(x, -200), (x, 0)])] } }

test "a doubled letter passes over a copy of its sample, wherever in its box that was written" {
  hand = hand_with_ls([stem(150), stem(each(150, 170)), slash(60)])
  expect choices(hand, "llll", 0.0) == [0, 2, 0, 2]
}

test "if all of the samples are alike, they still take turns" {
  expect choices(hand_with_ls([stem(150), stem(170), Sample {}]), "lll", 0.0) == [0, 1, 0]
}

test "stems and slashes alternate, whichever boxes they're in" (seed: u8) {
  var boxes = [stem(150), stem(150), stem(170)]
  boxes[each(0..3)] = slash(60)
  picks = pick_samples(hand_with_ls(boxes), symbols.split("llllll"), each(0.0, 0.5, 1.0), seed)
    else panic("a sample is missing")
  for i in 1..6 {
    expect (picks[i - 1].sample == slash(60)) != (picks[i].sample == slash(60))
  }
}
