import ./fixtures { babble, hand_of, scribbled_hand, sheet_of, slash, starring, stroke }

fn choices(hand: Hand, message: Str, variety: F64) -> List<Int>? {
  picks = try pick_samples(hand, symbols.split(message), variety, 7)
  picks.map(pick => pick.choice)
}

test "what's missing is asked for once, in the order that it was typed" {
  expect missing(hand_of("el"), symbols.split("oh, Hello\n")) == ["o", "h", ",", "H"]
  expect choices(hand_of("el"), "hello", 0.0) is none
}

test "with no variety, only a doubled letter leaves the first sample" {
  expect choices(hand_of("aaabb"), "abba aaa", 0.0) == [0, 0, 1, 0, 0, 0, 1, 0]
}

test "a lone sample is used twice" { expect choices(hand_of("o"), "oo", 1.0) == [0, 0] }

test "with full variety, every sample gets used" {
  used = choices(hand_of("aaab"), "ab".repeat(30), 1.0) else []
  expect used.has(each(0, 1, 2))
}

fn hand_with_ls(boxes: [Sample]) -> Hand {
  Hand { sheets: Map.of(["l"], it => (it, sheet_of(boxes))) }
}

fn stem(x: Int) -> Sample { Sample { strokes: [stroke([(x, -200), (x, 0)])] } }

test "a doubled letter passes over a copy of its sample, wherever in its box that was written" {
  hand = hand_with_ls([stem(150), stem(each(150, 170)), slash(60)])
  expect choices(hand, "llll", 0.0) == [0, 2, 0, 2]
}

test "if all of the samples are alike, they still take turns" {
  expect choices(hand_with_ls([stem(150), stem(170), Sample {}]), "lll", 0.0) == [0, 1, 0]
}

test "stems and slashes alternate, whichever boxes they're in" (seed: u8) {
  var boxes = [stem(150), stem(150), stem(170)]
  boxes[each(0..3)] = slash(60)
  picks = pick_samples(hand_with_ls(boxes), symbols.split("llllll"), each(0.0, 0.5, 1.0), seed)
    else panic("a sample is missing")
  for i in 1..6 {
    expect (picks[i - 1].sample == slash(60)) != (picks[i].sample == slash(60))
  }
}

test "a starred sample is used whatever the variety, though an earlier box is empty" {
  hand = starring(hand_with_ls([Sample {}, stem(150), slash(60)]), "l", 2)
  expect choices(hand, "l l l l", each(0.0, 0.5, 1.0)) == [1, 0, 1, 0, 1, 0, 1]
}

test "a doubled letter begins with its starred sample, and goes on to the next that differs" {
  variety = each(0.0, 1.0)
  expect choices(starring(hand_of("aaa"), "a", 1), "aaaa aa", variety) == [1, 2, 1, 2, 0, 1, 2]
  expect choices(starring(hand_of("aaa"), "a", 2), "aaa", variety) == [2, 0, 2]
  expect choices(starring(hand_of("a"), "a", 0), "aa", variety) == [0, 0]
  copied = starring(hand_with_ls([slash(60), stem(150), stem(170)]), "l", 1)
  expect choices(copied, "lll", variety) == [1, 0, 1]
}

test "stars change no other character's samples, and only give way to a doubled letter" (
  seed: u16,
) {
  bare = scribbled_hand(seed)
  var hand = bare, rng = random.stream(seed, 2), best = Map<Text, Sample>()
  for symbol in bare.sheets.keys() {
    if rng.below(2) == 0 { continue }
    box = rng.below(bare.samples(symbol).size)
    hand = starring(hand, symbol, box)
    best[symbol] = bare.samples(symbol)[box]
  }

  (typed, variety) = (symbols.split(babble(seed, 60)), each(0.0, 0.5, 1.0))
  (some(before), some(after)) = (
    pick_samples(bare, typed, variety, seed),
    pick_samples(hand, typed, variety, seed),
  ) else panic("a sample is missing")
  var repeats = 0
  for i, symbol in typed {
    repeats = if i > 0 and typed[i - 1] == symbol { repeats + 1 } else { 0 }
    if best.get(symbol) is some(sample) {
      expect (after[i].sample == sample) == (repeats % 2 == 0 or bare.samples(symbol).size == 1)
    } else {
      expect after[i] == before[i]
    }
  }
}
