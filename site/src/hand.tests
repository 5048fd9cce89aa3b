import ./fixtures { hand_of, slash, starring, stroke }

test "an empty box isn't a sample" {
  var hand = Hand()
  hand.sheets["a"] = Sheet()
  expect not hand.knows("a")
  hand.sheets["a"] = Sheet { boxes: [Sample {}, Sample {}, slash(50)] }
  expect hand.samples("a") == [slash(50)]
  expect not hand.knows("A")
}

test "a sheet takes three different samples and no more" {
  var hand = Hand()
  expect hand.add("a", slash(1))
  expect not hand.add("a", slash(1))
  expect hand.add("a", slash(2))
  expect hand.add("a", slash(3))
  expect not hand.add("a", slash(4))
  expect hand.samples("a") == [slash(1), slash(2), slash(3)]
}

test "a saved hand reads back, unless its ink is outside the box" {
  saved = json.encode(hand_of("aab"))
  expect json.try_decode<Hand>(saved) == hand_of("aab")
  expect json.try_decode<Hand>(saved.replace("-100", "-999")) is none
}

test "absorbing another hand fills empty boxes, and replaces nothing" {
  var hand = hand_of("aa"), other = hand_of("b")
  other.sheets["a"] = Sheet { boxes: [slash(60), slash(1), slash(2)] }
  expect hand.absorb(other) == Tally { added: 2, crowded_out: 1 }
  expect hand.samples("a") == [slash(60), slash(80), slash(1)] and hand.samples("b") == [slash(60)]
}

test "a copy of a sample is counted only if it's left out, and so is all under an unwritable key" {
  var hand = hand_of("aa"), other = Hand()
  other.sheets["a"] = Sheet { boxes: [slash(1), slash(1), slash(80)] }
  expect hand.absorb(other) == Tally { added: 1 }
  other.sheets["a"] = Sheet { boxes: [slash(2), slash(2), slash(1)] }
  other.sheets["hello"] = Sheet { boxes: [slash(1), Sample {}, slash(1)] }
  hand.sheets["hello"] = other.sheet("hello")
  expect hand.absorb(other) == Tally { crowded_out: 2, unwritable: 2 }
}

test "a sample is like itself moved sideways, but not raised, or with its dot moved" {
  i = Sample { strokes: [stroke([(50, -100), (50, 0)]), stroke([(50, -150)])] }
  expect i.is_like(Sample { strokes: [stroke([(90, -100), (90, 0)]), stroke([(90, -150)])] })
  expect not i.is_like(Sample { strokes: [stroke([(50, -110), (50, -10)]), stroke([(50, -160)])] })
  expect not i.is_like(Sample { strokes: [i.strokes[0], stroke([(90, -150)])] })
  expect not i.is_like(Sample { strokes: [i.strokes[0]] })
}

test "a saved star reads back, unless it's on an empty box or on none" {
  saved = json.encode(starring(hand_of("aa"), "a", 1))
  expect json.try_decode<Hand>(saved)?.sheet("a").star == 1
  expect json.try_decode<Hand>(saved.replace(`"star":1`, `"star":` + each("2", "3", "-1"))) is none
}

test "an empty box takes no star, and doesn't take it from another" {
  expect starring(hand_of("a"), "a", 1) == hand_of("a")
  expect starring(starring(hand_of("a"), "a", 0), "a", 1).sheet("a").star == 0
}

test "a backup's star goes with its sample, to whichever box that lands in" {
  var hand = hand_of("a"), other = Hand()
  other.sheets["a"] = each(
    Sheet { boxes: [Sample {}, Sample {}, slash(1)], star: 2 },
    Sheet { boxes: [slash(1), slash(60), Sample {}], star: 0 },
    Sheet { boxes: [slash(1), Sample {}, slash(1)], star: 2 },
  )

  expect hand.absorb(other).added == 1
  expect hand.sheet("a") == Sheet { boxes: [slash(60), slash(1), Sample {}], star: 1 }
}

test "a starred sample that's yours already, or that doesn't fit, stars no other" {
  var hand = hand_of("aa"), other = Hand()
  other.sheets["a"] = Sheet { boxes: [slash(1), slash(each(80, 2)), Sample {}], star: 1 }
  expect hand.absorb(other).added == 1
  expect hand.sheet("a") == Sheet { boxes: [slash(60), slash(80), slash(1)] }
}
