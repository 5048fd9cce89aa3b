// A script says which sample stands for each character of a message.
import random
import ./hand { Hand, Sample }
import ./spelling
import ./symbols { needs_ink }

// `choice` is the sample's place among those of its symbol. A blank's sample has no strokes.
pub data Pick { symbol: Text, choice: Int = 0, sample: Sample = Sample {} }

// The characters that a reader would see in a message, each spelled as the hand has it.
pub fn characters(hand: Hand, message: Str) -> List<Text> {
  stand_ins = spelling.stand_ins(hand)
  spelling.seen_in(message).map(symbol => stand_ins.get(symbol) else symbol)
}

// The symbols that have to be asked for, each once, in the order that they were typed.
pub fn missing(hand: Hand, typed: [Text]) -> List<Text> {
  claim every symbol in typed { result.has(symbol) == lacks(hand, symbol) }
  claim every symbol in result { typed.has(symbol) }
  claim every later in 0..result.size { not result[..later].has(result[later]) }

  var wanted = List<Text>()
  for symbol in typed {
    if lacks(hand, symbol) and not wanted.has(symbol) { wanted.push(symbol) }
  }

  wanted
}

pub fn lacks(hand: Hand, symbol: Str) -> Bool {
  claim result == (needs_ink(symbol) and hand.samples(symbol).size == 0)

  needs_ink(symbol) and not hand.knows(symbol)
}

// Gives none until every symbol has a sample. `variety` is the chance that a letter with no star is
// picked at random. Otherwise its starred sample is used, or else its first, unless that would
// repeat the one before it.
pub fn pick_samples(hand: Hand, typed: [Text], variety: F64, seed: Int) -> List<Pick>? {
  claim (result is none) == typed.any(symbol => lacks(hand, symbol))
  claim if result is some(picks) {
    picks.size == typed.size
      and (every i in 0..picks.size { picks[i].symbol == typed[i] and is_from(hand, picks[i]) })
      and (every i in 1..picks.size { may_follow(hand, picks[i - 1], picks[i]) })
  }

  // A star only gives way where it would be used twice running.
  claim if result is some(picks) {
    every i in 0..picks.size {
      heeds_star(hand, picks[i])
        or (i > 0 and typed[i - 1] == typed[i] and heeds_star(hand, picks[i - 1]))
    }
  }

  var picks = List<Pick>()
  var rng = random.new(seed)
  for symbol in typed {
    if lacks(hand, symbol) { return none }

    // Both numbers are always drawn, so that turning the dial doesn't reshuffle the whole note.
    (is_varied, wish) = (rng.float() < variety, rng.below(600))
    picks.push(pick_after(picks.last(), hand, symbol, if is_varied { wish } else { 0 }))
  }

  picks
}

fn pick_after(previous: read Pick?, hand: Hand, symbol: Str, wish: Size) -> Pick {
  proved require not lacks(hand, symbol)
  proved require if previous is some(before) {
    is_from(hand, before) and leads_to_star(hand, before)
  }

  claim result.symbol == symbol and is_from(hand, result)
  claim if previous is some(before) { may_follow(hand, before, result) }
  claim heeds_star(hand, result)
    or (previous is some(before) and before.symbol == symbol and heeds_star(hand, before))
  claim leads_to_star(hand, result)

  if not needs_ink(symbol) { return Pick { symbol } }
  samples = hand.samples(symbol)
  var choice = hand.starred_choice(symbol) else (wish % samples.size)
  if previous is some(before) and before.symbol == symbol {
    if choice == before.choice {
      choice = if choice + 1 < samples.size { choice + 1 } else { 0 }
    }

    if before.sample.is_like(samples[choice]) {
      choice = samples.find_where(sample => not before.sample.is_like(sample)) else choice
    }
  }

  Pick { symbol, choice, sample: samples[choice] }
}

// A visible character is written with one of its own samples, and a blank with nothing.
pub spec fn is_from(hand: Hand, pick: Pick) -> Bool {
  if needs_ink(pick.symbol) {
    hand.samples(pick.symbol).get(pick.choice) == pick.sample
  } else {
    pick.sample.strokes.is_empty()
  }
}

// Doubled letters use different samples when two exist. They come from different boxes, and they
// only look alike if all of that letter's samples do.
pub spec fn may_follow(hand: Hand, first: Pick, second: Pick) -> Bool {
  is_doubled = first.symbol == second.symbol and needs_ink(second.symbol)
  samples = hand.samples(second.symbol)
  if is_doubled and samples.size >= 2 {
    first.choice != second.choice
      and (not first.sample.is_like(second.sample) or samples.all(it => first.sample.is_like(it)))
  }
}

// If a visible character has a star, this is the sample in that box.
pub spec fn heeds_star(hand: Hand, pick: Pick) -> Bool {
  sheet = hand.sheet(pick.symbol)
  if needs_ink(pick.symbol) and sheet.star is some(box) { pick.sample == sheet.boxes[box] }
}

// Where a star has given way, nothing stops it from coming next.
spec fn leads_to_star(hand: Hand, pick: Pick) -> Bool {
  if not heeds_star(hand, pick) and hand.sheet(pick.symbol).starred() is some(best) {
    not pick.sample.is_like(best) or hand.samples(pick.symbol).all(it => pick.sample.is_like(it))
  }
}
