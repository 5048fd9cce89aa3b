import ./crossing { is_clear }
import ./curve { Vector }
import ./edith { ediths_hand }
import ./fixtures { babble, bounds, distance, gap, jumble, note_of, scribbled_hand, stroke }
import ./hand { Sample }
import ./ink { to_vector }
import ./layout { card_height, card_width }
import ./manner { Humanity, best_behavior }
import ./shape { Bounds }

// The message, with a ~ for each join.
fn joined_up(note: Note) -> Text {
  note.letters
    .map(it => if it.link is :joined(_) { "~{it.pick.symbol}" } else { it.pick.symbol })
    .join("")
}

// This goes by the point that was written nearest the baseline, since a tired letter is flatter.
fn baseline(letter: Letter, scale: F64) -> F64 {
  given = Shape.of(letter.pick.sample).strokes.flat_map(line => line)
  drawn = letter.ink.strokes.flat_map(line => line)
  var nearest = 0
  for i, point in given {
    if point.y.abs() < given[nearest].y.abs() { nearest = i }
  }

  F64(drawn[nearest].y) / scale - given[nearest].y
}

// All of the ink is on the card, and each letter is to the right of the last or on a later row.
// In slanted writing, "to the right" is judged along the slant, which carries a high mark forward.
fn expect_readable(hand: Hand, message: Str, humanity: Humanity, seed: Int = 1) {
  note = note_of(hand, message, humanity, seed)
  steepest_slant = if humanity > best_behavior { 0.8 } else { 0.0 }
  inked = note.letters.filter(it => it.pick.sample.is_written())
  var row_start = 0
  for i, letter in inked {
    box = bounds(letter.ink)
    expect 0.0 < box.left and box.right < F64(card_width)
    expect 0.0 < box.top and box.bottom < F64(card_height)
    if i == 0 { continue }
    before = bounds(inked[i - 1].ink)
    drop = baseline(letter, note.scale) - baseline(inked[i - 1], note.scale)
    lean = steepest_slant * (box.top + box.bottom - before.top - before.bottom).abs()
    is_farther_right = box.left + box.right + lean > before.left + before.right
    if drop.abs() <= 100.0 and is_farther_right { continue }

    // A row sags toward its end, so the next one is measured from its start.
    expect drop > 0.0
      and baseline(letter, note.scale) > baseline(inked[row_start], note.scale) + 150.0
    row_start = i
  }
}

test "only small letters within a word are joined" {
  expect joined_up(note_of(ediths_hand, "in iPl i1n.")) == "i~n iPl i1n."
}

test "joins begin once the dial is past 12" {
  humanity = each(0..=100)
  expect Manner.at(humanity).joins_up() == (humanity > 12)
  expect joined_up(note_of(ediths_hand, "in", humanity)) == if humanity > 12 { "i~n" } else { "in" }
}

test "a join doesn't run through the tip of a t's crossbar" {
  note = note_of(ediths_hand, each("bt", "ot", "vt"), 13)
  t = note.letters[1]
  joins = t.trails().filter(line => not t.ink.strokes.has(line))
  expect t.ink.strokes[1].all(point => distance(to_vector(point), joins) > nib_width(note.scale))
}

test "a join doesn't arch through a letter in the row above" {
  (humanity, seed) = each((62, 9), (100, 47))
  note = note_of(scribbled_hand(seed), babble(seed, 60), humanity, seed)
  for letter in note.letters {
    :joined(line) = letter.link else continue
    expect note.letters.all(other => is_clear(line, other.ink.strokes))
  }
}

// Once a line has come clear of a letter, it stays a pen's width away. That keeps its middle out of
// all of the letter's ink, even a dot or a swelling.
fn expect_stays_clear(line: Trail, letter: Letter, nib: F64) {
  var has_left = false
  for i in 1..line.size {
    for step in 0..=8 {
      place = to_vector(line[i - 1]).toward(to_vector(line[i]), F64(step) / 8.0)
      away = distance(place, letter.ink.strokes)
      if has_left { expect away >= nib }
      if away > 1.25 * nib { has_left = true }
    }
  }
}

fn is_near(line: Trail, letter: Letter, nib: F64) -> Bool {
  gap(Bounds.of([line.map(to_vector)]), bounds(letter.ink)) <= nib
}

fn expect_clean_joins(note: Note) {
  nib = nib_width(note.scale)
  for i, letter in note.letters {
    :joined(line) = letter.link else continue
    for k, other in note.letters {
      if other.ink.strokes.is_empty() or not is_near(line, other, nib) { continue }
      expect_stays_clear(if k == i { line.reversed() } else { line }, other, nib)
    }
  }
}

test "a join's ink only touches Edith's letters where it flows out of one and into the next" (
  humanity: Humanity,
  seed: u16,
) {
  set_time_limit(120s)
  expect_clean_joins(note_of(ediths_hand, jumble(seed, 60), humanity, seed))
}

test "nor does it touch a scribble anywhere else" (humanity: Humanity, seed: u16) {
  set_time_limit(120s)
  expect_clean_joins(note_of(scribbled_hand(seed), babble(seed, 30), humanity, seed))
}

test "a robot joins nothing, and keeps its columns straight" {
  note = note_of(ediths_hand, "mini\nimmn", humanity: 0)
  expect joined_up(note) == "mini\nimmn"
  column = each(0..4)
  (above, below) = (bounds(note.letters[column].ink), bounds(note.letters[column + 5].ink))
  expect (above.left + above.right).is_near(below.left + below.right, 2.0)
}

test "a long word, many lines or no words at all still fit the card" {
  message = each("W".repeat(400), "j\n".repeat(200), "", " \n ")
  expect_readable(ediths_hand, message, each(0, best_behavior, 100))
}

test "blank lines before a message don't shrink it" {
  expect note_of(ediths_hand, "\n".repeat(12) + "Hello").scale
    == note_of(ediths_hand, "Hello").scale
}

test "blank lines around any message make no difference to its ink" (
  before: u8,
  after: u8,
  seed: u16,
) {
  set_time_limit(120s)
  message = jumble(seed, 30)
  plain = note_of(ediths_hand, message, 0)
  padded = note_of(ediths_hand, "\n".repeat(before) + message + "\n".repeat(after), 0)
  for i, letter in plain.letters {
    (wanted, found) = (bounds(letter.ink), bounds(padded.letters[Int(before) + i].ink))
    expect found.left.is_near(wanted.left, 1.0) and found.top.is_near(wanted.top, 1.0)
  }
}

test "any message reads in order, and stays on the card" (
  keys: List<u8>,
  humanity: Humanity,
  seed: u8,
) {
  pieces = ["the", "Wj", "ff", "minimum", "Ty", ".", "'", "il", " ", " ", "\n", "goodbye, then"]
  message = keys.map(key => pieces[Int(key) % pieces.size]).join("")
  expect_readable(ediths_hand, message, humanity, seed)
}

test "scribbles of any size read in order too" (seed: u16) {
  set_time_limit(120s)
  expect_readable(scribbled_hand(seed), babble(seed, 30), each(0, 12, best_behavior), seed)
}

test "the rows of one long word stay in order as they sag" {
  expect_readable(ediths_hand, "the".repeat(183), 94, seed: 0)
  expect_readable(ediths_hand, each("the", "'").repeat(133), 100, seed: each(0..10))
  expect_readable(ediths_hand, "'".repeat(400), 100, seed: 6)
}

test "an apostrophe stays ahead of a wide letter in slanted writing" {
  expect_readable(ediths_hand, "'minimum", 67, seed: 72)
}

test "samples that fill their whole boxes stay on the card" {
  var hand = Hand()
  width = each(20, 360)
  outline = stroke([(0, 140), (0, -260), (width, -260), (width, 140), (0, 140)])
  _ = hand.add("o", Sample { strokes: [outline] })
  message =
    each("o\no\no", "ooo\n".repeat(4), "o".repeat(36), "oooo ".repeat(5), "oo o ".repeat(30))
  for seed in 0..6 {
    box = Bounds.of(
      note_of(hand, message, 100, seed).letters
        .flat_map(it => it.trails())
        .map(it => it.map(to_vector))
    )
    expect 0.0 < box.left and box.right < F64(card_width)
    expect 0.0 < box.top and box.bottom < F64(card_height)
  }
}

test "printed stems join where they're short, but a doubled l isn't made into an N" {
  var hand = Hand()
  _ = hand.add("l", Sample { strokes: [stroke([(150, -190), (150, 0)])] })
  _ = hand.add("i", Sample { strokes: [stroke([(150, -100), (150, 0)]), stroke([(150, -150)])] })
  expect joined_up(note_of(hand, "illi")) == "ill~i"
}

test "on best behavior, each letter is its own sample, moved and scaled" {
  note = note_of(ediths_hand, "Quick, little fox!")
  for letter in note.letters {
    (some(spots), some(points)) =
      (letter.pick.sample.strokes.first(), letter.ink.strokes.first()) else continue
    for i, given in letter.pick.sample.strokes {
      for spot in given {
        offset = Vector { x: F64(spot.x - spots[0].x), y: F64(spot.y - spots[0].y) }
        wanted = to_vector(points[0]) + offset * note.scale
        expect letter.ink.strokes[i].any(point => (to_vector(point) - wanted).length() < 1.5)
      }
    }
  }
}

fn first_row_size(note: Note) -> Int {
  lefts = note.letters.filter(it => it.pick.sample.is_written()).map(it => bounds(it.ink).left)
  for i in 1..lefts.size {
    if lefts[i] < lefts[i - 1] { return i }
  }

  lefts.size
}

test "a hopeless hand crams more into a row, and is flatter by the end of the note" {
  message = "n ".repeat(120)
  (neat, hopeless) = (note_of(ediths_hand, message), note_of(ediths_hand, message, 100))
  expect first_row_size(hopeless) > first_row_size(neat)
  heights = hopeless.letters.map(it => bounds(it.ink).height().to_int_clamped())
  expect heights[200..].sum() * 100 < heights[..40].sum() * 85
}

test "a space is wider than the gaps within a word, and a line break starts a row" (
  humanity: Humanity,
  seed: u8,
) {
  note = note_of(ediths_hand, "nn nn\nn", humanity, seed)
  boxes = note.letters.map(it => bounds(it.ink))
  within = max(boxes[1].left - boxes[0].right, boxes[4].left - boxes[3].right)
  expect boxes[3].left - boxes[1].right > within + 30.0 * note.scale
  expect boxes[6].top > boxes[0].bottom and boxes[6].left < boxes[1].left
}

test "a space between two printed stems is plainly wider than the gap in a doubled l" {
  var hand = Hand()
  _ = hand.add("l", Sample { strokes: [stroke([(150, -190), (150, 0)])] })
  note = note_of(hand, "ll l")
  lefts = note.letters.map(letter => bounds(letter.ink).left / note.scale)
  expect lefts[3] - lefts[1] > lefts[1] - lefts[0] + 50.0
}

test "wide letters don't spill into a space while they're half stiff" {
  var hand = Hand()
  _ = hand.add("z", Sample { strokes: [stroke([(0, -100), (360, -100), (0, 0), (360, 0)])] })
  note = note_of(hand, "z z", each(0..25))
  expect bounds(note.letters[2].ink).left - bounds(note.letters[0].ink).right > 85.0 * note.scale
}

test "a space sets any two letters plainly farther apart" (humanity: Humanity, seed: u16) {
  scribbles = scribbled_hand(seed)
  var hand = Hand()
  for symbol in ["a", "b"] { _ = hand.add(symbol, scribbles.samples(symbol)[0]) }
  gaps = ["aa", "a a", "ab", "a b"].map(message => {
    note = note_of(hand, message, humanity, seed)
    (bounds(note.letters[message.size - 1].ink).left - bounds(note.letters[0].ink).right)
      / note.scale
  })

  // Drift gives the second letter another slant and size when it's farther along.
  least = 60.0 - 30.0 * Manner.at(humanity).drift
  expect gaps[1] > gaps[0] + least and gaps[3] > gaps[2] + least
}

test "turning the dial brings in a letter's other samples" {
  message = "an ".repeat(30)
  others = [0, best_behavior, 100].map(humanity => {
    note_of(ediths_hand, message, humanity).letters.count(letter => letter.pick.choice != 0)
  })

  expect others[0] == 0 and 0 < others[1] < others[2]
}
