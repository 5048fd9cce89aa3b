import ./edith { ediths_hand }
import ./ink { to_vector }
import ./layout { card_height, card_width }
import ./shape { Bounds }
import ./symbols

fn write(hand: Hand, message: Str, seed: Int = 1) -> Note {
  compose(hand, symbols.split(message), seed) else panic("a sample is missing")
}

fn bounds(letter: Letter) -> Bounds { Bounds.of(letter.ink.strokes.map(it => it.map(to_vector))) }

// The message, with a ~ for each join.
fn joined_up(note: Note) -> Text {
  note.letters
    .map(it => if it.link is :joined(_) { "~{it.pick.symbol}" } else { it.pick.symbol })
    .join("")
}

fn baseline(letter: Letter, scale: F64) -> F64 {
  F64(letter.ink.strokes[0][0].y) / scale - F64(letter.pick.sample.strokes[0][0].y)
}

// All of the ink is on the card, and each letter is to the right of the last or on a later row.
fn expect_readable(note: Note) {
  inked = note.letters.filter(it => it.pick.sample.is_written())
  for i, letter in inked {
    box = bounds(letter)
    expect 0.0 < box.left and box.right < F64(card_width)
    expect 0.0 < box.top and box.bottom < F64(card_height)
    if i == 0 { continue }
    before = bounds(inked[i - 1])
    drop = baseline(letter, note.scale) - baseline(inked[i - 1], note.scale)
    is_farther_right = box.left + box.right > before.left + before.right
    expect drop > 100.0 or (drop > -100.0 and is_farther_right)
  }
}

test "only letters within a word are joined" {
  expect joined_up(write(ediths_hand, "in iLn i1n.")) == "i~n iL~n i1n."
}

test "a long word, many lines or no words at all still fit the card" {
  expect_readable(write(ediths_hand, each("W".repeat(400), "j\n".repeat(200), "", " \n ")))
}

test "any message reads in order, and stays on the card" (keys: List<u8>, seed: u8) {
  pieces = ["the", "Wj", "ff", "minimum", "Ty", ".", "'", "il", " ", " ", "\n", "goodbye, then"]
  expect_readable(
    write(ediths_hand, keys.map(key => pieces[Int(key) % pieces.size]).join(""), seed)
  )
}
