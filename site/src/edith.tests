import ./fixtures { hand_of }

test "Edith has two of each small letter, and one of each capital and digit" {
  for letter in "abcdefghijklmnopqrstuvwxyz".chars {
    expect ediths_hand.samples("{letter}").size == 2
    expect ediths_hand.samples("{letter.upper_ascii()}").size == 1
  }

  expect ediths_hand.knows("{each(0..10)}")
}

test "your samples only fill the gaps in her hand" {
  own = hand_of("aé")
  expect borrow(own).samples("a") == ediths_hand.samples("a")
  expect borrow(own).samples("é") == own.samples("é")
}
