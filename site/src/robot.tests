import ./edith { ediths_hand }

test "a robot's letters fit their cells, and end on the grid" {
  for symbol, _ in ediths_hand.sheets {
    stiff = stiffen(Shape.of(ediths_hand.samples(symbol)[0]), 1.0)
    expect Bounds.of(stiff.strokes).width() < 100.001
    exit = stiff.exit_point() else panic("it has no strokes")
    expect (exit - snap(exit)).length() < 0.001
  }
}

test "with no stiffness, a letter is left alone" {
  letter = Shape.of(ediths_hand.samples("m")[0])
  expect stiffen(letter, 0.0) == letter
}
