import ./edith { ediths_hand }

test "a robot's letters fit their cells, and end on the grid" {
  for symbol, _ in ediths_hand.sheets {
    stiff = stiffen(Shape.of(ediths_hand.samples(symbol)[0]), 1.0)
    expect Bounds.of(stiff.strokes).width() < 80.001
    exit = stiff.exit_point() else panic("it has no strokes")
    expect (exit - snap(exit)).length() < 0.001
  }
}

test "a wobble is ironed out, and a corner is kept" {
  var stroke = [(1.0, 0.0), (6.0, 50.0), (0.0, 98.0), (41.0, 99.0)].map(((x, y)) => Vector { x, y })
  straighten(edit stroke)
  expect stroke.map(it => (it.x, it.y)) == [(0.0, 0.0), (0.0, 50.0), (0.0, 100.0), (40.0, 100.0)]
}
