fn line(from: (F64, F64), to: (F64, F64)) -> Shape {
  Shape { strokes: [[Vector { x: from.0, y: from.1 }, Vector { x: to.0, y: to.1 }]] }
}

fn stem(x: F64, baseline: F64 = 0.0) -> Shape { line((x, baseline - 100.0), (x, baseline)) }

fn moves(letters: [Shape], rows: [Int]) -> List<(F64, F64)> {
  nudges(letters, rows.map(row => Seat { row, x: 0.0 })).map(nudge => (nudge.x, nudge.y))
}

test "letters that have room aren't moved, even if one overhangs the next" {
  bar = line((0.0, -200.0), (90.0, -200.0))
  expect moves([bar, stem(50.0), stem(58.0)], [0, 0, 0]).all(move => move == (0.0, 0.0))
}

test "a letter that's too close takes the rest of its row along, and no other row" {
  letters = [stem(0.0), stem(3.0), stem(50.0), stem(0.0, baseline: 300.0)]
  expect moves(letters, [0, 0, 0, 1]) == [(0.0, 0.0), (5.0, 0.0), (5.0, 0.0), (0.0, 0.0)]
}

test "a row that's too close goes down whole, and takes the later rows along" {
  letters = [
    stem(0.0),
    stem(0.0, baseline: 90.0),
    stem(50.0, baseline: 90.0),
    stem(0.0, baseline: 600.0),
  ]
  expect moves(letters, [0, 1, 1, 3]) == [(0.0, 0.0), (0.0, 18.0), (0.0, 18.0), (0.0, 18.0)]
}
