fn places(pairs: [(F64, F64)]) -> Curve { pairs.map(((x, y)) => Vector { x, y }) }

test "a gentle bend is rounded, and still passes through every place" {
  bend = places([(0.0, 0.0), (40.0, 30.0), (80.0, 0.0)])
  curve = smooth(bend, 10.0)
  expect [curve[0], curve[5], curve[10]] == bend and curve.size == 11
  expect curve[4].y > 26.0
}

test "a sharp corner stays sharp" {
  corner = places([(0.0, 0.0), (30.0, 40.0), (60.0, 0.0)])
  expect length(smooth(corner, 5.0)).is_near(100.0, 0.001)
}

test "a pen that never moves leaves one point" {
  expect smooth(places([(3.0, 4.0), (3.0, 4.0)]), 5.0) == places([(3.0, 4.0)])
}
