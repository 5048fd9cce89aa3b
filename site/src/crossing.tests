import ./fixtures { trail }

fn clears_stem(places: [(Int, Int)]) -> Bool {
  is_clear(trail(places), [trail([(10, 0), (10, 5), (10, 10)])])
}

test "a line may pass by a stroke, or start or end on it" {
  expect clears_stem([(0, 20), (20, 3)])
  expect clears_stem([(10, 10), (15, 8), (20, 0)])
  expect clears_stem([(0, 10), (5, 3), (10, 0)])
}

test "a line may not cross a stroke, touch it on the way, or run along it" {
  expect not clears_stem([(0, 3), (20, 4)])
  expect not clears_stem([(0, 5), (20, 5)])
  expect not clears_stem([(0, 0), (10, 3), (0, 6)])
  expect not clears_stem([(10, 10), (10, 7)])
}

test "a line that starts on a stroke may not come back through it" {
  expect not clears_stem([(10, 10), (5, 5), (20, 2)])
}

test "a dot is in the way too" {
  expect not is_clear(trail([(0, 0), (10, 10)]), [trail([(5, 5)])])
  expect is_clear(trail([(0, 0), (10, 10)]), [trail([(5, 6)])])
}
