import ./fixtures { trail }

fn grazes_stem(places: [(Int, Int)]) -> Bool {
  grazes(trail(places), [trail([(0, 0), (0, 100)])], 8.0)
}

test "a line may set off along a stroke, but not come back to it" {
  expect not grazes_stem([(0, 0), (5, 80), (50, 100)])
  expect grazes_stem([(0, 0), (30, 40), (5, 80), (50, 100)])
}

test "a line has to pass a stroke's tip, or a dot, by a nib's width" {
  stroke = each(trail([(0, 0), (0, 100)]), trail([(0, 0)]))
  expect grazes(trail([(-500, -7), (500, -7)]), [stroke], 8.0)
  expect not grazes(trail([(-500, -10), (500, -10)]), [stroke], 8.0)
}
