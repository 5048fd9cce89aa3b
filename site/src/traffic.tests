import ./fixtures { trail }

// A join runs along y = 0 between the first two stems, and a third hangs down to some height.
fn passes_under(bottom: Int) -> Bool {
  stems = [[(0, 100), (0, 0)], [(100, 0), (100, 100)], [(50, -100), (50, bottom)]]
  inks = stems.map(places => Ink { strokes: [trail(places)] })
  Traffic.of(inks).lets_by(trail([(0, 0), (100, 0)]), 1, 8.0)
}

test "a join is stopped by a third letter that it would cross or graze, and by no other" {
  expect not passes_under(each(20, 0, -7))
  expect passes_under(each(-10, -50))
}
