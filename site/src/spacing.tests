import ./fixtures { stroke }
import ./hand { Sample }

fn line(from: (Int, Int), to: (Int, Int)) -> Shape {
  Shape.of(Sample { strokes: [stroke([from, to])] })
}

test "two dashes are a gap apart, wherever in their boxes they were written" {
  expect advance(line((200, -50), (260, -50)), line((10, -50), (50, -50)), 15.0) == 75.0
}

test "slanted stems nest, but stay in order" {
  slanted = line((0, 0), (100, -200))
  expect advance(slanted, slanted, 15.0) == 55.0
}

test "marks at different heights stay in order too" {
  expect advance(line((0, -180), (10, -150)), line((0, 0), (10, 0)), 15.0) == 19.0
}

test "a wide letter doesn't slide under an apostrophe" {
  expect advance(line((0, -180), (10, -150)), line((0, -50), (140, -50)), 15.0) == 19.0
}

test "bare stems are given room on both sides" {
  stem = line((50, -200), (50, 0))
  expect advance(stem, stem, 15.0) == 55.0
}
