import ./fixtures { trail }

expect line_path([trail([(1, 2), (3, 4)]), trail([(5, 6)])]) == "M1,2 3,4 M5,6 5,6"

test "a downstroke swells in the middle, and an upstroke doesn't" {
  down = trail([(0, 0), (0, 100), (0, 200), (0, 300), (0, 400)])
  expect swell_path([down], 100.0) == "M72,100 84,200 72,300 -72,300 -84,200 -72,100Z"
  expect swell_path([down.reversed()], 100.0) == ""
}

test "a dot pools to twice the nib's width" {
  outline = swell_path([trail([(0, 0)])], 100.0)
  expect outline.starts_with("M100,0 87,50 50,87 0,100 ") and outline.contains(" -100,0 ")
}

test "swellings and pools stay within a nib's width of the pen's own points" (
  places: List<(i8, i8)>,
) {
  line = trail([(0, 0)] + places.map(((x, y)) => (Int(x), Int(y))))
  for pair in swell_path([line], 20.0).replace("M", "").replace("Z", "").words() {
    [some(x), some(y)] = pair.split_text(",").map(it => it.to_float()) else panic("it isn't x,y")
    expect line.any(point => (to_vector(point) - Vector { x, y }).length() < 21.0)
  }
}
