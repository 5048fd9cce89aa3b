import ./fixtures { trail }

expect line_path([trail([(1, 2), (3, 4)]), trail([(5, 6)])]) == "M1,2 3,4 M5,6 5,6"

test "a downstroke swells in the middle, and an upstroke doesn't" {
  down = trail([(0, 0), (0, 100), (0, 200), (0, 300), (0, 400)])
  expect swell_path([down], 100.0) == "M72,100 84,200 72,300 -72,300 -84,200 -72,100Z"
  expect swell_path([down.reversed()], 100.0) == ""
}

test "a dot pools to twice the nib's width" {
  outline = swell_path([trail([(0, 0)])], 100.0)
  expect outline.starts_with("M100,0 87,50 50,87 0,100 ") and outline.contains(" -100,0 ")
}
