import ./fixtures { stroke }

expect spot_at(90.0, 130.0, 180.0) == Spot { x: 180, y: 0 }
expect spot_at(-50.0, 900.0, 180.0) == Spot { x: 0, y: 140 }

test "jitter is dropped, and the place where the pen lifts is kept" {
  var tracing = Tracing { pointer: 1, tool: :mouse, box: 0, spots: stroke([(0, 0)]) }
  for x in [2, 5, 10, 12] { tracing.move_to(Spot { x, y: 0 }) }
  expect tracing.lift_at(Spot { x: 14, y: 0 }) == stroke([(0, 0), (10, 0), (14, 0)])
}

test "a palm that lands and lifts between a stylus's strokes leaves no mark" {
  spot = Spot { x: 150, y: 0 }
  var pointers = Pointers()
  pointers.press(1, :stylus, 0, spot)
  expect pointers.lift(1, spot) == [spot]
  pointers.press(2, :finger, 1, spot)
  expect pointers.lift(2, spot) is none
}
