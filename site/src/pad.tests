import ./tracing { Pointers }

test "a palm leaves no mark after a pen's stroke, though a finger writes after a mouse's" {
  is_pen = each(true, false)
  spot = Spot { x: 150, y: 0 }
  var pointers = Pointers()
  pointers.press(1, tool_of(PointerEvent { pen: is_pen }), 0, spot)
  expect pointers.lift(1, spot) == [spot]
  pointers.press(2, tool_of(PointerEvent { touch: true }), 1, spot)
  expect (pointers.lift(2, spot) is none) == is_pen
}
