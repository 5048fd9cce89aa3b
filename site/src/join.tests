import ./fixtures { trail }

// This leaves at 50,0, heading right.
fn hook() -> Ink {
  Ink { strokes: [trail([(0, -100), (0, -10), (20, 0), (50, 0)])] }
}

// This is entered at its top.
fn stem(x: Int) -> Ink { Ink { strokes: [trail([(x, -100), (x, 0)])] } }

test "a join runs from the exit to the entry" {
  :joined(line) = link(hook(), stem(100), 300.0, 7.5) else panic("they weren't joined")
  expect line.first() == Point { x: 50, y: 0 } and line.last() == Point { x: 100, y: -100 }
}

test "the pen lifts rather than cut through the letter it's going to" {
  walled = Ink { strokes: [trail([(100, -100), (100, 0)]), trail([(80, -300), (80, 100)])] }
  expect link(hook(), walled, 300.0, 7.5) is :blocked(_)
}

test "the pen lifts rather than cut through the letter it's leaving" {
  walled = Ink { strokes: hook().strokes + [trail([(70, -300), (70, 100)])] }
  expect link(walled, stem(100), 300.0, 7.5) is :blocked(_)
}

test "the pen goes over the top of a bowl that it can't go straight through" {
  bowl = Ink { strokes: [trail([(180, -95), (150, -90), (125, -60), (120, -20), (150, 0)])] }
  expect not is_clear(trail([(50, 0), (180, -95)]), bowl.strokes)
  expect link(hook(), bowl, 300.0, 7.5) is :joined(_)
}

test "the pen doesn't join backward, from afar, or to a blank" {
  expect link(hook(), each(stem(40), stem(900), Ink { strokes: [] }), 300.0, 7.5) == :lifted
}

test "the pen doesn't loop over a t's crossbar to get to its top" {
  crossed = Ink { strokes: [trail([(130, -160), (130, 0)]), trail([(92, -100), (170, -100)])] }
  expect link(hook(), crossed, 300.0, 7.5) is :blocked(_)
}
