import ./manner { Humanity, best_behavior }

fn at(humanity: Humanity) -> Frailty {
  Frailty { manner: Manner.at(humanity), seed: 3, row_width: 3000.0 }
}

// From the foot to the top of an upright stem that's 100 high.
fn stem(frailty: Frailty, x: F64, index: Int = 0) -> Vector {
  frailty.stray(Vector { x, y: -100.0 }, 0, index) - frailty.stray(Vector { x }, 0, index)
}

test "nothing strays until the dial is past best behavior" {
  point = Vector { x: 2900.0, y: -150.0 }
  expect (at(each(0, best_behavior)).stray(point, 2, 300) - point).length() < 0.001
}

test "the slant drifts along a row, but little from one letter to the next" {
  leans = List.filled_by(20, i => stem(at(100), 100.0 * F64(i)).x)
  expect leans.any(lean => (lean - leans[0]).abs() > 15.0)
  for i in 1..leans.size { expect (leans[i] - leans[i - 1]).abs() < 15.0 }
}

test "a full row ends at the margin, however crowded it is" (humanity: Humanity) {
  expect at(humanity).crowd(at(humanity).room()).0.is_near(3000.0, 0.001)
}

test "crowding leaves the start of a row alone, and halves the last letter" {
  hopeless = at(100)
  expect hopeless.crowd(1500.0).0 == 1500.0
  expect 40.0 < 3000.0 - hopeless.crowd(hopeless.room() - 100.0).0 < 50.0
}

test "a tired hand writes flatter" {
  expect stem(at(100), 500.0, index: 200).y.abs() < 0.8 * stem(at(100), 500.0).y.abs()
}
