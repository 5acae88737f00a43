import ./samples { at, corner, smooth }

test "a curve passes through each of its knots" {
  knots = [smooth(1.0, -9.0), smooth(7.0, -2.0), corner(3.0, 4.0), smooth(6.0, 8.0)]
  expect knots.all(knot => trace(knots).has(knot.at.vector()))
}

test "two free ends are joined by a straight line" {
  expect trace([smooth(1.0, 1.0), smooth(4.0, 5.0)])
    == [at(1.0, 1.0).vector(), at(4.0, 5.0).vector()]
}

test "ends on the center line flow into their mirror image, so three knots make a circle" {
  circle = trace([smooth(0.0, -10.0), smooth(10.0, 0.0), smooth(0.0, 10.0)])
  expect circle.size > 50 and circle.all(position => (position.length() - 10_000.0).abs() < 5.0)
}

test "a curve along the center line stays on it" {
  expect trace([smooth(0.0, 0.0), smooth(0.0, 3.0), smooth(0.0, 9.0)])
    .all(position => position.x == 0.0)
}

test "any knots give a finite curve, even if they repeat or double back" (knots: List<Knot>) {
  expect trace(knots).all(position => position.is_finite())
}
