import ./design { Row }
import ./samples { at, corner, on_plate, rubies }

// A row that has room for 14 pairs of 2 mm.
fn row_from(packets: [Text], size: Diameter = 2) -> Layout {
  row = Row { knots: [corner(8.0, -15.0), corner(8.0, 15.0)], taper: :even }
  on_plate([rubies(:row(row), size, size)], packets).layout
}

test "spares are a percentage of both sides, rounded up" {
  (percent, count) = each((0, 0), (1, 1), (10, 3), (21, 6), (22, 7), (25, 7))
  expect Spares.of(row_from(["R,ruby,2,40"]), 0, percent)
    == Spares { wanted: count, count, left: 12 - count }
}

test "spares are rounded up once for a packet, and not for each part" {
  parts = [rubies(:main_stone(at(0.0, 0.0)), 2, 2), rubies(:main_stone(at(9.0, 0.0)), 2, 2)]
  expect Spares.of(on_plate(parts, ["R,ruby,2,9"]).layout, 0, 25).count == 1
}

test "a packet that's over 2 mm, or isn't used, has no spares" {
  layout = row_from(["R,ruby,2.01,40", "S,ruby,1,40"], 2.01)
  expect Spares.of(layout, 0, 25) == Spares { wanted: 0, count: 0, left: 12 }
  expect Spares.of(layout, 1, 25) == Spares { wanted: 0, count: 0, left: 40 }
}

test "a packet gives only the spares that it has left" {
  (held, wanted, count) = each((31, 3, 3), (30, 3, 2), (28, 3, 0), (11, 1, 1), (0, 0, 0))
  expect Spares.of(row_from(["R,ruby,2,{held}"]), 0, 10) == Spares { wanted, count, left: 0 }
}

test "each packet of one kind and size has its own spares" {
  layout = row_from(["A,ruby,2,20", "B,ruby,2,99"])
  expect Spares.of(layout, 0, 10) == Spares { wanted: 2, count: 0, left: 0 }
  expect Spares.of(layout, 1, 10) == Spares { wanted: 1, count: 1, left: 90 }
}
