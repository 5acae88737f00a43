// Rows that end on their first point.
import ./arrange { arrange }
import ./curve { Knot }
import ./design { Design, Part, Row, Taper }
import ./desk { example_stock }
import ./plan { Plan }
import ./ruler
import ./samples { at, corner, smooth, square_knots }
import ./sheet
import ./stock { Diameter, Stock }

fn ring() -> List<Knot> {
  [smooth(10.0, -5.0), smooth(15.0, 0.0), smooth(10.0, 5.0), smooth(5.0, 0.0), smooth(10.0, -5.0)]
}

fn diamonds(knots: List<Knot>, taper: Taper, largest: Diameter, smallest: Diameter) -> Design {
  row = Part { form: :row(Row { knots, taper }), kind: "diamond", largest, smallest }
  Design { outline: square_knots(40.0), parts: [row] }
}

fn from_example_stock(design: Design) -> Plan { arrange(design, Stock.from_csv(example_stock)) }

test "a ring, an infinity sign and a window have one stone on their first point, and no warning" {
  infinity: List<Knot> = [
    corner(0.0, 0.0),
    smooth(8.0, -5.0),
    smooth(14.0, 0.0),
    smooth(8.0, 5.0),
    corner(0.0, 0.0),
  ]
  window: List<Knot> = [
    corner(0.0, -5.0),
    corner(0.0, 5.0),
    corner(10.0, 5.0),
    corner(10.0, -5.0),
    corner(0.0, -5.0),
  ]
  (knots, count) = each((ring(), 28), (infinity, 31), (window, 27))
  plan = from_example_stock(diamonds(knots, :even, 2, 2))
  expect plan.layout.stones.size == count and plan.layout.stones[0].center == knots[0].at
  expect sheet.problems(plan, 0).is_empty()
}

test "a ring near the edge takes the largest size that fits" {
  outline = [corner(16.0, -12.0), corner(16.0, 12.0)]
  plan = from_example_stock(Design { ..diamonds(ring(), :even, 2, 1), outline })
  expect plan.layout.stones.map(stone => stone.radius) == List.filled(36, 750)
  expect sheet.problems(plan, 0).is_empty()
}

test "a ring that tapers to its last point ends with its smallest stone beside its largest" {
  plan = from_example_stock(diamonds(ring(), :tail, 2.5, 1))
  expect sheet.problems(plan, 0).is_empty()

  // Clockwise from the top.
  round = ruler.stones(plan.layout)
    .filter(disc => disc.center.x > 0.0)
    .sorted_by(disc => -(disc.center.x - 10_000.0).atan2(disc.center.y))
  [first, .., last] = round else panic("it has stones")
  expect first.center == at(10.0, -5.0).vector() and first.radius == 1250.0
  expect round.map(disc => -disc.radius).is_sorted()
  expect last.radius == 500.0 and last.metal_to(first) < 500.0
}
