// The warning for a taper whose stones step down so far that there's room between them.
import ./arrange { arrange }
import ./curve { Knot }
import ./design { Design, Part, Row }
import ./desk { Desk, example_stock }
import ./samples { corner, smooth, square_knots, stock_of }
import ./sheet
import ./stock { Diameter, Stock }

const bare_row = "smaller stones leave part of the row bare"

// A row that tapers from 4 mm to its last point, on a plate of 40 by 40 mm.
fn taper_through(knots: List<Knot>, smallest: Diameter = 1) -> Design {
  row = Part { form: :row(Row { knots, taper: :tail }), kind: "diamond", largest: 4, smallest }
  Design { outline: square_knots(40.0), parts: [row] }
}

fn with_large(count: Int) -> Stock { stock_of(["L,diamond,4,{count}", "S,diamond,1,400"]) }

test "the sheet and the screen say once that a short packet leaves holes in a row" {
  design = taper_through([smooth(0.0, -15.0), smooth(0.0, 15.0)])
  plan = arrange(design, with_large(1))
  expect plan.layout.stones.size == 12 and plan.layout.waiting.is_empty()
  expect sheet.warnings(design, plan) == ["Part 1, diamond row: {bare_row}"]
  expect sheet.warnings(design, arrange(design, with_large(400))).is_empty()

  var desk = Desk.new(design, with_large(1))
  screen = desk.press("\t")
  expect screen.contains("smaller stones leave part of the") and screen.contains("row bare")
}

test "the arms of a Y get that warning too" {
  design = taper_through([corner(0.0, 15.0), corner(0.0, 5.0), corner(12.0, -15.0)])
  plan = arrange(design, with_large(3))
  expect plan.layout.stones.size == 19
  expect sheet.warnings(design, plan) == ["Part 1, diamond row: {bare_row}"]
}

test "stones that step down and leave no room for another get no warning" {
  design = taper_through([smooth(8.0, -15.0), smooth(8.0, 15.0)], 1.5)
  plan = arrange(design, Stock.from_csv(example_stock))
  expect plan.layout.stones.size == 24 and sheet.warnings(design, plan).is_empty()
}
