// Short ways to write points, outlines and designs in tests. Lengths here are in millimeters.
import vectors { vec2 }
import ./curve { Knot }
import ./geometry { Point }
import ./layout { Layout, Stone }
import ./outline { Outline }
import ./arrange { arrange }
import ./design { Design, Form, Part, Row, Taper }
import ./desk { example_stock }
import ./plan { Plan }
import ./stock { Diameter, Stock }

pub fn at(x: F64, y: F64) -> Point {
  Point.near(vec2(x, y) * 1000.0) else panic("that's off the worksheet")
}

pub fn smooth(x: F64, y: F64) -> Knot { Knot { at: at(x, y) } }

pub fn corner(x: F64, y: F64) -> Knot { Knot { at: at(x, y), is_corner: true } }

pub fn square_knots(side: F64) -> List<Knot> {
  [corner(side / 2.0, -side / 2.0), corner(side / 2.0, side / 2.0)]
}

pub fn square(side: F64) -> Outline { Outline.through(square_knots(side)) }

// Each line is a packet's label, kind, size and count.
pub fn stock_of(lines: [Text]) -> Stock {
  Stock.from_csv("packet,kind,size_mm,count\n" + lines.join("\n"))
}

pub fn rubies(form: Form, largest: Diameter, smallest: Diameter) -> Part {
  Part { form, kind: "ruby", largest, smallest }
}

// A design that's just one row, on a plate of 40 by 40 mm.
pub fn one_row(
  knots: List<Knot>,
  taper: Taper,
  kind: Text,
  largest: Diameter,
  smallest: Diameter,
) -> Design {
  row = Part { form: :row(Row { knots, taper }), kind, largest, smallest }
  Design { outline: square_knots(40.0), parts: [row] }
}

pub fn from_example_stock(design: Design) -> Plan { arrange(design, Stock.from_csv(example_stock)) }

// Arranges the parts on a plate of 40 by 40 mm, with a margin of 0.2 mm.
pub fn on_plate(parts: List<Part>, packets: [Text]) -> Plan {
  arrange(Design { outline: square_knots(40.0), margin: 0.2, parts }, stock_of(packets))
}

// The same on a plate of 30 by 40 mm.
pub fn on_rectangle(parts: List<Part>, packets: [Text]) -> Plan {
  arrange(Design { outline: [corner(15.0, -20.0), corner(15.0, 20.0)], parts }, stock_of(packets))
}

// The stone that covers this point.
pub fn stone_at(layout: Layout, point: Point) -> Stone? {
  layout.stones.first_where(stone => stone.place().covers(point))
}

pub fn labels(plan: Plan) -> List<Text> {
  plan.layout.stones.map(stone => plan.layout.stock.packets[stone.packet].label)
}

// The center and radius of each of a part's stones, in the order of their numbers.
pub fn settings_of(plan: Plan, part: Size) -> List<(Point, Int)> {
  plan.layout.stones
    .filter(stone => stone.part == part)
    .map(stone => (stone.center, Int(stone.radius)))
}

// The diameters on the right half, from the top down, and then from the outside in.
pub fn reading(plan: Plan) -> Text {
  plan.layout.stones
    .filter(stone => stone.center.x >= 0)
    .sorted_by(stone => (stone.center.y, -stone.center.x))
    .map(stone => "{F64(stone.radius) / 500.0}")
    .join(" ")
}
