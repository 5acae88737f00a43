// Short ways to write points and outlines in tests. Lengths here are in millimeters.
import vectors { vec2 }
import ./curve { Knot }
import ./geometry { Point }
import ./outline { Outline }

pub fn at(x: F64, y: F64) -> Point {
  Point.near(vec2(x, y) * 1000.0) else panic("that's off the worksheet")
}

pub fn smooth(x: F64, y: F64) -> Knot { Knot { at: at(x, y) } }

pub fn corner(x: F64, y: F64) -> Knot { Knot { at: at(x, y), is_corner: true } }

pub fn square_knots(side: F64) -> List<Knot> {
  [corner(side / 2.0, -side / 2.0), corner(side / 2.0, side / 2.0)]
}

pub fn square(side: F64) -> Outline { Outline.through(square_knots(side)) }
