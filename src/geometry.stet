// Exact geometry on the worksheet. Lengths are whole microns, so no rounding can eat into a margin.
// The center line is x = 0, and y grows downward.
part geometry_proofs

import vectors { Vec2, vec2 }

// The worksheet reaches 100 mm from its middle in each direction.
pub const worksheet_reach = 100_000

pub type Coordinate = Int where -worksheet_reach <= it <= worksheet_reach

// A distance that has to be kept from a point.
pub type Reach = Int where 0 <= it <= 2 * worksheet_reach

// A position in microns, for working out where a stone might go. It decides nothing.
pub type Vector = Vec2<F64>

pub data Point { x: Coordinate, y: Coordinate }

// A place where a designer can put something. The program supplies the left half.
pub type Spot = Point where it.x >= 0, "must be on the center line or to its right"

// Returns the nearest point, or none if that's off the worksheet.
pub fn Point.near(position: Vector) -> Point? {
  claim if result is some(point) { (point.x == 0) == (position.x.round() == 0.0) }

  x = try position.x.round().to_int(-worksheet_reach, worksheet_reach)
  y = try position.y.round().to_int(-worksheet_reach, worksheet_reach)
  Point { x, y }
}

pub fn Point.vector(self) -> Vector { vec2(F64(@x), F64(@y)) }

pub fn Point.mirrored(self) -> Point { Point { x: -@x, y: @y } }

pub fn Point.is_on_center_line(self) -> Bool { @x == 0 }

pub fn Point.distance_squared(self, other: Point) -> Int {
  (@x - other.x) * (@x - other.x) + (@y - other.y) * (@y - other.y)
}

// A straight piece of the outline.
pub data Edge { from: Point, to: Point }

// Whether the place that's `step / steps` of the way along the edge is at least `reach` from
// `point`. Both sides are multiplied by `steps`, to keep them whole.
pub spec fn is_far_at(edge: Edge, step: Int, steps: Int, point: Point, reach: Int) -> Bool {
  across = steps * (point.x - edge.from.x) - step * (edge.to.x - edge.from.x)
  down = steps * (point.y - edge.from.y) - step * (edge.to.y - edge.from.y)
  across * across + down * down >= (steps * reach) * (steps * reach)
}

// Whether all of the edge is at least `reach` from `point`.
pub fn Edge.is_clear_of(self, point: Point, reach: Reach) -> Bool {
  length_squared = @from.distance_squared(@to)
  along = (point.x - @from.x) * (@to.x - @from.x) + (point.y - @from.y) * (@to.y - @from.y)
  if along <= 0 { return point.distance_squared(@from) >= reach * reach }
  if along >= length_squared { return point.distance_squared(@to) >= reach * reach }

  side = i128(@side_of(point))
  side * side >= i128(reach * reach) * length_squared
}

// Twice the signed area of the triangle that the point makes with the edge. It's 0 on the edge's
// line, and has a different sign on each side.
pub fn Edge.side_of(self, point: Point) -> Int {
  (@to.x - @from.x) * (point.y - @from.y) - (@to.y - @from.y) * (point.x - @from.x)
}

// Whether the edge crosses the ray that runs to the right from `point`. An end that's level with
// the ray counts as above it, so a ray through a corner meets just one of that corner's edges.
pub fn Edge.crosses_ray_from(self, point: Point) -> Bool {
  if (@from.y > point.y) == (@to.y > point.y) { return false }
  (@side_of(point) > 0) == (@to.y > @from.y)
}

// Whether the edges cross or touch.
pub fn Edge.meets(self, other: Edge) -> Bool {
  (@straddles(other) and other.straddles(self))
    or @passes_through(other.from)
    or @passes_through(other.to)
    or other.passes_through(@from)
    or other.passes_through(@to)
}

fn Edge.straddles(self, other: Edge) -> Bool {
  other.side_of(@from).sign() * other.side_of(@to).sign() < 0
}

fn Edge.passes_through(self, point: Point) -> Bool {
  @side_of(point) == 0
    and min(@from.x, @to.x) <= point.x <= max(@from.x, @to.x)
    and min(@from.y, @to.y) <= point.y <= max(@from.y, @to.y)
}
