// The edge of the pendant. The designer draws its right half, and the left is the mirror image.
import ./curve { Knot }
import ./geometry { Edge, Point, Reach }

// A closed loop of edges that never meets itself, or no edges at all until one has been drawn.
// The first half of the edges run down or up the right side, from the center line.
pub type Outline { pub readonly edges: List<Edge> = [] }

pub table Flaw  | message: Str {
  no_area       | "The outline has to enclose some metal, so it needs more points."
  meets_itself  | "The outline can't touch itself, or the center line between its ends."
  off_worksheet | "The outline can't leave the worksheet."
}

// An end that isn't on the center line is joined straight across to its mirror image.
pub fn Outline.through(knots: [Knot]) -> Outline {
  if knots.is_empty() { return Outline {} }

  var half: List<Point> = [Point { x: 0, y: knots[0].at.y }]
  for position in curve.trace(knots) {
    half.push(Point.near(position) else fail Flaw.off_worksheet)
  }

  half.push(Point { x: 0, y: knots[knots.size - 1].at.y })
  half.dedup()
  is_flat = half.all(point => point.is_on_center_line()) or half.all(point => point.y == half[0].y)
  if is_flat { fail Flaw.no_area }

  corners = half + half[1..half.size - 1].reversed().map(point => point.mirrored())
  edges = List.filled_by(corners.size, index => Edge {
    from: corners[index],
    to: corners[(index + 1) % corners.size],
  })

  if meets_itself(edges) { fail Flaw.meets_itself }
  Outline { edges }
}

fn meets_itself(edges: [Edge]) -> Bool {
  for index, edge in edges {
    // Neighbors share a corner, and the last edge is the first one's neighbor.
    first_other = if index == edges.size - 1 { 1 } else { 0 }
    for other in first_other..index - 1 {
      if edge.meets(edges[other]) { return true }
    }
  }

  false
}

pub fn Outline.is_drawn(self) -> Bool { not @edges.is_empty() }

pub fn Outline.surrounds(self, point: Point) -> Bool {
  @edges.count(edge => edge.crosses_ray_from(point)) % 2 == 1
}

// Whether the point is inside, and at least `reach` from all of the edge.
pub fn Outline.has_room(self, point: Point, reach: Reach) -> Bool {
  @edges.all(edge => edge.is_clear_of(point, reach)) and @surrounds(point)
}

// In square microns.
pub fn Outline.area(self) -> Int { @twice_signed_area().abs() / 2 }

pub fn Outline.is_clockwise(self) -> Bool { @twice_signed_area() > 0 }

fn Outline.twice_signed_area(self) -> Int { @edges.sum(edge => edge.side_of(Point { x: 0, y: 0 })) }

// The box around an outline, which reaches `half_width` to each side of the center line.
pub data Bounds { half_width: Int, top: Int, bottom: Int }

pub fn Outline.bounds(self) -> Bounds? {
  heights = @edges.map(edge => edge.from.y)
  half_width = try @edges.map(edge => edge.from.x).max()
  Bounds { half_width, top: try heights.min(), bottom: try heights.max() }
}
