// Pavé: filling all the metal that's still bare, with the largest size first.
import ./geometry { Edge, Point }
import ./layout { Margin, Place }
import ./plan { Gap, Order, Plan }
import ./stock { Diameter, microns, radius }

// The pendant is swept in lines that are this many microns apart.
const step = 50

// Once even the smallest size has run out, each place that's left is recorded as a gap. The
// layout doesn't keep those places, so another pavé may fill them.
pub fn add(edit plan: Plan, order: Order, sizes: [Diameter]) {
  claim plan.adds_to(old plan, order, sizes)

  bounds = plan.layout.outline.bounds() else return
  var taken = plan.layout.places()
  for size in sizes {
    invariant plan.adds_to(old plan, order, sizes)

    is_smallest = size == sizes[sizes.size - 1]
    for y in bounds.top..bounds.bottom by step {
      var line = Line.new(plan.layout.outline.edges, taken, y, size, plan.layout.margin)
      while line.next_place(bounds.half_width) is some(center) {
        if plan.set(order, center.vector(), size) is some(reason) {
          if not is_smallest { break }
          plan.gaps.push(Gap { center: center.vector(), diameter: size, reason, part: order.part })
        }

        disc = Place { center, radius: radius(size) }
        taken.push(disc)
        line.discs.push(disc)
      }
    }
  }
}

// One line of the sweep, from the center line outward, with just the edges and discs near it.
type Line { y: Int, x: Int = 0, reach: Int, first_pair: Int, edges: List<Edge>, discs: List<Place> }

fn Line.new(edges: [Edge], discs: [Place], y: Int, size: Diameter, margin: Margin) -> Line {
  reach = radius(size) + microns(margin)
  Line {
    y,
    reach,
    first_pair: (reach + radius(size)).ceil_div(2),
    edges: edges.filter(
      edge => min(edge.from.y, edge.to.y) - reach <= y <= max(edge.from.y, edge.to.y) + reach
    ),
    discs: discs.filter(
      disc => disc.center.x >= 0 and (disc.center.y - y).abs() < reach + disc.radius
    ),
  }
}

fn Line.next_place(edit self, end: Int) -> Point? {
  while @x <= end {
    point = Point { x: @x, y: @y }
    if @discs.first_where(
      disc => point.distance_squared(disc.center) < (@reach + disc.radius).pow(2)
    ) is some(disc) {
      // Jumps to where the line comes clear of this disc.
      @x = disc.center.x + ((@reach + disc.radius).pow(2) - (disc.center.y - @y).pow(2)).isqrt() + 1
    } else if @has_metal_around(point) {
      return point
    } else {
      @x += step
    }

    @x = max(@x, @first_pair)
  }

  none
}

// The same test as the outline's own, which is slower, since it looks at every edge.
fn Line.has_metal_around(self, point: Point) -> Bool {
  @edges.all(edge => edge.is_clear_of(point, @reach))
    and @edges.count(edge => edge.crosses_ray_from(point)) % 2 == 1
}
