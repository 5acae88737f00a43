// Rings of stones around a center stone.
import math { pi, tau }
import vectors { vec2 }
import ./design { Cluster }
import ./geometry { Point, Vector }
import ./layout { Margin }
import ./plan { Order, Plan, pitch }
import ./stock { Diameter, radius }

// A cluster on a stone, or on the place that's kept for one, becomes its halo. Elsewhere it gets a
// center of its own. No ring has larger stones than the ring inside it.
pub fn add(edit plan: Plan, order: Order, cluster: Cluster, sizes: [Diameter]) {
  claim plan.adds_to(old plan, order, sizes) and plan.keeps_places_since(old plan)

  margin = plan.layout.margin
  (center, core) = find_core(edit plan, order, cluster.center, sizes)
  var inner = F64(core), largest = sizes[0]
  for _ in 0..cluster.rings {
    allowed = sizes.filter(size => size <= largest)
    largest = plan.fill_evenly(order, allowed, size => ring(center, inner, size, margin))
    inner += pitch(largest, largest, margin)
  }
}

// The center and radius of the stone in the middle.
fn find_core(edit plan: Plan, order: Order, at: Point, sizes: [Diameter]) -> (Point, Int) {
  claim plan.adds_to(old plan, order, sizes) and plan.keeps_places_since(old plan)

  if plan.layout.place_at(at) is none { plan.fill(order, at.vector(), sizes) }
  place = plan.layout.place_at(at) else return (at, radius(sizes[0]))
  (place.center, place.radius)
}

// As many stones as fit around a disc of radius `inner`, evenly spaced from the top. Those on the
// left of the center line are left to the mirror.
fn ring(center: Point, inner: F64, size: Diameter, margin: Margin) -> List<Vector> {
  spacing = pitch(size, size, margin)

  // The extra micron keeps rounding from costing a ring of six its sixth stone.
  distance = inner + spacing - F64(radius(size)) + 1.0
  count = (pi / (spacing / (2.0 * distance)).asin()).floor().to_int()
    else panic("a ring is wider than its stones")
  places = List.filled_by(count, index => {
    angle = tau * F64(index) / F64(count)
    center.vector() + vec2(angle.sin(), -angle.cos()) * distance
  })

  places.filter(place => place.x.round() >= 0.0)
}
