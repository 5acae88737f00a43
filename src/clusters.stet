// Rings of stones around a center stone.
import math { pi, tau }
import vectors { vec2 }
import ./design { Cluster }
import ./geometry { Point, Vector }
import ./layout { Margin }
import ./plan { Order, Plan, pitch }
import ./stock { Diameter, Radius, radius }

// A cluster on a stone, or on the place that's kept for one, becomes its halo. Elsewhere it gets a
// center of its own. No ring has larger stones than the ring inside it.
pub fn add(edit plan: Plan, order: Order, cluster: Cluster, sizes: [Diameter]) {
  claim plan.adds_to(old plan, order, sizes) and plan.keeps_places_since(old plan)
  claim is_accounted_for(plan, order.part, cluster, sizes)

  margin = plan.layout.margin
  (center, core) = find_core(edit plan, order, cluster.center, sizes)
  var inner = F64(core), largest = sizes[0]
  spec var ring_sizes = List<Diameter>()
  for done in 0..cluster.rings {
    invariant plan.adds_to(old plan, order, sizes) and plan.keeps_places_since(old plan)
    invariant ring_sizes.size == done and identical(inner, reach(core, ring_sizes, margin))
    invariant has_center(plan, order.part, cluster.center)
      and every size in ring_sizes { sizes.has(size) }
    invariant has_rings(plan, order.part, center, core, ring_sizes)

    allowed = sizes.filter(size => size <= largest)
    largest = plan.fill_evenly(order, allowed, size => ring(center, inner, size, margin))
    inner += pitch(largest, largest, margin)
    spec ring_sizes += [largest]
  }
}

// Whether the cluster's center, and each place in each of its rings, is set or reported.
pub spec fn is_accounted_for(plan: Plan, part: Size, cluster: Cluster, sizes: [Diameter]) -> Bool {
  has_center(plan, part, cluster.center) and any center: Point {
    any core: Radius {
      any ring_sizes: List<Diameter> {
        cluster.center.distance_squared(center) <= core * core
          and ring_sizes.size == cluster.rings
          and every size in ring_sizes { sizes.has(size) }
          and has_rings(plan, part, center, core, ring_sizes)
      }
    }
  }
}

pub proof fn stays_accounted_for(
  before: Plan,
  after: Plan,
  order: Order,
  added: [Diameter],
  part: Size,
  cluster: Cluster,
  sizes: [Diameter],
) {
  require after.adds_to(before, order, added)
  claim if is_accounted_for(before, part, cluster, sizes) {
    is_accounted_for(after, part, cluster, sizes)
  }

  prove every center: Point {
    every core: Radius {
      every ring_sizes: List<Diameter> {
        if has_rings(before, part, center, core, ring_sizes) {
          has_rings(after, part, center, core, ring_sizes)
        }
      }
    }
  }
}

// A halo's center is another part's.
spec fn has_center(plan: Plan, part: Size, at: Point) -> Bool {
  plan.answers(part, at.vector()) or plan.layout.is_taken_at(at)
}

spec fn has_rings(
  plan: Plan,
  part: Size,
  center: Point,
  core: Radius,
  ring_sizes: [Diameter],
) -> Bool {
  margin = plan.layout.margin
  every at, size in ring_sizes {
    every place in ring(center, reach(core, ring_sizes[..at], margin), size, margin) {
      plan.answers(part, place)
    }
  }
}

// How far from the center a core and these rings reach.
spec fn reach(core: Radius, ring_sizes: [Diameter], margin: Margin) -> F64 {
  last = ring_sizes.last() else return F64(core)
  reach(core, ring_sizes[..ring_sizes.size - 1], margin) + pitch(last, last, margin)
}

// The center and radius of the stone in the middle.
fn find_core(edit plan: Plan, order: Order, at: Point, sizes: [Diameter]) -> (Point, Radius) {
  claim has_center(plan, order.part, at) and at.distance_squared(result.0) <= result.1 * result.1
  claim plan.adds_to(old plan, order, sizes) and plan.keeps_places_since(old plan)

  if plan.layout.place_at(at) is none { plan.fill(order, at.vector(), sizes) }
  place = plan.layout.place_at(at) else return (at, radius(sizes[0]))
  (place.center, place.radius)
}

// As many stones as fit around a disc of radius `inner`, evenly spaced from the top. Those on the
// left of the center line are left to the mirror.
fn ring(center: Point, inner: F64, size: Diameter, margin: Margin) -> List<Vector> {
  spacing = pitch(size, size, margin)

  // The extra micron keeps rounding from costing a ring of six its sixth stone.
  distance = inner + spacing - F64(radius(size)) + 1.0
  count = (pi / (spacing / (2.0 * distance)).asin()).floor().to_int()
    else panic("a ring is wider than its stones")
  places = List.filled_by(count, index => {
    angle = tau * F64(index) / F64(count)
    center.vector() + vec2(angle.sin(), -angle.cos()) * distance
  })

  places.filter(place => place.x.round() >= 0.0)
}
