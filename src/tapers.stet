// Sets the stones of a tapering row, and shares out the sizes that run short.
import ./geometry { Point }
import ./layout { Layout, Place }
import ./plan { Order, Plan }
import ./rows { Seat }
import ./stock { Diameter, microns }
import ./stretches { Stretch }

pub fn add(edit plan: Plan, order: Order, wanted: [Seat], sizes: [Diameter]) {
  claim plan.layout.margin == old plan.layout.margin
    and plan.layout.stock == old plan.layout.stock
    and plan.layout.outline == old plan.layout.outline

  seats = seats_with_room(edit plan, order, wanted, sizes)
  var in_full = Plan { layout: plan.layout }
  if seats.all(seat => in_full.set(order, seat.center, seat.size) is none) {
    plan.layout = in_full.layout
    return
  }

  // The stones are still set in the seats' order, so a short packet doesn't shuffle their numbers.
  shared_out = share_out(plan.layout, order, seats, sizes)
  for seat in seats {
    center = Point.near(seat.center) else panic("a seat with room is on the worksheet")
    if shared_out.stone_at(center) is some(stone) {
      none = plan.layout.set(center, stone.packet, order.part) else panic("it was set in the trial")
    } else {
      plan.gaps.push(plan.leave_out(order, seat.center, [seat.size]))
    }
  }
}

// The seats that have room, each in the largest size that fits, whatever is in stock. The others
// are recorded as gaps. The largest get the first pick of the room, and are numbered first, unless
// they would crowd a stem.
fn seats_with_room(edit plan: Plan, order: Order, wanted: [Seat], sizes: [Diameter]) -> List<Seat> {
  var trial = Plan { layout: copy plan.layout }, seats = List<Seat>()
  for seat in rows.crowded_last(wanted.sorted_by(other => -other.size.units), plan.layout.margin) {
    gap = trial.leave_out(order, seat.center, sizes.filter(size => size <= seat.size))
    if gap.reason == :out_of_stock {
      seats.push(Seat { ..seat, size: gap.diameter })
    } else {
      plan.gaps.push(gap)
    }
  }

  seats
}

// Serves the seats from the row's largest point outward. A tie goes to the seat nearer the first
// point.
fn share_out(layout: Layout, order: Order, seats: [Seat], sizes: [Diameter]) -> Layout {
  var trial = Plan { layout }, remaining = copy sizes
  for seat in seats.sorted_by(other => (other.depth, other.index)) {
    for given in remaining.filter(size => size <= seat.size) {
      if trial.set(order, seat.center, given) is not none { continue }

      // A size that this seat did without may have an odd stone left, which would make the taper
      // grow again if it went on the center line further out.
      remaining.retain(size => not (given < size <= seat.size))
      break
    }
  }

  trial.layout
}

// Stones that step down keep their places, so they can leave room between them. Returns whether
// this is a stem that could take another of its stones, though none is reported as left out of it.
pub fn is_left_bare(plan: Plan, order: Order, stretch: Stretch) -> Bool {
  if plan.gaps.any(gap => gap.part == order.part and stretch.is_stem_through(gap.center)) {
    return false
  }

  stones = plan.layout.stones
    .filter(stone => stone.part == order.part and stretch.is_stem_through(stone.center.vector()))
    .sorted_by(stone => stone.center.y)
  radius = stones.map(stone => stone.radius).min() else return false
  reach = radius + microns(plan.layout.margin)
  for index in 1..stones.size {
    (upper, lower) = (stones[index - 1], stones[index])
    (top, bottom) = (upper.center.y + upper.radius + reach, lower.center.y - lower.radius - reach)
    for y in top..=bottom {
      if plan.layout.obstacle(Place { center: Point { x: 0, y }, radius }) is none { return true }
    }
  }

  false
}
