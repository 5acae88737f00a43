// Sets a row, in these steps:
// 1. Seats are strung along its path (stringing.stet).
// 2. A turn that they cut off gets a seat, and then so does any room in a taper (extra_seats.stet).
// 3. The stones are set, in one size here, or as a taper (tapers.stet).
// 4. Any room that's left gets a warning (bare.stet).
import ./bare { has_no_bare_stem }
import ./curve { Knot }
import ./design { Row, Taper }
import ./extra_seats
import ./geometry { Vector }
import ./layout { Layout, Margin }
import ./plan { Order, Plan }
import ./stock { Diameter }
import ./stringing { Seat }
import ./tapers

pub fn add(edit plan: Plan, order: Order, row: Row, sizes: [Diameter]) {
  claim plan.adds_to(old plan, order, sizes) and plan.keeps_places_since(old plan)
  claim if (old plan).tally(order.part) == 0 { is_accounted_for(plan, order.part, row, sizes) }
  claim has_no_bare_stem(plan, order.part, :row(row))

  margin = plan.layout.margin
  (seats, fitted) = if row.taper == :even {
    chosen = plan.fill_evenly(
      order,
      even_sizes(plan, order, row, sizes),
      size => even_places(row, size, margin),
    )
    (seats_with_turns(row.knots, [chosen], :even, margin), List<Seat>())
  } else {
    wanted = seats_with_turns_and_infill(plan.layout, order.part, row, sizes)
    (wanted, tapers.add(edit plan, order, wanted, sizes))
  }

  plan.bare_rows.append(bare.warnings(plan, order.part, row, seats, fitted))
}

// Whether the row has exactly as many stones set or reported as it has seats. One of one size has
// those of one of its sizes, and a taper may have more than its path alone gives it.
pub spec fn is_accounted_for(plan: Plan, part: Size, row: Row, sizes: [Diameter]) -> Bool {
  margin = plan.layout.margin
  if row.taper == :even {
    any size in sizes { plan.accounts_for(part, even_places(row, size, margin), 0) }
  } else {
    drawn = seats_with_turns(row.knots, sizes, row.taper, margin)
    any seats: List<Seat> {
      extra_seats.includes(seats, drawn) and plan.accounts_for(part, tapers.centers(seats), 0)
    }
  }
}

// The seats that a row's path alone gives it, from its first point to its last.
pub fn seats_with_turns(
  knots: [Knot],
  sizes: [Diameter],
  taper: Taper,
  margin: Margin,
) -> List<Seat> {
  extra_seats.with_turns(knots, stringing.seats(knots, sizes, taper, margin), sizes, margin)
}

// Those of a taper, with more wherever they would leave room in this layout. That's judged with
// full packets, so what's in stock doesn't move them.
pub fn seats_with_turns_and_infill(
  layout: Layout,
  part: Size,
  row: Row,
  sizes: [Diameter],
) -> List<Seat> {
  claim extra_seats.includes(result, seats_with_turns(row.knots, sizes, row.taper, layout.margin))

  drawn = seats_with_turns(row.knots, sizes, row.taper, layout.margin)
  fitting = tapers.fit_sizes(layout, part, drawn, sizes)
  extra_seats.with_infill(fitting.layout, fitting.seats, row.knots, drawn, sizes)
}

// The sizes that a row of one size picks among. If the size that suits its strung seats reaches
// every turn, it keeps that, and isn't lured to a larger one by a lone stone on a turn.
fn even_sizes(plan: Plan, order: Order, row: Row, sizes: [Diameter]) -> List<Diameter> {
  claim every size in result { sizes.has(size) }

  (knots, margin) = (row.knots[..], plan.layout.margin)
  best = plan.best_size(
    order,
    sizes,
    size => in_setting_order(stringing.seats(knots, [size], :even, margin), margin),
  )
  misses_turn =
    seats_with_turns(knots, [best], :even, margin) != stringing.seats(knots, [best], :even, margin)
  if misses_turn { sizes } else { [best] }
}

fn even_places(row: Row, size: Diameter, margin: Margin) -> List<Vector> {
  in_setting_order(seats_with_turns(row.knots, [size], :even, margin), margin)
}

fn in_setting_order(seats: [Seat], margin: Margin) -> List<Vector> {
  stringing.crowded_last(seats, margin).map(seat => seat.center)
}
