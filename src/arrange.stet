// Turns a design into stones.
import ./border
import ./clusters
import ./design { Design, Form, Part, Row }
import ./layout { Layout, Stone }
import ./outline { Outline }
import ./pave
import ./plan { Order, Plan }
import ./rows
import ./stock { Diameter, Stock, microns, radius }
import ./stretches
import ./tapers

// Fails only if the outline has a flaw. What doesn't fit is recorded in the plan.
pub fn arrange(design: Design, stock: Stock) -> Plan {
  // The layout's rules are about this design's margin and outline, and about this stock.
  claim if succeeds {
    result.layout.margin == design.margin
      and result.layout.stock == stock
      and result.layout.outline == Outline.through(design.outline)
  }

  // Each stone is of its part's kind, and its size is in that part's range.
  claim if succeeds {
    every stone in result.layout.stones { is_as_designed(stone, design, stock) }
  }

  // Each stone that's reported as short of stock has its place kept, unless it's pavé.
  claim if succeeds {
    every gap in result.gaps {
      design.parts.get(gap.part)?.form == :pave or gap.is_kept_in(result.layout)
    }
  }

  var plan = Plan { layout: Layout.new(Outline.through(design.outline), design.margin, stock) }
  turns = List
    .filled_by(design.parts.size, index => index)
    .sorted_by(index => turn(design.parts[index].form))
  for index in turns { add_part(edit plan, index, design.parts[index]) }
  plan
}

pub spec fn is_as_designed(stone: Stone, design: Design, stock: Stock) -> Bool {
  design.parts.get(stone.part) is some(part)
    and stock.packets.get(stone.packet) is some(packet)
    and packet.kind == part.kind
    and part.smallest <= packet.diameter <= part.largest
}

// Whether this is the plan that the design gives, with the plan's own stock.
pub spec fn is_arranged(design: Design, plan: Plan) -> Bool {
  arrange(design, plan.layout.stock) returns fresh and identical(fresh, plan)
}

// The main stones get the first pick of the room and of the stock, and pavé the last. Parts that
// have the same turn go in the order in which they were added.
table turn(form: Form) -> Int {
  :main_stone(_)                    => 0
  :row(_) or :cluster(_) or :border => 1
  :pave                             => 2
}

fn add_part(edit plan: Plan, index: Size, part: Part) {
  claim plan.adds_to(
    old plan,
    Order { part: index, kind: part.kind },
    part.sizes(old plan.layout.stock),
  )

  claim part.form == :pave or plan.keeps_places_since(old plan)

  order = Order { part: index, kind: part.kind }
  sizes = part.sizes(plan.layout.stock)
  match part.form {
    :main_stone(center) => plan.fill(order, center.vector(), sizes)
    :row(row) => add_row(edit plan, order, row, sizes)
    :cluster(cluster) => clusters.add(edit plan, order, cluster, sizes)
    :border => add_border(edit plan, order, sizes)
    :pave => pave.add(edit plan, order, sizes)
  }
}

fn add_row(edit plan: Plan, order: Order, row: Row, sizes: [Diameter]) {
  claim plan.adds_to(old plan, order, sizes) and plan.keeps_places_since(old plan)

  margin = plan.layout.margin
  if row.taper == :even {
    _ = plan.fill_evenly(order, sizes, size => {
      seats = rows.seats(row.knots, [size], :even, margin)
      rows.crowded_last(seats, margin).map(seat => seat.center)
    })
  } else {
    tapers.add(edit plan, order, rows.seats(row.knots, sizes, row.taper, margin), sizes)
    if stretches.of(row.knots).any(stretch => tapers.is_left_bare(plan, order, stretch)) {
      plan.bare_stems.push(order.part)
    }
  }
}

fn add_border(edit plan: Plan, order: Order, sizes: [Diameter]) {
  claim plan.adds_to(old plan, order, sizes) and plan.keeps_places_since(old plan)

  (outline, margin) = (plan.layout.outline, plan.layout.margin)
  _ = plan.fill_evenly(order, sizes, size => {
    path = border.path(outline, radius(size) + microns(margin))
    if path.is_empty() { [] } else { rows.even_places(path, size, margin) }
  })
}
