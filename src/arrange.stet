// Turns a design into stones.
part arrange_proofs

import ./bare { has_no_bare_stem }
import ./border
import ./clusters
import ./design { Design, Form, Part }
import ./geometry { Vector }
import ./layout { Layout, Stone }
import ./outline { Outline }
import ./pave
import ./plan { Order, Plan }
import ./rows
import ./stock { Diameter, Stock }
import ./stretches { Stretch }

// Fails only if the outline has a flaw. What doesn't fit is recorded in the plan.
pub fn arrange(design: Design, stock: Stock) -> Plan {
  // The layout's rules are about this design's margin and outline, and about this stock.
  claim if succeeds {
    result.layout.margin == design.margin
      and result.layout.stock == stock
      and result.layout.outline == Outline.through(design.outline)
  }

  // Each stone is of its part's kind, and its size is in that part's range. A main stone is never
  // swapped for another size.
  claim if succeeds {
    every stone in result.layout.stones { is_as_designed(stone, design, stock) }
  }

  // Each stone that's reported as short of stock has its place kept, unless it's pavé.
  claim if succeeds {
    every gap in result.gaps {
      design.parts.get(gap.part)?.form == :pave or gap.is_kept_in(result.layout)
    }
  }

  // Each place that a part wants is either set or reported as left out.
  claim if succeeds {
    every index, part in design.parts { is_accounted_for(result, index, part) }
  }

  // A tapering row's stem that could take another of its stones is reported.
  claim if succeeds {
    every index, part in design.parts { has_no_bare_stem(result, index, part.form) }
  }

  var plan = Plan { layout: Layout.new(Outline.through(design.outline), design.margin, stock) }
  turns = List
    .filled_by(design.parts.size, index => index)
    .sorted_by(index => turn(design.parts[index].form))
  for at, index in turns {
    invariant plan.layout.margin == design.margin and plan.layout.stock == stock
    invariant every done in turns[..at] { is_accounted_for(plan, done, design.parts[done]) }
    invariant every done in turns[..at] { has_no_bare_stem(plan, done, design.parts[done].form) }
    invariant every ahead in turns[at..] { plan.tally(ahead) == 0 }

    spec before = plan
    add_part(edit plan, index, design.parts[index])
    proof others_stay(before, plan, design.parts, index)
    prove every done in turns[..at] {
      done != index and stays(before, plan, done, design.parts[done])
    }

    prove every done in turns[..at] { has_no_bare_stem(plan, done, design.parts[done].form) }
    prove has_no_bare_stem(plan, index, design.parts[index].form)
  }

  plan
}

pub spec fn is_as_designed(stone: Stone, design: Design, stock: Stock) -> Bool {
  design.parts.get(stone.part) is some(part)
    and stock.packets.get(stone.packet) is some(packet)
    and packet.kind == part.kind
    and part.smallest <= packet.diameter <= part.largest
    and (part.form is not :main_stone(_) or packet.diameter == part.largest)
}

// A row or a border has exactly as many stones set or reported as it has places, in one of its
// sizes. A taper may have more places than its path alone gives it. Pavé has no places of its own,
// since it takes whatever room is left.
pub spec fn is_accounted_for(plan: Plan, index: Size, part: Part) -> Bool {
  sizes = part.sizes(plan.layout.stock)
  match part.form {
    :main_stone(center) => plan.accounts_for(index, [center.vector()], 0)
    :row(row) => rows.is_accounted_for(plan, index, row, sizes)
    :cluster(cluster) => clusters.is_accounted_for(plan, index, cluster, sizes)
    :border => has_border(plan, index, sizes)
    :pave => true
  }
}

spec fn has_border(plan: Plan, index: Size, sizes: [Diameter]) -> Bool {
  any size in sizes {
    plan.accounts_for(index, border.places(plan.layout.outline, size, plan.layout.margin), 0)
  }
}

// Whether this is the plan that the design gives, with the plan's own stock.
pub spec fn is_arranged(design: Design, plan: Plan) -> Bool {
  arrange(design, plan.layout.stock) returns fresh and identical(fresh, plan)
}

// The main stones get the first pick of the room and of the stock, and pavé the last. Parts that
// have the same turn go in the order in which they were added.
table turn(form: Form) -> Int {
  :main_stone(_)                    => 0
  :row(_) or :cluster(_) or :border => 1
  :pave                             => 2
}

fn add_part(edit plan: Plan, index: Size, part: Part) {
  claim plan.adds_to(
    old plan,
    Order { part: index, kind: part.kind },
    part.sizes(old plan.layout.stock),
  )

  claim part.form == :pave or plan.keeps_places_since(old plan)
  claim if (old plan).tally(index) == 0 { is_accounted_for(plan, index, part) }
  claim has_no_bare_stem(plan, index, part.form)

  order = Order { part: index, kind: part.kind }
  sizes = part.sizes(plan.layout.stock)
  match part.form {
    :main_stone(center) => plan.fill(order, center.vector(), sizes)
    :row(row) => rows.add(edit plan, order, row, sizes)
    :cluster(cluster) => clusters.add(edit plan, order, cluster, sizes)
    :border => add_border(edit plan, order, sizes)
    :pave => pave.add(edit plan, order, sizes)
  }
}

fn add_border(edit plan: Plan, order: Order, sizes: [Diameter]) {
  claim plan.adds_to(old plan, order, sizes) and plan.keeps_places_since(old plan)
  claim if (old plan).tally(order.part) == 0 { has_border(plan, order.part, sizes) }

  (outline, margin) = (plan.layout.outline, plan.layout.margin)
  _ = plan.fill_evenly(order, sizes, size => border.places(outline, size, margin))
}
