// Turns a design into stones.
import ./design { Design, Part }
import ./layout { Layout }
import ./outline { Outline }
import ./plan { Order, Plan }
import ./stock { Stock }

// Fails only if the outline has a flaw. What doesn't fit is recorded in the plan.
pub fn arrange(design: Design, stock: Stock) -> Plan {
  // The layout's rules are about this design's margin and outline, and about this stock.
  claim if succeeds {
    result.layout.margin == design.margin
      and result.layout.stock == stock
      and result.layout.outline == Outline.through(design.outline)
  }

  var plan = Plan { layout: Layout.new(Outline.through(design.outline), design.margin, stock) }
  for index, part in design.parts { add_part(edit plan, index, part) }
  plan
}

fn add_part(edit plan: Plan, index: Size, part: Part) {
  order = Order { part: index, kind: part.kind }
  sizes = part.sizes(plan.layout.stock)
  match part.form {
    :main_stone(center) => plan.fill(order, center, sizes)
  }
}
