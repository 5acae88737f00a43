// A part's settings: what a new part starts with, and how each is stepped through what's in stock.
import ./design { Cluster, Form, Part, Rings, Row, Taper }
import ./layout { Layout, stones_for }
import ./stock { Diameter, Name, Stock }

// The largest size that a new part starts with, if the stock has one that small.
table usual_size(form: Form) -> Diameter {
  :main_stone(_)         => 50
  :row(_) or :cluster(_) => 2
  :border or :pave       => 1.5
}

// A main stone can be chosen from an empty packet, so that it can be quoted before it's bought.
fn reaches_empty(form: Form) -> Bool { form is :main_stone(_) }

// A main stone starts as the largest that's left, and a fill as the kind of which most are left.
// Returns none if the stock is empty.
pub fn new_part(take form: Form, layout: Layout) -> Part? {
  packets = layout.stock.packets
  held = List.filled_by(packets.size, index => index).filter(index => packets[index].count > 0)
  if form is :main_stone(center) {
    packet = packets[
      try held.max_by(
        index => (layout.unused(index) >= stones_for(center), packets[index].diameter)
      )
    ]
    return Part { form, kind: packet.kind, largest: packet.diameter, smallest: packet.diameter }
  }

  of_kind(form, packets[try held.max_by(index => layout.unused(index))].kind, layout.stock)
}

// Returns none if the stock has none of this kind.
fn of_kind(form: Form, kind: Name, stock: Stock) -> Part? {
  sizes = stock.sizes(kind, with_empty: reaches_empty(form))
  least = try sizes.last()
  largest = sizes.first_where(size => size <= usual_size(form)) else least
  Part { form, kind, largest, smallest: if form is :main_stone(_) { largest } else { least } }
}

// The next kind in the stock, in its usual sizes.
pub fn next_kind(part: Part, stock: Stock) -> Part? {
  kinds = stock.kinds(with_empty: reaches_empty(part.form))
  next = if kinds.find(part.kind) is some(index) { (index + 1) % kinds.size } else { 0 }
  of_kind(part.form, try kinds.get(next), stock)
}

pub type Way = larger | smaller

fn next_size(size: Diameter, way: Way, part: Part, stock: Stock) -> Diameter? {
  sizes = stock.sizes(part.kind, with_empty: reaches_empty(part.form))
  match way {
    :larger => sizes.last_where(other => other > size)
    :smaller => sizes.first_where(other => other < size)
  }
}

// Each end of the range pushes the other along. These return none if there's no further size.
pub fn step_largest(part: Part, way: Way, stock: Stock) -> Part? {
  largest = try next_size(part.largest, way, part, stock)
  smallest = if part.form is :main_stone(_) { largest } else { min(part.smallest, largest) }
  Part { ..part, largest, smallest }
}

pub fn step_smallest(part: Part, way: Way, stock: Stock) -> Part? {
  if part.form is :main_stone(_) { return step_largest(part, way, stock) }
  smallest = try next_size(part.smallest, way, part, stock)
  Part { ..part, largest: max(part.largest, smallest), smallest }
}

pub fn next_taper(part: Part) -> Part? {
  :row(row) = part.form else return none
  Part {
    ..part,
    form: :row(Row { ..row, taper: Taper.all[(Int(row.taper) + 1) % Taper.all.size] }),
  }
}

pub fn with_rings(part: Part, rings: Rings) -> Part? {
  :cluster(cluster) = part.form else return none
  Part { ..part, form: :cluster(Cluster { ..cluster, rings }) }
}
