// A layout, along with the places that the design wanted filled and that had to stay empty.
import ./geometry { Point }
import ./layout { Layout, Refusal }
import ./stock { Diameter }

// A place that stayed empty, as did its mirror image.
pub data Gap { center: Point, diameter: Diameter, reason: Refusal, part: Size }

pub data Plan { layout: Layout, gaps: List<Gap> = [] }

// Whom a stone is set for: a part's position in the design, and its kind of stone.
pub data Order { part: Size, kind: Str }

// Sets a stone of this size from the first packet that has enough, or says why it can't.
pub fn Plan.set(edit self, order: Order, center: Point, size: Diameter) -> Refusal? {
  for index in 0..@layout.stock.packets.size {
    packet = @layout.stock.packets[index]
    if packet.kind != order.kind or packet.diameter != size { continue }
    refusal = @layout.set(center, index, order.part)
    if refusal != :out_of_stock { return refusal }
  }

  :out_of_stock
}

// Sets the first of these sizes that fits and is in stock, or else records a gap.
pub fn Plan.fill(edit self, order: Order, center: Point, sizes: [Diameter]) {
  require not sizes.is_empty()

  var reason = Refusal.out_of_stock, is_short = false
  for size in sizes {
    reason = @set(order, center, size) else return
    is_short = is_short or reason == :out_of_stock
  }

  if is_short { reason = :out_of_stock }
  @gaps.push(Gap { center, diameter: sizes[0], reason, part: order.part })
}

// How many stones a part is missing for this reason, counting both sides.
pub fn Plan.missing(self, part: Size, reason: Refusal) -> Int {
  @gaps.sum(gap => if gap.part == part and gap.reason == reason {
    layout.stones_for(gap.center)
  } else {
    0
  })
}
