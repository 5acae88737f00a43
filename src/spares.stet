// The spare stones that are issued for breakage. They're worked out from a finished layout, and
// only the job sheet and the stock page ask for them.
import ./layout { Layout }
import ./stock { Diameter }
import ./tables { Table }

// At 0 there are no spares, and they aren't mentioned.
pub type SparePercent = Int where 0 <= it <= 25, "must be a whole number from 0 to 25"

pub const largest_with_spares: Diameter = 2

// What becomes of the stones in a packet that aren't set. `count` is fewer than `wanted` if the
// packet runs out.
pub data Spares { wanted: Size, count: Size, left: Int }

// `index` is the packet's position in the stock.
pub fn Spares.of(layout: Layout, index: Size, percent: SparePercent) -> Spares {
  spec set = layout.stones.count(stone => stone.packet == index)
  spec listed = layout.stock.packets[index]

  // A packet of 2 mm or smaller wants the percentage of its stones that are set, rounded up.
  claim if listed.diameter.units <= 200 {
    100 * (result.wanted - 1) < set * percent <= 100 * result.wanted
  } else {
    result.wanted == 0
  }

  // It only gives fewer than that if it has no more.
  claim result.count == result.wanted or (result.count < result.wanted and result.left == 0)

  // No packet is asked for more than it holds, and each of its stones is set, spare or left.
  claim result.left >= 0 and set + result.count + result.left == listed.count

  packet = layout.stock.packets[index]
  used = layout.used(index)
  wanted = if packet.diameter <= largest_with_spares { (used * percent).ceil_div(100) } else { 0 }
  count = min(wanted, packet.count - used)
  Spares { wanted, count, left: packet.count - used - count }
}

// A table that has a column of spares, as it's shown. At 0% they aren't mentioned.
pub fn as_shown(take whole: Table, percent: SparePercent) -> Table {
  claim result.rows.size == (old whole).rows.size
  claim percent > 0 or result.columns_called("Spare") == (old whole).columns_called("Spare") - 1
  claim every row in 0..result.rows.size {
    every heading: Str {
      (percent == 0 and heading == "Spare")
        or result.cell(row, heading) == (old whole).cell(row, heading)
    }
  }

  if percent > 0 { whole } else { whole.without("Spare") }
}
