// The finished piece: the stones that are set, and those that have to be bought.
import ./design { Design }
import ./geometry { Point }
import ./layout { Place, Stone }
import ./plan { Gap, Plan, stones_at }
import ./stock { Diameter, Name, Stock, radius }

// What a stone counts under: a packet's position in the stock, or failing that, its kind and size.
pub type Source = packet(Size) | unlisted(kind: Name, size: Diameter)

pub data Gem { place: Place, source: Source, is_main: Bool, is_to_buy: Bool }

// The stones that are set come first.
pub fn gems(design: Design, plan: Plan) -> List<Gem> {
  // Each packet, and each size that has none, has just the stones that are set or missing from it.
  claim every source: Source {
    result.count(gem => gem.source == source and not gem.is_to_buy)
      == plan.layout.stones.count(stone => source == :packet(stone.packet))
  }

  claim every source: Source {
    result.count(gem => gem.source == source and gem.is_to_buy)
      == stones_to_buy(design, plan.layout.stock, plan.gaps, source)
  }

  var found = plan.layout.stones.map(stone => as_set(design, stone))
  for at, gap in plan.gaps {
    invariant every source: Source {
      found.count(gem => gem.source == source and gem.is_to_buy)
        == stones_to_buy(design, plan.layout.stock, plan.gaps[..at], source)
    }

    if not is_to_buy(design, gap) { continue }
    center = Point.near(gap.center) else panic("a stone that's only short of stock has room")
    gem = Gem {
      place: Place { center, radius: radius(gap.diameter) },
      source: source_for(design, plan.layout.stock, gap),
      is_main: is_main(design, gap.part),
      is_to_buy: true,
    }

    found.push(gem)
    if not center.is_on_center_line() { found.push(Gem { ..gem, place: gem.place.mirrored() }) }
  }

  found
}

// How many stones have to be bought from this source to fill these gaps, counting both sides.
spec fn stones_to_buy(design: Design, stock: Stock, gaps: [Gap], source: Source) -> Int {
  gaps.sum(gap => if is_to_buy(design, gap) and source_for(design, stock, gap) == source {
    stones_at(gap.center)
  } else {
    0
  })
}

fn as_set(design: Design, stone: Stone) -> Gem {
  Gem {
    place: stone.place(),
    source: :packet(stone.packet),
    is_main: is_main(design, stone.part),
    is_to_buy: false,
  }
}

fn is_main(design: Design, part: Size) -> Bool { design.parts[part].form is :main_stone(_) }

// Pavé keeps no places for its missing stones, so a later pavé takes their room.
fn is_to_buy(design: Design, gap: Gap) -> Bool {
  claim if gap.part < design.parts.size {
    result
      == (gap.reason == :out_of_stock
        and not (design.parts[gap.part].form == :pave
          and any later in gap.part + 1..design.parts.size { design.parts[later].form == :pave }))
  }

  gap.reason == :out_of_stock
    and (design.parts[gap.part].form != :pave
      or design.parts.find_last_where(part => part.form == :pave) == gap.part)
}

// The first listed packet of a missing stone's kind and size, even an empty one.
fn source_for(design: Design, stock: Stock, gap: Gap) -> Source {
  kind = design.parts[gap.part].kind
  index = stock.packets.find_where(
    packet => packet.kind == kind and packet.diameter == gap.diameter
  ) else return :unlisted(kind, gap.diameter)
  :packet(index)
}

pub fn Source.kind_and_size(self, stock: Stock) -> (Name, Diameter) {
  match self {
    :packet(index) => (stock.packets[index].kind, stock.packets[index].diameter)
    :unlisted(kind, size) => (kind, size)
  }
}
