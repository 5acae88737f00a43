// The rules, on jobs with any outline and several kinds of stone. The first test says that nothing
// is set wrongly, and the others that nothing is left out wrongly.
import random
import vectors { vec2 }
import ./arrange { arrange }
import ./design { Design, Part, Row, Taper }
import ./geometry { Vector }
import ./plan { Plan }
import ./rows
import ./ruler { Disc, all_along, hair }
import ./samples { on_plate, rubies, settings_of, stock_of }
import ./sheet_text
import ./sketches { any_job, any_slim_curve, any_spindly_outline }
import ./stock { Packet, Stock }
import ./stretches

test "in any job, each stone has its margins, its twin, and its part's kind and size" (seed: u64) {
  (design, stock) = any_job(seed)
  layout = arrange(design, stock).layout
  (discs, margin) = (ruler.taken(layout), ruler.length(design.margin))
  for index, disc in discs {
    expect disc.metal_to_edge(layout.outline) >= margin - hair
    expect disc.metal_among(discs[..index]) >= margin - hair
  }

  for stone in layout.stones {
    expect layout.stones.any(
      twin => twin.center.x == -stone.center.x
        and twin.center.y == stone.center.y
        and twin.packet == stone.packet
    )

    (packet, part) = (stock.packets[stone.packet], design.parts[stone.part])
    expect packet.kind == part.kind and part.smallest <= packet.diameter <= part.largest
  }

  for index, packet in stock.packets {
    expect layout.stones.count(stone => stone.packet == index) <= packet.count
  }
}

fn in_plenty(stock: Stock) -> Stock {
  Stock { packets: stock.packets.map(packet => Packet { ..packet, count: 9999 }) }
}

fn is_tapering(part: Part) -> Bool { part.form is :row(row) and row.taper != :even }

test "in any job, the reason that's given for leaving a stone out is true" (
  seed: u64,
  is_full: Bool,
) {
  (design, listed) = any_job(seed)
  stock = if is_full { in_plenty(listed) } else { listed }
  plan = arrange(design, stock)
  (layout, margin) = (plan.layout, ruler.length(design.margin))
  taken = ruler.taken(layout)
  for gap in plan.gaps {
    part = design.parts[gap.part]
    disc = Disc.of(vec2(gap.center.x.round(), gap.center.y.round()), gap.diameter)
    expect part.smallest <= gap.diameter <= part.largest
    match gap.reason {
      :near_edge => expect disc.metal_to_edge(layout.outline) < margin + hair
      // In a taper, the stone that was too near may since have stepped down for want of stock.
      :near_stone => if is_full or not is_tapering(part) {
        expect disc.metal_among(taken) < margin + hair
      }
      // A taper may hold back a packet's odd stone, so as not to grow again.
      :out_of_stock => {
        for index, packet in stock.packets {
          if packet.kind != part.kind or packet.diameter != gap.diameter { continue }
          left = packet.count - layout.stones.count(stone => stone.packet == index)
          expect left < if disc.center.x == 0.0 and not is_tapering(part) { 1 } else { 2 }
        }

        expect disc.metal_to_edge(layout.outline) >= margin - hair
        if part.form != :pave { expect taken.has(disc) and taken.has(disc.mirrored()) }
      }
    }
  }
}

// The places that a part has set or reported, on the right half.
fn places_of(plan: Plan, part: Size) -> List<Vector> {
  set = plan.layout.stones.filter(stone => stone.part == part and stone.center.x >= 0)
  reported = plan.gaps.filter(gap => gap.part == part)
  set.map(stone => stone.center.vector()) + reported.map(gap => on_right(gap.center))
}

fn on_right(position: Vector) -> Vector { vec2(position.x.abs(), position.y) }

fn is_near(places: [Vector], position: Vector, distance: F64) -> Bool {
  places.any(place => (place - on_right(position)).length() < distance)
}

test "in any job, each part is set or reported wherever it was drawn" (seed: u64) {
  (design, stock) = any_job(seed)
  plan = arrange(design, stock)
  for index, part in design.parts {
    (places, pitch) = (places_of(plan, index), ruler.length(part.largest + design.margin))
    match part.form {
      :main_stone(center) => expect places == [center.vector()]
      :row(row) => {
        // A row that's too short for two stones has just the first.
        expect is_near(places, row.knots[0].at.vector(), 1.0)
        expect places.size == 1 or is_near(places, row.knots[row.knots.size - 1].at.vector(), 1.0)

        for position in all_along(stretches.joined(stretches.of(row.knots))) {
          expect is_near(places, position, 2.0 * pitch)
        }
      }
      // The smallest ring has three stones, and the next ones at least seven.
      :cluster(cluster) => expect places.size >= 4 * cluster.rings - 2
      :border => {
        disc = Disc.of(vec2(0.0, 0.0), part.largest + design.margin)
        if disc.metal_to_edge(plan.layout.outline) >= pitch { expect places.size >= 3 }
      }
      :pave => {}  // The next test covers it.
    }
  }
}

test "any row that hugs the center line is set or reported all along" (seed: u64) {
  var rng = random.new(seed)
  (knots, taper) = (any_slim_curve(edit rng), Taper.all[rng.below(3)])
  plan = on_plate([rubies(:row(Row { knots, taper }), 2, 1.5)], ["B,ruby,2,999", "C,ruby,1.5,999"])
  places = places_of(plan, 0)
  for position in all_along(stretches.joined(stretches.of(knots))) {
    expect is_near(places, position, 2.0 * ruler.length(2.2))
  }
}

test "a border on any outline is set or reported all round, thin limbs included" (seed: u64) {
  var rng = random.new(seed)
  design = Design { outline: any_spindly_outline(edit rng), parts: [rubies(:border, 1.25, 1)] }
  plan = arrange(design, stock_of(["B,ruby,1.25,999", "C,ruby,1,999"]))
  places = places_of(plan, 0)
  if places.is_empty() {
    expect sheet_text.problems(plan, 0) == ["no room for any stones"]
    return
  }

  // A stone can't reach far into a sharp point.
  corners = plan.layout.outline.edges.map(edge => edge.from.vector())
  for position in all_along(corners) { expect is_near(places, position, 4.0 * ruler.length(1.45)) }
}

// The job with a last part, which is pavé from a packet of its own.
fn paved(design: Design, stock: Stock, count: Size) -> Plan {
  pave = Part { form: :pave, kind: "topaz", largest: 1.2, smallest: 1.2 }
  topaz = Packet { label: "T", kind: "topaz", diameter: 1.2, count }
  arrange(
    Design { ..design, parts: design.parts + [pave] },
    Stock { packets: stock.packets + [topaz] },
  )
}

test "in any job, pavé that runs out reports just the stones that would finish it" (seed: u64) {
  (design, stock) = any_job(seed)
  (count, last) = (Int(seed % 40), design.parts.size)
  (whole, short) = (paved(design, stock, 999), paved(design, stock, count))
  (wanted, given) = (settings_of(whole, last).size, settings_of(short, last).size)
  expect short.missing(last, :out_of_stock) == wanted - given and given >= min(count - 1, wanted)
}

test "in any job, pavé leaves no room for another of its stones" (seed: u64) {
  set_time_limit(120s)
  (design, stock) = any_job(seed)
  layout = paved(design, stock, 999).layout

  // Pavé is swept in steps of 0.05 mm, so it can miss a place that has less than that to spare.
  (taken, enough) = (ruler.taken(layout), ruler.length(design.margin) + 75.0)
  bounds = layout.outline.bounds() else panic("a job has an outline")
  for x in 0..bounds.half_width by 300 {
    for y in bounds.top..bounds.bottom by 300 {
      disc = Disc.of(vec2(F64(x), F64(y)), 1.2)
      expect disc.metal_among(taken) < enough or disc.metal_to_edge(layout.outline) < enough
    }
  }
}

test "in any job, a stem that has room for another of its stones has a warning" (seed: u64) {
  (design, stock) = any_job(seed)
  plan = arrange(design, stock)
  (taken, margin) = (ruler.taken(plan.layout), ruler.length(design.margin))
  for index, part in design.parts {
    :row(row) = part.form else continue
    if sheet_text.problems(plan, index).any(problem => not problem.ends_with("row bare")) {
      continue
    }

    own = plan.layout.stones.filter(stone => stone.part == index and stone.center.x == 0)
    for stem in row.knots.split_where(knot => knot.at.x != 0) {
      if stem.size < 2 or stem.size == row.knots.size { continue }
      [top, .., bottom] = stem.map(knot => knot.at.y).sorted() else panic("a stem has two points")
      on_stem = own.filter(stone => top <= stone.center.y <= bottom)
      expect [top, bottom].all(end => on_stem.any(stone => stone.center.y == end))

      radius = on_stem.map(stone => stone.radius).min() else panic("it has its end stones")
      for y in top..bottom by 20 {
        disc = Disc { center: vec2(0.0, F64(y)), radius: F64(radius) }
        expect disc.metal_among(taken) < margin + hair
          or disc.metal_to_edge(plan.layout.outline) < margin + hair
      }
    }
  }
}

// That a short packet keeps this order is proved, so this is about the seats.
test "in any job, a taper's seats only shrink on the way from its largest point" (seed: u64) {
  (design, stock) = any_job(seed)
  for part in design.parts {
    :row(row) = part.form else continue
    seats = rows.seats_with_turns(row.knots, part.sizes(stock), row.taper, design.margin)
    peak = seats.find_min_by(seat => (seat.depth, -seat.size.units)) else panic("a row has seats")
    for side in [seats[..=peak].reversed(), copy seats[peak..]] {
      expect side.map(seat => seat.depth).is_sorted()
      expect side.map(seat => -seat.size.units).is_sorted()
    }
  }
}
