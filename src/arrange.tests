import ./curve { Knot }
import ./design { Cluster, Rings, Row, Taper }
import ./geometry { Point }
import ./layout { Margin }
import ./ruler { distance_to }
import ./stock { Mm }
import ./samples { at, corner, labels, on_plate, rubies, settings_of, smooth, stock_of }

test "a main stone is set where it was put, with its twin" {
  plan = on_plate(
    [rubies(:main_stone(at(8.0, 3.0)), 6, 6)],
    ["E,emerald,6,9", "S,ruby,5,9", "R,ruby,6,2"],
  )
  expect plan.layout.stones.map(stone => stone.center) == [at(8.0, 3.0), at(-8.0, 3.0)]
  expect labels(plan) == ["R", "R"] and plan.gaps.is_empty()
}

test "a pair comes from one packet, and the odd stone is kept for the center line" {
  parts = [rubies(:main_stone(at(8.0, 0.0)), 4, 4), rubies(:main_stone(at(0.0, 0.0)), 4, 4)]
  expect labels(on_plate(parts, ["A,ruby,4,1", "B,ruby,4,2"])) == ["B", "B", "A"]
}

test "a main stone that can't be set leaves a gap that says why" {
  parts = [at(0.0, 0.0), at(0.0, 5.0), at(19.0, 0.0), at(10.0, 10.0)].map(
    center => rubies(:main_stone(center), 6, 6)
  )
  plan = on_plate(parts, ["R,ruby,6,2"])
  expect plan.gaps.map(gap => (gap.part, gap.reason))
    == [(1, :near_stone), (2, :near_edge), (3, :out_of_stock)]
  expect plan.missing(1, :near_stone) == 1 and plan.missing(3, :out_of_stock) == 2
}

test "a size that's no longer in stock isn't swapped for another" {
  plan = on_plate([rubies(:main_stone(at(0.0, 0.0)), 6, each<Mm>(6, 5))], ["R,ruby,5,9"])
  expect plan.layout.stones.is_empty() and plan.missing(0, :out_of_stock) == 1
}

// A coarse grid over a small pendant, so that generated parts often collide.
data Cell { across: Across, down: Down, is_corner: Bool }
type Across = Int where 0 <= it <= 12
type Down = Int where -12 <= it <= 12
type Sketch = main_stone(Cell) | row(Cell, Cell, Cell, Taper) | cluster(Cell, Rings) | border | pave
type Sketches = List<Sketch> where it.size <= 5
type Few = Int where 0 <= it <= 60

fn Cell.knot(self) -> Knot {
  Knot { at: at(F64(@across) * 0.7, F64(@down) * 0.7), is_corner: @is_corner }
}

fn Sketch.part(self) -> Part {
  match self {
    :main_stone(cell) => rubies(:main_stone(cell.knot().at), 3, 3)
    :row(a, b, c, taper) => rubies(:row(Row { knots: [a.knot(), b.knot(), c.knot()], taper }), 3, 1)
    :cluster(cell, rings) =>
      rubies(:cluster(Cluster { center: cell.knot().at, rings: min(rings, 3) }), 2, 1)
    :border => rubies(:border, 2, 1)
    :pave => rubies(:pave, 2, 1)
  }
}

fn heart() -> List<Knot> {
  [corner(0.0, -4.0), smooth(5.0, -8.0), smooth(9.0, -2.0), corner(0.0, 9.0)]
}

test "any design keeps the spec's rules, as measured with a ruler" (
  sketches: Sketches,
  counts: [Few; 4],
  hundredths: Few,
) {
  margin: Margin = Mm.units(5 + hundredths)
  stock = stock_of([
    "A,ruby,3,{counts[0]}",
    "B,ruby,2,{counts[1]}",
    "C,ruby,2,{counts[2]}",
    "D,ruby,1,{counts[3]}",
  ])
  layout = arrange(
    Design { outline: heart(), margin, parts: sketches.map(sketch => sketch.part()) },
    stock,
  ).layout

  metal = F64(50 + 10 * hundredths) - 1e-6
  radii = [1500.0, 1000.0, 1000.0, 500.0]
  for index, stone in layout.stones {
    own = radii[stone.packet]
    expect layout.outline.edges.all(edge => distance_to(edge, stone.center.vector()) - own >= metal)
    expect layout.stones[..index].all(
      other => (other.center.vector() - stone.center.vector()).length() - own - radii[other.packet]
        >= metal
    )
    expect layout.stones.any(
      twin => twin.center.x == -stone.center.x
        and twin.center.y == stone.center.y
        and twin.packet == stone.packet
    )
  }

  for packet, count in counts {
    expect layout.stones.count(stone => stone.packet == packet) <= count
  }
}

// A packet's count, or none if it isn't listed.
type Held = Handful?
type Handful = Int where 0 <= it <= 12

test "in any design, a place that's short of its stone still has room for it" (
  sketches: Sketches,
  counts: [Held; 3],
) {
  var packets: List<Text> = ["D,diamond,1,999"]
  for index, held in counts {
    if held is some(count) { packets.push("R{index},ruby,{index + 1},{count}") }
  }

  parts = sketches.map(sketch => sketch.part()) + [Part { ..rubies(:pave, 1, 1), kind: "diamond" }]
  plan = arrange(Design { outline: heart(), parts }, stock_of(packets))

  var taken = plan.layout.stones.map(stone => (stone.center, F64(stone.radius)))
  for gap in plan.gaps {
    if gap.reason != :out_of_stock or parts[gap.part].form == :pave { continue }
    center = Point.near(gap.center) else panic("it's off the worksheet")
    own = F64(5 * gap.diameter.units)
    metal = 200.0 - 1e-6
    for place in if center.x == 0 { [center][..] } else { [center, center.mirrored()][..] } {
      expect plan.layout.outline.surrounds(place)
      expect plan.layout.outline.edges.all(edge => distance_to(edge, place.vector()) - own >= metal)
      expect taken.all(
        ((other, radius)) => (other.vector() - place.vector()).length() - own - radius >= metal
      )
      taken.push((place, own))
    }
  }
}

// Each part has a packet to itself, and no other size to turn to.
test "in any design, short packets only leave stones out, and move no others" (
  sketches: Sketches,
  counts: [Held; 5],
) {
  var parts = List<Part>(), plenty = List<Text>(), few = List<Text>()
  for index, sketch in sketches {
    part = sketch.part()
    parts.push(Part { ..part, kind: "kind {index}", smallest: part.largest })
    packet = "P{index},kind {index},{part.largest}"
    plenty.push("{packet},999")
    held = if sketch == :pave { 999 } else { counts[index] else continue }
    few.push("{packet},{held}")
  }

  design = Design { outline: heart(), parts }
  whole = arrange(design, stock_of(plenty))
  short = arrange(design, stock_of(few))
  for index in 0..parts.size {
    (wanted, given) = (settings_of(whole, index), settings_of(short, index))
    expect given == wanted.filter(setting => given.has(setting))
    expect short.missing(index, :out_of_stock) == wanted.size - given.size
    expect short.missing(index, :near_stone) == whole.missing(index, :near_stone)
    expect short.missing(index, :near_edge) == whole.missing(index, :near_edge)
  }
}
