// Designs and stocks that are drawn from a seed. They're small and crowded, so that parts often
// collide with one another and with the edge, and packets often run short. A seed spreads them far
// wider than generated values do, which lean toward a few stones on the center line.
import random { Rng }
import ./arrange { arrange }
import ./curve { Knot }
import ./design { Cluster, Design, Form, Part, Row, Taper }
import ./geometry { Point }
import ./gold { Alloy, Plate }
import ./layout { Refusal }
import ./money { Rate, Rupees }
import ./outline { Outline }
import ./rates { Grams, Percent, Rates }
import ./samples { at, square_knots }
import ./shapes { Shape }
import ./stock { Carats, Diameter, Mm, Packet, Stock }

const kinds: List<Text> = ["ruby", "diamond", "opal"]
const diameters: List<Diameter> = [3, 2, 1.5, 1.25, 0.75]

pub fn any_job(seed: u64) -> (Design, Stock) {
  var rng = random.new(seed)
  outline = any_outline(edit rng)
  margin = Mm.units(5 + rng.below(40))
  plate = Plate { alloy: Alloy.all[rng.below(3)], thickness: Mm.units(30 + rng.below(300)) }
  parts = List.filled_by(1 + rng.below(5), _ => any_part(edit rng))
  (Design { outline, margin, plate, parts }, any_stock(edit rng))
}

// The ready-made outlines are at half size. A drawn one may have a waist, and ends that are off the
// center line.
fn any_outline(edit rng: Rng) -> List<Knot> {
  choice = rng.below(Shape.all.size + 4)
  if choice == 0 { return square_knots(16.0) }
  if Shape.all.get(choice - 1) is some(shape) {
    return shape.knots()
      .map(knot => Knot { ..knot, at: Point { x: knot.at.x / 2, y: knot.at.y / 2 } })
  }

  loop {
    knots = List.filled_by(4, index => {
      across = if index is 0 | 3 and rng.below(2) == 0 { 0 } else { 1 + rng.below(12) }
      down = 6 * index - 13 + rng.below(9)
      Knot { at: at(F64(across), F64(down)), is_corner: rng.below(2) == 0 }
    })

    if Outline.through(knots) succeeds {
      return if rng.below(2) == 0 { knots } else { knots.reversed() }
    }
  }
}

// Half of its points are near the center line, and half of its steps down are short, so it often
// has a thin shaft, a thin arm or a long point.
pub fn any_spindly_outline(edit rng: Rng) -> List<Knot> {
  loop {
    var knots = List<Knot>(), down = -200
    for _ in 0..2 + rng.below(5) {
      across = rng.below([20, 150][rng.below(2)])
      down += rng.below([20, 150][rng.below(2)])
      knots.push(Knot { at: Point { x: 100 * across, y: 100 * down }, is_corner: rng.below(4) > 0 })
    }

    if Outline.through(knots) succeeds { return knots }
  }
}

// A third of the points are on the center line, so rows often have stems.
fn any_knot(edit rng: Rng) -> Knot {
  across = if rng.below(3) == 0 { 0 } else { 1 + rng.below(10) }
  Knot { at: at(F64(across) * 0.7, F64(rng.below(25) - 12) * 0.7), is_corner: rng.below(2) == 0 }
}

// A quarter of the curves go back to their first point.
fn maybe_closed(edit rng: Rng, knots: List<Knot>) -> List<Knot> {
  if rng.below(4) == 0 { knots + [knots[0]] } else { knots }
}

// Up to 36 mm long, with each point on the center line or within 3 mm of it.
pub fn any_slim_curve(edit rng: Rng) -> List<Knot> {
  knots = List.filled_by(2 + rng.below(3), _ => {
    across = if rng.below(3) == 0 { 0 } else { 1 + rng.below(30) }
    Knot { at: at(F64(across) / 10.0, F64(rng.below(37) - 18)), is_corner: rng.below(2) == 0 }
  })

  maybe_closed(edit rng, knots)
}

// Up to 36 mm long and 18 mm wide, with a third of its points on the center line.
pub fn any_wide_curve(edit rng: Rng) -> List<Knot> {
  knots = List.filled_by(2 + rng.below(3), _ => {
    across = if rng.below(3) == 0 { 0 } else { 1 + rng.below(18) }
    Knot { at: at(F64(across), F64(rng.below(37) - 18)), is_corner: rng.below(2) == 0 }
  })

  maybe_closed(edit rng, knots)
}

// It fits in a square of 7 mm, which is on the center line, clear of it, or at a plate's edge.
pub fn any_short_curve(edit rng: Rng) -> List<Knot> {
  left = [-10, 50, 130][rng.below(3)]
  knots = List.filled_by(2 + rng.below(3), _ => Knot {
    at: Point { x: 100 * max(left + rng.below(71), 0), y: 100 * rng.below(71) },
    is_corner: rng.below(2) == 0,
  })

  maybe_closed(edit rng, knots)
}

fn any_part(edit rng: Rng) -> Part {
  form: Form = match rng.below(7) {
    0 => :main_stone(any_knot(edit rng).at)
    1 => :cluster(Cluster { center: any_knot(edit rng).at, rings: 1 + rng.below(3) })
    2 => :border
    3 => :pave
    else => {
      knots = List.filled_by(2 + rng.below(3), _ => any_knot(edit rng))
      :row(Row { knots: maybe_closed(edit rng, knots), taper: Taper.all[rng.below(3)] })
    }
  }

  one = diameters[rng.below(5)]
  other = if form is :main_stone(_) { one } else { diameters[rng.below(5)] }
  Part { form, kind: kinds[rng.below(3)], largest: max(one, other), smallest: min(one, other) }
}

// A kind and size may have no packet or two. A stone weighs a tenth of a carat for each millimeter,
// though now and then that isn't known.
fn any_stock(edit rng: Rng) -> Stock {
  var packets = List<Packet>()
  for diameter in diameters {
    for kind in kinds {
      for _ in 0..[0, 1, 1, 2][rng.below(4)] {
        count = [999, rng.below(40), rng.below(4)][rng.below(3)]
        var packet = Packet { label: "P{packets.size}", kind, diameter, count }
        if rng.below(20) > 0 { packet.carats_each = Carats.units(10 * diameter.units) }
        packets.push(packet)
      }
    }
  }

  rng.shuffle(edit packets)
  Stock { packets }
}

// From nothing to the most that's allowed, with many that end in half a rupee.
fn any_rate(edit rng: Rng) -> Rate {
  Rupees.units([0, 50 * rng.below(99), rng.below(5_000_000), 1_000_000_000][rng.below(4)])
}

// The same job as `any_job` gives, with rates. Now and then a packet's is blank.
pub fn any_priced_job(seed: u64) -> (Design, Stock, Rates) {
  (design, stock) = any_job(seed)
  var rng = random.new(seed), packets = copy stock.packets
  for edit packet in packets {
    if rng.below(20) > 0 { packet.rate_per_carat = any_rate(edit rng) }
  }

  rates = Rates {
    fine_gold_per_gram: any_rate(edit rng),
    bail_grams: Grams.units(10 * rng.below(300)),
    wastage_percent: Percent.units(rng.below(10_001)),
    making_per_gram: any_rate(edit rng),
    least_making: any_rate(edit rng),
    setting_per_stone: any_rate(edit rng),
    setting_per_main_stone: any_rate(edit rng),
    gst_percent: Percent.units(rng.below(10_001)),
  }

  (design, Stock { packets }, rates)
}

test "the jobs that are drawn have plenty of stones, and leave some out for each reason" {
  plans = List.filled_by(60, seed => {
    (design, stock) = any_job(u64(seed))
    arrange(design, stock)
  })

  expect plans.count(plan => plan.layout.stones.size >= 10) >= 30
  expect plans.count(plan => plan.layout.stones.size >= 100) >= 2
  expect plans.count(plan => not plan.layout.waiting.is_empty()) >= 10
  for reason in Refusal.all {
    expect plans.count(plan => plan.gaps.any(gap => gap.reason == reason)) >= 10
  }
}
