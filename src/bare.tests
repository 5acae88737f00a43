// No row is left bare without a word, however short or bent it is, and whatever is in its way.
import random { Rng }
import ./curve { Knot }
import ./design { Part, Row, Taper }
import ./plan { Plan }
import ./ruler { Disc, all_along, clear_margin, may_have_room, with_room }
import ./samples { at, on_plate, rubies }
import ./sheet_text
import ./sketches { any_short_curve, any_slim_curve, any_wide_curve }
import ./stock { Diameter }
import ./stretches

const sizes: List<Diameter> = [4, 3, 2.5, 2, 1.5, 1]

fn any_row(edit rng: Rng, knots: List<Knot>, taper: Taper) -> Part {
  (one, other) = (sizes[rng.below(3)], sizes[rng.below(6)])
  rubies(:row(Row { knots, taper }), max(one, other), min(one, other))
}

fn any_taper(edit rng: Rng) -> Taper {
  if rng.below(2) == 0 { :ends } else { :tail }
}

// Now and then there's an opal beside the row.
fn maybe_opal(edit rng: Rng, knots: [Knot]) -> List<Part> {
  if rng.below(3) > 0 { return [] }
  near = knots[0].at.vector().mix(knots[1].at.vector(), rng.float()) / 1000.0
  [
    Part {
      ..rubies(:main_stone(at((near.x - 3.0 * rng.float()).abs(), near.y)), 1, 1),
      kind: "opal",
    },
  ]
}

fn with_packets(parts: List<Part>, count: fn() -> Int) -> Plan {
  packets = sizes.map(size => "R{size},ruby,{size},{count()}") + ["O,opal,1,2"]
  on_plate(parts, packets)
}

// The row's stones that are set or to buy, on both sides.
fn finished(plan: Plan) -> List<Disc> {
  set = plan.layout.stones.filter(stone => stone.part == 0)
  (set.map(stone => stone.place()) + plan.layout.waiting).map(place => Disc {
    center: place.center.vector(),
    radius: F64(place.radius),
  })
}

test "any row that has room for another of its smallest stones says so, and no other does" (
  seed: u64,
) {
  // Few rows have such room, so each run tries several.
  var rng = random.new(seed)
  for _ in 0..8 { check_any_row(edit rng) }
}

fn check_any_row(edit rng: Rng) {
  knots = match rng.below(4) {
    0 => any_slim_curve(edit rng)
    1 => any_wide_curve(edit rng)
    else => any_short_curve(edit rng)
  }

  taper = Taper.all[rng.below(3)]
  parts = [any_row(edit rng, knots, taper)] + maybe_opal(edit rng, knots)
  is_full = rng.below(2) == 0
  plan = with_packets(parts, () => if is_full or rng.below(2) == 0 { 999 } else { rng.below(6) })
  least = finished(plan).map(disc => disc.radius).min_by(radius => radius) else return
  positions = all_along(stretches.joined(stretches.of(knots)))
  if sheet_text.problems(plan, 0).any(problem => problem.ends_with(" bare")) {
    expect may_have_room(plan.layout, positions, least)
  } else if plan.gaps.all(gap => gap.part != 0 or gap.reason == :out_of_stock) {
    expect with_room(plan.layout, positions, least, clear_margin).is_empty()
  }
}

test "any straight taper is filled as far as it can be without growing again" (seed: u64) {
  var rng = random.new(seed)

  // Near the edge or an opal, stones step down for want of room.
  x = if rng.below(2) == 0 { 8.0 } else { 18.0 + 1.3 * rng.float() }
  length = [8.0, 18.0][rng.below(2)] * rng.float()
  (knots, taper) = ([Knot { at: at(x, 0.0) }, Knot { at: at(x, length) }][..], any_taper(edit rng))
  parts = [any_row(edit rng, copy knots, taper)] + maybe_opal(edit rng, knots)
  plan = with_packets(parts, () => 999)
  if plan.gaps.any(gap => gap.part == 0) { return }

  row = finished(plan).filter(disc => disc.center.x > 0.0).sorted_by(disc => disc.center.y)
  for index in 1..row.size {
    (upper, lower) = (row[index - 1], row[index])
    between = all_along([upper.center, lower.center])
    expect with_room(plan.layout, between, min(upper.radius, lower.radius), clear_margin).is_empty()
  }

  if x > 8.0 or parts.size > 1 { return }
  radii = row.map(disc => disc.radius)
  peak = if taper == :tail { 0 } else { radii.size / 2 }
  expect radii[..=peak].is_sorted() and radii[peak..].reversed().is_sorted()

  // A stone that's alone in the middle is the largest that fits.
  if taper == :ends and row is [first, middle, last] {
    for size in sizes.filter(size => size <= parts[0].largest) {
      expect ruler.length(size) <= 2.0 * middle.radius
        or ruler.length(size) + 2.0 * clear_margin > first.metal_to(last)
    }
  }
}

test "any row that doubles back has a stone at its turn, or reports one there" (seed: u64) {
  var rng = random.new(seed)
  drawn = any_short_curve(edit rng)
  if drawn.size < 3 { return }
  knots = drawn[..3].map(knot => Knot { ..knot, is_corner: true })
  turn = knots[1].at.vector()
  if (knots[0].at.vector() - turn).dot(knots[2].at.vector() - turn) <= 0.0 { return }

  taper = Taper.all[rng.below(3)]
  row = any_row(edit rng, knots, taper)
  plan = with_packets([row], () => 999)

  // A stone is at the turn if it's too near for another of the row's largest to go there.
  places = finished(plan) + plan.gaps.map(gap => Disc.of(gap.center, gap.diameter))
  reach = if taper == :even { 2.0 * places[0].radius } else { ruler.length(row.largest) }
  expect places.any(disc => (disc.center - turn).length() < reach + clear_margin)
}
