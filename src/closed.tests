// Rows that end on their first point.
import random { Rng }
import ./arrange { arrange }
import ./curve { Knot }
import ./design { Design, Part, Row, Taper }
import ./geometry { Edge, Point }
import ./rows
import ./ruler { Disc, all_along, sample_step, with_room }
import ./samples {
  at, corner, from_example_stock, on_plate, one_row, rubies, smooth, square_knots, stock_of,
  stone_at,
}
import ./sheet_text
import ./sketches { any_slim_curve, any_wide_curve }
import ./stretches

const wide_space = "a wide space leaves part of the row bare"

fn ring() -> List<Knot> {
  [smooth(10.0, -5.0), smooth(15.0, 0.0), smooth(10.0, 5.0), smooth(5.0, 0.0), smooth(10.0, -5.0)]
}

test "a ring, an infinity sign and a window have one stone on their first point, and no warning" {
  infinity: List<Knot> = [
    corner(0.0, 0.0),
    smooth(8.0, -5.0),
    smooth(14.0, 0.0),
    smooth(8.0, 5.0),
    corner(0.0, 0.0),
  ]
  window: List<Knot> = [
    corner(0.0, -5.0),
    corner(0.0, 5.0),
    corner(10.0, 5.0),
    corner(10.0, -5.0),
    corner(0.0, -5.0),
  ]
  (knots, count) = each((ring(), 28), (infinity, 31), (window, 27))
  plan = from_example_stock(one_row(knots, :even, "diamond", 2, 2))
  expect plan.layout.stones.size == count and plan.layout.stones[0].center == knots[0].at
  expect sheet_text.problems(plan, 0).is_empty()
}

test "a ring near the edge takes the largest size that fits" {
  outline = [corner(16.0, -12.0), corner(16.0, 12.0)]
  plan = from_example_stock(Design { ..one_row(ring(), :even, "diamond", 2, 1), outline })
  expect plan.layout.stones.map(stone => stone.radius) == List.filled(36, 750)
  expect sheet_text.problems(plan, 0).is_empty()
}

test "a ring that tapers to its last point ends with its smallest stone beside its largest" {
  plan = from_example_stock(one_row(ring(), :tail, "diamond", 2.5, 1))
  expect sheet_text.problems(plan, 0).is_empty()

  // Clockwise from the top.
  round = ruler.stones(plan.layout)
    .filter(disc => disc.center.x > 0.0)
    .sorted_by(disc => -(disc.center.x - 10_000.0).atan2(disc.center.y))
  [first, .., last] = round else panic("it has stones")
  expect first.center == at(10.0, -5.0).vector() and first.radius == 1250.0
  expect round.map(disc => -disc.radius).is_sorted()
  expect last.radius == 500.0 and last.metal_to(first) < 500.0
}

// A loop with no sharp corner: a window on the center line, an oval, or a lozenge with points of
// about 70°. It's drawn either way round, from any of its points or from partway along a side.
fn any_roomy_loop(edit rng: Rng) -> List<Knot> {
  (wide, high) = (5.0 + 3.0 * rng.float(), 7.0 + 3.0 * rng.float())
  var knots: List<Knot> = match rng.below(3) {
    0 => [
      corner(0.0, -high),
      corner(0.0, high),
      corner(2.0 * wide, high),
      corner(2.0 * wide, -high),
    ]
    1 => [
      smooth(10.0, -high),
      smooth(10.0 + wide, 0.0),
      smooth(10.0, high),
      smooth(10.0 - wide, 0.0),
    ]
    else => [
      corner(10.0, -high),
      corner(10.0 + 0.7 * high, 0.0),
      corner(10.0, high),
      corner(10.0 - 0.7 * high, 0.0),
    ]
  }

  if rng.below(2) == 0 { knots.reverse() }
  start = rng.below(4)
  knots = knots[start..] + knots[..start]
  if knots[0].is_corner and rng.below(2) == 0 {
    // Each stem and each arm needs the length for a stone on both ends.
    has_stem = knots.any(knot => knot.at.x == 0)
    share = if has_stem { 0.3 + 0.4 * rng.float() } else { rng.float() }
    partway = knots[3].at.vector().mix(knots[0].at.vector(), share)
    knots.insert(0, corner(partway.x / 1000.0, partway.y / 1000.0))
  }

  knots + [knots[0]]
}

test "any closed row that has room is set all round, and its last space is like the rest" (
  seed: u64,
) {
  var rng = random.new(seed)
  row = Row { knots: any_roomy_loop(edit rng), taper: Taper.all[rng.below(3)] }
  plan =
    on_plate([rubies(:row(row), 2, 1.5)], ["A,ruby,2,999", "B,ruby,1.75,999", "C,ruby,1.5,999"])

  // A short arm can have room between two large stones that only a smaller one could take.
  problems = sheet_text.problems(plan, 0)
  if not problems.is_empty() {
    positions = all_along(stretches.joined(stretches.of(row.knots)))
    expect problems == [wide_space] and row.taper != :even
    expect not with_room(plan.layout, positions, 750.0, 200.0 - sample_step).is_empty()
  }

  // The stones, in order along the row.
  seats = if row.taper == :even {
    rows.seats_with_turns(row.knots, [2], :even, 0.2)
  } else {
    rows.seats_with_turns_and_infill(on_plate([], []).layout, 0, row, [2, 1.75, 1.5])
  }

  round = seats.map(seat => Disc.of(seat.center, seat.size))
  expect plan.layout.stones.filter(stone => stone.center.x >= 0).size == round.size
  for disc in round {
    expect Point.near(disc.center) is some(center)
      and stone_at(plan.layout, center)?.radius == disc.radius.to_int()
  }

  [first, .., last_but_one, last] = round else panic("it has stones")
  expect first.center == row.knots[0].at.vector()
  if row.taper == :tail or (row.taper == :ends and first.center.x == 0.0) {
    expect first.radius == 1000.0 and last.radius == 750.0
    expect round.map(disc => -disc.radius).is_sorted()
  } else if row.taper == :ends {
    expect first.radius == 750.0 and round[round.size / 2].radius == 1000.0
  }

  // A stem or an arm shares out its own spare length. As in any row, the last space can be wider if
  // a stone is on a sharp point.
  (closing, before) = (last.metal_to(first), last.metal_to(last_but_one))
  is_joint = last.center.x == 0.0 and (first.center.x != 0.0 or last_but_one.center.x != 0.0)
  is_on_point = round[1..].any(disc => is_on_sharp_point(row.knots, disc))
  expect 200.0 <= closing < 200.0 + 2000.0 + 200.0
  if not is_joint {
    expect closing > before - 1.0 and (closing < before + 1.0 or is_on_point)
  }
}

test "a taper gets another stone where a sharp point has widened the space that closes it" {
  knots = [corner(3.783, 0.0), corner(10.0, 8.881), corner(16.217, 0.0), corner(10.0, -8.881)]
  plan = on_plate(
    [rubies(:row(Row { knots: knots + [knots[0]], taper: :ends }), 2, 1.5)],
    ["A,ruby,2,999", "B,ruby,1.75,999", "C,ruby,1.5,999"],
  )
  expect stone_at(plan.layout, at(4.8, -1.45))?.radius == 750
    and sheet_text.problems(plan, 0).is_empty()
}

test "a short arm between two of a taper's largest stones is reported if its smallest would fit" {
  knots = [(4.3, -8.0), (0.0, -8.0), (0.0, 8.0), (11.0, 8.0), (11.0, -8.0), (4.3, -8.0)]
  row = Row { knots: knots.map(((x, y)) => corner(x, y)), taper: :tail }
  plan = on_plate([rubies(:row(row), 2, 1.5)], ["A,ruby,2,999", "C,ruby,1.5,999"])
  expect plan.layout.place_at(at(2.15, -8.0)) is none
    and sheet_text.problems(plan, 0) == [wide_space]
}

// Whether this is at the top or the bottom of a lozenge.
fn is_on_sharp_point(knots: [Knot], disc: Disc) -> Bool {
  knots.any(
    knot => knot.is_corner
      and knot.at.x == 10_000
      and (knot.at.vector() - disc.center).length() < 1.0
  )
}

test "in any closed row, the first stone is set or short of stock, and is counted once" (
  seed: u64,
) {
  var rng = random.new(seed)
  drawn = if rng.below(2) == 0 { any_slim_curve(edit rng) } else { any_wide_curve(edit rng) }
  (knots, first) = (drawn + [drawn[0]], drawn[0].at)
  if knots.all(knot => knot.at.x == 0) { return }

  row = rubies(:row(Row { knots, taper: Taper.all[rng.below(3)] }), 3, 1)
  plan = on_plate(
    [row],
    ["A,ruby,3,{rng.below(9)}", "B,ruby,2,{rng.below(40)}", "C,ruby,1,{rng.below(99)}"],
  )

  // Any nearer to the center line, it may be too near its own twin.
  if first.x == 0 or first.x >= 1600 { expect plan.layout.place_at(first)?.center == first }
  if not is_crossed(knots) {
    reported = plan.gaps.count(gap => (gap.center - first.vector()).length() < 1.0)
    expect plan.layout.stones.count(stone => stone.center == first) + reported == 1
  }
}

// Whether a closed row also goes over its first point on the way round.
fn is_crossed(knots: [Knot]) -> Bool {
  var corners = stretches.joined(stretches.of(knots)).filter_map(Point.near)
  corners.dedup()
  for end in 2..corners.size - 1 {
    edge = Edge { from: corners[end - 1], to: corners[end] }
    if ruler.distance_to(edge, knots[0].at.vector()) < 2.0 { return true }
  }

  false
}

test "a first point that's just past a sharp corner keeps the margin from the last stone" {
  (top, side) = (corner(10.0, -8.0), corner(15.6, 0.0))
  start = top.at.vector().mix(side.at.vector(), F64(each(1..10)) / 50.0) / 1000.0
  knots = [corner(start.x, start.y), side, corner(10.0, 8.0), corner(4.4, 0.0), top]
  plan = from_example_stock(one_row(knots + [knots[0]], :even, "diamond", 2, 2))
  expect sheet_text.problems(plan, 0).is_empty()
}

test "a stone that doesn't fit at a sharp join is still reported" {
  knots = [corner(10.0, -10.0), corner(14.0, 10.0), corner(6.0, 10.0), corner(10.0, -10.0)]
  plan = from_example_stock(one_row(knots, :even, "diamond", 2, 2))
  expect plan.layout.stones[0].center == at(10.0, -10.0)
  expect sheet_text.problems(plan, 0) == ["4 left out, too near another stone"]
}

test "a closed row that's too short for three stones has two, or just its first" {
  (length, count) = each((0.0, 2), (2.0, 2), (2.5, 4), (3.3, 4), (4.0, 4))
  knots = [corner(8.0, 0.0), corner(8.0, length), corner(8.0, 0.0)]
  plan = from_example_stock(one_row(knots, each(Taper.all), "diamond", 2, 2))
  expect plan.layout.stones.size == count and sheet_text.problems(plan, 0).is_empty()
}

test "a loop that's too thin for its stones reports them, and isn't just its first stone" {
  teardrop: List<Knot> = [corner(0.0, 8.4), smooth(0.7, 7.7), corner(1.4, 2.1)]
  sliver: List<Knot> = [corner(0.0, 2.1), corner(1.4, -4.9), corner(2.1, -3.5)]
  hook: List<Knot> = [smooth(0.0, 7.7), corner(0.7, 2.1), corner(0.0, -0.7), corner(0.7, 6.3)]
  knots = each(teardrop, sliver, hook)
  row = rubies(:row(Row { knots: knots + [knots[0]], taper: :even }), 3, 3)
  plan = arrange(Design { outline: square_knots(40.0), margin: 0.13, parts: [row] }, stock_of([
    "A,ruby,3,99",
  ]))
  places = plan.layout.stones.map(stone => stone.center.vector()) + plan.gaps.map(gap => gap.center)
  expect knots.all(knot => places.any(place => (place - knot.at.vector()).length() < 3130.0))
}

test "a row that's wholly on the center line still reports its way back" {
  knots = [corner(0.0, 0.0), corner(0.0, 10.0), corner(0.0, 0.0)]
  plan = from_example_stock(one_row(knots, :even, "diamond", 2, 2))
  expect plan.gaps.any(gap => gap.center == at(0.0, 0.0).vector())
}

test "a closed row's first stone gets the room before a joint that's beside it" {
  knots = [
    corner(0.0, 0.0),
    corner(0.0, -6.0),
    corner(10.0, 0.0),
    corner(0.0, 1.0),
    corner(0.0, 0.0),
  ]
  plan =
    from_example_stock(one_row(each(knots, knots.reversed()), each(Taper.all), "diamond", 2, 2))
  expect plan.layout.stones[0].center == at(0.0, 0.0)
  expect plan.gaps.any(gap => gap.center == at(0.0, 1.0).vector())
}

test "a short packet can leave room in the space that closes a row" {
  // Two seats are 4 mm. The opal takes the second, so the first's only neighbor is the
  // last.
  knots = [
    corner(8.0, 0.0),
    corner(12.2, 0.0),
    corner(12.2, 2.7),
    corner(8.0, 2.7),
    corner(8.0, 0.0),
  ]
  opal = Part { ..rubies(:main_stone(at(12.2, 0.4)), 1, 1), kind: "opal" }
  plan = on_plate(
    [rubies(:row(Row { knots, taper: :tail }), 4, 1), opal],
    ["A,ruby,4,1", "B,ruby,1,99", "O,opal,1,2"],
  )
  expect sheet_text.problems(plan, 0)
    == ["2 left out, too near another stone", "smaller stones leave part of the row bare"]
}
