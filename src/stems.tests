import ./curve { Knot }
import ./design { Design, Part, Row, Taper }
import ./geometry { Edge, Point }
import ./layout { Stone }
import ./plan { Plan }
import ./rows
import ./ruler
import ./samples { at, corner, on_rectangle, rubies, smooth }
import ./sheet_text

const plenty: List<Text> = ["A,ruby,2.5,200", "B,ruby,2,200", "C,ruby,1.5,200"]

fn even_row(knots: List<Knot>) -> Part { rubies(:row(Row { knots, taper: :even }), 2, 2) }

fn tapering_row(knots: List<Knot>, taper: Taper) -> Part {
  rubies(:row(Row { knots, taper }), 2.5, 1.5)
}

fn letter_y() -> List<Knot> { [corner(10.0, -15.0), corner(0.0, 0.0), corner(0.0, 16.0)] }

// The stones' centers on the center line, from the top down.
fn on_center_line(plan: Plan) -> List<Point> {
  plan.layout.stones
    .map(stone => stone.center)
    .filter(center => center.x == 0)
    .sorted_by(center => center.y)
}

// Those to its right, from the top down and then outward.
fn on_right(plan: Plan) -> List<Point> {
  plan.layout.stones
    .map(stone => stone.center)
    .filter(center => center.x > 0)
    .sorted_by(center => (center.y, center.x))
}

fn spaced(from: Point, to: Point, count: Int) -> List<Point> {
  List.filled_by(count, index => {
    Point.near(from.vector().mix(to.vector(), F64(index) / F64(count - 1)))
      else panic("it's between two points")
  })
}

test "a Y has its stem and its arms evenly set, whichever end it's drawn from" {
  plan = on_rectangle([even_row(each(letter_y(), letter_y().reversed()))], plenty)
  expect plan.layout.stones.size == 24 and plan.gaps.is_empty()
  expect on_center_line(plan) == spaced(at(0.0, 0.0), at(0.0, 16.0), 8)
  expect on_right(plan) == spaced(at(10.0, -15.0), at(1.25, -1.875), 8)
}

test "a stem is straight even if its points are smooth, and the arms keep their curves" {
  knots = [smooth(10.0, -15.0), smooth(0.0, 0.0), smooth(0.0, 16.0)]
  plan = on_rectangle([even_row(knots)], plenty)
  expect on_center_line(plan) == spaced(at(0.0, 0.0), at(0.0, 16.0), 8) and plan.gaps.is_empty()
  expect on_right(plan).size == 7 and on_right(plan).all(center => center.y < 0)

  // The curve's positions are about 0.4 mm apart.
  expect on_right(plan).all(
    center => curve.trace(knots).any(position => (position - center.vector()).length() < 220.0)
  )
}

test "a T has a stone where its arms meet" {
  plan = on_rectangle([even_row([corner(0.0, -16.0), corner(0.0, 0.0), corner(10.0, 0.0)])], plenty)
  expect plan.layout.stones.size == 16 and plan.gaps.is_empty()
  expect on_center_line(plan) == spaced(at(0.0, -16.0), at(0.0, 0.0), 8)
  expect on_right(plan) == [2.5, 5.0, 7.5, 10.0].map(x => at(x, 0.0))
}

test "a stem in the middle of a row has arms on both ends" {
  knots = [corner(10.0, -16.0), corner(0.0, -6.0), corner(0.0, 6.0), corner(10.0, 16.0)]
  plan = on_rectangle([even_row(knots)], plenty)
  expect plan.layout.stones.size == 30 and plan.gaps.is_empty()
  expect on_center_line(plan) == [-6.0, -3.6, -1.2, 1.2, 3.6, 6.0].map(y => at(0.0, y))
  expect on_right(plan)
    == spaced(at(10.0, -16.0), at(0.0, -6.0), 7)[..6] + spaced(at(0.0, 6.0), at(10.0, 16.0), 7)[1..]
}

test "a Y that's short of stones says so, and keeps the places at its last end" {
  whole = on_rectangle([even_row(letter_y())], plenty)
  short = on_rectangle([even_row(letter_y())], ["A,ruby,2.5,200", "B,ruby,2,20", "C,ruby,1.5,200"])
  expect short.layout.stones.size == 20 and short.missing(0, :out_of_stock) == 4
  expect short.gaps.size == 4 and short.layout.places() == whole.layout.places()
  expect short.layout.waiting.map(place => place.center) == on_center_line(whole)[4..]
}

test "one taper runs up a stem and on along its arms" {
  plan = on_rectangle([tapering_row(letter_y().reversed(), :tail)], plenty)
  upward =
    plan.layout.stones.filter(stone => stone.center.x >= 0).sorted_by(stone => -stone.center.y)
  [first, .., last] = upward else panic("it has stones")
  expect first.center == at(0.0, 16.0) and first.radius == 1250
  expect last.center == at(10.0, -15.0) and last.radius == 750
  expect upward.map(stone => -stone.radius).is_sorted() and plan.gaps.is_empty()

  stem = upward.filter(stone => stone.center.x == 0)
  expect stem.last()?.center == at(0.0, 0.0)
  for index in 1..stem.size {
    (lower, upper) = (stem[index - 1], stem[index])
    expect lower.center.y - upper.center.y - lower.radius - upper.radius < 1000
  }
}

// Both ways round, and with any taper.
fn any_row_through(knots: List<Knot>) -> Part {
  rubies(:row(Row { knots: each(knots, knots.reversed()), taper: each(Taper.all) }), 2, 2)
}

test "an arm that folds back onto its stem gives way to it" {
  anchor = [corner(0.0, -16.0), corner(0.0, 0.0), corner(10.0, -10.0)]
  plan = on_rectangle([any_row_through(anchor)], plenty)
  expect on_center_line(plan) == spaced(at(0.0, -16.0), at(0.0, 0.0), 8)
  expect on_right(plan).size == 5 and plan.gaps.size == 1 and plan.missing(0, :near_stone) == 2
}

test "a stem that's too short keeps the stone where its arms meet" {
  plan = on_rectangle(
    [any_row_through([corner(10.0, -15.0), corner(0.0, 0.0), corner(0.0, 2.0)])],
    plenty,
  )
  expect on_center_line(plan) == [at(0.0, 0.0)] and on_right(plan).size == 8
  expect plan.gaps.size == 1 and plan.missing(0, :near_stone) == 1
}

test "an arm that's too short loses its tip" {
  plan = on_rectangle(
    [any_row_through([corner(1.5, -1.0), corner(0.0, 0.0), corner(0.0, 16.0)])],
    plenty,
  )
  expect on_center_line(plan) == spaced(at(0.0, 0.0), at(0.0, 16.0), 8)
    and on_right(plan).is_empty()
  expect plan.gaps.size == 1 and plan.missing(0, :near_stone) == 2
}

test "a stem with no length is one stone, and nothing is left out" {
  knots = [corner(10.0, -15.0), corner(0.0, 0.0), corner(0.0, 0.0), corner(10.0, 15.0)]
  plan = on_rectangle([any_row_through(knots)], plenty)
  expect on_center_line(plan) == [at(0.0, 0.0)]
    and on_right(plan).size == 16
    and plan.gaps.is_empty()
}

test "a stem that doubles back is set to where it turns, and the way back is reported" {
  plan = on_rectangle([even_row(letter_y() + [corner(0.0, 10.0)])], plenty)
  expect on_center_line(plan) == spaced(at(0.0, 0.0), at(0.0, 16.0), 8)
  expect plan.gaps.size == 2 and plan.missing(0, :near_stone) == 2
}

test "a row may have several stems" {
  knots = [
    corner(0.0, -18.0),
    corner(0.0, -7.0),
    smooth(7.0, 0.0),
    corner(0.0, 7.0),
    corner(0.0, 12.0),
  ]
  plan = on_rectangle([any_row_through(knots)], plenty)
  expect on_center_line(plan)
    == spaced(at(0.0, -18.0), at(0.0, -7.0), 6) + spaced(at(0.0, 7.0), at(0.0, 12.0), 3)
  expect on_right(plan).size == 8 and plan.gaps.is_empty()
}

const wide_range: List<Text> = ["A,ruby,4,200", "B,ruby,3,200", "C,ruby,2,200", "D,ruby,1,200"]

test "a stem that has no room for a taper's next larger stone takes another of its own" {
  knots = [
    (13.0, 15.4),
    (0.0, 15.4),
    (0.0, 10.4),
    (8.0, 2.4),
    (0.0, -5.6),
    (0.0, -12.0),
    (9.0, -15.0),
  ].map(((x, y)) => corner(x, y))
  plan = on_rectangle([rubies(:row(Row { knots, taper: :ends }), 4, 1)], wide_range)
  expect plan.gaps.is_empty()
    and stems_of(knots).all(stem => not has_bare_stretch(stones_on(plan, stem)))
}

test "a taper stays largest in the middle, though a lopsided one would suit its short stem" {
  knots = [smooth(7.5, 2.2), smooth(0.0, 3.3), corner(0.0, 5.5), smooth(10.5, 2.2)]
  sizes = rows.seats_with_turns(knots, [2.5, 2, 1.5], :ends, 0.2).map(seat => seat.size)
  expect sizes == sizes.reversed() and sizes[sizes.size / 2] == 2.5
}

test "a taper stays largest in the middle, though a steep arm only has room for small stones" {
  knots = [smooth(1.5, -11.0), smooth(0.0, -12.1), smooth(0.0, -12.1), smooth(1.5, 8.8)]
  sizes = rows.seats_with_turns(knots, [2.5, 2, 1.5], :ends, 0.2).map(seat => seat.size)
  expect sizes[..(sizes.size + 1) / 2].is_sorted()
    and sizes[sizes.size / 2..].reversed().is_sorted()
}

fn warnings_of(parts: List<Part>, packets: [Text]) -> List<Text> {
  sheet_text.warnings(Design { parts }, on_rectangle(parts, packets))
}

const bare_warning = "Part 1, ruby row: smaller stones leave part of a stem bare"
const bare_arm_warning = "Part 1, ruby row: smaller stones leave part of the row bare"

test "the sheet says if a short packet leaves room for another stone on a stem" {
  row = rubies(:row(Row { knots: letter_y().reversed(), taper: :tail }), 4, 1)
  expect warnings_of([row], ["A,ruby,4,200", "D,ruby,1,200"]).is_empty()
  expect warnings_of([row], ["A,ruby,4,1", "D,ruby,1,200"]) == [bare_warning, bare_arm_warning]

  // With a longer stem, all the stones that step down are on it.
  long = [corner(0.0, 17.0), corner(0.0, -15.0), corner(5.0, -17.0)]
  expect warnings_of(
    [rubies(:row(Row { knots: long, taper: :tail }), 4, 1)],
    ["A,ruby,4,1", "D,ruby,1,200"],
  ) == [bare_warning]

  // A step of one size doesn't leave that much.
  expect warnings_of(
    [tapering_row(letter_y().reversed(), :tail)],
    ["A,ruby,2.5,1", "B,ruby,2,2", "C,ruby,1.5,200"],
  ).is_empty()
}

test "a stem isn't bare where a main stone takes the room that its stones gave up" {
  knots = [corner(0.0, 16.0), corner(0.0, 11.8), corner(10.0, -15.0)]
  row = rubies(:row(Row { knots, taper: :tail }), 4, 1)
  opal = Part { ..rubies(:main_stone(at(0.0, 13.9)), 2, 2), kind: "opal" }
  packets: List<Text> = ["A,ruby,4,200", "D,ruby,1,200", "O,opal,2,2"]
  expect stones_on(on_rectangle([row, opal], packets), [11_800, 16_000]).map(stone => stone.radius)
    == [500, 1000, 500]
  expect warnings_of([row, opal], packets).is_empty()
}

test "a stem isn't bare where its own arms take the room beside it" {
  knots = [corner(0.0, 0.0), corner(0.0, 7.0), smooth(10.0, 8.0), corner(0.0, 4.0)]
  row = rubies(:row(Row { knots, taper: :ends }), 4, 1)
  plan = on_rectangle([row], ["A,ruby,4,1", "B,ruby,3,1", "D,ruby,1,200"])
  stem = stems_of(knots)[0]
  expect has_bare_stretch(stones_on(plan, stem)) and not has_room_for_another(plan, stem)
  expect sheet_text.problems(plan, 0) == ["smaller stones leave part of the row bare"]
}

// Half of the points are on the center line. A step down is half of what a 2 mm stone takes up, so
// stems are often too short or an exact fit, and they may have no length or double back.
data Cell { across: Across?, down: Down, is_corner: Bool }
type Across = Int where 1 <= it <= 8
type Down = Int where -12 <= it <= 12
type Cells = List<Cell> where 3 <= it.size <= 7

fn Cell.knot(self) -> Knot {
  Knot { at: at(F64(@across else 0) * 1.5, F64(@down) * 1.1), is_corner: @is_corner }
}

// How far down each point of each stem is. A row that's wholly on the center line has no stems.
fn stems_of(knots: [Knot]) -> List<List<Int>> {
  knots
    .split_where(knot => knot.at.x != 0)
    .filter(run => 2 <= run.size < knots.size)
    .map(run => run.map(knot => Int(knot.at.y)))
}

// The stones on a stem, from the top down.
fn stones_on(plan: Plan, stem: [Int]) -> List<Stone> {
  [top, .., bottom] = stem.sorted() else panic("a stem has two points")
  plan.layout.stones
    .filter(stone => stone.center.x == 0 and top <= stone.center.y <= bottom)
    .sorted_by(stone => stone.center.y)
}

// Whether another of these stones would go between two of them, with 0.2 mm on each side.
fn has_bare_stretch(stones: [Stone]) -> Bool {
  for index in 1..stones.size {
    (upper, lower) = (stones[index - 1], stones[index])
    metal = lower.center.y - upper.center.y - lower.radius - upper.radius
    if stones.any(stone => metal >= 200 + 2 * stone.radius + 200) { return true }
  }

  false
}

test "in any row, a stem is set from end to end, or what's left out of it is reported" (
  cells: Cells,
  taper: Taper,
) {
  knots = cells.map(cell => cell.knot())
  plan = on_rectangle(
    [if taper == :even { even_row(knots) } else { tapering_row(knots, taper) }],
    plenty,
  )
  for stem in stems_of(knots) {
    [top, .., bottom] = stem.sorted() else panic("a stem has two points")
    if plan.gaps.any(gap => gap.center.x == 0.0 and F64(top) <= gap.center.y <= F64(bottom)) {
      continue
    }

    stones = stones_on(plan, stem)
    expect stones.first()?.center.y == top and stones.last()?.center.y == bottom
    if taper == :even { expect stones.size == (bottom - top) / 2200 + 1 }
    expect not has_bare_stretch(stones)
  }
}

// Whether another of a stem's stones would go somewhere on it, 0.2 mm clear of every stone.
fn has_room_for_another(plan: Plan, stem: [Int]) -> Bool {
  own = stones_on(plan, stem)
  radius = own.map(stone => stone.radius).min() else return false
  for y in own[0].center.y..own[own.size - 1].center.y by 10 {
    is_clear = plan.layout.stones.all(
      stone => stone.center.distance_squared(Point { x: 0, y })
        >= (stone.radius + 200 + radius).pow(2)
    )
    if is_clear { return true }
  }

  false
}

type Few = Int where 0 <= it <= 6

test "in any taper with short packets, a stem that has room for another stone is reported" (
  cells: Cells,
  is_tail: Bool,
  counts: [Few; 3],
) {
  knots = cells.map(cell => cell.knot())
  row = rubies(:row(Row { knots, taper: if is_tail { :tail } else { :ends } }), 4, 1)
  packets = ["A,ruby,4,{counts[0]}", "B,ruby,3,{counts[1]}", "C,ruby,2,{counts[2]}", "D,ruby,1,200"]
  plan = on_rectangle([row], packets)
  if stems_of(knots).any(stem => has_room_for_another(plan, stem)) {
    expect plan.is_bare(0, :on_stem) or not plan.gaps.is_empty()
  }
}

test "whatever its arms do, a stem that has room is set in full" (
  before: [Cell; 2],
  ends: [Down; 2],
  after: [Cell; 2],
  taper: Taper,
) {
  stem = ends.map(down => corner(0.0, F64(down) * 1.1))
  knots = before.map(cell => cell.knot()) + stem + after.map(cell => cell.knot())
  [top, bottom] =
    stem.map(knot => knot.at).sorted_by(point => point.y) else panic("it has two ends")
  if stems_of(knots) != [stem.map(knot => Int(knot.at.y))] or bottom.y - top.y < 2200 { return }

  // A closed row's first stone is the one thing that a stem gives way to.
  (first, line) = (knots[0].at, Edge { from: top, to: bottom })
  if first == knots[knots.size - 1].at and ruler.distance_to(line, first.vector()) < 2200.0 {
    return
  }

  plan = on_rectangle([rubies(:row(Row { knots, taper }), 2, 2)], plenty)
  expect on_center_line(plan).filter(center => top.y <= center.y <= bottom.y)
    == spaced(top, bottom, (bottom.y - top.y) / 2200 + 1)
}

test "any row is one taper, which is largest where a row with no stem would be" (
  cells: Cells,
  is_tail: Bool,
) {
  knots = cells.map(cell => cell.knot())
  if stems_of(knots).is_empty() { return }

  var sizes = rows.seats_with_turns(knots, [2.5, 2, 1.5], if is_tail { :tail } else { :ends }, 0.2)
    .map(seat => seat.size)

  // A closed row's way back from its middle ends in its first stone. One that tapers one way may
  // have room for just that stone.
  if knots[0].at == knots[knots.size - 1].at {
    if not is_tail and knots[0].at.x != 0 {
      sizes.push(sizes[0])
    } else if sizes.size == 1 {
      return
    }
  }

  (inward, outward) = if is_tail or knots[0].at.x == 0 {
    (sizes[..0], sizes[..])
  } else if knots[knots.size - 1].at.x == 0 {
    (sizes[..], sizes[..0])
  } else {
    (sizes[..(sizes.size + 1) / 2], sizes[sizes.size / 2..])
  }

  for half in [inward.reversed(), copy outward] {
    expect half.reversed().is_sorted() and (half.last() else 1.5) == 1.5
  }
}
