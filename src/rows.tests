import ./curve { Knot }
import ./design { Part, Row }
import ./plan { Plan }
import ./samples { at, corner, on_plate, rubies, smooth }

const plenty: List<Text> = ["A,ruby,3,99", "B,ruby,2,99", "C,ruby,1,99"]

fn row(knots: List<Knot>, taper: Taper) -> Part { rubies(:row(Row { knots, taper }), 3, 1) }

// A straight row down the right side, from y = 0.
fn upright(length: F64, taper: Taper) -> Part {
  row([smooth(9.0, 0.0), smooth(9.0, length)], taper)
}

// The diameters in whole millimeters, from the top down or from left to right.
fn sizes_down(plan: Plan) -> List<Int> {
  right = plan.layout.stones.filter(stone => stone.center.x >= 0)
  right.sorted_by(stone => stone.center.y).map(stone => stone.radius / 500)
}

fn sizes_across(plan: Plan) -> List<Int> {
  plan.layout.stones.sorted_by(stone => stone.center.x).map(stone => stone.radius / 500)
}

test "an even row runs from end to end, with equal spaces" {
  plan = on_plate([upright(14.0, :even)], plenty)
  right = plan.layout.stones.filter(stone => stone.center.x > 0)
  expect right.map(stone => stone.center) == [0.0, 3.5, 7.0, 10.5, 14.0].map(y => at(9.0, y))
  expect sizes_down(plan) == [3, 3, 3, 3, 3] and plan.layout.stones.size == 10
}

test "an even row takes a smaller size if there aren't enough for both sides" {
  expect sizes_down(on_plate([upright(14.0, :even)], ["A,ruby,3,9", "B,ruby,2,14"]))
    == List.filled(7, 2)
}

test "an even row takes a smaller size if the larger is too near the edge" {
  plan = on_plate([row([smooth(18.6, 0.0), smooth(18.6, 7.0)], :even)], plenty)
  expect sizes_down(plan) == [2, 2, 2, 2] and plan.gaps.is_empty()
}

test "a row that no packet can finish says how many it's short" {
  plan = on_plate([upright(14.0, :even)], ["A,ruby,3,7", "B,ruby,2,2"])
  expect sizes_down(plan) == [3, 3, 3] and plan.missing(0, :out_of_stock) == 4
}

test "a row tapers to both ends, or to its last point" {
  expect sizes_down(on_plate([upright(14.0, :ends)], plenty)) == [1, 2, 2, 3, 2, 2, 1]
  expect sizes_down(on_plate([upright(14.0, :tail)], plenty)) == [3, 2, 2, 2, 2, 1, 1, 1]
}

test "a row from the center line is one curve with its mirror image, whichever way it's drawn" {
  knots = [smooth(0.0, 5.0), smooth(8.0, 1.0)]
  plan = on_plate([row(each(knots, knots.reversed()), :ends)], plenty)
  expect sizes_across(plan) == [1, 1, 2, 2, 3, 2, 2, 1, 1] and plan.gaps.is_empty()
}

test "a row down the center line has single stones" {
  plan = on_plate([row([smooth(0.0, 0.0), smooth(0.0, 14.0)], :ends)], plenty)
  expect sizes_down(plan) == [1, 2, 2, 3, 2, 2, 1] and plan.layout.stones.size == 7
}

test "a taper steps down early when a packet runs out" {
  plan = on_plate([upright(14.0, :tail)], ["A,ruby,3,3", "B,ruby,2,4", "C,ruby,1,99"])
  expect sizes_down(plan) == [3, 2, 2, 1, 1, 1, 1, 1] and plan.gaps.is_empty()
}

test "a loop closes on the center line with no gap, even at sharp points" {
  round = [smooth(0.0, -9.0), smooth(9.0, 0.0), smooth(0.0, 9.0)]
  pointed = [corner(0.0, -15.0), corner(4.0, 0.0), corner(0.0, 15.0)]
  plan = on_plate([row(each(round, pointed), :even)], ["B,ruby,2,99"])
  expect plan.gaps.is_empty() and plan.layout.stones.count(stone => stone.center.x == 0) == 2
}

test "a row gives way to a main stone, even one that's added later" {
  plan = on_plate([upright(14.0, :even), rubies(:main_stone(at(9.0, 7.0)), 3, 3)], plenty)
  expect plan.missing(0, :near_stone) == 2 and plan.missing(1, :near_stone) == 0
}

test "a row with no length has one stone on each side" {
  expect on_plate([upright(0.0, each(Taper.all))], plenty).layout.stones.size == 2
}

test "a row that swings to the left of the center line is set there too" {
  // The curve to the second point bulges about 2 mm to the left.
  knots = [corner(0.0, 0.0), smooth(2.8, -8.4), corner(3.5, 5.6)]
  plan = on_plate([row(each(knots, knots.reversed()), :even)], ["C,ruby,1,99"])
  expect plan.layout.stones.count(stone => 0 < stone.center.x < 3000 and -7000 < stone.center.y < 0)
    >= 4
}

test "a row with a hairpin has a stone on its last point, with or without a stem" {
  hairpin = [corner(6.3, 8.4), corner(0.7, -2.8), corner(2.8, 4.2), corner(2.8, -8.4)]
  knots = each(hairpin[..], [corner(0.0, 15.0), corner(0.0, 12.0)][..] + hairpin)
  plan = on_plate([rubies(:row(Row { knots, taper: :even }), 1.5, 1.5)], ["C,ruby,1.5,99"])
  expect plan.layout.stones.any(stone => stone.center == at(2.8, -8.4))
}

test "a row that doubles back along the center line is set up to there" {
  knots = [smooth(0.0, 7.0), smooth(2.8, -7.0), corner(0.7, -7.7), corner(0.0, 5.6)]
  plan = on_plate([row(knots, :even)], ["B,ruby,2,99"])
  expect plan.layout.stones.count(stone => stone.center.x > 2000 and stone.center.y < 0) >= 3
}

test "a row whose end runs too near the center line for a pair reports that stretch" {
  knots = [corner(0.0, -15.0), corner(0.5, 10.0), corner(10.0, 10.0)]
  plan = on_plate([row(each(knots, knots.reversed()), each(Taper.all))], ["B,ruby,2,99"])
  expect plan.gaps.count(gap => gap.reason == :near_stone and gap.center.y < 9000.0) >= 10
}
