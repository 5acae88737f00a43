import random
import ./arrange { arrange }
import ./curve { Knot }
import ./design { Design }
import ./plan { Plan }
import ./samples { corner, rubies, smooth, square_knots, stock_of }
import ./stock { Mm }

fn bordered(outline: List<Knot>) -> Plan {
  arrange(Design { outline, parts: [rubies(:border, 2, 1)] }, stock_of([
    "B,ruby,2,999", "C,ruby,1,999",
  ]))
}

test "a border hugs the edge all the way round, whichever way the outline was drawn" {
  heart: List<Knot> = [corner(0.0, -6.0), smooth(7.0, -11.0), smooth(13.0, -3.0), corner(0.0, 14.0)]
  drop: List<Knot> = [corner(0.0, -18.0), smooth(10.0, 6.0), smooth(0.0, 16.0)]
  knots = each(heart, drop, square_knots(20.0))
  plan = bordered(each(knots, knots.reversed()))
  expect plan.gaps.is_empty() and plan.layout.stones.size >= 30
  expect plan.layout.stones.all(
    stone => stone.radius == 1000 and not plan.layout.outline.has_room(stone.center, 1300)
  )
}

test "a small outline gets a smaller size, or no border at all" {
  expect bordered(square_knots(2.0)).layout.stones.map(stone => stone.radius) == [500]
  expect bordered(each(square_knots(1.0), [])).layout.stones.is_empty()
}

// It's 20 by 30 mm, and the foot of its shaft is 15 mm down.
fn cross(width: F64) -> List<Knot> {
  half = width / 2.0
  [
    corner(half, -15.0),
    corner(half, -5.0 - half),
    corner(10.0, -5.0 - half),
    corner(10.0, -5.0 + half),
    corner(half, -5.0 + half),
    corner(half, 15.0),
  ]
}

test "a border reports a shaft that's too narrow for a pair, and prefers a size that fills it" {
  stock = stock_of(["B,ruby,1.2,999", "C,ruby,1,999"])
  large = arrange(Design { outline: cross(3.0), parts: [rubies(:border, 1.2, 1.2)] }, stock)
  expect large.gaps.count(gap => gap.reason == :near_stone and gap.center.y > 0.0) >= 9

  either = arrange(Design { outline: cross(3.0), parts: [rubies(:border, 1.2, 1)] }, stock)
  expect either.layout.stones.count(stone => stone.center.y > 0) >= 22
}

test "a border reports the limbs that are too thin for its stones" {
  plan = arrange(Design { outline: cross(1.8), parts: [rubies(:border, 1.5, 1.5)] }, stock_of([
    "B,ruby,1.5,999",
  ]))
  too_thin = plan.gaps.filter(gap => gap.reason == :near_edge)
  expect too_thin.count(gap => gap.center.y > 0.0) >= 8
  expect too_thin.count(gap => gap.center.x > 3000.0) >= 6
}

test "a border of large stones has one under the notch of a heart" {
  heart = [
    corner(0.0, -10.3),
    smooth(8.0, -14.0),
    smooth(16.0, -5.0),
    smooth(10.0, 6.0),
    corner(0.0, 15.0),
  ]
  design = Design { outline: heart, margin: 0.3, parts: [rubies(:border, 3, each<Diameter>(3, 2))] }
  plan = arrange(design, stock_of(["A,ruby,3,999", "B,ruby,2,999"]))
  expect plan.gaps.is_empty() and plan.layout.stones.all(stone => stone.radius == 1500)
}

test "a border goes round any notch in a wide plate without coming too near the edge" (seed: u64) {
  var rng = random.new(seed)
  (depth, width) = (F64(rng.below(100)) / 10.0, F64(1 + rng.below(100)) / 10.0)
  outline = [corner(0.0, depth), corner(width, 0.0), corner(20.0, 0.0), corner(20.0, 25.0)]
  (size, margin) = (Mm.units(100 + rng.below(500)), Mm.units(5 + rng.below(100)))
  design = Design { outline, margin, parts: [rubies(:border, size, size)] }
  expect arrange(design, stock_of(["A,ruby,{size},999"])).missing(0, :near_edge) == 0
}
