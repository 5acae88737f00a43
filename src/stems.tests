import ./curve { Knot }
import ./design { Part, Row, Taper }
import ./geometry { Point }
import ./plan { Plan }
import ./samples { at, corner, on_rectangle, rubies, smooth }

const plenty = ["A,ruby,2.5,200", "B,ruby,2,200", "C,ruby,1.5,200"]

fn even_row(knots: List<Knot>) -> Part { rubies(:row(Row { knots, taper: :even }), 2, 2) }

fn tapering_row(knots: List<Knot>, taper: Taper) -> Part {
  rubies(:row(Row { knots, taper }), 2.5, 1.5)
}

fn letter_y() -> List<Knot> { [corner(10.0, -15.0), corner(0.0, 0.0), corner(0.0, 16.0)] }

// The stones' centers on the center line, from the top down.
fn on_center_line(plan: Plan) -> List<Point> {
  plan.layout.stones
    .map(stone => stone.center)
    .filter(center => center.x == 0)
    .sorted_by(center => center.y)
}

// Those to its right, from the top down and then outward.
fn on_right(plan: Plan) -> List<Point> {
  plan.layout.stones
    .map(stone => stone.center)
    .filter(center => center.x > 0)
    .sorted_by(center => (center.y, center.x))
}

fn spaced(from: Point, to: Point, count: Int) -> List<Point> {
  List.filled_by(count, index => {
    Point.near(from.vector().mix(to.vector(), F64(index) / F64(count - 1)))
      else panic("it's between two points")
  })
}

test "a Y has its stem and its arms evenly set, whichever end it's drawn from" {
  plan = on_rectangle([even_row(each(letter_y(), letter_y().reversed()))], plenty)
  expect plan.layout.stones.size == 24 and plan.gaps.is_empty()
  expect on_center_line(plan) == spaced(at(0.0, 0.0), at(0.0, 16.0), 8)
  expect on_right(plan) == spaced(at(10.0, -15.0), at(1.25, -1.875), 8)
}

test "a stem is straight even if its points are smooth, and the arms keep their curves" {
  knots = [smooth(10.0, -15.0), smooth(0.0, 0.0), smooth(0.0, 16.0)]
  plan = on_rectangle([even_row(knots)], plenty)
  expect on_center_line(plan) == spaced(at(0.0, 0.0), at(0.0, 16.0), 8) and plan.gaps.is_empty()
  expect on_right(plan).size == 7 and on_right(plan).all(center => center.y < 0)

  // The curve's positions are about 0.4 mm apart.
  expect on_right(plan).all(
    center => curve.trace(knots).any(position => (position - center.vector()).length() < 220.0)
  )
}

test "a T has a stone where its arms meet" {
  plan = on_rectangle([even_row([corner(0.0, -16.0), corner(0.0, 0.0), corner(10.0, 0.0)])], plenty)
  expect plan.layout.stones.size == 16 and plan.gaps.is_empty()
  expect on_center_line(plan) == spaced(at(0.0, -16.0), at(0.0, 0.0), 8)
  expect on_right(plan) == [2.5, 5.0, 7.5, 10.0].map(x => at(x, 0.0))
}

test "a stem in the middle of a row has arms on both ends" {
  knots = [corner(10.0, -16.0), corner(0.0, -6.0), corner(0.0, 6.0), corner(10.0, 16.0)]
  plan = on_rectangle([even_row(knots)], plenty)
  expect plan.layout.stones.size == 30 and plan.gaps.is_empty()
  expect on_center_line(plan) == [-6.0, -3.6, -1.2, 1.2, 3.6, 6.0].map(y => at(0.0, y))
  expect on_right(plan)
    == spaced(at(10.0, -16.0), at(0.0, -6.0), 7)[..6] + spaced(at(0.0, 6.0), at(10.0, 16.0), 7)[1..]
}

test "a Y that's short of stones says so, and keeps the places at its last end" {
  whole = on_rectangle([even_row(letter_y())], plenty)
  short = on_rectangle([even_row(letter_y())], ["A,ruby,2.5,200", "B,ruby,2,20", "C,ruby,1.5,200"])
  expect short.layout.stones.size == 20 and short.missing(0, :out_of_stock) == 4
  expect short.gaps.size == 4 and short.layout.places() == whole.layout.places()
  expect short.layout.waiting.map(place => place.center) == on_center_line(whole)[4..]
}

test "one taper runs up a stem and on along its arms" {
  plan = on_rectangle([tapering_row(letter_y().reversed(), :tail)], plenty)
  upward =
    plan.layout.stones.filter(stone => stone.center.x >= 0).sorted_by(stone => -stone.center.y)
  [first, .., last] = upward else panic("it has stones")
  expect first.center == at(0.0, 16.0) and first.radius == 1250
  expect last.center == at(10.0, -15.0) and last.radius == 750
  expect upward.map(stone => -stone.radius).is_sorted() and plan.gaps.is_empty()

  stem = upward.filter(stone => stone.center.x == 0)
  expect stem.last()?.center == at(0.0, 0.0)
  for index in 1..stem.size {
    (lower, upper) = (stem[index - 1], stem[index])
    expect lower.center.y - upper.center.y - lower.radius - upper.radius < 1000
  }
}
