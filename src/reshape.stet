// Changes to the points of the outline and of the parts.
import ./curve { Knot }
import ./design { Cluster, Design, Row, Target }
import ./geometry { Point, Spot }

pub fn nearest(knots: [Knot], cursor: Point) -> Size? {
  knots.find_min_by(knot => knot.at.distance_squared(cursor))
}

// A main stone takes its halos with it.
pub fn moved(design: Design, target: Target, index: Size, to: Spot) -> Design {
  var knots = design.knots(target)
  from = knots[index].at
  knots[index].at = to
  var changed = with_knots(design, target, knots)
  if target is :part(moving) and design.parts[moving].form is :main_stone(_) {
    for edit part in changed.parts {
      if part.form is :cluster(halo) and halo.center == from {
        part.form = :cluster(Cluster { ..halo, center: to })
      }
    }
  }

  changed
}

pub fn is_curve(design: Design, target: Target) -> Bool {
  if target is :part(index) {
    design.parts[index].form is :row(_)
  } else {
    not design.outline.is_empty()
  }
}

// The new point goes where it lengthens the curve least. A row may grow at either end.
pub fn with_point(design: Design, target: Target, at: Spot) -> Design {
  var knots = design.knots(target)
  places = List
    .filled_by(knots.size + 1, index => index)
    .filter(index => target != :outline or 0 < index < knots.size)
  place = places.min_by(index => detour(knots, index, at)) else panic("a curve has two points")
  knots.insert(place, Knot { at })
  with_knots(design, target, knots)
}

fn detour(knots: [Knot], index: Size, at: Point) -> F64 {
  if index == 0 { return distance(at, knots[0].at) }
  before = knots[index - 1].at
  after = knots.get(index)?.at else return distance(before, at)
  distance(before, at) + distance(at, after) - distance(before, after)
}

fn distance(from: Point, to: Point) -> F64 { (to.vector() - from.vector()).length() }

// Returns none if the curve would be left with one point.
pub fn without_point(design: Design, target: Target, index: Size) -> Design? {
  var knots = design.knots(target)
  knots.remove(index)
  if knots.size < 2 { none } else { with_knots(design, target, knots) }
}

pub fn with_corner_toggled(design: Design, target: Target, index: Size) -> Design {
  var knots = design.knots(target)
  knots[index].is_corner = not knots[index].is_corner
  with_knots(design, target, knots)
}

fn with_knots(design: Design, target: Target, take knots: List<Knot>) -> Design {
  :part(index) = target else return Design { ..design, outline: knots }
  var changed = copy design
  changed.parts[index].form = match design.parts[index].form {
    :main_stone(_) => :main_stone(knots[0].at)
    :row(row) => :row(Row { ..row, knots })
    :cluster(cluster) => :cluster(Cluster { ..cluster, center: knots[0].at })
    :border | :pave => panic("this part has no points")
  }

  changed
}
