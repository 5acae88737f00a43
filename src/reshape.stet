// Changes to the points of the outline and of the parts.
import ./curve { Knot }
import ./design { Cluster, Design, Row, Target }
import ./geometry { Point, Spot }
import ./layout { Place }
import ./plan { Plan }
import ./stock { radius }

pub fn nearest(knots: [Knot], cursor: Point) -> Size? {
  knots.find_min_by(knot => knot.at.distance_squared(cursor))
}

// The clusters that are around this part, if it's a main stone.
pub fn halos(design: Design, plan: Plan, target: Target) -> List<Size> {
  :part(moving) = target else return []
  var found = List<Size>()
  for index, part in design.parts {
    :cluster(cluster) = part.form else continue
    if main_stone_at(design, plan, cluster.center) == moving { found.push(index) }
  }

  found
}

// The main stone whose place covers this point, whether it's set or missing. Failing that, it's the
// first that's centered here and has no room, so that it can be brought back with its halo.
fn main_stone_at(design: Design, plan: Plan, point: Point) -> Size? {
  for index, part in design.parts {
    :main_stone(center) = part.form else continue
    has_room = plan.gaps.all(gap => gap.part != index or gap.reason == :out_of_stock)
    if has_room and Place { center, radius: radius(part.largest) }.covers(point) { return index }
  }

  design.parts.find_where(part => part.form is :main_stone(center) and center == point)
}

// The `followers` are clusters, which are centered on the point as it moves.
pub fn moved(design: Design, target: Target, index: Size, followers: [Size], to: Spot) -> Design {
  var knots = design.knots(target)
  knots[index].at = to
  var changed = with_knots(design, target, knots)
  for halo in followers {
    changed = with_knots(changed, :part(halo), [Knot { at: to }])
  }

  changed
}

pub fn is_curve(design: Design, target: Target) -> Bool {
  if target is :part(index) {
    design.parts[index].form is :row(_)
  } else {
    not design.outline.is_empty()
  }
}

// The new point goes where it lengthens the curve least. A row may grow at either end.
pub fn with_point(design: Design, target: Target, at: Spot) -> Design {
  var knots = design.knots(target)
  places = List
    .filled_by(knots.size + 1, index => index)
    .filter(index => target != :outline or 0 < index < knots.size)
  place = places.min_by(index => detour(knots, index, at)) else panic("a curve has two points")
  knots.insert(place, Knot { at })
  with_knots(design, target, knots)
}

fn detour(knots: [Knot], index: Size, at: Point) -> F64 {
  if index == 0 { return distance(at, knots[0].at) }
  before = knots[index - 1].at
  after = knots.get(index)?.at else return distance(before, at)
  distance(before, at) + distance(at, after) - distance(before, after)
}

fn distance(from: Point, to: Point) -> F64 { (to.vector() - from.vector()).length() }

// Returns none if the curve would be left with one point.
pub fn without_point(design: Design, target: Target, index: Size) -> Design? {
  var knots = design.knots(target)
  knots.remove(index)
  if knots.size < 2 { none } else { with_knots(design, target, knots) }
}

pub fn with_corner_toggled(design: Design, target: Target, index: Size) -> Design {
  var knots = design.knots(target)
  knots[index].is_corner = not knots[index].is_corner
  with_knots(design, target, knots)
}

fn with_knots(design: Design, target: Target, take knots: List<Knot>) -> Design {
  :part(index) = target else return Design { ..design, outline: knots }
  var changed = copy design
  changed.parts[index].form = match design.parts[index].form {
    :main_stone(_) => :main_stone(knots[0].at)
    :row(row) => :row(Row { ..row, knots })
    :cluster(cluster) => :cluster(Cluster { ..cluster, center: knots[0].at })
    :border | :pave => panic("this part has no points")
  }

  changed
}
