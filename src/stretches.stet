// Cuts a row into stems, where neighboring points are on the center line, and arms.
import ./curve { Knot }
import ./geometry { Vector }

// Each stretch starts where the one before it ends. A stem's path is just its two ends.
pub data Stretch { path: List<Vector>, is_stem: Bool } where not path.is_empty()

pub fn Stretch.first(self) -> Vector { @path[0] }

pub fn Stretch.last(self) -> Vector { @path[@path.size - 1] }

pub fn Stretch.is_stem_through(self, position: Vector) -> Bool {
  @is_stem and position.x == 0.0 and (position - @first()).dot(position - @last()) <= 0.0
}

pub fn Stretch.reversed(self) -> Stretch { Stretch { ..self, path: @path.reversed() } }

fn has_arm(knots: [Knot]) -> Bool { knots.any(knot => not knot.at.is_on_center_line()) }

// Whether a row ends on its first point. One that's wholly on the center line only doubles back.
pub fn is_closed(knots: [Knot]) -> Bool { has_arm(knots) and knots.first()?.at == knots.last()?.at }

// A row that's wholly on the center line has no stem. A stem that doubles back is cut in two where
// it turns, so that it's set all the way to there.
pub fn of(knots: [Knot]) -> List<Stretch> {
  can_have_stem = has_arm(knots)
  var stretches = List<Stretch>()
  for index in 1..knots.size {
    (from, to) = (knots[index - 1].at.vector(), knots[index].at.vector())
    is_stem = can_have_stem and from.x == 0.0 and to.x == 0.0
    carries_on = stretches.last() is some(before)
      and before.is_stem == is_stem
      and not (is_stem and (from - before.first()).dot(to - from) < 0.0)
    if not carries_on { stretches.push(Stretch { path: [from], is_stem }) }

    edit stretch = stretches[stretches.size - 1]
    if is_stem {
      stretch.path = [stretch.first(), to]
    } else {
      stretch.path.append(curve.trace_to(knots, index))
    }
  }

  stretches
}

// The path of the whole row.
pub fn joined(stretches: [Stretch]) -> List<Vector> {
  first = stretches.first() else return []
  var path: List<Vector> = [first.first()]
  for stretch in stretches { path.extend(stretch.path[1..]) }
  path
}
