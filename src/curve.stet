// Smooth curves through the points that a designer marks on the right half of the pendant.
import ./geometry { Spot, Vector }

// A curve is cut into straight pieces of about this many microns.
const piece_length = 400.0

pub data Knot { at: Spot, is_corner: Bool = false }

// Returns closely spaced positions along the curve, from its first knot to its last.
pub fn trace(knots: [Knot]) -> List<Vector> {
  first = knots.first() else return []
  var positions: List<Vector> = [first.at.vector()]
  for index in 1..knots.size { positions.append(trace_to(knots, index)) }
  positions
}

// The curve's positions after the knot before this one, up to and including this one.
pub fn trace_to(knots: [Knot], index: Size) -> List<Vector> {
  (from, to) = (knots[index - 1].at.vector(), knots[index].at.vector())
  if from == to {
    []
  } else {
    span(from, heading(knots, index - 1), to, heading(knots, index))
  }
}

pub fn length(path: [Vector]) -> F64 {
  var total = 0.0
  for index in 1..path.size { total += (path[index] - path[index - 1]).length() }
  total
}

// The direction in which the curve passes through a knot. There's none at a corner or a free end.
fn heading(knots: [Knot], index: Size) -> Vector? {
  knot = knots[index]
  if knot.is_corner { return none }

  // An end that's on the center line carries on into its own mirror image.
  is_end = index == 0 or index == knots.size - 1
  if is_end and not knot.at.is_on_center_line() { return none }
  before = if index > 0 { knots[index - 1].at } else { knots[1].at.mirrored() }
  after = if index < knots.size - 1 { knots[index + 1].at } else { before.mirrored() }

  arriving = try (knot.at.vector() - before.vector()).normalize()
  leaving = try (after.vector() - knot.at.vector()).normalize()
  (arriving + leaving).normalize()
}

// The positions after `from`, up to and including `to`. With one heading the span is close to an
// arc of a circle, and with none it's straight.
fn span(from: Vector, leaving: Vector?, to: Vector, arriving: Vector?) -> List<Vector> {
  chord = to - from
  start = leaving else arriving.map(other => reflected(other, chord)) else return [to]
  end = arriving else reflected(start, chord)
  (pull, push) = (from + handle(start, chord), to - handle(end, chord))

  pieces = (chord.length() / piece_length).ceil().to_int() else panic("a chord is finite")
  List.filled_by(pieces, index => bezier(from, pull, push, to, F64(index + 1) / F64(pieces)))
}

fn reflected(direction: Vector, chord: Vector) -> Vector {
  chord * (2.0 * direction.dot(chord) / chord.length_squared()) - direction
}

// The length is the one with which a Bézier curve best follows a circle, up to a half circle.
fn handle(direction: Vector, chord: Vector) -> Vector {
  cosine = max(direction.dot(chord) / chord.length(), 0.0)
  direction * (2.0 * chord.length() / (3.0 * (1.0 + cosine)))
}

fn bezier(from: Vector, pull: Vector, push: Vector, to: Vector, share: F64) -> Vector {
  rest = 1.0 - share
  from * rest.powi(3)
    + pull * (3.0 * rest * rest * share)
    + push * (3.0 * rest * share * share)
    + to * share.powi(3)
}
