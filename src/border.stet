// The path of a row that follows the edge of the pendant.
import vectors { vec2 }
import ./geometry { Edge, Point, Reach, Vector }
import ./outline { Outline }

// How closely the path is sampled: in microns along an edge, and in radians around a notch.
const sample_length = 100.0
const sample_angle = 0.1

// Runs down the right half, `reach` inside the edge, from the center line to the center line. It's
// empty if the outline is too small for that.
pub fn path(outline: Outline, reach: Reach) -> List<Vector> {
  // A little more than the reach, since the path cuts straight from one sample to the next.
  inset = F64(reach) * 1.003 + 3.0
  samples = inset_half(outline, inset).filter(
    sample => Point.near(sample) is some(point) and point.x > 0 and outline.has_room(point, reach)
  )
  [first, .., last] = samples else return []
  [vec2(0.0, first.y)] + samples + [vec2(0.0, last.y)]
}

// Each edge of the right half, moved inward. Near a sharp point these overshoot one another.
fn inset_half(outline: Outline, inset: F64) -> List<Vector> {
  var samples = List<Vector>()
  inward = if outline.is_clockwise() { 1.0 } else { -1.0 }
  var before = direction(outline.edges.last() else return [])
  for index, edge in outline.edges[..outline.edges.size / 2 + 1] {
    (from, to, heading) = (edge.from.vector(), edge.to.vector(), direction(edge))

    // Where the outline bends outward, as in the notch of a heart, the path swings around it.
    bend = before.cross(heading).atan2(before.dot(heading))
    if bend * inward < 0.0 {
      for share in shares(bend.abs() / sample_angle) {
        angle = before.y.atan2(before.x) + bend * share
        samples.push(from + vec2(-angle.sin(), angle.cos()) * (inset * inward))
      }
    }

    if index == outline.edges.size / 2 { break }
    for share in shares((to - from).length() / sample_length) {
      samples.push(from.mix(to, share) + vec2(-heading.y, heading.x) * (inset * inward))
    }

    before = heading
  }

  samples
}

fn direction(edge: Edge) -> Vector {
  (edge.to.vector() - edge.from.vector()).normalize() else panic("an outline's edges have length")
}

// The middles of at least this many equal parts of the range from 0 to 1.
fn shares(parts: F64) -> List<F64> {
  count = parts.ceil().to_int() else panic("lengths and angles are finite")
  List.filled_by(count, index => (F64(index) + 0.5) / F64(count))
}
