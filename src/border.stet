// The places of a row that follows the edge of the pendant.
import vectors { vec2 }
import ./geometry { Edge, Point, Vector }
import ./layout { Margin }
import ./outline { Outline }
import ./plan { pitch }
import ./stock { Diameter, microns, radius }
import ./stringing

// How closely the path is sampled: in microns along an edge, and in radians around a notch.
const sample_length = 100.0
const sample_angle = 0.05

// The path is this much further in than it has to be. It cuts straight from one sample to the next,
// and from as much as a whole sample's angle around a notch to the center line.
const inset_ratio = 1.003

expect inset_ratio * sample_angle.cos() > 1.0

// The places for stones of this size, down the right half. There are none if the outline is too
// small for any.
pub fn places(outline: Outline, size: Diameter, margin: Margin) -> List<Vector> {
  reach = radius(size) + microns(margin)
  samples = inset_half(outline, F64(reach) * inset_ratio + 3.0)
  clear = samples.filter(
    sample => Point.near(sample) is some(point) and point.x > 0 and outline.has_room(point, reach)
  )
  [first, .., last] = clear else return []

  // The path runs from the center line to the center line.
  on_path =
    stringing.centers_along([vec2(0.0, first.y)] + clear + [vec2(0.0, last.y)], size, margin)
  on_path + passed_over(samples, on_path + clear, pitch(size, size, margin))
}

// The path can't enter a limb that's too thin for a stone. These are the places along such limbs,
// so that their stones are reported as left out. A point that's under two spaces long has none.
fn passed_over(samples: [Vector], reached: [Vector], space: F64) -> List<Vector> {
  var found = List<Vector>()
  for sample in samples {
    if found.last() is some(before) and (sample - before).length() < space { continue }
    if reached.all(position => (sample - position).length() >= 2.0 * space) { found.push(sample) }
  }

  found
}

// Each edge of the right half, moved inward. Near a sharp point these overshoot one another.
fn inset_half(outline: Outline, inset: F64) -> List<Vector> {
  var samples = List<Vector>()
  inward = if outline.is_clockwise() { 1.0 } else { -1.0 }
  var before = direction(outline.edges.last() else return [])
  for index, edge in outline.edges[..outline.edges.size / 2 + 1] {
    (from, to, heading) = (edge.from.vector(), edge.to.vector(), direction(edge))

    // Where the outline bends outward, as in the notch of a heart, the path swings around it.
    bend = before.cross(heading).atan2(before.dot(heading))
    if bend * inward < 0.0 {
      for share in shares(bend.abs() / sample_angle) {
        angle = before.y.atan2(before.x) + bend * share
        samples.push(from + vec2(-angle.sin(), angle.cos()) * (inset * inward))
      }
    }

    if index == outline.edges.size / 2 { break }
    for share in shares((to - from).length() / sample_length) {
      samples.push(from.mix(to, share) + vec2(-heading.y, heading.x) * (inset * inward))
    }

    before = heading
  }

  samples
}

fn direction(edge: Edge) -> Vector {
  (edge.to.vector() - edge.from.vector()).normalize() else panic("an outline's edges have length")
}

// The middles of at least this many equal parts of the range from 0 to 1.
fn shares(parts: F64) -> List<F64> {
  count = parts.ceil().to_int() else panic("lengths and angles are finite")
  List.filled_by(count, index => (F64(index) + 0.5) / F64(count))
}
