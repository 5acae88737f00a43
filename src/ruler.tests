// Measures a layout in floats, with none of the program's own geometry. Lengths are in microns.
import math { pi }
import vectors { vec2 }
import ./geometry { Edge, Vector }
import ./layout { Layout }
import ./outline { Outline }
import ./stock { Mm }

// What a float can be off by.
pub const hair = 1e-6

pub data Disc { center: Vector, radius: F64 }

pub fn Disc.of(center: Vector, diameter: Mm) -> Disc {
  Disc { center, radius: length(diameter) / 2.0 }
}

pub fn length(mm: Mm) -> F64 { F64(mm.units) * 10.0 }

// Each stone, at the size that's on its packet.
pub fn stones(layout: Layout) -> List<Disc> {
  layout.stones.map(
    stone => Disc.of(stone.center.vector(), layout.stock.packets[stone.packet].diameter)
  )
}

// The metal between two stones.
pub fn Disc.metal_to(self, other: Disc) -> F64 {
  (@center - other.center).length() - @radius - other.radius
}

// The metal between a stone and the edge, which is negative if the stone is outside.
pub fn Disc.metal_to_edge(self, outline: Outline) -> F64 {
  var nearest = F64.infinity()
  for edge in outline.edges { nearest = min(nearest, distance_to(edge, @center)) }
  (if winds_around(outline, @center) { nearest } else { -nearest }) - @radius
}

pub fn distance_to(edge: Edge, position: Vector) -> F64 {
  (run, offset) = (edge.to.vector() - edge.from.vector(), position - edge.from.vector())
  (offset - run * (offset.dot(run) / run.length_squared()).clamp(0.0, 1.0)).length()
}

// The edge turns a full circle around a point that's inside, and doesn't around one that's outside.
pub fn winds_around(outline: Outline, position: Vector) -> Bool {
  var angle = 0.0
  for edge in outline.edges {
    (from, to) = (edge.from.vector() - position, edge.to.vector() - position)
    angle += from.cross(to).atan2(from.dot(to))
  }

  angle.abs() > pi
}

pub fn Disc.mirrored(self) -> Disc { Disc { ..self, center: vec2(-@center.x, @center.y) } }

// All the room that's taken, by stones and by the places that are kept for missing ones.
pub fn taken(layout: Layout) -> List<Disc> {
  stones(layout)
    + layout.waiting.map(place => Disc { center: place.center.vector(), radius: F64(place.radius) })
}

// The least metal that a stone here would have to these others, and to its own twin.
pub fn Disc.metal_among(self, others: [Disc]) -> F64 {
  var least = if @center.x == 0.0 { F64.infinity() } else { @metal_to(@mirrored()) }
  for other in others { least = min(least, @metal_to(other)) }
  least
}

// Positions that are at most this many microns apart.
pub const sample_step = 20.0

pub fn all_along(path: [Vector]) -> List<Vector> {
  var positions = copy path
  for end in 1..path.size {
    (from, to) = (path[end - 1], path[end])
    steps = ((to - from).length() / sample_step).ceil().to_int() else panic("a path is finite")
    for step in 1..steps { positions.push(from.mix(to, F64(step) / F64(steps))) }
  }

  positions
}

// Those of these positions where a stone and its twin would have this much metal all round.
pub fn with_room(layout: Layout, positions: [Vector], radius: F64, metal: F64) -> List<Vector> {
  others = taken(layout)
  positions.filter(center => {
    disc = Disc { center, radius }
    disc.metal_among(others) >= metal and disc.metal_to_edge(layout.outline) >= metal
  })
}

// Metal that's sure to keep a margin of 0.2 mm, though a center moves by up to a micron when it's
// rounded.
pub const clear_margin = 202.0

// Whether a stone could have a margin of 0.2 mm somewhere along these samples. The room may be
// between two of them, or just for a single stone on the center line.
pub fn may_have_room(layout: Layout, samples: [Vector], radius: F64) -> Bool {
  centered = samples.filter(near => near.x.abs() < sample_step).map(near => vec2(0.0, near.y))
  not with_room(layout, samples + centered, radius, 200.0 - sample_step).is_empty()
}
