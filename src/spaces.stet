// The spaces between a row's stones. Stones that step down keep their places, so a short packet can
// leave room in one.
import ./curve { Knot }
import ./geometry { Point, Vector }
import ./layout { Layout, Margin, Place, Stone, keep_margin }
import ./rows { Seat, float_error }
import ./stock { Radius, radius }
import ./stretches

// The room that a stone takes up, and the room that it would with full packets.
data Setting { place: Place, full: Place }

fn Setting.has_stepped_down(self) -> Bool { @place.radius < @full.radius }

// Whether stepping down left room here that this stone or its twin would have taken.
fn Setting.gave_up(self, place: Place, margin: Margin) -> Bool {
  @has_stepped_down()
    and not (keep_margin(@full, place, margin) and keep_margin(@full.mirrored(), place, margin))
}

// Whether stones that stepped down have left room between two neighbors, other than on a stem, for
// another of the row's smallest. `seats` are those of `wanted` that have room, in the sizes that
// fit, and `given` has the stone that each of them got.
pub fn is_left_bare(
  layout: Layout,
  knots: [Knot],
  wanted: [Seat],
  seats: [Seat],
  given: [Stone?],
) -> Bool {
  var settings = List<Setting?>.filled(wanted.size, none)
  for at, seat in seats {
    place = given[at]?.place() else continue
    settings[seat.index] = Setting { place, full: Place { ..place, radius: radius(seat.size) } }
  }

  set = settings.filter_map(setting => setting)
  least = set.map(setting => setting.place.radius).min() else return false
  course = stretches.of(knots)

  // An open row's last stone has no next one, though if it's the only one, it has a space after it.
  after_last = if stretches.is_closed(knots) { 0 } else { wanted.size - 1 }
  for index, space in cut_at(wanted, stretches.joined(course)) {
    next = if index + 1 < wanted.size { index + 1 } else { after_last }
    (some(one), some(other)) = (settings[index], settings[next]) else continue
    if course.any(stretch => space.all(position => stretch.is_stem_through(position))) { continue }

    // Where a row comes back near itself, the room may have been given up by a third stone.
    has_shrunk_end = one.has_stepped_down() or other.has_stepped_down()
    for place in places_along(space, least, [one.place, other.place], layout.margin) {
      is_for_stock = has_shrunk_end or set.any(setting => setting.gave_up(place, layout.margin))
      if is_for_stock and layout.obstacle(place) is none { return true }
    }
  }

  false
}

// The part of the path from each seat to the next, and from the last seat to the path's end.
fn cut_at(seats: [Seat], path: [Vector]) -> List<List<Vector>> {
  var spaces = List<List<Vector>>(), space: List<Vector> = [path[0]], ahead = 1
  for seat in seats[1..] {
    while not is_between(space[space.size - 1], seat.center, path[ahead]) {
      space.push(path[ahead])
      ahead += 1
    }

    space.push(seat.center)
    spaces.push(replace(edit space, [seat.center]))
  }

  spaces + [space + path[ahead..]]
}

// Whether it's on the straight piece, as nearly as floats can tell.
fn is_between(from: Vector, position: Vector, to: Vector) -> Bool {
  (position - from).length() + (to - position).length() - (to - from).length() < float_error
}

// A place at each micron of the path that has the margin from these neighbors.
fn places_along(path: [Vector], radius: Radius, neighbors: [Place], margin: Margin) -> List<Place> {
  var places = List<Place>()
  for end in 1..path.size {
    (from, to) = (path[end - 1], path[end])
    steps = 1 + ((to - from).length().floor().to_int() else panic("a path is finite"))
    for step in 0..steps {
      center = Point.near(from.mix(to, F64(step) / F64(steps))) else continue
      place = Place { center, radius }
      if neighbors.all(neighbor => keep_margin(neighbor, place, margin)) { places.push(place) }
    }
  }

  places
}
