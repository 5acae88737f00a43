// Measures the spaces between a row's stones, and finds where in one another stone would have room.
import ./curve { Knot }
import ./geometry { Point, Vector }
import ./layout { Layout, Margin, Place, keep_margin }
import ./plan { Plan, rounding_allowance }
import ./stock { Radius, microns, radius }
import ./stretches
import ./stringing { Seat, float_error }

// The path from a seat to the next, and the room that's taken on its ends. Where an open row runs
// on past its last seat, that's on just the first end.
pub data Space { path: List<Vector>, ends: List<Place> }

// The room that a part has taken at each seat, for a stone that's set or short of stock.
pub fn taken_at(plan: Plan, part: Size, seats: [Seat]) -> List<Place?> {
  set = plan.layout.stones.filter(stone => stone.part == part).map(stone => stone.place())
  kept = plan.gaps
    .filter(gap => gap.part == part and gap.reason == :out_of_stock)
    .filter_map(gap => place_near(gap.center, radius(gap.diameter)))
  at_seats(set + kept, seats)
}

// The one of these places that's on each seat.
pub fn at_seats(places: [Place], seats: [Seat]) -> List<Place?> {
  by_center = Map.of(places, place => (place.center, place))
  seats.map(seat => by_center.get(try Point.near(seat.center)))
}

pub fn place_near(position: Vector, radius: Radius) -> Place? {
  Place { center: try Point.near(position), radius }
}

// The space after each seat, or none if one of its ends is left out. `places` has the room that's
// taken at each seat.
pub fn between(knots: [Knot], seats: [Seat], places: [Place?]) -> List<Space?> {
  (path, is_closed) = (stretches.joined(stretches.of(knots)), stretches.is_closed(knots))

  // A last seat that's on the path's end has no space after it, even if the path was there before.
  is_ended = not is_closed and seats.size > 1 and seats.last()?.center == path.last()
  paths = cut_at(if is_ended { seats[..seats.size - 1] } else { seats }, path)
  List.filled_by(paths.size, index => {
    var ends: List<Place> = [try places[index]]
    if is_closed or index + 1 < seats.size { ends.push(try places[(index + 1) % seats.size]) }
    Space { path: paths[index], ends }
  })
}

// The part of the path from each seat to the next, and from the last seat to the path's end.
fn cut_at(seats: [Seat], path: [Vector]) -> List<List<Vector>> {
  var spaces = List<List<Vector>>(), space: List<Vector> = [path[0]], ahead = 1
  for seat in seats[1..] {
    while not is_between(space[space.size - 1], seat.center, path[ahead]) {
      space.push(path[ahead])
      ahead += 1
    }

    space.push(seat.center)
    spaces.push(replace(edit space, [seat.center]))
  }

  spaces + [space + path[ahead..]]
}

// Whether it's on the straight piece, as nearly as floats can tell.
fn is_between(from: Vector, position: Vector, to: Vector) -> Bool {
  (position - from).length() + (to - position).length() - (to - from).length() < float_error
}

// Of the positions that have room for this stone, the one that's furthest from the space's ends.
pub fn Space.middle(self, layout: Layout, radius: Radius) -> Vector? {
  @openings(radius, layout.margin)
    .sorted_by(((position, _)) => -@clearance(position))
    .first_where(((_, place)) => layout.obstacle(place) is none)?.0
}

// How far this is from the rim of the nearer end.
pub fn Space.clearance(self, position: Vector) -> F64 {
  var least = F64.infinity()
  for end in @ends {
    least = min(least, (position - end.center.vector()).length() - F64(end.radius))
  }

  least
}

// Each micron of the path at which a stone has the margin from the space's ends, and its place.
pub fn Space.openings(self, radius: Radius, margin: Margin) -> List<(Vector, Place)> {
  // Most spaces are too short to need searching.
  needed = @ends.sum(end => end.radius + microns(margin) + radius - rounding_allowance)
  if curve.length(@path) < F64(needed) { return [] }

  var found = List<(Vector, Place)>()
  for index in 1..@path.size {
    (from, to) = (@path[index - 1], @path[index])
    steps = 1 + ((to - from).length().floor().to_int() else panic("a path is finite"))
    for step in 0..=steps {
      position = from.mix(to, F64(step) / F64(steps))
      place = place_near(position, radius) else continue
      if @ends.all(end => keep_margin(end, place, margin)) { found.push((position, place)) }
    }
  }

  found
}
