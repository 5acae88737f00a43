// The spaces between a row's stones. One can have room for another stone if the row is short or
// bends sharply, or if its stones step down, since they keep their places.
import ./curve { Knot }
import ./geometry { Point, Vector }
import ./layout { Layout, Margin, Place, keep_margin }
import ./plan { Plan, rounding_allowance }
import ./stock { Diameter, Radius, microns, radius }
import ./stretches
import ./stringing { Seat, float_error }

// The path from a seat to the next, and the room that's taken on its ends. Where an open row runs
// on past its last seat, that's on just the first end.
pub data Space { path: List<Vector>, ends: List<Place> }

// Adds a seat wherever a row doubles back out of reach of all its others. It goes on the turn even
// if something else is in the way there, so that its stone is then reported.
pub fn with_turns(knots: [Knot], seats: [Seat], sizes: [Diameter], margin: Margin) -> List<Seat> {
  places = seats.map(seat => seat.place())
  var taken = places.filter_map(place => place)
  with_more(knots, seats, places, sizes, (space, allowed) => {
    // A turn already has its stone if one like its smaller neighbor would be too near a seat there.
    least = try space.ends.map(end => end.radius).min()
    turn = try space.path
      .filter(
        position => space.turns_at(position) and is_clear(position, least, space.ends, margin)
      )
      .filter(position => is_clear(position, least, taken, margin))
      .max_by(position => space.clearance(position))
    size = try allowed.first_where(other => is_clear(turn, radius(other), taken, margin))
    taken.push(try place_near(turn, radius(size)))
    (turn, size)
  })
}

// Whether the ways from here to the space's two ends are less than a right angle apart.
fn Space.turns_at(self, position: Vector) -> Bool {
  (@ends[0].center.vector() - position).dot(@ends[@ends.size - 1].center.vector() - position) > 0.0
}

// Whether a stone here would have the margin from these places and their twins.
fn is_clear(position: Vector, radius: Radius, taken: [Place], margin: Margin) -> Bool {
  place = place_near(position, radius) else return false
  taken.all(
    other => keep_margin(other, place, margin) and keep_margin(other.mirrored(), place, margin)
  )
}

// Adds a seat wherever two neighbors leave room for a stone, in the largest size that fits and
// keeps to the taper. `fitted` are the seats that have room, in the sizes that fit, and `trial` has
// their places kept.
pub fn filled(
  take trial: Layout,
  fitted: [Seat],
  knots: [Knot],
  seats: [Seat],
  sizes: [Diameter],
) -> List<Seat> {
  claim includes(result, seats)

  taken = at_seats(fitted.filter_map(seat => seat.place()), seats)
  with_more(knots, seats, taken, sizes, (space, allowed) => {
    for size in allowed {
      center = space.middle(trial, radius(size)) else continue
      none = trial.keep(try place_near(center, radius(size))) else panic("it has room")
      return (center, size)
    }

    none
  })
}

// Whether no seat has been lost or moved.
pub spec fn includes(seats: [Seat], before: [Seat]) -> Bool {
  every seat in before {
    any other in seats { identical(other.center, seat.center) }
  }
}

// Asks `find` for a stone in each space, and then in the two spaces that the stone leaves. It's
// given the sizes that wouldn't make the taper grow again, from the largest down.
fn with_more(
  knots: [Knot],
  wanted: [Seat],
  taken: [Place?],
  sizes: [Diameter],
  find: fn(Space, [Diameter]) -> (Vector, Diameter)?,
) -> List<Seat> {
  claim includes(result, wanted)

  var seats = copy wanted, places = copy taken, found = between(knots, wanted, taken), index = 0
  while index < found.size {
    if found[index] is some(space)
        and find(space, sizes_after(seats, index, space, sizes)) is some((center, size)) {
      seats = with_seat_after(seats, index, center, size)
      places.insert(index + 1, place_near(center, radius(size)))
      found = between(knots, seats, places)
    } else {
      index += 1
    }
  }

  seats
}

// Where a row is largest, in half stones from its first. It's odd if that's between two seats.
fn peak(seats: [Seat]) -> Int {
  first = seats.find_min_by(seat => seat.depth) else panic("a row has seats")
  2 * first + seats.count(seat => seat.depth == seats[first].depth) - 1
}

// A stone in this space may be no larger than the neighbor that's nearer the row's largest point,
// and no smaller than the smaller of the two. After the last seat, it may be as small as it has to.
fn sizes_after(seats: [Seat], index: Size, space: Space, sizes: [Diameter]) -> List<Diameter> {
  before = space.ends[0].radius
  if index == seats.size - 1 { return sizes.filter(size => radius(size) <= before) }

  after = space.ends[1].radius
  most = match (2 * index + 1 - peak(seats)).sign() {
    1 => before
    -1 => after
    else => radius(sizes[0])
  }

  sizes.filter(size => min(before, after) <= radius(size) <= most)
}

// The row is still largest where it was, or at the new seat if that's where it goes.
fn with_seat_after(seats: [Seat], index: Size, center: Vector, size: Diameter) -> List<Seat> {
  claim includes(result, seats)

  moved = peak(seats) + 1 + (peak(seats) - 2 * index - 1).sign()
  var more = copy seats
  more.insert(index + 1, Seat { center, size, index: 0, depth: 0 })
  List.filled_by(more.size, at => Seat { ..more[at], index: at, depth: (2 * at - moved).abs() })
}

// The room that a part has taken at each seat, for a stone that's set or short of stock.
pub fn taken_at(plan: Plan, part: Size, seats: [Seat]) -> List<Place?> {
  set = plan.layout.stones.filter(stone => stone.part == part).map(stone => stone.place())
  kept = plan.gaps
    .filter(gap => gap.part == part and gap.reason == :out_of_stock)
    .filter_map(gap => place_near(gap.center, radius(gap.diameter)))
  at_seats(set + kept, seats)
}

// The one of these places that's on each seat.
fn at_seats(places: [Place], seats: [Seat]) -> List<Place?> {
  by_center = Map.of(places, place => (place.center, place))
  seats.map(seat => by_center.get(try Point.near(seat.center)))
}

fn place_near(position: Vector, radius: Radius) -> Place? {
  Place { center: try Point.near(position), radius }
}

// The space after each seat, or none if one of its ends is left out. `places` has the room that's
// taken at each seat.
pub fn between(knots: [Knot], seats: [Seat], places: [Place?]) -> List<Space?> {
  (path, is_closed) = (stretches.joined(stretches.of(knots)), stretches.is_closed(knots))

  // A last seat that's on the path's end has no space after it, even if the path was there before.
  is_ended = not is_closed and seats.size > 1 and seats.last()?.center == path.last()
  paths = cut_at(if is_ended { seats[..seats.size - 1] } else { seats }, path)
  List.filled_by(paths.size, index => {
    var ends: List<Place> = [try places[index]]
    if is_closed or index + 1 < seats.size { ends.push(try places[(index + 1) % seats.size]) }
    Space { path: paths[index], ends }
  })
}

// The part of the path from each seat to the next, and from the last seat to the path's end.
fn cut_at(seats: [Seat], path: [Vector]) -> List<List<Vector>> {
  var spaces = List<List<Vector>>(), space: List<Vector> = [path[0]], ahead = 1
  for seat in seats[1..] {
    while not is_between(space[space.size - 1], seat.center, path[ahead]) {
      space.push(path[ahead])
      ahead += 1
    }

    space.push(seat.center)
    spaces.push(replace(edit space, [seat.center]))
  }

  spaces + [space + path[ahead..]]
}

// Whether it's on the straight piece, as nearly as floats can tell.
fn is_between(from: Vector, position: Vector, to: Vector) -> Bool {
  (position - from).length() + (to - position).length() - (to - from).length() < float_error
}

// Of the positions that have room for this stone, the one that's furthest from the space's ends.
pub fn Space.middle(self, layout: Layout, radius: Radius) -> Vector? {
  @openings(radius, layout.margin)
    .sorted_by(((position, _)) => -@clearance(position))
    .first_where(((_, place)) => layout.obstacle(place) is none)?.0
}

// How far this is from the rim of the nearer end.
fn Space.clearance(self, position: Vector) -> F64 {
  var least = F64.infinity()
  for end in @ends {
    least = min(least, (position - end.center.vector()).length() - F64(end.radius))
  }

  least
}

// Each micron of the path at which a stone has the margin from the space's ends, and its place.
pub fn Space.openings(self, radius: Radius, margin: Margin) -> List<(Vector, Place)> {
  // Most spaces are too short to need searching.
  needed = @ends.sum(end => end.radius + microns(margin) + radius - rounding_allowance)
  if curve.length(@path) < F64(needed) { return [] }

  var found = List<(Vector, Place)>()
  for index in 1..@path.size {
    (from, to) = (@path[index - 1], @path[index])
    steps = 1 + ((to - from).length().floor().to_int() else panic("a path is finite"))
    for step in 0..=steps {
      position = from.mix(to, F64(step) / F64(steps))
      place = place_near(position, radius) else continue
      if @ends.all(end => keep_margin(end, place, margin)) { found.push((position, place)) }
    }
  }

  found
}
