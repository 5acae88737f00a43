// Adds seats to a row, in the spaces between those that were strung. It never moves or drops one.
import ./curve { Knot }
import ./geometry { Vector }
import ./layout { Layout, Margin, Place, keep_margin }
import ./spaces { Space, at_seats, between, place_near }
import ./stock { Diameter, Radius, radius }
import ./stringing { Seat }

// Adds a seat wherever a row doubles back out of reach of all its others. It goes on the turn even
// if something else is in the way there, so that its stone is then reported.
pub fn with_turns(knots: [Knot], seats: [Seat], sizes: [Diameter], margin: Margin) -> List<Seat> {
  places = seats.map(seat => seat.place())
  var taken = places.filter_map(place => place)
  with_more(knots, seats, places, sizes, (space, allowed) => {
    // A turn already has its stone if one like its smaller neighbor would be too near a seat there.
    least = try space.ends.map(end => end.radius).min()
    turn = try space.path
      .filter(
        position => turns_at(space, position) and is_clear(position, least, space.ends, margin)
      )
      .filter(position => is_clear(position, least, taken, margin))
      .max_by(position => space.clearance(position))
    size = try allowed.first_where(other => is_clear(turn, radius(other), taken, margin))
    taken.push(try place_near(turn, radius(size)))
    (turn, size)
  })
}

// Whether the ways from here to the space's two ends are less than a right angle apart.
fn turns_at(space: Space, position: Vector) -> Bool {
  (first, last) = (space.ends[0].center, space.ends[space.ends.size - 1].center)
  (first.vector() - position).dot(last.vector() - position) > 0.0
}

// Whether a stone here would have the margin from these places and their twins.
fn is_clear(position: Vector, radius: Radius, taken: [Place], margin: Margin) -> Bool {
  place = place_near(position, radius) else return false
  taken.all(
    other => keep_margin(other, place, margin) and keep_margin(other.mirrored(), place, margin)
  )
}

// Adds a seat wherever two neighbors leave room for a stone, in the largest size that fits and
// keeps to the taper. `fitted` are the seats that have room, in the sizes that fit, and `trial` has
// their places kept.
pub fn with_infill(
  take trial: Layout,
  fitted: [Seat],
  knots: [Knot],
  seats: [Seat],
  sizes: [Diameter],
) -> List<Seat> {
  claim includes(result, seats)

  taken = at_seats(fitted.filter_map(seat => seat.place()), seats)
  with_more(knots, seats, taken, sizes, (space, allowed) => {
    for size in allowed {
      center = space.middle(trial, radius(size)) else continue
      none = trial.keep(try place_near(center, radius(size))) else panic("it has room")
      return (center, size)
    }

    none
  })
}

// Whether no seat has been lost or moved.
pub spec fn includes(seats: [Seat], before: [Seat]) -> Bool {
  every seat in before {
    any other in seats { identical(other.center, seat.center) }
  }
}

// Asks `find` for a stone in each space, and then in the two spaces that the stone leaves. It's
// given the sizes that wouldn't make the taper grow again, from the largest down.
fn with_more(
  knots: [Knot],
  wanted: [Seat],
  taken: [Place?],
  sizes: [Diameter],
  find: fn(Space, [Diameter]) -> (Vector, Diameter)?,
) -> List<Seat> {
  claim includes(result, wanted)

  var seats = copy wanted, places = copy taken, found = between(knots, wanted, taken), index = 0
  while index < found.size {
    if found[index] is some(space)
        and find(space, sizes_after(seats, index, space, sizes)) is some((center, size)) {
      seats = with_seat_after(seats, index, center, size)
      places.insert(index + 1, place_near(center, radius(size)))
      found = between(knots, seats, places)
    } else {
      index += 1
    }
  }

  seats
}

// Where a row is largest, in half stones from its first. It's odd if that's between two seats.
fn peak(seats: [Seat]) -> Int {
  first = seats.find_min_by(seat => seat.depth) else panic("a row has seats")
  2 * first + seats.count(seat => seat.depth == seats[first].depth) - 1
}

// A stone in this space may be no larger than the neighbor that's nearer the row's largest point,
// and no smaller than the smaller of the two. After the last seat, it may be as small as it has to.
fn sizes_after(seats: [Seat], index: Size, space: Space, sizes: [Diameter]) -> List<Diameter> {
  before = space.ends[0].radius
  if index == seats.size - 1 { return sizes.filter(size => radius(size) <= before) }

  after = space.ends[1].radius
  most = match (2 * index + 1 - peak(seats)).sign() {
    1 => before
    -1 => after
    else => radius(sizes[0])
  }

  sizes.filter(size => min(before, after) <= radius(size) <= most)
}

// The row is still largest where it was, or at the new seat if that's where it goes.
fn with_seat_after(seats: [Seat], index: Size, center: Vector, size: Diameter) -> List<Seat> {
  claim includes(result, seats)

  moved = peak(seats) + 1 + (peak(seats) - 2 * index - 1).sign()
  var more = copy seats
  more.insert(index + 1, Seat { center, size, index: 0, depth: 0 })
  List.filled_by(more.size, at => Seat { ..more[at], index: at, depth: (2 * at - moved).abs() })
}
