// Strings seats along a path: one on each end, and as many between as will fit.
part stems

import ./curve { Knot }
import ./design { Taper }
import ./geometry { Point, Vector }
import ./layout { Margin, Place, keep_margin }
import ./plan { pitch }
import ./stock { Diameter, microns, radius }
import ./stretches { Stretch }

// Two ways of working out a length can differ by this many microns.
pub const float_error = 1e-6

// `index` counts stones from the row's first point, and `depth` grows with the number of stones
// between the seat and the row's largest point.
pub data Seat { center: Vector, size: Diameter, index: Size, depth: Int, role: Role = :arm }

// Where a row crowds itself, the earlier of these gets the room. A clasp is where a closed row's
// ends meet, and a joint is where arms meet a stem.
pub type Role = clasp | joint | stem | arm

// A path, and the sizes that may be set along it, from the largest down. One that `closes` its row
// ends on the row's first stone, which is strung on again there so that the last space is measured.
data Track { path: [Vector], sizes: [Diameter], taper: Taper, margin: Margin, closes: Bool = false }
  where not path.is_empty() and not sizes.is_empty()

// The seats of a row through these points, from its first to its last. Each is a stone's width from
// the one before, so they can cut off a turn.
pub fn seats(knots: [Knot], sizes: [Diameter], taper: Taper, margin: Margin) -> List<Seat> {
  course = stretches.of(knots)
  closes = stretches.is_closed(knots)
  track = Track { path: stretches.joined(course), sizes, taper, margin, closes }
  var found = if course.any(stretch => stretch.is_stem) {
    track.seats_by_stretch(course)
  } else {
    track.seats()
  }

  if closes and found.size > 1 {
    _ = found.pop()
    found[0].role = :clasp
  }

  found
}

pub fn centers_along(path: [Vector], size: Diameter, margin: Margin) -> List<Vector> {
  Track { path, sizes: [size], taper: :even, margin }.seats().map(seat => seat.center)
}

// A straight taper is 1, a fuller one is above that, and a leaner one is below.
fn Track.fullnesses(self) -> List<F64> {
  if @sizes.size == 1 { [1.0] } else { [1.0, 1.3, 0.75, 1.7, 0.6] }
}

// A taper is made fuller or leaner if that leaves less to spare, and what's still left over is
// shared equally among the spaces between the stones.
fn Track.seats(self) -> List<Seat> {
  choices = @fullnesses().map(fullness => @end_to_end(@most_stones(fullness), fullness))
  sizes = choices.min_by(choice => @spare(choice)) else panic("there's a choice")
  (centers, _) = @strung_out(sizes)
  List.filled_by(sizes.size, index => Seat {
    center: centers[index],
    size: sizes[index],
    index,
    depth: @depth(index, sizes.size - 1),
  })
}

// The centers of stones that fit on the path, from end to end, and the spare microns in each space.
fn Track.strung_out(self, sizes: [Diameter]) -> (List<Vector>, F64) {
  spare = @spare(sizes)
  var centers = @string(sizes, spare) else panic("these stones were seen to fit")

  // The last stone stops short if a little more space would make a stone jump across a sharp bend.
  if sizes.size > 1 { centers[sizes.size - 1] = @path[@path.size - 1] }
  (centers, spare)
}

// How many microns have to be added to each space for these stones to reach the path's end.
fn Track.spare(self, sizes: [Diameter]) -> F64 {
  var fits = 0.0, overruns = @length() + 1.0
  for _ in 0..50 {
    extra = (fits + overruns) / 2.0
    if @string(sizes, extra) is none { overruns = extra } else { fits = extra }
  }

  fits
}

fn Track.length(self) -> F64 { curve.length(@path) }

fn Track.most_stones(self, fullness: F64) -> Int {
  smallest = @sizes[@sizes.size - 1]
  spaces =
    (@length() / pitch(smallest, smallest, @margin)).floor().to_int() else panic("a path is finite")
  most_that_fit(1, spaces + 1, count => @string(@end_to_end(count, fullness), 0.0) is not none)
}

// The highest count up to `most` that fits, or `least` if none above that does.
fn most_that_fit(least: Int, most: Int, does_fit: fn(Int) -> Bool) -> Int {
  var fits = least, overruns = most + 1
  while overruns - fits > 1 {
    count = (fits + overruns) / 2
    if does_fit(count) { fits = count } else { overruns = count }
  }

  fits
}

// The sizes to string at `count` places. A closed row's only stone has no space to measure.
fn Track.end_to_end(self, count: Int, fullness: F64) -> List<Diameter> {
  if not @closes { return @graded(count, fullness) }
  if count <= 2 { return @graded(1, fullness) }

  var sizes = @graded(count, fullness)
  sizes[count - 1] = sizes[0]
  sizes
}

// The size at each of `count` places: the one in stock that's nearest to the taper's line. A closed
// row's last place is its first stone's, so a taper that runs one way ends at the place before.
fn Track.graded(self, count: Int, fullness: F64) -> List<Diameter> {
  (largest, smallest) = (F64(@sizes[0].units), F64(@sizes[@sizes.size - 1].units))
  ends_early = @closes and @depth(0, 1) < @depth(1, 1)
  last = max(if ends_early { count - 2 } else { count - 1 }, 1)
  List.filled_by(count, index => {
    wanted = largest - (largest - smallest) * (F64(@depth(index, last)) / F64(last)).pow(fullness)
    @sizes.min_by(size => (F64(size.units) - wanted).abs()) else panic("a track has sizes")
  })
}

// How far down the taper a stone is, from 0 for the largest to `last` for the smallest. An end on
// the center line isn't a real end, since the row carries on into its mirror image there.
fn Track.depth(self, index: Int, last: Int) -> Int {
  is_upright = @path.all(position => position.x == 0.0)
  match @taper {
    :even => 0
    :tail => index
    :ends if not is_upright and @path[0].x == 0.0 => index
    :ends if not is_upright and @path[@path.size - 1].x == 0.0 => last - index
    :ends => (2 * index - last).abs()
  }
}

// Threads stones of these sizes along the path, with `extra` microns more than the margin between
// them. Returns their centers, or none if they run off its end.
fn Track.string(self, sizes: [Diameter], extra: F64) -> List<Vector>? {
  end = @path[@path.size - 1]

  // The second of a loop's two stones has the same space on both sides, so that's widened just
  // once.
  widens_last = sizes.size > if @closes and @path[0] == end { 3 } else { 2 }
  var centers: List<Vector> = [@path[0]], ahead = 1
  for index in 1..sizes.size {
    (before, size) = (sizes[index - 1], sizes[index])
    var distance = pitch(before, size, @margin)
    if sizes.size > 2 and index == 1 {
      distance = widened(distance, run_to_clear(@path, pitch(size, size, @margin) / 2.0))
    }

    if widens_last and index == sizes.size - 1 {
      // Until the row comes in to the center line, its end may be near only because it doubles
      // back.
      clearance = pitch(before, before, @margin) / 2.0
      var probe = ahead
      next = try step_along(@path, edit probe, centers[index - 1], distance + extra)
      if next.x.abs() < clearance {
        distance = widened(distance, run_to_clear(@path.reversed(), clearance))
      }
    }

    if @closes and index == sizes.size - 1 {
      // The closing space is measured straight to the first stone, which may be just past a bend.
      // A stone that's nearer than that may only be passing by, with the row going on beyond it.
      is_clear = (end - centers[index - 1]).length() >= distance + extra - float_error
      goes_on =
        has_two_steps(@path, ahead, centers[index - 1], pitch(before, size, @margin) + extra)
      return if is_clear or goes_on { centers + [end] } else { none }
    }

    centers.push(try step_along(@path, edit ahead, centers[index - 1], distance + extra))
  }

  centers
}

// A space is widened to `wanted`, unless that would pass over a whole place. Such a place has to
// stay, so that its stone is reported as left out.
fn widened(space: F64, wanted: F64) -> F64 {
  if space < wanted < 2.0 * space { wanted } else { space }
}

// Where a path leaves the center line at a sharp angle, its second stone has to be further along to
// clear its own twin. Returns how far it is to where the path is `clearance` from the center line,
// on either side, since a curve can swing over to the left.
fn run_to_clear(path: [Vector], clearance: F64) -> F64 {
  if path[0].x != 0.0 { return 0.0 }
  index = path.find_where(position => position.x.abs() >= clearance) else return 0.0
  (inside, outside) = (path[index - 1], path[index])
  across = if outside.x > 0.0 { clearance } else { -clearance }
  (inside.mix(outside, (across - inside.x) / (outside.x - inside.x)) - path[0]).length()
}

fn has_two_steps(path: [Vector], ahead: Int, from: Vector, distance: F64) -> Bool {
  var probe = ahead
  next = step_along(path, edit probe, from, distance) else return false
  step_along(path, edit probe, next, distance) is not none
}

// The next place on the path that's `distance` from `from` in a straight line, as stones are
// measured. `from` is on the piece that ends at `path[ahead]`, and so is the result.
fn step_along(path: [Vector], edit ahead: Int, from: Vector, distance: F64) -> Vector? {
  var inside = from
  while ahead < path.size {
    if (path[ahead] - from).length() >= distance {
      // Solves |inside + share * piece - from| = distance.
      (piece, offset) = (path[ahead] - inside, inside - from)
      along = offset.dot(piece)
      room = distance * distance - offset.length_squared()
      share =
        ((along * along + piece.length_squared() * room).sqrt() - along) / piece.length_squared()
      return inside + piece * share
    }

    inside = path[ahead]
    ahead += 1
  }

  none
}
