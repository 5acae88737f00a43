// Where the stones go in a row that has a stem. The row is one taper, which is dealt out to its
// stems and arms in turn. Two stretches that meet share the stone that's there.
part of stringing

// One way to seat a row, and what it's judged by: the stretches that are too short for their end
// stones, the stones that had to be added to the taper, and the most spare microns in a space.
data Deal { seats: List<Seat>, too_short: Int, added: Int, widest_spare: F64 }

// The deal runs down the taper, so that a stretch that has no room for the next stone has none for
// another of its own. A taper that's largest in the middle is tried from each end.
fn Track.seats_by_stretch(self, course: [Stretch]) -> List<Seat> {
  backward = Track { ..self, path: @path.reversed() }
  course_backward = course.reversed().map(stretch => stretch.reversed())
  (first_depth, last_depth) = (@depth(0, 1), @depth(1, 1))
  var deals = List<Deal>()
  for fullness in @fullnesses() {
    if first_depth <= last_depth { deals.push(@deal(course, fullness)) }
    if last_depth <= first_depth and @taper != :even {
      deal = backward.deal(course_backward, fullness)
      last = deal.seats.size - 1
      deals.push(Deal {
        ..deal,
        seats: deal.seats.reversed().map(seat => Seat { ..seat, index: last - seat.index }),
      })
    }
  }

  // Worst of all is to add two stones, which can move a taper's largest off its middle.
  best = deals.min_by(deal => (deal.added > 1, deal.too_short, deal.added, deal.widest_spare))
    else panic("there's a choice")

  // If every deal is that lopsided, the stones that are larger than the middle one step down.
  peak = best.seats.min_by(seat => (seat.depth, -seat.size.units)) else panic("a row has seats")
  best.seats.map(seat => Seat { ..seat, size: min(seat.size, peak.size) })
}

// Deals out the longest taper that there's room for. If the last stretch has room for more still,
// it carries on in the smallest size.
fn Track.deal(self, course: [Stretch], fullness: F64) -> Deal {
  most = 1 + course.sum(stretch => @most_spaces(stretch))
  tapered = most_that_fit(2, most, count => {
    1 + @spaces_dealt(course, @graded_and_beyond(count, fullness, most)).sum() >= count
  })

  var sizes = @graded_and_beyond(tapered, fullness, most)
  var dealt = @spaces_dealt(course, sizes)
  @top_up_stems(course, edit dealt, edit sizes)

  var centers: List<Vector> = [@path[0]], too_short = 0, widest_spare = 0.0
  for index, spaces in dealt {
    stretch = course[index]
    own = @sizes_on(stretch, sizes, centers.size - 1, spaces)
    if @has_room(stretch, own) {
      (places, spare) = @spread(stretch, own)
      centers.extend(places[1..])
      widest_spare = max(widest_spare, spare)
    } else {
      centers.push(stretch.last())
      too_short += 1
    }

    // Exactly, since a stone that's left out here has to count as on the stem.
    centers[centers.size - 1] = stretch.last()
  }

  roles = roles_along(course, dealt)
  seats = List.filled_by(centers.size, index => Seat {
    center: centers[index],
    size: sizes[index],
    index,
    depth: @depth(index, centers.size - 1),
    role: roles[index],
  })

  Deal { seats, too_short, added: seats.size - tapered, widest_spare }
}

// The role of each stone, when the stretches have these numbers of spaces.
fn roles_along(course: [Stretch], dealt: [Int]) -> List<Role> {
  var roles = List<Role>()
  for index, stretch in course {
    role: Role = if stretch.is_stem { :stem } else { :arm }
    if index == 0 {
      roles.push(role)
    } else if stretch.is_stem != course[index - 1].is_stem {
      roles[roles.size - 1] = :joint
    }

    roles.grow_by(dealt[index], role)
  }

  roles
}

// Moves the seats that have to give way to the end, so that a stem or a clasp gets its room
// whichever way the row was drawn. The rest keep their order, in which they're numbered and take
// from the packets.
pub fn crowded_last(seats: [Seat], margin: Margin) -> List<Seat> {
  claim is_permutation(result, seats)

  firmer = seats.filter(seat => seat.role != :arm)
  var clear = List<Seat>(), crowded = List<Seat>()
  for seat in seats {
    if firmer.any(other => seat.gives_way_to(other, margin)) {
      crowded.push(seat)
    } else {
      clear.push(seat)
    }
  }

  clear + crowded
}

fn Seat.gives_way_to(self, other: Seat, margin: Margin) -> Bool {
  Int(other.role) < Int(@role)
    and @place() is some(own)
    and other.place() is some(theirs)
    and not (keep_margin(own, theirs, margin) and keep_margin(own.mirrored(), theirs, margin))
}

pub fn Seat.place(self) -> Place? {
  Place { center: try Point.near(@center), radius: radius(@size) }
}

// A taper of `count` stones, followed by the smallest size up to `total`.
fn Track.graded_and_beyond(self, count: Int, fullness: F64, total: Int) -> List<Diameter> {
  @graded(count, fullness) + List.filled(total - count, @sizes[@sizes.size - 1])
}

// How many spaces each stretch has, when it takes as many of the next stones as fit. One that's too
// short still has a place on each end, so that the stone that doesn't fit is reported.
fn Track.spaces_dealt(self, course: [Stretch], sizes: [Diameter]) -> List<Int> {
  var dealt = List<Int>(), first = 0
  for stretch in course {
    most = @most_spaces(stretch)
    spaces = most_that_fit(
      min(1, most),
      most,
      count => @has_room(stretch, @sizes_on(stretch, sizes, first, count)),
    )
    dealt.push(spaces)
    first += spaces
  }

  dealt
}

// On the way up to a taper's middle, a stem that has no room for the next stone may still have room
// for another like its first.
fn Track.top_up_stems(self, course: [Stretch], edit dealt: List<Int>, edit sizes: List<Diameter>) {
  var first = 0
  for index, stretch in course {
    while stretch.is_stem
        and @has_room(
          stretch,
          sizes[first..=first] + @sizes_on(stretch, sizes, first, dealt[index]),
        ) {
      sizes.insert(first, sizes[first])
      dealt[index] += 1
    }

    first += dealt[index]
  }
}

// The sizes from end to end of a stretch that starts with the row's stone at `first`.
fn Track.sizes_on(
  self,
  stretch: Stretch,
  sizes: [Diameter],
  first: Int,
  spaces: Int,
) -> List<Diameter> {
  var own = copy sizes[first..=first + spaces]
  if @is_closed_by(stretch) { own[spaces] = sizes[0] }
  own
}

fn Track.is_closed_by(self, stretch: Stretch) -> Bool { @closes and stretch.last() == @path[0] }

fn Track.along(self, stretch: Stretch) -> Track {
  Track { ..self, path: stretch.path, closes: @is_closed_by(stretch) }
}

// A stem whose points are all in one place has no spaces, since one stone is on both of its ends.
fn Track.most_spaces(self, stretch: Stretch) -> Int {
  smallest = @sizes[@sizes.size - 1]
  spaces = @along(stretch).length() / @stem_pitch(smallest, smallest)
  spaces.ceil().to_int() else panic("a path is finite")
}

fn Track.has_room(self, stretch: Stretch, sizes: [Diameter]) -> Bool {
  along = @along(stretch)
  if stretch.is_stem {
    along.stem_slack(sizes) >= 0.0
  } else {
    along.string(sizes, 0.0) is not none
  }
}

// The centers of stones that the stretch has room for, and the spare microns in each space.
fn Track.spread(self, stretch: Stretch, sizes: [Diameter]) -> (List<Vector>, F64) {
  along = @along(stretch)
  if not stretch.is_stem { return along.strung_out(sizes) }

  heading = (stretch.last() - stretch.first()).normalize() else return ([stretch.first()], 0.0)
  (slack, spaces) = (along.stem_slack(sizes), F64(sizes.size - 1))
  var centers: List<Vector> = [stretch.first()], packed = 0.0
  for index in 1..sizes.size {
    packed += @stem_pitch(sizes[index - 1], sizes[index])
    centers.push(stretch.first() + heading * (packed + slack * F64(index) / spaces))
  }

  (centers, slack / spaces)
}

// How much of a stem's length these stones leave over.
fn Track.stem_slack(self, sizes: [Diameter]) -> F64 {
  var slack = @length()
  for index in 1..sizes.size { slack -= @stem_pitch(sizes[index - 1], sizes[index]) }
  slack
}

// Along the center line, rounding can't bring two centers nearer than a whole number of microns. So
// unlike `pitch`, this leaves nothing for it, and a stem that's an exact fit loses no stone.
fn Track.stem_pitch(self, first: Diameter, second: Diameter) -> F64 {
  F64(radius(first) + microns(@margin) + radius(second))
}
