// Which warnings of bare metal a row gets. It can have room for another stone if it's short or
// bends sharply, or if its stones step down, since they keep their places.
part bare_proofs

import ./curve { Knot }
import ./design { Form, Row }
import ./geometry { Point, worksheet_reach }
import ./layout { Layout, Margin, Place, Stone, keep_margin }
import ./plan { BareRow, Bareness, Order, Plan }
import ./spaces
import ./stock { Diameter, Radius, microns, radius }
import ./stretches { Stretch }
import ./stringing { Seat }

// The warnings for a row that has just been set. `seats` are all of its seats. If it tapers,
// `fitted` are those that had room, each in the size that it has with full packets.
pub fn warnings(plan: Plan, part: Size, row: Row, seats: [Seat], fitted: [Seat]) -> List<BareRow> {
  claim row.taper == :even
    or result.has(BareRow { part, bareness: :on_stem })
    or every stretch in stretches.of(row.knots) { is_full_or_reported(plan, part, stretch) }

  var found = List<Bareness>()
  if row.taper != :even {
    if has_bare_stem(plan, part, stretches.of(row.knots)) { found.push(:on_stem) }
    if has_room_from_stepping_down(plan, part, row.knots, seats, fitted) {
      found.push(:stepped_down)
    }
  }

  if found.is_empty() and has_wide_space(plan, part, row.knots, seats) { found.push(:wide_space) }
  found.map(bareness => BareRow { part, bareness })
}

// Whether there's room between two neighbors for another of the row's smallest stones, counting
// those to buy.
fn has_wide_space(plan: Plan, part: Size, knots: [Knot], seats: [Seat]) -> Bool {
  places = spaces.taken_at(plan, part, seats)
  least = places.filter_map(place => place?.radius).min() else return false
  spaces.between(knots, seats, places)
    .any(found => found is some(space) and space.middle(plan.layout, least) is not none)
}

// The room that a stone takes up, and the room that it would with full packets.
data Setting { place: Place, full: Place }

fn Setting.has_stepped_down(self) -> Bool { @place.radius < @full.radius }

// Whether stepping down left room here that this stone or its twin would have taken.
fn Setting.gave_up(self, place: Place, margin: Margin) -> Bool {
  @has_stepped_down()
    and not (keep_margin(@full, place, margin) and keep_margin(@full.mirrored(), place, margin))
}

// Whether stones that stepped down for want of stock have left room between two neighbors, other
// than on a stem, for another of the row's smallest.
fn has_room_from_stepping_down(
  plan: Plan,
  part: Size,
  knots: [Knot],
  seats: [Seat],
  fitted: [Seat],
) -> Bool {
  var settings = List<Setting?>.filled(seats.size, none)
  for at, taken in spaces.taken_at(plan, part, fitted) {
    place = taken else continue
    seat = fitted[at]
    settings[seat.index] = Setting { place, full: Place { ..place, radius: radius(seat.size) } }
  }

  set = settings.filter_map(setting => setting)
  if not set.any(setting => setting.has_stepped_down()) { return false }

  least = set.map(setting => setting.place.radius).min() else panic("one has stepped down")
  layout = plan.layout
  course = stretches.of(knots)
  for index, found in spaces.between(knots, seats, settings.map(setting => setting?.place)) {
    space = found else continue
    if course.any(stretch => space.path.all(position => stretch.is_stem_through(position))) {
      continue
    }

    // Where a row comes back near itself, the room may have been given up by a third stone.
    has_shrunk_end =
      [index, (index + 1) % settings.size].any(end => settings[end]?.has_stepped_down() == true)
    for (_, place) in space.openings(least, layout.margin) {
      is_for_stock = has_shrunk_end or set.any(setting => setting.gave_up(place, layout.margin))
      if is_for_stock and layout.obstacle(place) is none { return true }
    }
  }

  false
}

fn has_bare_stem(plan: Plan, part: Size, course: [Stretch]) -> Bool {
  claim result or every stretch in course { is_full_or_reported(plan, part, stretch) }

  for stretch in course {
    if is_stem_bare(plan, part, stretch) { return true }
  }

  false
}

// Whether this is a stem that could take another of its stones, though none is reported as left out
// of it.
fn is_stem_bare(plan: Plan, part: Size, stretch: Stretch) -> Bool {
  claim result or is_full_or_reported(plan, part, stretch)

  if plan.gaps.any(gap => gap.part == part and stretch.is_stem_through(gap.center)) { return false }

  stones = plan.layout.stones
    .filter(stone => stone.part == part and stretch.is_stem_through(stone.center.vector()))
    .sorted_by(stone => stone.center.y)
  least = stones.map(stone => stone.radius).min() else return false
  reach = least + microns(plan.layout.margin)
  for index in 1..stones.size {
    invariant is_full_between(plan.layout, stones[0], stones[index - 1], least)

    (upper, lower) = (stones[index - 1], stones[index])
    (top, bottom) = (upper.center.y + upper.radius + reach, lower.center.y - lower.radius - reach)
    for y in top..bottom + 1 {
      invariant every above in top..y { not has_room_at(plan.layout, above, least) }

      if plan.layout.obstacle(Place { center: Point { x: 0, y }, radius: least }) is none {
        return true
      }
    }

    proof stones_take_room(plan.layout, upper, least)
    proof stones_take_room(plan.layout, lower, least)
  }

  false
}

pub spec fn has_no_bare_stem(plan: Plan, index: Size, form: Form) -> Bool {
  :row(row) = form else return true
  row.taper == :even
    or plan.is_bare(index, :on_stem)
    or every stretch in stretches.of(row.knots) { is_full_or_reported(plan, index, stretch) }
}

// Whether this stem has a stone that's reported as left out, or else has no room for another of its
// smallest stones anywhere between two of its own.
pub spec fn is_full_or_reported(plan: Plan, part: Size, stretch: Stretch) -> Bool {
  opaque
  own = stones_on(plan.layout, part, stretch)
  any gap in plan.gaps { gap.part == part and stretch.is_stem_through(gap.center) }
    or every smallest in own {
      any other in own { other.radius < smallest.radius } or every upper in own {
        every lower in own { is_full_between(plan.layout, upper, lower, smallest.radius) }
      }
    }
}

spec fn stones_on(layout: Layout, part: Size, stretch: Stretch) -> [Stone] {
  layout.stones.filter(
    stone => stone.part == part and stretch.is_stem_through(stone.center.vector())
  )
}

spec fn is_full_between(layout: Layout, upper: Stone, lower: Stone, radius: Radius) -> Bool {
  every y in upper.center.y..lower.center.y { not has_room_at(layout, y, radius) }
}

spec fn has_room_at(layout: Layout, y: Int, radius: Radius) -> Bool {
  -worksheet_reach <= y <= worksheet_reach
    and layout.has_room_for(Place { center: Point { x: 0, y }, radius })
}
