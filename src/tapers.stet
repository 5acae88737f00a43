// Sets the stones of a tapering row, and shares out the sizes that run short.
import ./geometry { Point, Vector }
import ./layout { Layout, Stone }
import ./plan { Gap, Order, Plan, keep_first, stones_at }
import ./stock { Diameter, Radius, Stock, radius }
import ./stringing { Seat }

// Returns those of the seats that have room, each in the size that it has with full packets.
pub fn add(edit plan: Plan, order: Order, wanted: [Seat], sizes: [Diameter]) -> List<Seat> {
  claim plan.adds_to(old plan, order, sizes) and plan.keeps_places_since(old plan)
  claim plan.accounts_for(order.part, centers(wanted), (old plan).tally(order.part))
  claim last fit_sizes returned fitting
    and never_grows_again(plan, order.part, fitting.seats)
    and is_whole_or_full_size(plan, order.part, fitting.seats)

  Fitting { seats, gaps, .. } = fit_sizes(plan.layout, order.part, wanted, sizes)
  spec before = plan
  plan.gaps.extend(gaps)
  prove identical(gaps.filter(gap => gap.part == order.part)[..], gaps[..])
  prove plan.tally(order.part) + stones_in(seats) == before.tally(order.part) + stones_in(wanted)

  if not set_in_full(edit plan, order, seats, sizes) { set_short(edit plan, order, seats, sizes) }
  seats
}

pub spec fn centers(seats: [Seat]) -> [Vector] {
  claim result.sum(center => stones_at(center)) == stones_in(seats)

  seats.map(seat => seat.center)
}

spec fn stones_in(seats: [Seat]) -> Int { seats.sum(seat => stones_at(seat.center)) }

spec fn has_seat_at(seats: [Seat], center: Vector) -> Bool {
  any seat in seats { identical(seat.center, center) }
}

// If a seat's stone steps down, no seat that's further from the row's largest point ends up with a
// size that it did without, whether that's set or still to buy. Nor does that further seat get a
// larger stone than it has with full packets.
spec fn never_grows_again(plan: Plan, part: Size, seats: [Seat]) -> Bool {
  every near in seats {
    every far in seats {
      near.depth >= far.depth or any inner: Radius {
        any outer: Radius {
          ends_up_with(plan, part, near, inner)
            and ends_up_with(plan, part, far, outer)
            and outer <= radius(far.size)
            and not (inner < outer <= radius(near.size))
        }
      }
    }
  }
}

// Either every seat has a stone, or each ends up with the size that it has with full packets.
spec fn is_whole_or_full_size(plan: Plan, part: Size, seats: [Seat]) -> Bool {
  every seat in seats {
    any size: Radius { has_stone(plan, part, seat, size) }
  } or every seat in seats { ends_up_with(plan, part, seat, radius(seat.size)) }
}

// Whether this seat has a stone of this size, or is reported as missing one.
spec fn ends_up_with(plan: Plan, part: Size, seat: Seat, wanted: Radius) -> Bool {
  has_stone(plan, part, seat, wanted) or any gap in plan.gaps {
    gap.part == part and identical(gap.center, seat.center) and radius(gap.diameter) == wanted
  }
}

spec fn has_stone(plan: Plan, part: Size, seat: Seat, radius: Radius) -> Bool {
  any stone in plan.layout.stones {
    stone.part == part and Point.near(seat.center) == stone.center and stone.radius == radius
  }
}

// Sets each seat in its own size. If the stock can't do that, it sets none and returns false.
fn set_in_full(edit plan: Plan, order: Order, seats: [Seat], sizes: [Diameter]) -> Bool {
  proved require every seat in seats { sizes.has(seat.size) }
  claim if result {
    plan.adds_to(old plan, order, sizes)
      and plan.keeps_places_since(old plan)
      and plan.accounts_for(order.part, centers(seats), (old plan).tally(order.part))
      and never_grows_again(plan, order.part, seats)
      and is_whole_or_full_size(plan, order.part, seats)
  } else {
    identical(plan, old plan)
  }

  var trial = copy plan
  for at, seat in seats {
    invariant trial.adds_to(plan, order, sizes) and identical(trial.gaps, plan.gaps)
    invariant trial.accounts_for(order.part, centers(seats[..at]), plan.tally(order.part))
    invariant every done in seats[..at] { has_stone(trial, order.part, done, radius(done.size)) }

    if trial.set(order, seat.center, seat.size) is not none { return false }
  }

  plan = trial
  true
}

// The stones are still set in the seats' order, so a short packet doesn't shuffle their numbers.
fn set_short(edit plan: Plan, order: Order, seats: [Seat], sizes: [Diameter]) {
  proved require every seat in seats { sizes.has(seat.size) }
  claim plan.adds_to(old plan, order, sizes) and plan.keeps_places_since(old plan)
  claim plan.accounts_for(order.part, centers(seats), (old plan).tally(order.part))
  claim never_grows_again(plan, order.part, seats)
  claim is_whole_or_full_size(plan, order.part, seats)

  // A place that waits is kept at its full size, so stones only step down if that sets them all.
  stepped = share_out(plan.layout, order, seats, sizes, may_step_down: true)
  given = if stepped.all(stone => stone is not none) {
    stepped
  } else {
    share_out(plan.layout, order, seats, sizes, may_step_down: false)
  }

  for at, seat in seats {
    invariant plan.adds_to(old plan, order, sizes) and plan.keeps_places_since(old plan)
    invariant plan.accounts_for(order.part, centers(seats[..at]), (old plan).tally(order.part))
    invariant every done in 0..at {
      if given[done] is some(stone) {
        has_stone(plan, order.part, seats[done], stone.radius)
      } else {
        ends_up_with(plan, order.part, seats[done], radius(seats[done].size))
      }
    }

    if given[at] is some(stone) {
      none = plan.layout.set(stone.center, stone.packet, order.part)
        else panic("it was set in the trial")
    } else {
      plan.gaps.push(plan.leave_out(order, seat.center, [seat.size]))
    }
  }
}

// How a taper would be set with full packets: the seats that have room, each in the largest size
// that fits, a gap for each of the others, and the layout with those seats' places kept.
pub data Fitting { seats: List<Seat> = [], gaps: List<Gap> = [], layout: Layout }

// The largest seats get the first pick of the room, and are numbered first, unless they would crowd
// a stem.
pub fn fit_sizes(layout: Layout, part: Size, wanted: [Seat], sizes: [Diameter]) -> Fitting {
  claim result.accounts_for(part, wanted, sizes)

  var fitting = Fitting { layout }
  turns = stringing.crowded_last(wanted.sorted_by(other => -other.size.units), layout.margin)
  for at, seat in turns {
    invariant fitting.accounts_for(part, turns[..at], sizes)

    offered = sizes.filter(size => size <= seat.size)
    match keep_first(edit fitting.layout, seat.center, offered) {
      :kept(size) => fitting.seats.push(Seat { ..seat, size })
      :refused(reason) =>
        fitting.gaps.push(Gap { center: seat.center, diameter: offered[0], reason, part })
    }
  }

  fitting
}

// Whether each of these seats has room in one of these sizes, or else has a gap for want of room.
spec fn Fitting.accounts_for(self, part: Size, wanted: [Seat], sizes: [Diameter]) -> Bool {
  every seat in @seats { sizes.has(seat.size) }
    and every gap in @gaps {
      gap.part == part and sizes.has(gap.diameter) and gap.reason != :out_of_stock
    }
    and stones_in(@seats) + @gaps.sum(gap => stones_at(gap.center)) == stones_in(wanted)
    and every seat in wanted {
      has_seat_at(@seats, seat.center) or any gap in @gaps { identical(gap.center, seat.center) }
    }
}

// The stone that each seat gets, when they're served from the row's largest point outward. A tie
// goes to the seat nearer the first point.
fn share_out(
  layout: Layout,
  order: Order,
  seats: [Seat],
  sizes: [Diameter],
  may_step_down: Bool,
) -> List<Stone?> {
  claim result.size == seats.size
  claim every at, seat in seats {
    if result[at] is some(stone) {
      Point.near(seat.center) == stone.center
        and order.is_met_by(stone, layout.stock, sizes)
        and (may_step_down or stone.radius == radius(seat.size))
    }
  }

  claim is_shared_in_order(layout.stock, seats, result)

  var trial = Plan { layout }, remaining = copy sizes, given = List<Stone?>.filled(seats.size, none)
  turns = List.filled_by(seats.size, at => at).sorted_by(at => (seats[at].depth, seats[at].index))
  for turn, at in turns {
    invariant is_shared_in_order(layout.stock, seats, given)
    invariant every done, seat in seats {
      if given[done] is some(stone) {
        every ahead in turns[turn..] { seat.depth <= seats[ahead].depth }
          and every size in remaining { not (stone.radius < radius(size) and size <= seat.size) }
      }
    }

    invariant every size in remaining { sizes.has(size) }
    invariant every done, seat in seats {
      if given[done] is some(stone) {
        Point.near(seat.center) == stone.center
          and order.is_met_by(stone, layout.stock, sizes)
          and (may_step_down or stone.radius == radius(seat.size))
      }
    }

    seat = seats[at]
    offered = remaining.filter(size => size == seat.size or (may_step_down and size < seat.size))
    stone = trial.set_first(order, seat.center, offered) else continue
    given[at] = stone

    // A size that this seat did without may have an odd stone left, which would make the taper grow
    // again if it went on the center line further out.
    remaining.retain(size => not (stone.radius < radius(size) and size <= seat.size))
  }

  given
}

spec fn is_shared_in_order(stock: Stock, seats: [Seat], given: [Stone?]) -> Bool {
  given.size == seats.size and every far, far_seat in seats {
    if given[far] is some(outer) {
      stock.packets.get(outer.packet) is some(packet)
        and outer.radius == radius(packet.diameter)
        and outer.radius <= radius(far_seat.size)
        and every near, near_seat in seats {
          if near_seat.depth < far_seat.depth and given[near] is some(inner) {
            not (inner.radius < outer.radius <= radius(near_seat.size))
          }
        }
    }
  }
}
