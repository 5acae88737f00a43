// A layout, along with the places that the design wanted filled and that had to stay empty.
import ./geometry { Point, Vector }
import ./layout { Layout, Margin, Place, Refusal, Stone }
import ./stock { Diameter, Stock, microns, radius }

// Proposals leave this many microns to spare, since a center moves when it's rounded to a point.
pub const rounding_allowance = 2

// A place that stayed empty, as did its mirror image.
pub data Gap { center: Vector, diameter: Diameter, reason: Refusal, part: Size }

pub fn Gap.stone_count(self) -> Size {
  claim result == stones_at(@center)

  if @center.x.round() == 0.0 { 1 } else { 2 }
}

// The ways in which a row can have room for another stone. bare.stet says which of them a row has.
pub table Bareness | warning: Str {
  on_stem          | "smaller stones leave part of a stem bare"
  stepped_down     | "smaller stones leave part of the row bare"
  wide_space       | "a wide space leaves part of the row bare"
}

pub data BareRow { part: Size, bareness: Bareness }

pub data Plan { layout: Layout, gaps: List<Gap> = [], bare_rows: List<BareRow> = [] }

pub fn Plan.is_bare(self, part: Size, bareness: Bareness) -> Bool {
  @bare_rows.has(BareRow { part, bareness })
}

// What a stone is set for: a part's position in the design, and its kind of stone.
pub data Order { part: Size, kind: Str }

pub spec fn Order.is_met_by(self, stone: Stone, stock: Stock, sizes: [Diameter]) -> Bool {
  stone.part == @part
    and stock.packets.get(stone.packet) is some(packet)
    and packet.kind == @kind
    and sizes.has(packet.diameter)
}

// Whether this is `before`, with any more stones and gaps for just this order, in these sizes.
pub spec fn Plan.adds_to(self, before: Plan, order: Order, sizes: [Diameter]) -> Bool {
  @layout.extends(before.layout)
    and every index in before.layout.stones.size..@layout.stones.size {
      order.is_met_by(@layout.stones[index], @layout.stock, sizes)
    }
    and before.bare_rows.is_prefix_of(@bare_rows)
    and before.gaps.size <= @gaps.size
    and every index in 0..before.gaps.size { identical(@gaps[index], before.gaps[index]) }
    and every index in before.gaps.size..@gaps.size {
      @gaps[index].part == order.part and sizes.has(@gaps[index].diameter)
    }
}

// Whether a stone of this size would have room here.
pub spec fn fits(layout: Layout, position: Vector, size: Diameter) -> Bool {
  Point.near(position) is some(center)
    and layout.has_room_for(Place { center, radius: radius(size) })
}

// Whether some packet has enough of this kind and size left for a stone here and its twin.
pub spec fn is_in_stock(layout: Layout, kind: Str, position: Vector, size: Diameter) -> Bool {
  Point.near(position) is some(center) and any index, packet in layout.stock.packets {
    packet.kind == kind and packet.diameter == size and layout.can_supply(center, index)
  }
}

// Whether the layout keeps this gap's place, at its size, if it's only short of stock.
pub spec fn Gap.is_kept_in(self, layout: Layout) -> Bool {
  @reason != :out_of_stock
    or (Point.near(@center) is some(center)
      and layout.waiting.has(Place { center, radius: radius(@diameter) }))
}

// The same for each gap that's been added since `before`.
pub spec fn Plan.keeps_places_since(self, before: Plan) -> Bool {
  every index in before.gaps.size..@gaps.size { @gaps[index].is_kept_in(@layout) }
}

// Whether this part has a stone here, or reports one as left out.
pub spec fn Plan.answers(self, part: Size, position: Vector) -> Bool {
  any stone in @layout.stones { stone.part == part and Point.near(position) == stone.center }
    or any gap in @gaps { gap.part == part and identical(gap.center, position) }
}

// How many stones a part has set or reported as left out, counting both sides.
pub spec fn Plan.tally(self, part: Size) -> Int {
  @layout.stones.count(stone => stone.part == part)
    + @gaps.filter(gap => gap.part == part).sum(gap => stones_at(gap.center))
}

// How many stones it takes to fill a place and its mirror image.
pub spec fn stones_at(position: Vector) -> Int {
  if position.x.round() == 0.0 { 1 } else { 2 }
}

// Whether each of these places is set or reported, and the part has just that many stones more than
// the `earlier` ones.
pub spec fn Plan.accounts_for(self, part: Size, wanted: [Vector], earlier: Int) -> Bool {
  @tally(part) == earlier + wanted.sum(position => stones_at(position))
    and every position in wanted { @answers(part, position) }
}

// How far apart to propose the centers of two neighbors.
pub fn pitch(first: Diameter, second: Diameter, margin: Margin) -> F64 {
  F64(radius(first) + microns(margin) + radius(second) + rounding_allowance)
}

// Sets a stone of this size from the first packet that has enough, or says why it can't.
pub fn Plan.set(edit self, order: Order, position: Vector, size: Diameter) -> Refusal? {
  claim @adds_to(old self, order, [size]) and identical(@gaps, old @gaps)
  claim if result is none {
    Point.near(position) is some(center)
      and @layout.stones.get(old @layout.stones.size)?.center == center
  } else {
    @layout == old @layout
  }

  claim if result is none {
    @tally(order.part) == (old self).tally(order.part) + stones_at(position)
      and @answers(order.part, position)
  }

  claim (result is none)
    == (fits(old @layout, position, size) and is_in_stock(old @layout, order.kind, position, size))

  center = Point.near(position) else return :near_edge
  for index in 0..@layout.stock.packets.size {
    packet = @layout.stock.packets[index]
    if packet.kind != order.kind or packet.diameter != size { continue }
    refusal = @layout.set(center, index, order.part)
    if refusal != :out_of_stock { return refusal }
  }

  :out_of_stock
}

// Sets the first of these sizes that fits and is in stock, and returns that stone.
pub fn Plan.set_first(edit self, order: Order, center: Vector, sizes: [Diameter]) -> Stone? {
  claim @adds_to(old self, order, sizes) and identical(@gaps, old @gaps)
  claim if result is some(stone) {
    @tally(order.part) == (old self).tally(order.part) + stones_at(center)
      and @layout.stones.has(stone)
      and Point.near(center) == stone.center
      and order.is_met_by(stone, @layout.stock, sizes)
  }

  claim if result is none {
    @layout == old @layout and every size in sizes {
      not (fits(@layout, center, size) and is_in_stock(@layout, order.kind, center, size))
    }
  }

  next = @layout.stones.size
  for size in sizes {
    if @set(order, center, size) is none { return @layout.stones[next] }
  }

  none
}

// Sets the first of these sizes that fits and is in stock, or else leaves the stone out.
pub fn Plan.fill(edit self, order: Order, center: Vector, sizes: [Diameter]) {
  require not sizes.is_empty()
  claim @adds_to(old self, order, sizes) and @keeps_places_since(old self)
  claim @tally(order.part) == (old self).tally(order.part) + stones_at(center)
    and @answers(order.part, center)

  // A stone that has room and is in stock is never left out.
  claim if any size in sizes {
    fits(old @layout, center, size) and is_in_stock(old @layout, order.kind, center, size)
  } {
    @gaps.size == old @gaps.size
  }

  // One that has room and is left out is reported as short of stock, and so has its place kept.
  claim if @gaps.get(old @gaps.size) is some(gap) {
    (gap.reason == :out_of_stock) == any size in sizes { fits(old @layout, center, size) }
  }

  if @set_first(order, center, sizes) is none { @gaps.push(@leave_out(order, center, sizes)) }
}

// Keeps the place for the first of these sizes that fits, which is then only short of stock. If
// none fits, no place is kept.
pub fn Plan.leave_out(edit self, order: Order, center: Vector, sizes: [Diameter]) -> Gap {
  claim @layout.extends(old @layout) and @layout.stones == old @layout.stones
  claim identical(@gaps, old @gaps)
  claim result.part == order.part
    and sizes.has(result.diameter)
    and identical(result.center, center)

  // Its place is kept whenever there's room for it, at the first size that fits.
  claim (result.reason == :out_of_stock) == any size in sizes { fits(old @layout, center, size) }
  claim result.is_kept_in(@layout)
  claim if result.reason == :out_of_stock {
    any first, size in sizes {
      size == result.diameter
        and every other in sizes[..first] { not fits(old @layout, center, other) }
    }
  } else {
    @layout == old @layout
  }

  match keep_first(edit @layout, center, sizes) {
    :kept(diameter) => Gap { center, diameter, reason: :out_of_stock, part: order.part }
    :refused(reason) => Gap { center, diameter: sizes[0], reason, part: order.part }
  }
}

// The size for which a place was kept, or why not even the last that was tried has room.
pub type Room = kept(Diameter) | refused(Refusal)

// Keeps the place for the first of these sizes that fits.
pub fn keep_first(edit layout: Layout, center: Vector, sizes: [Diameter]) -> Room {
  claim layout.extends(old layout) and layout.stones == old layout.stones
  claim match result {
    :kept(kept) => fits(old layout, center, kept)
      and Point.near(center) is some(point)
      and layout.waiting.has(Place { center: point, radius: radius(kept) })
      and any first, size in sizes {
        size == kept and every other in sizes[..first] { not fits(old layout, center, other) }
      }
    :refused(reason) => reason != :out_of_stock
      and layout == old layout
      and every size in sizes { not fits(old layout, center, size) }
  }

  var reason = Refusal.near_edge
  point = Point.near(center) else return :refused(reason)
  for size in sizes {
    reason = layout.keep(Place { center: point, radius: radius(size) }) else return :kept(size)
  }

  :refused(reason)
}

// Fills a row or a ring in one size, and returns that size. `places` says where stones of a size
// would go.
pub fn Plan.fill_evenly(
  edit self,
  order: Order,
  sizes: [Diameter],
  places: fn(Diameter) -> List<Vector>,
) -> Diameter {
  claim sizes.has(result) and @adds_to(old self, order, sizes) and @keeps_places_since(old self)
  claim @accounts_for(order.part, places(result), (old self).tally(order.part))

  size = @best_size(order, sizes, places)
  centers = places(size)
  for center in centers {
    invariant @adds_to(old self, order, sizes) and @keeps_places_since(old self)

    @fill(order, center, [size])
  }

  size
}

// The largest size that leaves no gap. Failing that, it's the largest of which there are enough for
// the places that have room, and failing that, the one that fills the greatest share of its places.
// If no size fills any, it's the one that keeps the greatest share for stones that are missing.
pub fn Plan.best_size(
  self,
  order: Order,
  sizes: [Diameter],
  places: fn(Diameter) -> List<Vector>,
) -> Diameter {
  claim sizes.has(result)

  if sizes is [only] { return only }
  var in_stock: Diameter? = none, fullest = sizes[0], best_share = 0.0
  var roomiest = sizes[0], most_kept = 0.0
  for size in sizes {
    centers = places(size)
    if centers.is_empty() { continue }
    var trial = Plan { layout: @layout }
    for center in centers { trial.fill(order, center, [size]) }
    if trial.gaps.is_empty() { return size }

    share = 1.0 - F64(trial.gaps.size) / F64(centers.size)
    is_enough = share > 0.0 and trial.missing(order.part, :out_of_stock) == 0
    if is_enough and in_stock is none { in_stock = size }
    if share > best_share { (fullest, best_share) = (size, share) }

    kept = F64(trial.gaps.count(gap => gap.reason == :out_of_stock)) / F64(centers.size)
    if kept > most_kept { (roomiest, most_kept) = (size, kept) }
  }

  in_stock else if best_share > 0.0 { fullest } else { roomiest }
}

// How many stones a part is missing for this reason, counting both sides.
pub fn Plan.missing(self, part: Size, reason: Refusal) -> Int {
  claim result == @gaps
    .filter(gap => gap.part == part and gap.reason == reason)
    .sum(gap => stones_at(gap.center))
  claim (result > 0) == any gap in @gaps { gap.part == part and gap.reason == reason }

  @gaps.filter(gap => gap.part == part and gap.reason == reason).sum(gap => gap.stone_count())
}

// How many stones of one size are short of stock, counting both sides.
pub data Shortage { size: Diameter, count: Int }

// What has to be ordered to finish a part, from the largest size down.
pub fn Plan.shortages(self, part: Size) -> List<Shortage> {
  spec missing = @gaps.filter(gap => gap.part == part and gap.reason == :out_of_stock)
  claim every shortage in result { shortage.count == stones_of_size(missing, shortage.size) > 0 }
  claim every gap in missing {
    any shortage in result { shortage.size == gap.diameter }
  }

  claim is_largest_first(result)
  claim result.sum(shortage => shortage.count) == @missing(part, :out_of_stock)

  gaps = @gaps
    .filter(gap => gap.part == part and gap.reason == :out_of_stock)
    .sorted_by(gap => -gap.diameter.units)
  var found = List<Shortage>()
  for at, gap in gaps {
    invariant every shortage in found {
      shortage.count == stones_of_size(gaps[..at], shortage.size) > 0
    }

    invariant every done in gaps[..at] {
      any shortage in found { shortage.size == done.diameter }
    }

    invariant is_largest_first(found)
    invariant at == 0 or found.last()?.size == gaps[at - 1].diameter
    invariant found.sum(shortage => shortage.count)
      == gaps[..at].sum(done => stones_at(done.center))

    prove every size: Diameter {
      stones_of_size(gaps[..at + 1], size)
        == stones_of_size(gaps[..at], size)
          + if size == gap.diameter { stones_at(gap.center) } else { 0 }
    }

    if found.last()?.size != gap.diameter { found.push(Shortage { size: gap.diameter, count: 0 }) }
    found[found.size - 1].count += gap.stone_count()
  }

  found
}

spec fn stones_of_size(gaps: [Gap], size: Diameter) -> Int {
  gaps.filter(gap => gap.diameter == size).sum(gap => stones_at(gap.center))
}

spec fn is_largest_first(shortages: [Shortage]) -> Bool {
  every later in 0..shortages.size {
    every earlier in 0..later { shortages[earlier].size > shortages[later].size }
  }
}

// The counts that the sheet gives add up to all the stones that a part wanted.
pub proof fn nothing_goes_uncounted(plan: Plan, part: Size) {
  claim plan.tally(part)
    == plan.layout.stones.count(stone => stone.part == part)
      + plan.missing(part, :near_edge)
      + plan.missing(part, :near_stone)
      + plan.missing(part, :out_of_stock)
}
