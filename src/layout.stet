// The stones that have been set, and the places that are waiting for one. Everything that arranges
// stones only proposes places, and `Layout.set` and `Layout.keep` are the only ways in, so the
// rules below hold whatever is proposed.
import ./geometry { Point }
import ./outline { Outline }
import ./stock { Mm, Radius, Stock, microns, radius }

// The least metal between two stones, and between a stone and the edge.
pub type Margin = Mm where 0.05 <= it <= 5

// The room that a stone takes up, whether or not it's there.
pub data Place { center: Point, radius: Radius }

pub fn Place.mirrored(self) -> Place { Place { ..self, center: @center.mirrored() } }

pub fn Place.covers(self, point: Point) -> Bool {
  point.distance_squared(@center) <= @radius * @radius
}

// `packet` is a position in the stock, and `part` is a position in the design.
pub data Stone { center: Point, radius: Radius, packet: Size, part: Size }

pub fn Stone.place(self) -> Place { Place { center: @center, radius: @radius } }

pub table Refusal | reason: Str {
  near_edge       | "outside the outline or too near its edge"
  near_stone      | "too near another stone"
  out_of_stock    | "short of stock"
}

pub type Layout {
  pub readonly outline: Outline,
  pub readonly margin: Margin,
  pub readonly stock: Stock,
  pub readonly stones: List<Stone> = [],
  // The places that are kept for stones that are short of stock.
  pub readonly waiting: List<Place> = [],
}
  // Each stone has the size of the packet that it comes from.
  claim every stone in @stones {
    stone.packet < @stock.packets.size
      and 2 * stone.radius == 10 * @stock.packets[stone.packet].diameter.units
  }
  // Every two stones have the margin between them.
  claim every later in 0..@stones.size {
    every earlier in 0..later {
      are_apart(@stones[earlier].place(), @stones[later].place(), @margin)
    }
  }
  // Every stone is inside the outline, and has the margin between it and the edge.
  claim every stone in @stones { is_within(stone.place(), @outline, @margin) }
  // Every stone has a twin from the same packet. One on the center line is its own twin.
  claim every stone in @stones {
    any twin in @stones { are_twins(stone, twin) }
  }
  // No packet gives more stones than it holds.
  claim every packet in 0..@stock.packets.size {
    @stones.count(stone => stone.packet == packet) <= @stock.packets[packet].count
  }
  // No stone is set in, or within the margin of, a place that's waiting.
  claim every place in @waiting {
    every stone in @stones { are_apart(stone.place(), place, @margin) }
  }
  // The missing stones can all be set when they come, with the margin from one another and from
  // the edge, and each with its twin.
  claim every later in 0..@waiting.size {
    every earlier in 0..later { are_apart(@waiting[earlier], @waiting[later], @margin) }
  }
  claim every place in @waiting { is_within(place, @outline, @margin) }
  claim every place in @waiting {
    any twin in @waiting {
      twin.center.x == -place.center.x
        and twin.center.y == place.center.y
        and twin.radius == place.radius
    }
  }

pub spec fn are_apart(first: Place, second: Place, margin: Margin) -> Bool {
  across = first.center.x - second.center.x
  down = first.center.y - second.center.y
  needed = first.radius + 10 * margin.units + second.radius
  across * across + down * down >= needed * needed
}

pub spec fn is_within(place: Place, outline: Outline, margin: Margin) -> Bool {
  outline.surrounds(place.center) and every edge in outline.edges {
    edge.is_clear_of(place.center, place.radius + 10 * margin.units)
  }
}

pub spec fn are_twins(first: Stone, second: Stone) -> Bool {
  first.center.x == -second.center.x
    and first.center.y == second.center.y
    and first.packet == second.packet
}

// Whether this is `before`, with any more stones and places after the ones that it had.
pub spec fn Layout.extends(self, before: Layout) -> Bool {
  @margin == before.margin
    and @stock == before.stock
    and @outline == before.outline
    and before.stones.is_prefix_of(@stones)
    and before.waiting.is_prefix_of(@waiting)
}

// Whether a stone here and its twin would have the margin from the edge, from everything that's set
// or kept, and from each other.
pub spec fn Layout.has_room_for(self, place: Place) -> Bool {
  twin = place.mirrored()
  is_within(place, @outline, @margin)
    and is_within(twin, @outline, @margin)
    and every stone in @stones {
      are_apart(stone.place(), place, @margin) and are_apart(stone.place(), twin, @margin)
    }
    and every other in @waiting {
      are_apart(other, place, @margin) and are_apart(other, twin, @margin)
    }
    and (place.center.x == 0 or are_apart(place, twin, @margin))
}

pub spec fn Layout.is_taken_at(self, point: Point) -> Bool {
  any stone in @stones { stone.place().covers(point) }
    or any place in @waiting { place.covers(point) }
}

// Whether this packet has enough left for a stone here and its twin.
pub spec fn Layout.can_supply(self, center: Point, packet: Size) -> Bool {
  @stock.packets.get(packet) is some(listed)
    and @stones.count(stone => stone.packet == packet) + (if center.x == 0 { 1 } else { 2 })
      <= listed.count
}

pub fn Layout.new(take outline: Outline, margin: Margin, take stock: Stock) -> Layout {
  Layout { outline, margin, stock }
}

// How many stones it takes to fill a place and its mirror image.
pub fn stones_for(center: Point) -> Size {
  if center.is_on_center_line() { 1 } else { 2 }
}

pub fn Layout.used(self, packet: Size) -> Size { @stones.count(stone => stone.packet == packet) }

pub fn Layout.unused(self, packet: Size) -> Int { @stock.packets[packet].count - @used(packet) }

// All the room that's taken, by stones that are set or missing.
pub fn Layout.places(self) -> List<Place> { @stones.map(stone => stone.place()) + @waiting }

// The place that covers this point, whether its stone is set or missing.
pub fn Layout.place_at(self, point: Point) -> Place? {
  claim (result is not none) == @is_taken_at(point)

  @places().first_where(place => place.covers(point))
}

// Sets a stone and its twin, or sets neither and says why.
pub fn Layout.set(edit self, center: Point, packet: Size, part: Size) -> Refusal? {
  claim if result is none {
    @stones.size == old @stones.size + stones_for(center)
      and @stones[old @stones.size].center == center
  } else {
    @stones == old @stones
  }

  claim every stone in @stones[old @stones.size..] { stone.packet == packet and stone.part == part }
  claim if result is none {
    @stones.count(stone => stone.part == part)
      == (old @stones).count(stone => stone.part == part) + stones_for(center)
  }

  claim @extends(old self) and @waiting == old @waiting

  // It's only refused for a reason.
  spec has_room =
    (old self).has_room_for(Place { center, radius: radius(old @stock.packets[packet].diameter) })
  claim (result is none) == (has_room and (old self).can_supply(center, packet))
  claim (result == :out_of_stock) == (has_room and not (old self).can_supply(center, packet))

  stone = Stone { center, radius: radius(@stock.packets[packet].diameter), packet, part }
  if @obstacle(stone.place()) is some(refusal) { return refusal }
  if @unused(packet) < stones_for(center) { return :out_of_stock }

  @stones.push(stone)
  if not center.is_on_center_line() { @stones.push(Stone { ..stone, center: center.mirrored() }) }
  none
}

// Keeps a place and its twin's for stones that are missing, or keeps neither and says why.
pub fn Layout.keep(edit self, place: Place) -> Refusal? {
  claim if result is none {
    @waiting
      == old @waiting
        + if place.center.x == 0 { [place][..] } else { [place, place.mirrored()][..] }
  } else {
    @waiting == old @waiting
  }

  claim @extends(old self) and @stones == old @stones
  claim (result is none) == (old self).has_room_for(place) and result != :out_of_stock

  if @obstacle(place) is some(refusal) { return refusal }

  @waiting.push(place)
  if not place.center.is_on_center_line() { @waiting.push(place.mirrored()) }
  none
}

// Why there's no room for a stone here along with its twin, or none if there is.
pub fn Layout.obstacle(self, place: Place) -> Refusal? {
  claim (result is none) == @has_room_for(place) and result != :out_of_stock

  twin = place.mirrored()
  is_pair = not place.center.is_on_center_line()
  if not (@is_inside(place) and @is_inside(twin)) { return :near_edge }
  if not (@is_clear(place) and @is_clear(twin)) { return :near_stone }
  if is_pair and not keep_margin(place, twin, @margin) { return :near_stone }
  none
}

fn Layout.is_inside(self, place: Place) -> Bool {
  @outline.has_room(place.center, place.radius + microns(@margin))
}

fn Layout.is_clear(self, place: Place) -> Bool {
  claim result
    == (every stone in @stones { are_apart(stone.place(), place, @margin) }
      and every other in @waiting { are_apart(other, place, @margin) })

  @stones.all(stone => keep_margin(stone.place(), place, @margin))
    and @waiting.all(other => keep_margin(other, place, @margin))
}

pub fn keep_margin(first: Place, second: Place, margin: Margin) -> Bool {
  claim result == are_apart(first, second, margin)

  needed = first.radius + microns(margin) + second.radius
  first.center.distance_squared(second.center) >= needed * needed
}

// The harm that mirroring could do: two different stones in mirrored places.
pub proof fn mirrored_places_match(layout: Layout, first: Stone, second: Stone) {
  require layout.stones.has(first) and layout.stones.has(second)
  require first.center.x == -second.center.x and first.center.y == second.center.y
  claim first.packet == second.packet
}
