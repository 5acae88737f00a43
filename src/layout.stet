// The stones that have been set. Everything that arranges stones only proposes places, and
// `Layout.set` is the one way in, so the rules below hold whatever is proposed.
import ./geometry { Point }
import ./outline { Outline }
import ./stock { Mm, Radius, Stock, microns, radius }

// The least metal between two stones, and between a stone and the edge.
pub type Margin = Mm where 0.05 <= it <= 5

// `packet` is a position in the stock, and `part` is a position in the design.
pub data Stone { center: Point, radius: Radius, packet: Size, part: Size }

pub table Refusal | reason: Str {
  near_edge       | "outside the outline or too near its edge"
  near_stone      | "too near another stone"
  out_of_stock    | "short of stock"
}

pub type Layout {
  pub readonly outline: Outline,
  pub readonly margin: Margin,
  pub readonly stock: Stock,
  pub readonly stones: List<Stone> = [],
}
  // Each stone has the size of the packet that it comes from.
  claim every stone in @stones {
    stone.packet < @stock.packets.size
      and 2 * stone.radius == 10 * @stock.packets[stone.packet].diameter.units
  }
  // Every two stones have the margin between them.
  claim every later in 0..@stones.size {
    every earlier in 0..later { are_apart(@stones[earlier], @stones[later], @margin) }
  }
  // Every stone is inside the outline, and has the margin between it and the edge.
  claim every stone in @stones { is_within(stone, @outline, @margin) }
  // Every stone has a twin from the same packet. One on the center line is its own twin.
  claim every stone in @stones {
    any twin in @stones { are_twins(stone, twin) }
  }
  // No packet gives more stones than it holds.
  claim every packet in 0..@stock.packets.size {
    @stones.count(stone => stone.packet == packet) <= @stock.packets[packet].count
  }

pub spec fn are_apart(first: Stone, second: Stone, margin: Margin) -> Bool {
  across = first.center.x - second.center.x
  down = first.center.y - second.center.y
  needed = first.radius + 10 * margin.units + second.radius
  across * across + down * down >= needed * needed
}

pub spec fn is_within(stone: Stone, outline: Outline, margin: Margin) -> Bool {
  outline.surrounds(stone.center) and every edge in outline.edges {
    edge.is_clear_of(stone.center, stone.radius + 10 * margin.units)
  }
}

pub spec fn are_twins(first: Stone, second: Stone) -> Bool {
  first.center.x == -second.center.x
    and first.center.y == second.center.y
    and first.packet == second.packet
}

pub fn Layout.new(take outline: Outline, margin: Margin, take stock: Stock) -> Layout {
  Layout { outline, margin, stock }
}

// How many stones it takes to fill a place and its mirror image.
pub fn stones_for(center: Point) -> Size {
  if center.is_on_center_line() { 1 } else { 2 }
}

pub fn Layout.used(self, packet: Size) -> Size { @stones.count(stone => stone.packet == packet) }

pub fn Layout.left(self, packet: Size) -> Int { @stock.packets[packet].count - @used(packet) }

// The stone that covers this point.
pub fn Layout.stone_at(self, point: Point) -> Stone? {
  @stones.first_where(stone => point.distance_squared(stone.center) <= stone.radius * stone.radius)
}

// Sets a stone and its twin, or sets neither and says why.
pub fn Layout.set(edit self, center: Point, packet: Size, part: Size) -> Refusal? {
  claim if result is none {
    @stones.size == old @stones.size + stones_for(center)
  } else {
    @stones == old @stones
  }

  stone = Stone { center, radius: radius(@stock.packets[packet].diameter), packet, part }
  twin = Stone { ..stone, center: center.mirrored() }
  is_pair = not center.is_on_center_line()
  if not (@is_inside(stone) and @is_inside(twin)) { return :near_edge }
  if not (@is_clear(stone) and @is_clear(twin)) { return :near_stone }
  if is_pair and not keep_margin(stone, twin, @margin) { return :near_stone }
  if @left(packet) < stones_for(center) { return :out_of_stock }

  @stones.push(stone)
  if is_pair { @stones.push(twin) }
  none
}

fn Layout.is_inside(self, stone: Stone) -> Bool {
  @outline.has_room(stone.center, stone.radius + microns(@margin))
}

fn Layout.is_clear(self, stone: Stone) -> Bool {
  claim result == every other in @stones { are_apart(other, stone, @margin) }

  @stones.all(other => keep_margin(other, stone, @margin))
}

fn keep_margin(first: Stone, second: Stone, margin: Margin) -> Bool {
  claim result == are_apart(first, second, margin)

  needed = first.radius + microns(margin) + second.radius
  first.center.distance_squared(second.center) >= needed * needed
}

// The harm that mirroring could do: two different stones in mirrored places.
pub proof fn mirrored_places_match(layout: Layout, first: Stone, second: Stone) {
  require layout.stones.has(first) and layout.stones.has(second)
  require first.center.x == -second.center.x and first.center.y == second.center.y
  claim first.packet == second.packet
}
