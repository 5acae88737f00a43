part of bare

// There's no room on the center line within reach of a stone that's on it.
proof fn stones_take_room(layout: Layout, stone: Stone, radius: Radius) {
  require layout.stones.has(stone) and stone.center.x == 0

  spec reach = stone.radius + 10 * layout.margin.units + radius
  claim every y in stone.center.y - reach + 1..stone.center.y + reach {
    not has_room_at(layout, y, radius)
  }
}

// Other parts only take room away.
pub proof fn stays_full(
  before: Plan,
  after: Plan,
  order: Order,
  sizes: [Diameter],
  part: Size,
  stretch: Stretch,
) {
  require after.adds_to(before, order, sizes) and part != order.part
  claim if is_full_or_reported(before, part, stretch) { is_full_or_reported(after, part, stretch) }

  prove every place: Place {
    if after.layout.has_room_for(place) { before.layout.has_room_for(place) }
  }

  spec added = after.layout.stones[before.layout.stones.size..]
  prove added.filter(
    stone => stone.part == part and stretch.is_stem_through(stone.center.vector())
  ).size == 0
  prove stones_on(after.layout, part, stretch) == stones_on(before.layout, part, stretch)
}
