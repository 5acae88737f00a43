part of arrange

// Adding one part leaves the others' stones and gaps as they were.
proof fn others_stay(
  before: Plan,
  after: Plan,
  order: Order,
  sizes: [Diameter],
  other: Size,
  part: Part,
) {
  require after.adds_to(before, order, sizes) and other != order.part
  claim after.tally(other) == before.tally(other)
  claim if is_accounted_for(before, other, part) { is_accounted_for(after, other, part) }

  tally_stays(before, after, order, sizes, other)
  if part.form is :cluster(cluster) {
    clusters.stays_accounted_for(
      before,
      after,
      order,
      sizes,
      other,
      cluster,
      part.sizes(before.layout.stock),
    )
  }

  prove every position: Vector {
    if before.answers(other, position) { after.answers(other, position) }
  }
}

proof fn tally_stays(before: Plan, after: Plan, order: Order, sizes: [Diameter], other: Size) {
  require after.adds_to(before, order, sizes) and other != order.part
  claim after.tally(other) == before.tally(other)

  spec new_stones = after.layout.stones[before.layout.stones.size..]
  spec new_gaps = after.gaps[before.gaps.size..]
  prove after.layout.stones == before.layout.stones + new_stones
  prove new_stones.count(stone => stone.part == other) == 0
  prove identical(after.gaps[..], before.gaps + new_gaps)
  prove new_gaps.filter(gap => gap.part == other).size == 0
}
