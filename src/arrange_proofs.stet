part of arrange

// Adding one part leaves the others' stones and gaps as they were.
proof fn others_stay(before: Plan, after: Plan, parts: [Part], index: Size) {
  require index < parts.size

  spec order = Order { part: index, kind: parts[index].kind }
  spec sizes = parts[index].sizes(before.layout.stock)

  require after.adds_to(before, order, sizes)

  claim every other, part in parts { other == index or stays(before, after, other, part) } by {
    if other != index { other_stays(before, after, order, sizes, other, part) }
  }
}

spec fn stays(before: Plan, after: Plan, index: Size, part: Part) -> Bool {
  after.tally(index) == before.tally(index)
    and (not is_accounted_for(before, index, part) or is_accounted_for(after, index, part))
    and (not has_no_bare_stem(before, index, part.form)
      or has_no_bare_stem(after, index, part.form))
}

proof fn other_stays(
  before: Plan,
  after: Plan,
  order: Order,
  sizes: [Diameter],
  other: Size,
  part: Part,
) {
  require after.adds_to(before, order, sizes) and other != order.part
  claim after.tally(other) == before.tally(other)
  claim if is_accounted_for(before, other, part) { is_accounted_for(after, other, part) }
  claim if has_no_bare_stem(before, other, part.form) { has_no_bare_stem(after, other, part.form) }

  prove every stretch: Stretch {
    if bare.is_full_or_reported(before, other, stretch) {
      bare.is_full_or_reported(after, other, stretch)
    }
  } by {
    bare.stays_full(before, after, order, sizes, other, stretch)
  }

  tally_stays(before, after, order, sizes, other)
  if part.form is :cluster(cluster) {
    clusters.stays_accounted_for(
      before,
      after,
      order,
      sizes,
      other,
      cluster,
      part.sizes(before.layout.stock),
    )
  }

  prove every position: Vector {
    if before.answers(other, position) { after.answers(other, position) }
  }
}

proof fn tally_stays(before: Plan, after: Plan, order: Order, sizes: [Diameter], other: Size) {
  require after.adds_to(before, order, sizes) and other != order.part
  claim after.tally(other) == before.tally(other)

  spec new_stones = after.layout.stones[before.layout.stones.size..]
  spec new_gaps = after.gaps[before.gaps.size..]
  prove new_stones.count(stone => stone.part == other) == 0
  prove identical(after.gaps[..], before.gaps + new_gaps)
}
