import ./samples { at, labels, on_plate, rubies }

test "a main stone is set where it was put, with its twin" {
  plan = on_plate(
    [rubies(:main_stone(at(8.0, 3.0)), 6, 6)],
    ["E,emerald,6,9", "S,ruby,5,9", "R,ruby,6,2"],
  )
  expect plan.layout.stones.map(stone => stone.center) == [at(8.0, 3.0), at(-8.0, 3.0)]
  expect labels(plan) == ["R", "R"] and plan.gaps.is_empty()
}

test "a pair comes from one packet, and the odd stone is kept for the center line" {
  parts = [rubies(:main_stone(at(8.0, 0.0)), 4, 4), rubies(:main_stone(at(0.0, 0.0)), 4, 4)]
  expect labels(on_plate(parts, ["A,ruby,4,1", "B,ruby,4,2"])) == ["B", "B", "A"]
}

test "a main stone that can't be set leaves a gap that says why" {
  parts = [at(0.0, 0.0), at(0.0, 5.0), at(19.0, 0.0), at(10.0, 10.0)].map(
    center => rubies(:main_stone(center), 6, 6)
  )
  plan = on_plate(parts, ["R,ruby,6,2"])
  expect plan.gaps.map(gap => (gap.part, gap.reason))
    == [(1, :near_stone), (2, :near_edge), (3, :out_of_stock)]
  expect plan.missing(1, :near_stone) == 1 and plan.missing(3, :out_of_stock) == 2
}

test "a size that's no longer in stock isn't swapped for another" {
  plan = on_plate([rubies(:main_stone(at(0.0, 0.0)), 6, 6)], ["R,ruby,5,9"])
  expect plan.layout.stones.is_empty() and plan.missing(0, :out_of_stock) == 1
}
