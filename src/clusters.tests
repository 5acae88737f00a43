import ./design { Part, Rings }
import ./samples { at, labels, on_plate, rubies }

fn cluster(center: Point, rings: Rings) -> Part {
  rubies(:cluster(Cluster { center, rings }), 2, 1)
}

test "a cluster by itself is a flower of seven" {
  upright = on_plate([cluster(at(0.0, 3.3), 1)], ["B,ruby,2,99"])
  expect upright.layout.stones.size == 7 and upright.gaps.is_empty()

  pair = on_plate([cluster(at(9.1, 3.3), 1)], ["B,ruby,2,99"])
  expect pair.layout.stones.size == 14 and pair.gaps.is_empty()
}

test "a cluster anywhere on a main stone is a halo around its center" {
  plan = on_plate(
    [rubies(:main_stone(at(0.0, 0.0)), 6, 6), cluster(at(1.0, 1.0), 1)],
    ["M,ruby,6,1", "B,ruby,2,99"],
  )
  halo = plan.layout.stones[1..]
  expect halo.size == 11 and plan.gaps.is_empty()
  expect halo.all(stone => (stone.center.vector().length() - 4200.0).abs() < 5.0)
}

test "each ring is in one size, and an outer ring takes a smaller one when stock runs low" {
  plan = on_plate([cluster(at(0.0, 0.0), 2)], ["B,ruby,2,12", "C,ruby,1,99"])
  expect labels(plan).join("") == "B".repeat(7) + "C".repeat(20) and plan.gaps.is_empty()
}

test "clusters that overlap across the center line leave out what would collide" {
  plan = on_plate([cluster(at(2.5, 0.0), 1)], ["B,ruby,2,99"])
  expect plan.layout.stones.size == 10 and plan.missing(0, :near_stone) == 4
}

test "a cluster at the corner of the worksheet only leaves gaps" {
  plan = on_plate([cluster(at(100.0, 100.0), 1)], ["B,ruby,2,99"])
  expect plan.layout.stones.is_empty() and plan.missing(0, :near_edge) == 14
}
