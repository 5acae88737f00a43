import ./arrange { arrange }
import ./design { Design, Part }
import ./samples { at, rubies, square_knots, stock_of }

fn on_small_plate(parts: List<Part>, packets: [Text]) -> Plan {
  arrange(Design { outline: square_knots(14.0), parts }, stock_of(packets))
}

test "pavé leaves no room for another of its smallest stones" {
  parts = [rubies(:pave, 2, 1), rubies(:main_stone(at(0.0, 1.0)), 5, 5)]
  var plan = on_small_plate(parts, ["C,ruby,1,999", "B,ruby,2,999", "M,ruby,5,1"])
  expect plan.gaps.is_empty() and plan.layout.used(2) == 1 and plan.layout.used(1) >= 24
  for x in 0..70 {
    for y in -70..70 {
      expect plan.layout.set(at(F64(x) / 10.0, F64(y) / 10.0), 0, 0) is not none
    }
  }
}

test "pavé uses a packet to its last stone, and goes on in the next size" {
  plan = on_small_plate([rubies(:pave, 2, 1)], ["B,ruby,2,9", "C,ruby,1,999"])
  expect plan.layout.used(0) == 9 and plan.layout.used(1) > 60 and plan.gaps.is_empty()
}

test "pavé that runs out says how many more stones would finish it" {
  whole = on_small_plate([rubies(:pave, 1, 1)], ["C,ruby,1,999"])
  short = on_small_plate([rubies(:pave, 1, 1)], ["C,ruby,1,41"])
  expect short.layout.stones.size == 41
  expect short.missing(0, :out_of_stock) == whole.layout.stones.size - 41
}
