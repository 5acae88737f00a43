import ./samples { at, on_plate, rubies }

fn is_near(grams: F64, expected: F64) -> Bool { (grams - expected).abs() < 0.001 }

test "a bare plate weighs its volume times the alloy's density" {
  // 4 by 4 by 0.2 cm is 3.2 cubic centimeters.
  bare = on_plate([], []).layout
  (alloy, grams, fine) = each(
    (Alloy.gold_14k, 41.92, 24.453),
    (Alloy.gold_18k, 49.92, 37.44),
    (Alloy.gold_22k, 56.96, 52.213),
  )
  found = estimate(bare, Plate { alloy, thickness: 2 })
  expect is_near(found.net, grams) and is_near(found.fine_gold, fine)
}

test "each stone's seat is taken off, on both sides" {
  // A cone from 3 mm to 1.5 mm in radius, 2 mm deep, is π·2/3·(9 + 4.5 + 2.25) = 32.987 mm³.
  pair = on_plate([rubies(:main_stone(at(9.0, 0.0)), 6, 6)], ["R,ruby,6,2"]).layout
  found = estimate(pair, Plate { alloy: :gold_18k, thickness: 2 })
  expect is_near(found.seats, 1.029) and is_near(found.net, 49.92 - 1.029)
}
