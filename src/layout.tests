import ./samples { at, square }

// A plate of 20 by 20 mm with a margin of 0.3 mm. Packet 0 has five stones of 2 mm, and packet 1
// has plenty of 1 mm.
fn plate() -> Layout {
  packets = "packet,kind,size_mm,count\nR,ruby,2,5\nD,diamond,1,900"
  Layout.new(square(20.0), 0.3, Stock.from_csv(packets))
}

test "a stone off the center line brings its twin, and one on it doesn't" {
  var layout = plate()
  expect layout.set(at(4.0, 1.0), 0, 0) is none and layout.set(at(0.0, 1.0), 1, 0) is none
  expect layout.stones.map(stone => (stone.center, stone.packet))
    == [(at(4.0, 1.0), 0), (at(-4.0, 1.0), 0), (at(0.0, 1.0), 1)]
}

test "exactly the margin between stones is enough, and a micron less isn't" {
  var layout = plate()
  expect layout.set(at(0.0, 0.0), 0, 0) is none
  expect layout.set(at(0.0, 1.799), 1, 0) == :near_stone
  expect layout.set(at(0.0, 1.8), 1, 0) is none
}

test "a stone keeps the margin from its own twin" {
  var layout = plate()
  expect layout.set(at(1.149, 0.0), 0, 0) == :near_stone
  expect layout.set(at(1.15, 0.0), 0, 0) is none
}

test "a stone keeps the margin from the edge, and can't be outside" {
  var layout = plate()
  expect layout.set(each(at(8.701, 0.0), at(0.0, -8.701), at(40.0, 0.0)), 0, 0) == :near_edge
  expect layout.set(at(8.7, 8.7), 0, 0) is none
}

test "the last stone of a packet can't make a pair, but can go on the center line" {
  var layout = plate()
  expect layout.set(at(4.0, 0.0), 0, 0) is none and layout.set(at(4.0, 4.0), 0, 0) is none
  expect layout.set(at(4.0, 8.0), 0, 0) == :out_of_stock and layout.unused(0) == 1
  expect layout.set(at(0.0, 8.0), 0, 0) is none and layout.unused(0) == 0
}

test "a place that's kept has the margin around it on both sides, and uses no stock" {
  var layout = plate()
  expect layout.keep(Place { center: at(4.0, 0.0), radius: 1000 }) is none
  expect layout.stones.is_empty() and layout.unused(0) == 5
  side = each(4.0, -4.0)
  expect layout.set(at(side, 1.799), 1, 0) == :near_stone
  expect layout.keep(Place { center: at(side, 1.799), radius: 500 }) == :near_stone
  expect layout.set(at(side, 1.8), 1, 0) is none
}
