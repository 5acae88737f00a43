fn edge(x1: Coordinate, y1: Coordinate, x2: Coordinate, y2: Coordinate) -> Edge {
  Edge { from: Point { x: x1, y: y1 }, to: Point { x: x2, y: y2 } }
}

test "exactly the reach is enough, beside an edge and beyond each end, and a micron less isn't" {
  slope = edge(0, 0, 4000, 3000)
  point = each(Point { x: 1700, y: 1900 }, Point { x: -300, y: -400 }, Point { x: 4500, y: 3000 })
  expect slope.is_clear_of(point, 500) and not slope.is_clear_of(point, 501)
}

test "the largest distances don't overflow" {
  diagonal = edge(-100_000, -100_000, 100_000, 100_000)
  corner = Point { x: 100_000, y: -100_000 }
  expect diagonal.is_clear_of(corner, 141_421) and not diagonal.is_clear_of(corner, 141_422)
}

test "edges meet if they cross, touch or overlap" {
  level = edge(0, 0, 10, 0)
  expect level.meets(
    each(edge(5, -5, 5, 5), edge(5, 0, 5, 5), edge(8, 0, 20, 0), edge(-1, 0, 11, 0))
  )
}

test "edges that are apart don't meet, even on one line" {
  level = edge(0, 0, 10, 0)
  expect not level.meets(each(edge(11, 0, 20, 0), edge(5, 1, 5, 5), edge(11, -5, 11, 5)))
}

test "a position off the worksheet isn't a point" {
  expect Point.near(vec2(100_000.4, -0.6)) == Point { x: 100_000, y: -1 }
  expect Point.near(vec2(0.0, 100_000.6)) is none
}
