part of geometry

// What `is_clear_of` accepts is far enough from every place on the edge, and not just from the one
// that it measures.
pub proof fn clear_edge_is_far_everywhere(
  edge: Edge,
  point: Point,
  reach: Reach,
  step: Int,
  steps: Int,
) {
  require edge.is_clear_of(point, reach) and 0 <= step <= steps
  claim is_far_at(edge, step, steps, point, reach)

  nearest_place_decides(
    point.x - edge.from.x,
    point.y - edge.from.y,
    edge.to.x - edge.from.x,
    edge.to.y - edge.from.y,
    reach,
    step,
    steps,
  )
}

// The same in plain algebra, for the point (x, y) and an edge from (0, 0) to (u, v).
proof fn nearest_place_decides(x: Int, y: Int, u: Int, v: Int, reach: Int, step: Int, steps: Int) {
  require 0 <= step <= steps
  require if x * u + y * v <= 0 {
    x * x + y * y >= reach * reach
  } else if x * u + y * v >= u * u + v * v {
    (x - u) * (x - u) + (y - v) * (y - v) >= reach * reach
  } else {
    (u * y - v * x) * (u * y - v * x) >= reach * reach * (u * u + v * v)
  }

  claim (steps * x - step * u) * (steps * x - step * u)
      + (steps * y - step * v) * (steps * y - step * v)
    >= (steps * reach) * (steps * reach)

  spec along = x * u + y * v
  spec length = u * u + v * v
  spec distance = (steps * x - step * u) * (steps * x - step * u)
    + (steps * y - step * v) * (steps * y - step * v)
  if along <= 0 {
    // The start is nearest, since the last two terms aren't negative.
    prove distance
      == steps * steps * (x * x + y * y) + 2 * steps * step * (0 - along) + step * step * length
  } else if along >= length {
    spec rest = steps - step
    spec from_end = (x - u) * (x - u) + (y - v) * (y - v)

    // The end is nearest, for the same reason.
    prove distance
      == steps * steps * from_end + 2 * steps * rest * (along - length) + rest * rest * length
    product_grows(rest * rest, 0, length)
  } else {
    spec side = u * y - v * x
    spec offset = steps * along - step * length

    // Pythagoras: the distance to the edge's line, and the distance along it.
    prove length * distance == steps * steps * (side * side) + offset * offset
    prove offset * offset >= 0
    prove length * distance >= length * ((steps * reach) * (steps * reach))
  }
}

proof fn product_grows(factor: Int, low: Int, high: Int) {
  require factor >= 0 and low <= high
  claim factor * low <= factor * high
}
