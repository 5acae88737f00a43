// The drawing of the pendant that the designer works on.
import vectors { vec2 }
import extra/tui { Frame, Style }
import ./app { App, Sketch }
import ./curve { Knot }
import ./geometry { Point, Spot, Vector }
import ./picture { Picture }
import ./stock { radius }
import ./stretches
import ./tint

const metal = Style { color: :yellow }
const faint = Style { dim: true }
const guide = Style { bold: true }
pub const trouble = Style { color: :red, bold: true }

// Until there's an outline, the view reaches this many microns from the middle of the worksheet.
const blank_reach = 22_000

pub fn paint(edit frame: Frame, app: App) {
  var picture = framed(app, frame.columns, frame.rows)
  layout = app.plan.layout
  draw_center_line(edit picture)
  picture.outline(layout, metal)
  draw_stones(edit picture, app)
  if app.mode is :drawing(sketch) { draw_sketch(edit picture, sketch, app.cursor) }
  draw_crosshair(edit picture, app.cursor.mirrored().vector(), faint)
  draw_crosshair(edit picture, app.cursor.vector(), guide)
  picture.paint(edit frame)
  if app.zoom > 0 { picture.paint_numbers(edit frame, layout) }

  for knot in shown_knots(app) {
    mark(edit frame, picture, knot.at.vector(), if knot.is_corner { "◆" } else { "●" }, guide)
  }

  for gap in app.plan.gaps {
    mark(edit frame, picture, gap.center, "×", trouble)
    mark(edit frame, picture, mirrored(gap.center), "×", trouble)
  }

  (column, row) = picture.cell_at(app.cursor.vector())
  frame.cursor = (column, row)
}

fn shown_knots(app: App) -> List<Knot> {
  if app.mode is :drawing(sketch) { sketch.knots } else { app.design.knots(app.selected) }
}

// Takes in the outline, the points and the cursor, or once it's zoomed in, follows the cursor.
fn framed(app: App, columns: Size, rows: Size) -> Picture {
  var points: List<Point> = app.plan.layout.outline.edges.map(edge => edge.from)
  if points.is_empty() or app.mode is :drawing(Sketch { purpose: :outline, .. }) {
    points.extend([Point { x: 0, y: -blank_reach }, Point { x: 0, y: blank_reach }])
  }

  points.append(shown_knots(app).map(knot => knot.at))

  if app.zoom == 0 { points.push(app.cursor) }

  var low = points[0].vector(), high = low
  for point in points {
    (low, high) = (low.min(point.vector()), high.max(point.vector()))
  }

  // A cell is left free on each side.
  across = 2.0 * high.x / F64(max(2 * columns - 4, 1))
  down = (high.y - low.y) / F64(max(4 * rows - 8, 1))
  middle = if app.zoom == 0 { vec2(0.0, (low.y + high.y) / 2.0) } else { app.cursor.vector() }
  Picture.new(columns, rows, middle, max(across, down) / F64(1 << app.zoom))
}

fn draw_center_line(edit picture: Picture) {
  for row in 0..picture.rows {
    picture.point(
      vec2(0.0, picture.middle.y + F64(4 * row - 2 * picture.rows) * picture.dot),
      faint,
    )
  }
}

// The selected part's stones stand out, since the others are dimmed.
fn draw_stones(edit picture: Picture, app: App) {
  layout = app.plan.layout
  tints = tint.of_stones(layout)
  for index, stone in layout.stones {
    style = Style {
      color: tints[index].screen,
      dim: app.selected is :part(part) and part != stone.part,
    }

    if app.zoom > 0 and picture.has_room_for_number(stone, index + 1) {
      picture.circle(stone.center.vector(), F64(stone.radius), style)
    } else {
      picture.disc(stone.center.vector(), F64(stone.radius), style)
    }
  }

  for gap in app.plan.gaps {
    if app.selected == :part(gap.part) {
      picture.circle(gap.center, F64(radius(gap.diameter)), faint)
    }
  }
}

fn draw_sketch(edit picture: Picture, sketch: Sketch, cursor: Spot) {
  knots = sketch.reaching(cursor)
  path = match sketch.purpose {
    :outline => curve.trace(knots)
    :row => stretches.joined(stretches.of(knots))
  }

  for index in 1..path.size {
    picture.line(path[index - 1], path[index], guide)
    picture.line(mirrored(path[index - 1]), mirrored(path[index]), faint)
  }
}

fn mirrored(position: Vector) -> Vector { vec2(-position.x, position.y) }

fn draw_crosshair(edit picture: Picture, center: Vector, style: Style) {
  for arm in [vec2(2.0, 0.0), vec2(0.0, 2.0)] {
    picture.line(center - arm * picture.dot, center + arm * picture.dot, style)
  }
}

fn mark(edit frame: Frame, picture: Picture, position: Vector, symbol: Str, style: Style) {
  (column, row) = picture.cell_at(position)
  frame.put(column, row, symbol, style)
}
