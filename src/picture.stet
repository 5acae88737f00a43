// Draws in text with braille characters, each of which is two dots wide and four tall.
import vectors { vec2 }
import extra/tui { Frame, Style }
import ./geometry { Vector }
import ./layout { Layout, Stone }

// A cell has one style, which is that of the last dot drawn in it.
data Cell { dots: u8 = 0, style: Style = Style {} }

// `middle` is the position that's drawn in the middle, and `dot` is the microns from dot to dot.
pub type Picture {
  pub readonly columns: Size,
  pub readonly rows: Size,
  pub readonly middle: Vector,
  pub readonly dot: F64,
  cells: List<Cell>,
}

// A braille character's bits, by the row and column of their dots.
const dot_bits: [[u8; 2]; 4] = [[0x01, 0x08], [0x02, 0x10], [0x04, 0x20], [0x40, 0x80]]

pub fn Picture.new(columns: Size, rows: Size, middle: Vector, dot: F64) -> Picture {
  Picture { columns, rows, middle, dot, cells: List.filled(columns * rows, Cell {}) }
}

// The dot that a position falls in, which may be outside the picture. The middle is in the middle
// of a dot, so that a mirrored drawing has the same dots on both sides.
fn Picture.dot_at(self, position: Vector) -> (Int, Int) {
  offset = (position - @middle) * (1.0 / @dot)
  (whole(offset.x) + @columns, whole(offset.y) + 2 * @rows)
}

fn whole(dots: F64) -> Int { dots.round().to_int() else panic("a drawing is finite") }

// The column and row that a position falls in, which may be outside the picture.
pub fn Picture.cell_at(self, position: Vector) -> (Int, Int) {
  (x, y) = @dot_at(position)
  (x.floor_div(2), y.floor_div(4))
}

fn Picture.plot(edit self, x: Int, y: Int, style: Style) {
  if not (0 <= x < 2 * @columns and 0 <= y < 4 * @rows) { return }
  edit cell = @cells[y / 4 * @columns + x / 2]
  cell = Cell { dots: cell.dots | dot_bits[y % 4][x % 2], style }
}

pub fn Picture.point(edit self, position: Vector, style: Style) {
  (x, y) = @dot_at(position)
  @plot(x, y, style)
}

pub fn Picture.line(edit self, from: Vector, to: Vector, style: Style) {
  steps = whole((to - from).max_abs_component() / @dot) + 1
  for step in 0..=steps { @point(from.mix(to, F64(step) / F64(steps)), style) }
}

// Fills in the dots that are from `inner` to `outer` microns from the center.
pub fn Picture.ring(edit self, center: Vector, inner: F64, outer: F64, style: Style) {
  (left, top) = @dot_at(center - vec2(outer, outer))
  (right, bottom) = @dot_at(center + vec2(outer, outer))
  for y in max(top, 0)..=min(bottom, 4 * @rows) {
    for x in max(left, 0)..=min(right, 2 * @columns) {
      position = @middle + vec2(F64(x - @columns), F64(y - 2 * @rows)) * @dot
      if inner <= (position - center).length() <= outer { @plot(x, y, style) }
    }
  }
}

pub fn Picture.circle(edit self, center: Vector, radius: F64, style: Style) {
  @ring(center, radius - @dot, radius, style)
}

// It's drawn a little small, so that neighbors don't run together.
pub fn Picture.disc(edit self, center: Vector, radius: F64, style: Style) {
  @ring(center, 0.0, radius - 0.35 * @dot, style)
  @point(center, style)
}

pub fn Picture.outline(edit self, layout: Layout, style: Style) {
  for edge in layout.outline.edges { @line(edge.from.vector(), edge.to.vector(), style) }
}

pub fn Picture.paint(self, edit frame: Frame) {
  for index, cell in @cells {
    if cell.dots == 0 { continue }
    braille = Char.of(0x2800 + u32(cell.dots)) else panic("braille has 256 characters")
    frame.put(index % @columns, index / @columns, "{braille}", cell.style)
  }
}

// Writes each stone's number on it, if the stone is wide enough to hold that with a space to spare.
pub fn Picture.paint_numbers(self, edit frame: Frame, layout: Layout) {
  for index, stone in layout.stones {
    if not @has_room_for_number(stone, index + 1) { continue }
    number = "{index + 1}"
    (column, row) = @cell_at(stone.center.vector() - vec2(F64(number.size - 1) * @dot, 0.0))
    frame.put(column, row, number, Style { bold: true })
  }
}

pub fn Picture.has_room_for_number(self, stone: Stone, number: Int) -> Bool {
  F64(2 * stone.radius) >= dots_for_number("{number}".size) * @dot
}

// How many dots wide two stones have to be for numbers of this many digits never to touch.
pub fn dots_for_number(digits: Int) -> F64 { vec2(F64(2 * digits + 2), 4.0).length() }
