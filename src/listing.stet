// Finds what a line of a CSV file is about, so that a mistake in it can be reported by name.
import csv

// The cell in this column of the row that starts on this line, even if that row is too long or too
// short, as when an amount is written with commas.
pub fn name_on_line(text: Str, line: Int, column: Str) -> Text? {
  var reader = csv.reader(text, ',')
  if not reader.next() { return none }
  position = try reader.row.find_where(heading => heading == column)
  while reader.next() {
    if reader.line == line { return "{(try reader.row.get(position)).trim()}" }
  }

  none
}
