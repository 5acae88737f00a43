// Takes a printed sheet, quote or page apart, with none of the code that printed it.

// The text between each `open` and the `close` after it.
pub fn between(text: Str, open: Str, close: Str) -> List<Text> {
  text.split_text(open).list()[1..].map(rest => "{rest.cut_text(close).0}")
}

// The lines under a heading, or none if there's no such section.
pub fn section(text: Str, heading: Str) -> List<Text> {
  body = between(text, "{heading}\n", "\n\n").first() else return []
  body.lines().map(line => "{line}")
}

// The cells of each line that aren't empty. Two spaces set them apart.
pub fn cells(lines: [Text]) -> List<List<Text>> {
  lines.map(line => line.split_text("  ").map(cell => "{cell.trim()}").filter(cell => cell != ""))
}
