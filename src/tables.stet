// A table of words and figures, as the job sheet, the quote and the stock page show it.
import markup
import unicode

// The first row holds the headings, and the columns in `numeric` are aligned to the right.
pub data Table { rows: List<List<Text>>, numeric: List<Size> }

pub fn Table.text(self) -> Text {
  unicode.format_table(@rows, List.filled_by(@rows[0].size, column => if @numeric.has(column) {
    unicode.Align.right
  } else {
    :left
  }))
}

pub fn Table.html(self) -> Html {
  var rows = List<Html>()
  for index, row in @rows {
    var cells = List<Html>()
    for column, cell in row {
      class = if @numeric.has(column) { "number" } else { "words" }
      cells.push(
        if index == 0 {
          "<th class=\"{class}\">{cell}</th>"
        } else {
          "<td class=\"{class}\">{cell}</td>"
        }
      )
    }

    rows.push("<tr>{cells}</tr>\n")
  }

  "<table>\n{rows}</table>"
}
