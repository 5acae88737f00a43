// A table of words and figures, as the job sheet, the quote and the stock page show it.
import markup
import unicode

// The first row holds the headings, and the columns in `numeric` are aligned to the right.
pub data Table { rows: List<List<Text>>, numeric: List<Size> }

// What a row has under this heading.
pub spec fn Table.cell(self, row: Int, heading: Str) -> Text? {
  headings = try @rows.first()
  (try @rows.get(row)).get(try headings.find(heading))
}

pub spec fn Table.columns_called(self, heading: Str) -> Int {
  headings = @rows.first() else return 0
  headings.count(other => other == heading)
}

// The table with this column taken out.
pub fn Table.without(take self, heading: Str) -> Table {
  claim result.rows.size == (old @rows).size
  claim result.columns_called(heading) == (old self).columns_called(heading) - 1
  claim every row in 0..result.rows.size {
    every other: Str {
      other == heading or result.cell(row, other) == (old self).cell(row, other)
    }
  }

  gone = @rows[0].find(heading) else panic("the table has that column")
  var rows = take @rows
  for edit row in rows { _ = row.remove(gone) }
  numeric: List<Size> = @numeric
    .filter(column => column != gone)
    .map(column => if column > gone { column - 1 } else { column })
  Table { rows, numeric }
}

pub fn Table.text(self) -> Text {
  unicode.format_table(@rows, List.filled_by(@rows[0].size, column => if @numeric.has(column) {
    unicode.Align.right
  } else {
    :left
  }))
}

pub fn Table.html(self) -> Html {
  var rows = List<Html>()
  for index, row in @rows {
    var cells = List<Html>()
    for column, cell in row {
      class = if @numeric.has(column) { "number" } else { "words" }
      cells.push(
        if index == 0 {
          "<th class=\"{class}\">{cell}</th>"
        } else {
          "<td class=\"{class}\">{cell}</td>"
        }
      )
    }

    rows.push("<tr>{cells}</tr>\n")
  }

  "<table>\n{rows}</table>"
}
