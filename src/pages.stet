// The pages that open over the pendant: the stock, the quote and the list of keys.
import unicode
import extra/term_ui as ui
import extra/tui { Run }
import ./app { App, Page }
import ./bill { Bill }
import ./layout { Layout }
import ./sheet { Table }

const help = """
  You work on the right half. The left is its mirror image.
  arrows  move the cursor            .    change its step
  z Z     zoom in, out               Tab  select the next part
  o       draw the outline           O    take a ready-made one

  m  main stone    r  row            c    cluster, or halo on a stone
  b  border        f  fill with pavé x    remove the selected part

  k    kind of stone                 - +  largest size
  t    a row's taper                 [ ]  smallest size
  1-9  a cluster's rings             PgDn PgUp  scroll long warnings

  n  go to the next point            g    grab the nearest and move it
  i  insert a point                  d    delete the nearest
  v  make it a corner, or smooth

  < >  margin      ( )  plate        a    gold alloy       $  quote
  u U  undo, redo  s    stock        p    print      q  quit
  """

// The quote takes the whole width of the smallest terminal, less its border and its scroll bar.
const quote_width = 80
const quote_columns = quote_width - 5
const least_item_columns = 12

pub fn show(edit app: App, page: Page) {
  (title, contents, width) = match page {
    :help => ("Keys", copy help, 74)
    :stock => ("Stock", stock_table(app.plan.layout).text(), 74)
    :quote => ("Quote", quote_text(app), quote_width)
  }

  lines = contents.lines()
  ui.dialog(
    page.name,
    "{title} (Esc closes, arrows scroll)",
    width: :fixed(width),
    height: :at_most(lines.size + 2),
    () => {
      ui.scroll_list("lines", lines.size, index => ui.label(lines[index]))
      if ui.is_pressed(:escape) or ui.is_pressed(:enter) or ui.is_pressed(:char('q')) {
        app.cancel()
      }
    },
  )
}

fn stock_table(layout: Layout) -> Table {
  var rows: List<List<Text>> = [["Packet", "Stone", "Held", "Used", "Left"]]
  for index, packet in layout.stock.packets {
    rows.push([
      packet.label,
      packet.description(),
      "{packet.count}",
      "{layout.used(index)}",
      "{layout.left(index)}",
    ])
  }

  Table { rows, numeric: [2, 3, 4] }
}

// It has no blank lines, so that a usual quote needs no scrolling.
fn quote_text(app: App) -> Text {
  pricing = app.pricing else panic("the quote is only opened with rates")
  shown = Bill.of(app.design, app.plan.value, pricing)
  paragraphs = ["{shown.title}. {shown.summary}", narrowed(shown.charges).text()] + shown.notes
  paragraphs.join("\n")
    .lines()
    .filter(line => line != "")
    .flat_map(line => wrapped(line, quote_columns))
    .join("\n")
}

// Wraps the first column, so that a kind with a long name doesn't push the amounts out of line.
fn narrowed(charges: Table) -> Table {
  figures = Table { rows: charges.rows.map(row => [""] + row[1..]), numeric: charges.numeric }
  taken = figures.text().lines().map(line => unicode.display_width(line)).max() else 0
  var rows = List<List<Text>>()
  for row in charges.rows {
    for index, words in wrapped(row[0], max(quote_columns - taken, least_item_columns)) {
      rows.push(if index == 0 { [words] + row[1..] } else { [words] })
    }
  }

  Table { ..charges, rows }
}

fn wrapped(text: Str, columns: Size) -> List<Text> {
  tui.wrap([Run { text }], columns).map(runs => "{runs.map(run => run.text).join("").trim_end()}")
}
