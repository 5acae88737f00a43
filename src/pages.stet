// The pages that open over the pendant: the stock, the quote and the list of keys.
import unicode
import extra/term_ui as ui
import extra/tui { Run }
import ./app { App, Page }
import ./bill { Bill }
import ./layout { Layout }
import ./sheet { spare_cell }
import ./spares { SparePercent, Spares }
import ./tables { Table }

const help = """
  You work on the right half. The left is its mirror image.
  arrows  move the cursor            .    change its step
  z Z     zoom in, out               Tab  select the next part
  o       draw the outline           O    take a ready-made one

  m  main stone    r  row            c    cluster, or halo on a stone
  b  border        f  fill with pavé x    remove the selected part

  k    kind of stone                 - +  largest size
  t    a row's taper                 [ ]  smallest size
  1-9  a cluster's rings             PgDn PgUp  scroll long warnings

  n  go to the next point            g    grab the nearest and move it
  i  insert a point                  d    delete the nearest
  v  make it a corner, or smooth

  < >  margin      ( )  plate        a    gold alloy       $  quote
  u U  undo, redo  s    stock        p    print      q  quit
  """

// The quote and the stock with spares take the whole width of the smallest terminal, less a border
// and a scroll bar.
const full_width = 80
const full_columns = full_width - 5
const least_item_columns = 12

pub fn show(edit app: App, page: Page) {
  (title, contents, width) = match page {
    :help => ("Keys", copy help, 74)
    :stock => {
      listed = stock_table(app.plan.layout, app.spares)
      if app.spares > 0 {
        ("Stock", narrowed(listed, 1).text(), full_width)
      } else {
        ("Stock", listed.text(), 74)
      }
    }
    :quote => ("Quote", quote_text(app), full_width)
  }

  lines = contents.lines()
  ui.dialog(
    page.name,
    "{title} (Esc closes, arrows scroll)",
    width: :fixed(width),
    height: :at_most(lines.size + 2),
    () => {
      ui.scroll_list("lines", lines.size, index => ui.label(lines[index]))
      if ui.is_pressed(:escape) or ui.is_pressed(:enter) or ui.is_pressed(:char('q')) {
        app.cancel()
      }
    },
  )
}

fn stock_table(layout: Layout, percent: SparePercent) -> Table {
  // Each packet's row has its spares and what's left after them, as the job sheet does.
  claim result.rows.size == layout.stock.packets.size + 1
  claim every index, packet in layout.stock.packets {
    spares = Spares.of(layout, index, percent)
    result.rows[index + 1][0] == packet.label
      and result.rows[index + 1][if percent > 0 { 5 } else { 4 }] == "{spares.left}"
      and (percent == 0 or result.rows[index + 1][4] == "{spares.count}")
  }

  var rows: List<List<Text>> = [
    ["Packet", "Stone", "Held", "Used"] + spare_cell(percent, "Spare") + ["Left"],
  ]
  for index, packet in layout.stock.packets {
    spares = Spares.of(layout, index, percent)
    rows.push(
      [packet.label, packet.description(), "{packet.count}", "{layout.used(index)}"]
        + spare_cell(percent, "{spares.count}")
        + ["{spares.left}"]
    )
  }

  Table { rows, numeric: if percent > 0 { [2, 3, 4, 5] } else { [2, 3, 4] } }
}

// It has no blank lines, so that a usual quote needs no scrolling.
fn quote_text(app: App) -> Text {
  pricing = app.pricing else panic("the quote is only opened with rates")
  shown = Bill.of(app.design, app.plan.value, pricing)
  paragraphs = ["{shown.title}. {shown.summary}", narrowed(shown.charges, 0).text()] + shown.notes
  paragraphs.join("\n")
    .lines()
    .filter(line => line != "")
    .flat_map(line => wrapped(line, full_columns))
    .join("\n")
}

// Wraps one column, so that a kind with a long name doesn't push the figures out of line.
fn narrowed(whole: Table, column: Size) -> Table {
  others = Table { ..whole, rows: whole.rows.map(row => row[..column] + [""] + row[column + 1..]) }
  taken = others.text().lines().map(line => unicode.display_width(line)).max() else 0
  var rows = List<List<Text>>()
  for row in whole.rows {
    for index, words in wrapped(row[column], max(full_columns - taken, least_item_columns)) {
      rows.push(
        if index == 0 {
          row[..column] + [words] + row[column + 1..]
        } else {
          List.filled(column, "") + [words]
        }
      )
    }
  }

  Table { ..whole, rows }
}

fn wrapped(text: Str, columns: Size) -> List<Text> {
  tui.wrap([Run { text }], columns).map(runs => "{runs.map(run => run.text).join("").trim_end()}")
}
