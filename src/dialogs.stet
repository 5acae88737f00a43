// The dialogs that open over the pendant: the stock page, the quote and the list of keys.
import unicode
import extra/term_ui as ui
import extra/tui { Run }
import ./app { App, Dialog }
import ./layout { Layout }
import ./quote_text { QuoteText }
import ./spares { SparePercent, Spares }
import ./tables { Table }

const help = """
  You work on the right half. The left is its mirror image.
  arrows  move the cursor            .    change its step
  z Z     zoom in, out               Tab  select the next part
  o       draw the outline           O    take a ready-made one

  m  main stone    r  row            c    cluster, or halo on a stone
  b  border        f  fill with pavé x    remove the selected part

  k    kind of stone                 - +  largest size
  t    a row's taper                 [ ]  smallest size
  1-9  a cluster's rings             PgDn PgUp  scroll long warnings

  n  go to the next point            g    grab the nearest and move it
  i  insert a point                  d    delete the nearest
  v  make it a corner, or smooth

  < >  margin      ( )  plate        a    gold alloy       $  quote
  u U  undo, redo  s    stock        p    print      q  quit
  """

// A dialog leaves the pendant showing on each side, unless it needs the whole width of the smallest
// terminal. Its text then has all of that but a border and a scroll bar.
const usual_width = 74
const full_width = 80
const full_columns = full_width - 5
const least_item_columns = 12

pub fn show(edit app: App, dialog: Dialog) {
  (title, (contents, width)) = match dialog {
    :help => ("Keys", (copy help, usual_width))
    :stock => ("Stock", stock_contents_and_width(app.plan.layout, app.spares))
    :quote => ("Quote", (quote_contents(app), full_width))
  }

  lines = contents.lines()
  ui.dialog(
    dialog.name,
    "{title} (Esc closes, arrows scroll)",
    width: :fixed(width),
    height: :at_most(lines.size + 2),
    () => {
      ui.scroll_list("lines", lines.size, index => ui.label(lines[index]))
      if ui.is_pressed(:escape) or ui.is_pressed(:enter) or ui.is_pressed(:char('q')) {
        app.cancel()
      }
    },
  )
}

// The column of spares would push what's left out of view, so the page makes room for it.
fn stock_contents_and_width(layout: Layout, percent: SparePercent) -> (Text, Int) {
  listed = stock_table(layout, percent)
  if percent > 0 { (narrowed(listed, 1).text(), full_width) } else { (listed.text(), usual_width) }
}

fn stock_table(layout: Layout, percent: SparePercent) -> Table {
  // Each packet's row has its spares and what's left after them, as the job sheet does.
  claim result.rows.size == layout.stock.packets.size + 1
  claim every index, packet in layout.stock.packets {
    spares = Spares.of(layout, index, percent)
    result.cell(index + 1, "Packet") == packet.label
      and result.cell(index + 1, "Left") == "{spares.left}"
      and (percent == 0 or result.cell(index + 1, "Spare") == "{spares.count}")
  }

  claim percent > 0 or result.columns_called("Spare") == 0

  var rows: List<List<Text>> = [["Packet", "Stone", "Held", "Used", "Spare", "Left"]]
  for index, packet in layout.stock.packets {
    spares = Spares.of(layout, index, percent)
    rows.push([
      packet.label,
      packet.description(),
      "{packet.count}",
      "{layout.used(index)}",
      "{spares.count}",
      "{spares.left}",
    ])
  }

  spares.as_shown(Table { rows, numeric: [2, 3, 4, 5] }, percent)
}

// It has no blank lines, so that a usual quote needs no scrolling.
fn quote_contents(app: App) -> Text {
  pricing = app.pricing else panic("the quote is only opened with rates")
  shown = QuoteText.of(app.design, app.plan.value, pricing)
  paragraphs = ["{shown.title}. {shown.summary}", narrowed(shown.charges, 0).text()] + shown.notes
  paragraphs.join("\n")
    .lines()
    .filter(line => line != "")
    .flat_map(line => wrapped(line, full_columns))
    .join("\n")
}

// Wraps one column, so that a kind with a long name doesn't push the figures out of line.
fn narrowed(whole: Table, column: Size) -> Table {
  others = Table { ..whole, rows: whole.rows.map(row => row[..column] + [""] + row[column + 1..]) }
  taken = others.text().lines().map(line => unicode.display_width(line)).max() else 0
  var rows = List<List<Text>>()
  for row in whole.rows {
    for index, words in wrapped(row[column], max(full_columns - taken, least_item_columns)) {
      rows.push(
        if index == 0 {
          row[..column] + [words] + row[column + 1..]
        } else {
          List.filled(column, "") + [words]
        }
      )
    }
  }

  Table { ..whole, rows }
}

fn wrapped(text: Str, columns: Size) -> List<Text> {
  tui.wrap([Run { text }], columns).map(runs => "{runs.map(run => run.text).join("").trim_end()}")
}
