// The pages that open over the pendant: the stock, and the list of keys.
import extra/term_ui as ui
import ./app { App, Page }
import ./layout { Layout }
import ./sheet { Table }

const help = """
  You work on the right half. The left is its mirror image.
  arrows  move the cursor            .    change its step
  z Z     zoom in, out               Tab  select the next part
  o       draw the outline           O    take a ready-made one

  m  main stone    r  row            c    cluster, or halo on a stone
  b  border        f  fill with pavé x    remove the selected part

  k    kind of stone                 - +  largest size
  t    a row's taper                 [ ]  smallest size
  1-9  a cluster's rings             PgDn PgUp  scroll long warnings

  n  go to the next point            g    grab the nearest and move it
  i  insert a point                  d    delete the nearest
  v  make it a corner, or smooth

  < >  margin      ( )  plate        a    gold alloy
  u U  undo, redo  s    stock        p    print      q  quit
  """

pub fn show(edit app: App, page: Page) {
  (title, contents) = match page {
    :help => ("Keys", copy help)
    :stock => ("Stock", stock_table(app.plan.layout).text())
  }

  lines = contents.lines()
  ui.dialog(
    page.name,
    "{title} (Esc closes, arrows scroll)",
    width: :fixed(74),
    height: :at_most(lines.size + 2),
    () => {
      ui.scroll_list("lines", lines.size, index => ui.label(lines[index]))
      if ui.is_pressed(:escape) or ui.is_pressed(:enter) or ui.is_pressed(:char('q')) {
        app.cancel()
      }
    },
  )
}

fn stock_table(layout: Layout) -> Table {
  var rows: List<List<Text>> = [["Packet", "Stone", "Held", "Used", "Left"]]
  for index, packet in layout.stock.packets {
    rows.push([
      packet.label,
      packet.description(),
      "{packet.count}",
      "{layout.used(index)}",
      "{layout.left(index)}",
    ])
  }

  Table { rows, numeric: [2, 3, 4] }
}
