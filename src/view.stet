// What the screen shows: the pendant, and beside it the parts, their settings and the totals.
import extra/term_ui as ui
import extra/tui { Run, Style }
import ./app { App }
import ./bench { trouble }
import ./design { Part }
import ./dialogs
import ./gold
import ./keys
import ./quote { Quote }
import ./quote_text
import ./requisition
import ./sheet_text { mm_text }

const sidebar_width = 32
const divider_width = 3

// The most that a part's settings, the totals and their separators take, with a row of the list.
const rows_besides_outcome = 11

// A terminal that's too short even for these keeps its drawing.
const least_outcome_rows = 8

const heading = Style { bold: true }
const muted = Style { dim: true }

pub fn show(edit app: App) {
  ui.intercept_keys(event => keys.handle(edit app, event))
  ui.with_size((columns, rows) => ui.row(height: :fill, gap: 1, () => {
    ui.canvas((edit frame) => bench.paint(edit frame, app))
    ui.separator()
    sidebar(app, columns, rows)
  }))

  if not app.save_problem.is_empty() { ui.label(app.save_problem, style: trouble) }
  status_line(app)
  ui.column(height: :fixed(2), () => ui.text(keys.hints(app), style: muted))
  if app.mode is :reading(dialog) { dialogs.show(edit app, dialog) }
}

// It takes room from the drawing if the selected part's outcome wouldn't otherwise fit, and scrolls
// if even that isn't enough.
fn sidebar(app: App, columns: Size, rows: Size) {
  paragraphs = if app.selected is :part(index) { outcome(app, index) } else { List<Run>() }
  price_rows = if app.pricing is none { 0 } else { 1 }
  room = max(rows - rows_besides_outcome - price_rows, least_outcome_rows)
  var width = sidebar_width
  while width < columns - divider_width and rows_for(paragraphs, width) > room { width += 1 }

  ui.column(width: :fixed(width), () => {
    part_list(app)
    if rows_for(paragraphs, width) <= room {
      details(app, paragraphs)
    } else {
      ui.scroll(
        keys.details,
        takes_focus: false,
        height: :at_most(max(rows - 1, 0)),
        () => details(app, paragraphs),
      )
    }
  })
}

fn rows_for(paragraphs: [Run], width: Size) -> Int {
  paragraphs.sum(run => tui.wrap([run], width).size)
}

fn part_list(app: App) {
  _ = ui.list(
    "parts",
    app.design.parts.size + 1,
    app.selected.position(),
    takes_focus: false,
    position => if position == 0 { ui.label("  outline") } else { part_line(app, position - 1) },
  )
}

fn details(app: App, paragraphs: [Run]) {
  if app.selected is :part(index) {
    ui.separator()
    part_settings(app.design.parts[index])
    for run in paragraphs { ui.text(run.text, style: run.style) }
  }

  ui.separator()
  totals(app)
}

fn part_line(app: App, index: Size) {
  part = app.design.parts[index]
  count = app.plan.layout.stones.count(stone => stone.part == index)
  is_whole = sheet_text.problems(app.plan, index).is_empty()
  ui.row(() => {
    ui.label("{index + 1} {part.kind} {part.form.title()}", width: :fill)
    if is_whole { ui.label(" {count}") } else { ui.label(" × {count}", style: trouble) }
  })
}

// A value, with the keys that change it.
fn setting(value: Str, its_keys: Str) {
  ui.row(() => {
    ui.label(value, width: :fill)
    ui.label(" {its_keys}", style: muted)
  })
}

fn part_settings(part: Part) {
  setting(part.kind, "k")
  if part.form is :main_stone(_) { return setting("{part.largest} mm", "- +") }

  setting("largest {part.largest} mm", "- +")
  setting("smallest {part.smallest} mm", "[ ]")
  if part.form is :row(row) { setting(row.taper.title, "t") }
  if part.form is :cluster(cluster) { setting(cluster.rings.with_noun("ring", "rings"), "1-9") }
}

// The sizes that were picked, and what was left out.
fn outcome(app: App, index: Size) -> List<Run> {
  var counts = Map<Int, Int>()
  for stone in app.plan.layout.stones {
    if stone.part == index { counts.increment(2 * stone.radius) }
  }

  problems = sheet_text.problems(app.plan, index).map(text => Run { text, style: trouble })
  if counts.size == 0 { return problems }

  [Run { text: "set: {counts.map((size, count) => "{count}×{mm_text(size)}").join(" ")}" }]
    + problems
}

fn totals(app: App) {
  (layout, plate) = (app.plan.layout, app.design.plate)
  setting("margin {app.design.margin} mm", "< >")
  setting("plate {plate.thickness} mm", "( )")
  setting("{plate.alloy.karats}K gold, {gold.estimate(layout, plate).net.to_fixed(3)} g", "a")
  carats = if requisition.total_carats(layout) is some(total) { ", {total} ct" } else { "" }
  ui.label("{layout.stones.size.with_noun("stone", "stones")}{carats}", style: heading)
  if app.pricing is some(pricing) and layout.outline.is_drawn() {
    total = Quote.of(app.design, app.plan, pricing.rates).totals?.total
    setting("total {quote_text.amount_text(total)}", "$")
  }
}

fn status_line(app: App) {
  if not app.notice.is_empty() { return ui.text(app.notice, style: heading) }
  place = "cursor {mm_text(app.cursor.x)}, {mm_text(app.cursor.y)}"
  size = if app.plan.layout.outline.bounds() is some(bounds) {
    "   pendant {sheet_text.size_text(bounds)}"
  } else {
    ""
  }

  ui.label("{place}   step {mm_text(app.step.microns)} (.){size}")
}
