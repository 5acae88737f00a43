// What the screen shows: the pendant, and beside it the parts, their settings and the totals.
import extra/term_ui as ui
import extra/tui { Style }
import ./app { App }
import ./bench { trouble }
import ./design { Part }
import ./gold
import ./keys
import ./pages
import ./requisition
import ./sheet { mm_text }

const sidebar_width = 32
const heading = Style { bold: true }
const muted = Style { dim: true }

pub fn show(edit app: App) {
  ui.intercept_keys(event => keys.handle(edit app, event))
  ui.row(height: :fill, gap: 1, () => {
    ui.canvas((edit frame) => bench.paint(edit frame, app))
    ui.separator()
    ui.column(width: :fixed(sidebar_width), () => sidebar(app))
  })

  if not app.save_problem.is_empty() { ui.label(app.save_problem, style: trouble) }
  status_line(app)
  ui.column(height: :fixed(2), () => ui.text(keys.hints(app), style: muted))
  if app.mode is :reading(page) { pages.show(edit app, page) }
}

fn sidebar(app: App) {
  _ = ui.list(
    "parts",
    app.design.parts.size + 1,
    app.selected.position(),
    takes_focus: false,
    position => if position == 0 { ui.label("  outline") } else { part_line(app, position - 1) },
  )
  if app.selected is :part(index) {
    ui.separator()
    part_settings(app.design.parts[index])
    part_outcome(app, index)
  }

  ui.separator()
  totals(app)
}

fn part_line(app: App, index: Size) {
  part = app.design.parts[index]
  count = app.plan.layout.stones.count(stone => stone.part == index)
  is_whole = sheet.problems(app.plan, index).is_empty()
  ui.row(() => {
    ui.label("{index + 1} {part.kind} {part.form.title()}", width: :fill)
    if is_whole { ui.label(" {count}") } else { ui.label(" × {count}", style: trouble) }
  })
}

// A value, with the keys that change it.
fn setting(value: Str, its_keys: Str) {
  ui.row(() => {
    ui.label(value, width: :fill)
    ui.label(" {its_keys}", style: muted)
  })
}

fn part_settings(part: Part) {
  setting(part.kind, "k")
  if part.form is :main_stone(_) { return setting("{part.largest} mm", "- +") }

  setting("largest {part.largest} mm", "- +")
  setting("smallest {part.smallest} mm", "[ ]")
  if part.form is :row(row) { setting(row.taper.title, "t") }
  if part.form is :cluster(cluster) { setting(cluster.rings.with_noun("ring", "rings"), "1-9") }
}

// The sizes that were picked, and what was left out.
fn part_outcome(app: App, index: Size) {
  var counts = Map<Int, Int>()
  for stone in app.plan.layout.stones {
    if stone.part == index { counts.increment(2 * stone.radius) }
  }

  if counts.size > 0 {
    ui.text("set: {counts.map((size, count) => "{count}×{mm_text(size)}").join(" ")}")
  }

  for problem in sheet.problems(app.plan, index) { ui.text(problem, style: trouble) }
}

fn totals(app: App) {
  (layout, plate) = (app.plan.layout, app.design.plate)
  setting("margin {app.design.margin} mm", "< >")
  setting("plate {plate.thickness} mm", "( )")
  setting("{plate.alloy.karats}K gold, {gold.estimate(layout, plate).net.to_fixed(3)} g", "a")
  carats = if requisition.total_carats(layout) is some(total) { ", {total} ct" } else { "" }
  ui.label("{layout.stones.size.with_noun("stone", "stones")}{carats}", style: heading)
}

fn status_line(app: App) {
  if not app.notice.is_empty() { return ui.text(app.notice, style: heading) }
  place = "cursor {mm_text(app.cursor.x)}, {mm_text(app.cursor.y)}"
  size = if app.plan.layout.outline.bounds() is some(bounds) {
    "   pendant {sheet.size_text(bounds)}"
  } else {
    ""
  }

  ui.label("{place}   step {mm_text(app.step.microns)} (.){size}")
}
