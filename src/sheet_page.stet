// The job sheet as a page to print, with the setting map drawn to scale.
import markup
import ./arrange { is_arranged }
import ./design { Design }
import ./layout { Layout }
import ./outline { Bounds, Outline }
import ./plan { Plan }
import ./sheet_text
import ./spares { SparePercent }
import ./tint { Tint }

const style: Html = embed "sheet_page.html"

// The blank space around the outline, in microns.
const padding = 1000

pub fn page(design: Design, plan: Plan, percent: SparePercent = 0) -> Html {
  proved require is_arranged(design, plan)

  layout = plan.layout
  left_out: List<Html> = sheet_text.warnings(design, plan).map(line => "<li>{line}</li>")
  warnings: Html = if left_out.is_empty() {
    ""
  } else {
    "<h2>Not set as drawn</h2><ul>{left_out}</ul>"
  }

  drawing: Html = if layout.outline.bounds() is some(bounds) { map(layout, bounds) } else { "" }
  notes: List<Html> = sheet_text.spares_notes(layout, percent).map(line => "\n<p>{line}</p>")
  """
    <!doctype html>
    <meta charset="utf-8">
    <title>Pendant job sheet</title>
    {style}
    <h1>Pendant job sheet</h1>
    <p>{sheet_text.summary(layout)}</p>
    {warnings}
    <h2>Setting map, from the front</h2>
    {drawing}
    <h2>Stones to issue</h2>
    {sheet_text.requisition_table(layout, percent).html()}{notes}
    <h2>Metal</h2>
    {sheet_text.metal_table(design, layout).html()}
    <p>{sheet_text.metal_note}</p>
    <h2>Settings, from the center line and the top</h2>
    {sheet_text.settings_table(layout).html()}
    """
}

pub fn view_box(bounds: Bounds) -> Text {
  (left, top) = (-bounds.half_width - padding, bounds.top - padding)
  "{left} {top} {-2 * left} {bounds.bottom + padding - top}"
}

pub fn corners(outline: Outline) -> Text {
  outline.edges.map(edge => "{edge.from.x},{edge.from.y}").join(" ")
}

// Its units are microns.
fn map(layout: Layout, bounds: Bounds) -> Html {
  tints = tint.of_stones(layout)
  stones = List.filled_by(layout.stones.size, index => numbered_stone(layout, index, tints[index]))
  """
    <svg viewBox="{view_box(bounds)}" font-family="sans-serif" text-anchor="middle">
    <polygon points="{corners(layout.outline)}" fill="#f8e9b5" stroke="#000" stroke-width="60"/>
    {stones}</svg>
    """
}

fn numbered_stone(layout: Layout, index: Size, color: Tint) -> Html {
  stone = layout.stones[index]
  number = "{index + 1}"
  font_size = min(stone.radius * 14 / (5 * max(number.size, 3)), 1800)
  (x, y) = (stone.center.x, stone.center.y)
  """
    <circle cx="{x}" cy="{y}" r="{stone.radius}" fill="{color.paper}" stroke="#000" stroke-width="30"/>
    <text x="{x}" y="{y + font_size * 36 / 100}" font-size="{font_size}">{number}</text>

    """
}
