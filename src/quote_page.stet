// The quote as a page for the customer, with a picture of the finished piece.
import markup
import ./arrange { is_arranged }
import ./design { Design }
import ./hue { Hue }
import ./piece { Gem }
import ./plan { Plan }
import ./quote_text { Pricing, QuoteText }
import ./sheet_page
import ./stock { Stock }

const style: Html = embed "quote_page.html"

pub fn page(design: Design, plan: Plan, pricing: Pricing) -> Html {
  proved require is_arranged(design, plan)

  shown = QuoteText.of(design, plan, pricing)
  notes: List<Html> = shown.notes.map(note => "<p>{note}</p>\n")
  """
    <!doctype html>
    <meta charset="utf-8">
    <meta name="viewport" content="width=device-width, initial-scale=1">
    <title>{shown.title}</title>
    {style}
    <header><h1>{shown.title}</h1><p>{shown.summary}</p></header>
    <figure>{picture(design, plan)}
    <figcaption>The colors are only a guide.</figcaption></figure>
    {shown.charges.html()}
    {notes}
    """
}

// Its units are microns.
fn picture(design: Design, plan: Plan) -> Html {
  outline = plan.layout.outline
  bounds = outline.bounds() else panic("there's no quote without an outline")
  stones = piece.gems(design, plan).map(gem => stone(gem, plan.layout.stock))
  """
    <svg viewBox="{sheet_page.view_box(bounds)}" role="img" aria-label="The finished pendant">
    <defs>
    <linearGradient id="gold" x2="1" y2="1"><stop stop-color="#f6e3a1"/><stop offset="1" stop-color="#cfa23f"/></linearGradient>
    {Hue.all.map(sparkle)}</defs>
    <polygon points="{sheet_page.corners(outline)}" fill="url(#gold)" stroke="#9a7420" stroke-width="100"/>
    {stones}</svg>
    """
}

// A stone's color, lit from the top left.
fn sparkle(hue: Hue) -> Html {
  """
    <radialGradient id="{hue.name}" fx="0.35" fy="0.3"><stop stop-color="#fff"/><stop offset="0.8" stop-color="{hue.fill}"/></radialGradient>

    """
}

fn stone(gem: Gem, stock: Stock) -> Html {
  fill = "url(#{Hue.of(gem.source.kind_and_size(stock).0).name})"
  (center, radius) = (gem.place.center, gem.place.radius)
  """
    <circle cx="{center.x}" cy="{center.y}" r="{radius}" fill="{fill}" stroke="#7a5c18" stroke-width="40"/>

    """
}
