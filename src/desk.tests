// Runs the editor with no terminal, for the tests that type into it.
import json
import extra/term_ui as ui
import ./app { App }
import ./arrange { arrange }
import ./design { Design }
import ./quote_text { Pricing }
import ./rates { Rates }
import ./spares { SparePercent }
import ./stock { Stock }
import ./view

pub const up = "\x1b[A"
pub const down = "\x1b[B"
pub const right = "\x1b[C"
pub const left = "\x1b[D"
pub const page_down = "\x1b[6~"
pub const backspace = "\x7f"
pub const delete = "\x1b[3~"
pub const escape = "\x1b"
pub const back_tab = "\x1b[Z"

pub const example_stock: Str = embed "../examples/stock.csv"
pub const example_rates: Str = embed "../examples/rates.csv"
pub const example_design: Str = embed "../examples/drop/design.json"

pub data Desk { app: App, session: ui.Session }

pub fn Desk.new(
  design: Design,
  stock: Stock,
  rates: Rates? = none,
  spares: SparePercent = 0,
) -> Desk {
  pricing = rates.map(given => Pricing { job_name: "drop", rates: given })
  Desk {
    app: App.new(design, arrange(design, stock), pricing, spares),
    session: ui.Session.new((80, 24)),
  }
}

pub fn Desk.blank() -> Desk { Desk.new(Design {}, Stock.from_csv(example_stock)) }

pub fn Desk.example() -> Desk {
  Desk.new(json.decode<Design>(example_design), Stock.from_csv(example_stock))
}

// The example drop with the example's rates.
pub fn Desk.priced(packets: Str = example_stock) -> Desk {
  Desk.new(
    json.decode<Design>(example_design),
    Stock.from_csv(packets),
    Rates.from_csv(example_rates),
  )
}

// Returns the text on the screen afterward.
pub fn Desk.press(edit self, keys: Str) -> Text {
  @session.send_keys(keys, uses_alt: false)
  @session.render((edit provider) => with ui.View = edit provider { view.show(edit @app) }).text()
}
