import json
import ./arrange { arrange }
import ./design { Part }
import ./desk { example_design, example_rates, example_stock }
import ./rates { Rates }
import ./samples { at, square_knots, stock_of }
import ./sketches { any_priced_job }

// The text between each `open` and the `close` after it.
fn between(text: Str, open: Str, close: Str) -> List<Text> {
  text.split_text(open).list()[1..].map(rest => "{rest.cut_text(close).0}")
}

test "the picture has an emerald that's still to buy, just as if it were set" {
  design = json.decode<Design>(example_design)
  stock = Stock.from_csv(example_stock.replace("emerald,7.00,1", "emerald,7.00,{each(0, 1)}"))
  pricing = Pricing { job_name: "drop", rates: Rates.from_csv(example_rates) }
  html = page(design, arrange(design, stock), pricing).into_text()
  expect html.count("<circle") == 216 and html.contains("₹2,14,802")
  expect html.contains(`cx="0" cy="6000" r="3500" fill="url(#green)"`)
    and html.contains(`id="green"`)
}

test "a name can't add markup to the page" {
  parts: List<Part> = [
    Part { form: :main_stone(at(0.0, 0.0)), kind: "<b>opal", largest: 3, smallest: 3 },
  ]
  design = Design { outline: square_knots(20.0), parts }
  pricing = Pricing { job_name: "<b>Shah", rates: Rates { fine_gold_per_gram: 1 } }
  html = page(design, arrange(design, stock_of([])), pricing).into_text()
  expect not html.contains("<b>")
    and html.contains("&lt;b&gt;Shah")
    and html.contains("&lt;b&gt;opal")
}

test "in any job, the page has the text's words, and each stone without a number" (seed: u64) {
  (design, stock, rates) = any_priced_job(seed)
  (plan, pricing) = (arrange(design, stock), Pricing { job_name: "job", rates })
  (html, shown) = (page(design, plan, pricing).into_text(), Bill.of(design, plan, pricing))
  expect between(html, "<h1>", "</h1>") == [shown.title]
  expect between(html, "<p>", "</p>") == [shown.summary] + shown.notes
  expect between(html, "<tr>", "</tr>").map(row => between(row, "\">", "</t")) == shown.charges.rows
  expect not html.contains("<text") and stock.packets.all(packet => not html.contains(packet.label))

  places = piece.gems(design, plan).map(gem => gem.place)
  expect between(html, "<circle ", " fill")
    == places.map(place => "cx=\"{place.center.x}\" cy=\"{place.center.y}\" r=\"{place.radius}\"")
}
