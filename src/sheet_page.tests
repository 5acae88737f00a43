import ./arrange { arrange }
import ./design { Part }
import ./samples { at, square_knots, stock_of }

fn page_with(kind: Text, count: Int) -> Text {
  parts: List<Part> = [Part { form: :main_stone(at(5.0, 2.0)), kind, largest: 3, smallest: 3 }]
  design = Design { outline: square_knots(20.0), parts }
  page(design, arrange(design, stock_of(["P1,{kind},3,{count}"]))).into_text()
}

test "the map has the outline, and each stone at its true place and size with its number" {
  html = page_with("ruby", 2)
  expect html.contains(`viewBox="-11000 -11000 22000 22000"`)
    and html.contains("10000,-10000 10000,10000")
  expect html.count("<circle") == 2
    and html.contains(`cx="-5000" cy="2000" r="1500" fill="#f7b4bf"`)
  expect html.contains(`<text x="-5000" y="2504" font-size="1400">2</text>`)
  expect html.contains(">P1</td>")
    and html.contains("Estimated metal weight")
    and not html.contains("Not set")
}

test "the page says what was left out, and a name can't add markup to it" {
  expect page_with("<b>opal", 1).contains(
    "<li>Part 1, &lt;b&gt;opal main stone: 2 left out, short of stock (2 of 3.00 mm)</li>"
  )
}

test "kinds that have no usual color get different ones" {
  stock = stock_of(["Z,jade,2,0", "A,opal,2,1", "B,burma ruby,2,1", "C,onyx,2,1"])
  parts = List.filled_by(3, index => Part {
    form: :main_stone(at(0.0, 3.0 * F64(index))),
    kind: stock.kinds()[index],
    largest: 2,
    smallest: 2,
  })

  layout = arrange(Design { outline: square_knots(20.0), parts }, stock).layout
  expect tint.of_stones(layout) == [:violet, :red, :orange]
}
