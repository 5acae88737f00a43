import ./design { Design, Part, Row }
import ./desk { Desk, back_tab, down, escape, example_stock, left, page_down, right, up }
import ./quote_text { Pricing, QuoteText }
import ./rates { Rates }
import ./samples { at, corner, rubies, square_knots, stock_of }
import ./shapes { Shape }
import ./spares { SparePercent }
import ./stock { Mm, Stock }

test "the screen shows the parts and the totals" {
  var desk = Desk.example()
  screen = desk.press("")
  expect screen.contains("4 ruby row") and screen.contains("pendant 26.40 by 40.00 mm")
  expect screen.contains("216 stones, 4.5210 ct") and screen.contains("18K gold, 8.285 g")
}

test "the cursor moves by the chosen step, and stops at the center line" {
  var desk = Desk.example()
  expect desk.press("{right}{down}.{right}.{up}").contains("cursor 0.60, -1.50")
  expect desk.press(left).contains("cursor 0.00, -1.50")
}

test "Tab goes round the parts, and shows the settings and stones of each" {
  var desk = Desk.example()
  screen = desk.press("\t\t")
  expect screen.contains("largest 1.75 mm") and screen.contains("set: 14×1.75")
  expect screen.contains("cursor 0.00, 6.00")
  _ = desk.press(back_tab.repeat(3))
  expect desk.app.selected == :part(5)
}

test "the screen can be drawn at any size and zoom" {
  var desk = Desk.example()
  desk.session.resize(each((0, 0), (1, 1), (36, 4), (200, 60)))
  _ = desk.press(each("", "\tzzzzzz"))
  expect not desk.session.has_quit()
}

test "the stock shows what's used and left, and scrolls" {
  var desk = Desk.example()
  expect desk.press("s").contains("D-150   1.50 mm diamond    200    54   146")
  expect desk.press(down.repeat(9)).contains("S-500") and desk.app.cursor.y == 0
  expect not desk.press(escape).contains("S-500")
}

test "the stock shows the spares, and follows a change and its undoing" {
  var desk = Desk.new(Desk.example().app.design, Stock.from_csv(example_stock), spares: 5)
  at_first = desk.press("s")
  expect at_first.contains("Held  Used  Spare  Left")
  expect at_first.contains("D-135   1.35 mm diamond    240   120      6   114")
  expect desk.press("q{back_tab}xs").contains("D-135   1.35 mm diamond    240     0      0   240")
  expect desk.press("qus").contains("D-135   1.35 mm diamond    240   120      6   114")
}

test "spares don't push what's left off the stock page, however long a kind's name is" {
  kind = "x".repeat(each(30..=45))
  parts = [Part { form: :main_stone(at(0.0, 0.0)), kind, largest: 2, smallest: 2 }]
  (design, stock) = (Design { outline: square_knots(40.0), parts }, stock_of(["P,{kind},2,999"]))
  var desk = Desk.new(design, stock, spares: 5)
  expect desk.press("s").contains("999     1      1   997")
}

// The lines of the stock page, from its top border on, with one stone set of a kind with a long
// name.
fn stock_page(spares: SparePercent) -> List<Text> {
  stock = stock_of(["P,customer's unheated burmese pigeon blood ruby,2,999"])
  var desk = Desk.new(Design { outline: square_knots(40.0) }, stock, spares: spares)
  lines = desk.press("ms").lines()
  top = lines.find_where(line => line.contains("Stock (Esc")) else panic("the page is open")
  lines[top..].map(line => "{line}")
}

fn dialog_width(top_border: Str) -> Int {
  top_border.cut_text("╮").0.cut_text("╭").1.map(inside => inside.char_count() + 2) else 0
}

test "the stock page cuts a long kind's line without spares, and is wider and wraps it with them" {
  (plain, spared) = (stock_page(0), stock_page(5))
  expect dialog_width(plain[0]) == 74 and plain[2].contains("999 …") and plain[3].contains("╰")
  expect dialog_width(spared[0]) == 80 and spared[2].contains("999     1      1   997")
  expect spared[3].contains("blood ruby")
}

test "the list of keys fits a small terminal, and keys do nothing behind it" {
  var desk = Desk.example()
  screen = desk.press("?m")
  expect screen.contains("You work on the right half")
    and screen.contains("p    print      q  quit")
  expect desk.app.design == Desk.example().app.design
}

// Draws a T as far as the foot of its stem, and returns the lines of the screen that only show
// that.
fn stem_as_drawn(start: Str, mark_joint: Str) -> List<Text> {
  var desk = Desk.new(Design { outline: Shape.oval.knots() }, stock_of(["R,ruby,2,99"]))
  screen = desk.press("{right.repeat(20)}{start}{left.repeat(20)}{mark_joint}{down.repeat(32)}")
  screen.lines()[13..17].map(line => "{line}")
}

test "a stem is shown straight as it's drawn, even from a smooth point, but an outline is curved" {
  expect stem_as_drawn("r", " ") == stem_as_drawn("r", "v")
  expect stem_as_drawn("o ", " ") != stem_as_drawn("o ", "v")
}

// A long taper that's selected, with one pair in each of this many sizes. It runs off the plate and
// crosses itself, so it has other warnings too.
fn short_of_sizes(count: Int, rates: Rates? = none) -> Desk {
  knots = [
    (6.0, -100.0),
    (6.0, 90.0),
    (30.0, 90.0),
    (30.0, -90.0),
    (60.0, -90.0),
    (60.0, 80.0),
    (20.0, 80.0),
  ].map(((x, y)) => corner(x, y))
  row = rubies(:row(Row { knots, taper: :tail }), 5, 1)
  packets = List.filled_by(count, index => "R{index},ruby,{Mm.units(100 + 400 * index / count)},2")
  var desk =
    Desk.new(Design { outline: square_knots(196.0), parts: [row] }, stock_of(packets), rates)
  _ = desk.press("\t")
  desk
}

// The words to the right of the drawing, as one line.
fn sidebar_words(screen: Str) -> Text {
  screen.replace("┃", "")
    .lines()
    .filter_map(line => line.cut_text("│").1)
    .flat_map(rest => rest.words().list())
    .join(" ")
}

test "all of the selected part's warnings can be read at 80 by 24, even with dozens of sizes" {
  count = each(1..=36)
  var desk = short_of_sizes(count)
  (words, problems) = (sidebar_words(desk.press("")), sheet_text.problems(desk.app.plan.value, 0))
  expect problems.size >= 3 and problems.all(problem => words.contains(problem))
  expect words.contains("1 ruby row") and words.contains("largest 5.00 mm")
  if count <= 20 {
    expect words.ends_with("{desk.app.plan.layout.stones.size} stones")
  }
}

test "a warning that's too long for the whole screen can be scrolled to its end" {
  var desk = short_of_sizes(90)
  problems = sheet_text.problems(desk.app.plan.value, 0)
  at_first = sidebar_words(desk.press(""))
  expect not problems.all(problem => at_first.contains(problem))
  words = sidebar_words(desk.press(page_down))
  expect problems.all(problem => words.contains(problem))
}

test "a warning of a few sizes leaves the drawing its room" {
  row = rubies(:row(Row { knots: [corner(8.0, -15.0), corner(8.0, 15.0)], taper: :tail }), 3, 2)
  design = Design { outline: square_knots(40.0), parts: [row] }
  var desk = Desk.new(design, stock_of(["A,ruby,3,2", "B,ruby,2,4"]))
  screen = desk.press("\t")
  expect sidebar_words(screen).contains("20 left out, short of stock (6 of 3.00 mm, 14 of 2.00 mm)")
  expect screen.lines()[0].cut_text("│").0.char_count() == 46
}

test "with rates, the total follows each change and undo" {
  var desk = Desk.priced()
  expect desk.press("").contains("total ₹2,14,802")
  expect desk.press("a").contains("total ₹2,49,722")
  expect desk.press("u").contains("total ₹2,14,802")
}

test "the screen gives no total while a stone's price is unknown, and the quote says why" {
  var desk = Desk.priced(example_stock.replace("E-700,emerald,7.00,1,1.280,25000\n", ""))
  expect desk.press("").contains("total unknown")
  _ = desk.press("$")
  expect desk.press(page_down).contains("no 7.00 mm emerald is listed")
}

test "there's no total or quote without rates, or without an outline" {
  var desk = Desk.example()
  var blank = Desk.new(Design {}, stock_of([]), Rates { fine_gold_per_gram: 1 })
  (screen, empty) = (desk.press("$"), blank.press("$"))
  expect screen.contains("Rates are needed") and not screen.contains("total")
  expect empty.contains("Draw the outline first") and not empty.contains("total")
  expect desk.app.mode == :choosing and blank.app.mode == :choosing
}

fn Desk.quoted(self) -> QuoteText {
  QuoteText.of(@app.design, @app.plan.value, @app.pricing else panic("it has rates"))
}

test "$ shows all of the example's quote at once at 80 by 24" {
  var desk = Desk.priced()
  screen = desk.press("$")
  expect desk.quoted().text().lines().all(line => screen.contains(line))
  expect not desk.press(escape).contains("Subtotal")
}

test "nothing is cut from a quote that has long names, large amounts and many lines" {
  (kind, weight_and_rate) = each(
    ("customer's unheated burmese pigeon blood ruby", "0.5,8000"),
    ("x".repeat(90), "1000,10000000"),
  )
  sizes = List.filled_by(30, index => Mm.units(50 + index))
  var parts = List<Part>(), packets = "packet,kind,size_mm,count,carats_each,rate_per_carat\n"
  for index, size in sizes {
    parts.push(Part {
      form: :main_stone(at(5.0, F64(index - 15))),
      kind,
      largest: size,
      smallest: size,
    })

    packets.add("P{index},{kind},{size},1,{weight_and_rate}\n")
  }

  rates = Rates { fine_gold_per_gram: 9_999_999.99, least_making: 9_999_999.99 }
  var desk = Desk.new(Design { outline: square_knots(40.0), parts }, Stock.from_csv(packets), rates)
  var seen = desk.press("$")
  for _ in 0..15 { seen.add(desk.press(page_down)) }
  expect not seen.contains("…") and seen.contains("Weights are estimates")
  expect desk.quoted().charges.rows.all(row => row[1..].all(cell => seen.contains(cell)))
  expect seen.contains(kind[kind.size - 4..])
}

test "the total leaves the selected part's warnings readable at 80 by 24" {
  count = each(1, 8, 14, 20, 36)
  var desk = short_of_sizes(count, Rates { fine_gold_per_gram: 1 })
  words = sidebar_words(desk.press(""))
  expect sheet_text.problems(desk.app.plan.value, 0).all(problem => words.contains(problem))
  expect words.contains("1 ruby row") and (count > 20 or words.ends_with("total unknown $"))
}
