import json
import random
import ./arrange { arrange }
import ./design { Part }
import ./desk { example_design, example_rates, example_stock }
import ./rates { Rates }
import ./reader { between }
import ./samples { at, square_knots, stock_of }
import ./sketches { any_priced_job }

test "the picture has an emerald that's still to buy, just as if it were set" {
  design = json.decode<Design>(example_design)
  stock = Stock.from_csv(example_stock.replace("emerald,7.00,1", "emerald,7.00,{each(0, 1)}"))
  pricing = Pricing { job_name: "drop", rates: Rates.from_csv(example_rates) }
  html = page(design, arrange(design, stock), pricing).into_text()
  expect html.count("<circle") == 216 and html.contains("₹2,14,802")
  expect html.contains(`cx="0" cy="6000" r="3500" fill="url(#green)"`)
    and html.contains(`id="green"`)
}

// The color that each stone in the picture is filled with.
fn fills(html: Str) -> List<Text> {
  between(html, "<circle ", "/>").map(circle => {
    id = between(circle, "url(#", ")")[0]
    gradient = between(html, "<radialGradient id=\"{id}\"", "</radialGradient>")[0]
    between(gradient, "stop-color=\"", "\"")[1]
  })
}

// The page for a stone of each of these kinds, from a stock that lists them in another order.
fn page_of(kinds: [Text], seed: u64) -> Text {
  parts = List.filled_by(kinds.size, index => Part {
    form: :main_stone(at(0.0, 3.0 * F64(index) - 15.0)),
    kind: kinds[index],
    largest: 2,
    smallest: 2,
  })

  var lines = List.filled_by(kinds.size, index => "P{index},{kinds[index]},2,1")
  var rng = random.new(seed)
  rng.shuffle(edit lines)
  design = Design { outline: square_knots(40.0), parts }
  pricing = Pricing { job_name: "job", rates: Rates { fine_gold_per_gram: 1 } }
  page(design, arrange(design, stock_of(lines)), pricing).into_text()
}

const yellow = "#f2d024"
const white = "#fafafa"
const black = "#1c1c1c"
const red = "#b3123a"
const gray = "#9a9a9a"

test "a stone has the color in its name, or else is gray, whatever the stock's order" {
  kinds: List<Text> = [
    "yellow sapphire", "white cz", "black diamond", "red garnet", "peridot", "coloured glass",
  ]
  html = page_of(kinds, u64(each(0..4)))
  expect fills(html) == [yellow, white, black, red, gray, gray]
  expect html.contains("colors are only a guide")
}

// Each list is in the order in which its words count.
const color_words: List<(Text, Text)> = [
  ("white", white),
  ("yellow", yellow),
  ("orange", "#e8921a"),
  ("pink", "#f58fb9"),
  ("red", red),
  ("green", "#0b8a52"),
  ("blue", "#1f45b0"),
  ("purple", "#7d3fb0"),
  ("brown", "#7b4a24"),
  ("black", black),
]

const stone_words: List<(Text, Text)> = [
  ("diamond", "#cfe4ee"),
  ("ruby", red),
  ("emerald", "#0b8a52"),
  ("sapphire", "#1f45b0"),
  ("amethyst", "#7d3fb0"),
  ("citrine", "#e8921a"),
  ("coral", "#f2837b"),
  ("pearl", "#c9c5bd"),
]

test "any kind has its first color word's color, or else its stone's, or else is gray" (seed: u64) {
  var rng = random.new(seed), kinds = List<Text>(), expected = List<Text>()
  for _ in 0..8 {
    colors = color_words.filter(_ => rng.below(12) == 0)
    stones = stone_words.filter(_ => rng.below(8) == 0)

    // A stone's name counts inside a longer word, and a color's doesn't.
    var words =
      colors.map(color => color.0) + stones.map(stone => stone.0 + ["", "s"][rng.below(2)])
    words.push(["topaz", "coloured", "blackish", "bluebell", "éred", "red2"][rng.below(6)])
    rng.shuffle(edit words)
    kinds.push(words.join([" ", "-", "/", " (", "\u{a0}"][rng.below(5)]))
    expected.push((colors + stones).first()?.1 else gray)
  }

  expect fills(page_of(kinds, seed)) == expected
}

test "the drop has the colors of emeralds, diamonds and rubies" {
  design = json.decode<Design>(example_design)
  pricing = Pricing { job_name: "drop", rates: Rates.from_csv(example_rates) }
  colors = fills(page(design, arrange(design, Stock.from_csv(example_stock)), pricing).into_text())
  expect ["#0b8a52", "#cfe4ee", red].map(color => colors.count(fill => fill == color))
    == [1, 193, 22]
}

test "a name can't add markup to the page" {
  parts: List<Part> = [
    Part { form: :main_stone(at(0.0, 0.0)), kind: "<b>opal", largest: 3, smallest: 3 },
  ]
  design = Design { outline: square_knots(20.0), parts }
  pricing = Pricing { job_name: "<b>Shah", rates: Rates { fine_gold_per_gram: 1 } }
  html = page(design, arrange(design, stock_of([])), pricing).into_text()
  expect not html.contains("<b>")
    and html.contains("&lt;b&gt;Shah")
    and html.contains("&lt;b&gt;opal")
}

test "in any job, the page has the text's words, and each stone without a number" (seed: u64) {
  (design, stock, rates) = any_priced_job(seed)
  (plan, pricing) = (arrange(design, stock), Pricing { job_name: "job", rates })
  (html, shown) = (page(design, plan, pricing).into_text(), QuoteText.of(design, plan, pricing))
  expect between(html, "<h1>", "</h1>") == [shown.title]
  expect between(html, "<p>", "</p>") == [shown.summary] + shown.notes
  expect between(html, "<tr>", "</tr>").map(row => between(row, "\">", "</t")) == shown.charges.rows
  expect not html.contains("<text") and stock.packets.all(packet => not html.contains(packet.label))

  places = piece.gems(design, plan).map(gem => gem.place)
  expect between(html, "<circle ", " fill")
    == places.map(place => "cx=\"{place.center.x}\" cy=\"{place.center.y}\" r=\"{place.radius}\"")
}

test "the setting map's colors tell kinds apart, and the quote's follow their names" {
  kinds: List<Text> = ["topaz", "opal", "yellow sapphire", "jade", "onyx", "garnet"]
  parts = List.filled_by(kinds.size, index => Part {
    form: :main_stone(at(0.0, 5.0 * F64(index) - 15.0)),
    kind: kinds[index],
    largest: 4,
    smallest: 4,
  })

  design = Design { outline: square_knots(40.0), parts }
  plan = arrange(design, stock_of(kinds.map(kind => "{kind},{kind},4,1")))
  on_map = between(sheet_page.page(design, plan).into_text(), "<circle ", "/>")
  expect on_map.flat_map(circle => between(circle, "fill=\"", "\""))
    == ["#dcbdf2", "#fcd09a", "#b0c6f7", "#fddbe9", "#dddddd", "#dcbdf2"]

  pricing = Pricing { job_name: "job", rates: Rates.from_csv(example_rates) }
  expect fills(page(design, plan, pricing).into_text()) == [gray, gray, yellow, gray, gray, gray]
}
