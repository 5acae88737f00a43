import json
import ./arrange { arrange }
import ./design { Part }
import ./desk { example_design, example_rates, example_stock }
import ./reader { cells, section }
import ./samples { at, square_knots }
import ./sketches { any_priced_job }
import ./stock { Stock }

fn quoted(design: Design, stock: Stock, rates: Rates) -> Text {
  QuoteText.of(design, arrange(design, stock), Pricing { job_name: "drop", rates }).text()
}

fn drop_from(packets: Str) -> Text {
  quoted(
    json.decode<Design>(example_design),
    Stock.from_csv(packets),
    Rates.from_csv(example_rates),
  )
}

// The table's rows, after its headings.
fn charge_rows(text: Str) -> List<List<Text>> { cells(section(text, " Amount")) }

test "the example's quote has its name, its size, its lines and a note" {
  expect drop_from(example_stock) == """
    Quote for drop
    Pendant, 26.40 by 40.00 mm

    Item                     Count  To buy     Weight        Rate     Amount
    1.00 mm diamond              5       0  0.0250 ct  ₹30,000/ct       ₹750
    1.35 mm diamond            120       0  1.2000 ct  ₹30,000/ct    ₹36,000
    1.50 mm diamond             54       0  0.8100 ct  ₹30,000/ct    ₹24,300
    1.75 mm diamond             14       0  0.3080 ct  ₹30,000/ct     ₹9,240
    1.25 mm ruby                 5       0  0.0600 ct   ₹8,000/ct       ₹480
    1.50 mm ruby                 4       0  0.0760 ct   ₹8,000/ct       ₹608
    1.75 mm ruby                 3       0  0.0870 ct   ₹8,000/ct       ₹696
    2.00 mm ruby                 6       0  0.2700 ct   ₹8,000/ct     ₹2,160
    2.50 mm ruby                 3       0  0.2550 ct   ₹8,000/ct     ₹2,040
    3.00 mm ruby                 1       0  0.1500 ct   ₹8,000/ct     ₹1,200
    7.00 mm emerald              1       0  1.2800 ct  ₹25,000/ct    ₹32,000
    18K gold, with the bail                   8.785 g    ₹9,000/g    ₹79,065
    Wastage                                                    8%     ₹6,325
    Making, at least ₹3,000                   8.785 g      ₹900/g     ₹7,907
    Setting, main stones         1                      ₹400 each       ₹400
    Setting, other stones      215                       ₹25 each     ₹5,375
    Subtotal                                                       ₹2,08,546
    GST                                                        3%     ₹6,256
    Total                                                          ₹2,14,802

    Weights are estimates, and the finished piece may differ a little.

    """
}

test "the quote says what's lacking, and which amounts are unknown for that" {
  (listed, changed, line, note) = each(
    ("E-700,emerald,7.00,1,1.280,25000\n", "", 10, "no 7.00 mm emerald is listed."),
    ("400,0.005,30000", "400,0.005,", 0, "no rate is listed for the 1.00 mm diamond."),
    ("400,0.005,30000", "400,,30000", 0, "no weight is listed for the 1.00 mm diamond."),
    ("400,0.005,30000", "400,,", 0, "no rate or weight is listed for the 1.00 mm diamond."),
  )
  text = drop_from(example_stock.replace(listed, changed))
  unknown = charge_rows(text).filter(found => found.last() == "unknown").map(found => found[0])
  expect unknown == [charge_rows(text)[line][0], "Subtotal", "GST", "Total"]
  expect text.contains(note) and text.count("Price unknown") == 1 and text.contains("₹79,065")
}

test "stones with no packet come last, and a free stone needs no weight" {
  parts: List<Part> = [
    Part { form: :main_stone(at(0.0, 0.0)), kind: "opal", largest: 3, smallest: 3 },
    Part { form: :main_stone(at(5.0, 0.0)), kind: "own", largest: 2, smallest: 2 },
    Part { form: :main_stone(at(0.0, 5.0)), kind: "opal", largest: 3, smallest: 3 },
  ]
  stock = Stock.from_csv("packet,kind,size_mm,count,rate_per_carat\nC,own,2,2,0")
  text =
    quoted(Design { outline: square_knots(20.0), parts }, stock, Rates { fine_gold_per_gram: 1 })
  expect charge_rows(text)[..2] == [
    ["2.00 mm own", "2", "0", "-", "₹0/ct", "₹0"],
    ["3.00 mm opal", "2", "2", "unknown", "unknown", "unknown"],
  ]
  expect text.count("Price unknown") == 1
}

// A printed figure in units of its last place, so that ₹1,200.50/g is 120050 with two places.
fn figure(cell: Str, places: Int) -> i128 {
  (whole, fraction) =
    cell.cut(' ').0.cut('/').0.replace("₹", "").replace(",", "").replace("%", "").cut('.')
  "{whole}{(fraction else "").pad_end(places, '0')}".to_int() else panic("{cell} isn't a figure")
}

fn nearest(numerator: i128, denominator: i128) -> i128 {
  (2 * numerator + denominator) / (2 * denominator)
}

test "in any job, the customer can work out each amount from the printed figures" (seed: u64) {
  (design, stock, rates) = any_priced_job(seed)
  text = quoted(design, stock, rates)
  rows = charge_rows(text)
  stones = rows[..rows.size - 8]
  [gold, wastage, making, mains, others, subtotal, gst, total] =
    rows[rows.size - 8..] else panic("those are eight rows")
  expect stock.packets.all(packet => not text.contains(packet.label))

  for line in stones {
    if line[4] == "₹0/ct" {
      expect line[5] == "₹0"
    } else if line[3..5].has("unknown") {
      expect line[5] == "unknown"
        and text.contains(line[0] + if text.contains("no {line[0]}") { " is" } else { "." })
    } else {
      expect figure(line[5], 0) == nearest(figure(line[3], 4) * figure(line[4], 2), 1_000_000)
    }
  }

  karats = figure(gold[0][..2], 0)
  least = if making[0] == "Making" { i128(0) } else { figure(making[0].cut_last(' ').1 else "", 2) }
  expect figure(gold[2], 2) == nearest(karats * rates.fine_gold_per_gram.units, 24)
  expect figure(gold[3], 0) == nearest(figure(gold[1], 3) * figure(gold[2], 2), 100_000)
  expect figure(wastage[2], 0) == nearest(figure(gold[3], 0) * figure(wastage[1], 2), 10_000)
  expect making[1] == gold[1] and least == rates.least_making.units
  expect figure(making[3], 0)
    == nearest(max(figure(making[1], 3) * figure(making[2], 2), 1000 * least), 100_000)
  for setting in [mains, others] {
    expect figure(setting[3], 0) == nearest(figure(setting[1], 0) * figure(setting[2], 2), 100)
  }

  expect figure(mains[1], 0) + figure(others[1], 0) == stones.sum(line => Int(figure(line[1], 0)))
  if stones.any(line => line[5] == "unknown") {
    expect [subtotal[1], gst[2], total[1]].all(cell => cell == "unknown")
    return
  }

  expect figure(subtotal[1], 0)
    == rows[..rows.size - 3].sum(line => Int(figure(line[line.size - 1], 0)))
  expect figure(gst[2], 0) == nearest(figure(subtotal[1], 0) * figure(gst[1], 2), 10_000)
  expect figure(total[1], 0) == figure(subtotal[1], 0) + figure(gst[2], 0)
}

// Each kind and size that's charged, with how many stones of it.
fn charged(text: Str) -> Map<Text, Int> {
  var counts = Map<Text, Int>()
  for line in charge_rows(text) {
    if line[0].contains(" mm ") { counts.get_or_insert(line[0], 0) += Int(figure(line[1], 0)) }
  }

  counts
}

test "in any job, the quote charges the job sheet's stones and those that it says are short" (
  seed: u64,
) {
  (design, stock, rates) = any_priced_job(seed)
  (plan, text) = (arrange(design, stock), quoted(design, stock, rates))
  var expected = Map<Text, Int>(), to_buy = 0, mains = 0
  for setting in sheet_text.settings_table(plan.layout).rows[1..] { expected.increment(setting[2]) }
  for index, part in design.parts {
    if part.form == :pave and design.parts[index + 1..].any(later => later.form == :pave) {
      continue
    }

    for shortage in plan.shortages(index) {
      expected.get_or_insert("{shortage.size} mm {part.kind}", 0) += shortage.count
      to_buy += shortage.count
    }

    if part.form is :main_stone(_) {
      mains += plan.layout.stones.count(stone => stone.part == index)
        + plan.missing(index, :out_of_stock)
    }
  }

  rows = charge_rows(text)
  expect charged(text) == expected
    and rows[rows.size - 5][..2] == ["Setting, main stones", "{mains}"]
  expect rows[..rows.size - 8].sum(line => Int(figure(line[2], 0))) == to_buy
  if to_buy == 0 {
    on_sheet = sheet_text.metal_table(design, plan.layout).rows[3][1]
    expect figure(rows[rows.size - 8][1], 3) == figure(on_sheet, 3) + rates.bail_grams.units
  }
}
