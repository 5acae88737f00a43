import json
import ./arrange { arrange }
import ./design { Part, Row }
import ./desk { example_design, example_rates, example_stock }
import ./gold { Plate }
import ./samples { at, corner, rubies, square_knots }
import ./sheet_page
import ./sheet_text
import ./sketches { any_priced_job }

const header = "packet,kind,size_mm,count,carats_each,rate_per_carat\n"

fn drop() -> Design { json.decode<Design>(example_design) }

fn priced(design: Design, packets: Str = example_stock, rates: Str = example_rates) -> Quote {
  Quote.of(design, arrange(design, Stock.from_csv(packets)), Rates.from_csv(rates))
}

fn Quote.amounts(self) -> List<Rupees?> { @lines.map(line => line.amount) }

test "the example drop comes to ₹2,14,802" {
  quote = priced(drop())
  expect quote.lines.size == 11 and quote.amounts().filter_map(known => known).sum() == 109_474
  expect quote.lines.any(
    line => line.size == 1.35 and line.count == 120 and line.carats == 1.2 and line.amount == 36_000
  )

  expect quote.work == Work {
    weight: 8.785,
    gold_rate: 9000,
    gold: 79_065,
    wastage: 6325,
    making: 7907,
    main_stones: 1,
    main_setting: 400,
    other_stones: 215,
    other_setting: 5375,
  }

  expect quote.totals == Totals { subtotal: 208_546, gst: 6256, total: 214_802 }
}

test "an emerald that's still to buy costs the same" {
  whole = priced(drop())
  short = priced(drop(), example_stock.replace("emerald,7.00,1", "emerald,7.00,0"))
  expect short.lines.filter(line => line.to_buy > 0).map(line => (line.size, line.to_buy))
    == [(7, 1)]
  expect short.amounts() == whole.amounts()
    and short.work == whole.work
    and short.totals == whole.totals
}

test "there's no total if a charged stone lacks a packet, a rate or a weight" {
  (listed, changed) = each(
    ("E-700,emerald,7.00,1,1.280,25000\n", ""),
    ("400,0.005,30000", "400,0.005,"),
    ("400,0.005,30000", "400,,30000"),
  )
  quote = priced(drop(), example_stock.replace(listed, changed))
  expect quote.totals is none and quote.amounts().count(known => known is none) == 1
  expect quote.work.gold == 79_065
}

test "a blank rate for a packet that isn't used doesn't matter" {
  expect priced(drop(), example_stock.replace("300,0.008,30000", "300,0.008,")).totals?.total
    == 214_802
}

test "a customer's own stone is free, a pair that doesn't fit isn't charged, and halves go up" {
  parts: List<Part> = [
    Part { form: :main_stone(at(0.0, 0.0)), kind: "customer's ruby", largest: 5, smallest: 5 },
    Part { form: :main_stone(at(3.5, 3.5)), kind: "diamond", largest: 2, smallest: 2 },
    Part { form: :main_stone(at(4.5, -4.5)), kind: "diamond", largest: 2, smallest: 2 },
  ]
  quote = priced(
    Design { outline: square_knots(10.0), plate: Plate { alloy: :gold_22k }, parts },
    header + "C,customer's ruby,5,1,,0\nD,diamond,2,10,0.03,30075",
    example_rates.replace("12000", "12001"),
  )
  expect quote.amounts() == [0, 1805]
    and quote.work == Work {
      weight: 2.313,
      gold_rate: 11_000.92,
      gold: 25_445,
      wastage: 2036,
      making: 3000,
      main_stones: 3,
      main_setting: 1200,
      other_stones: 0,
      other_setting: 0,
    }

  expect quote.totals == Totals { subtotal: 33_486, gst: 1005, total: 34_491 }
}

test "pavé that has run out is charged, until a later pavé takes its room" {
  sapphires = Part { form: :pave, kind: "sapphire", largest: 2, smallest: 1.5 }
  alone = priced(Design { ..drop(), parts: [sapphires] })
  expect alone.lines.map(line => (line.size, line.count, line.to_buy))
    == [(1.5, 173, 103), (2, 36, 0)]
  expect alone.work.weight == 8.627 and alone.totals?.total == 130_074

  diamonds = Part { form: :pave, kind: "diamond", largest: 1.5, smallest: 1 }
  both = priced(Design { ..drop(), parts: [sapphires, diamonds] })
  expect both.lines.all(line => line.to_buy == 0) and both.lines.sum(line => line.count) == 213
  expect both.work.weight == 8.577 and both.totals?.total == 166_265
}

test "stones to buy are priced as the first of two packets" {
  row = rubies(:row(Row { knots: [corner(8.0, -15.0), corner(8.0, 15.0)], taper: :even }), 2, 2)
  quote = priced(
    Design { outline: square_knots(40.0), parts: [row] },
    header + "A,ruby,2,5,0.045,8000\nB,ruby,2,10,0.05,9000",
    "item,value\nfine_gold_per_gram,12000",
  )
  expect quote.lines.map(line => (line.count, line.to_buy)) == [(18, 14), (10, 0)]
  expect quote.amounts() == [6480, 4500]
  expect quote.work.weight == 28.991
    and quote.work.gold == 260_919
    and quote.totals?.total == 271_899
}

test "in any job, rates change neither the stones nor the job sheet" (seed: u64) {
  (design, stock, _) = any_priced_job(seed)
  (with_rates, without) = (arrange(design, stock), arrange(design, sketches.any_job(seed).1))
  expect with_rates.layout.stones == without.layout.stones and with_rates.gaps == without.gaps
  expect sheet_text.text(design, with_rates) == sheet_text.text(design, without)
  expect sheet_page.page(design, with_rates).text() == sheet_page.page(design, without).text()
}
