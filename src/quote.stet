// The price of the finished piece. Each amount is worked from figures that the quote prints.
import ./design { Design }
import ./gold
import ./money { Rate, Rupees, amount, is_rounded }
import ./piece { Gem, Source }
import ./plan { Plan }
import ./rates { Grams, Percent, Rates }
import ./stock { Carats, Diameter, Name, Stock }

// The stones that count under one source. What the stock doesn't say is none.
pub data Line {
  source: Source,
  kind: Name,
  size: Diameter,
  count: Size,
  to_buy: Size,
  carats: Carats? = none,
  rate: Rate? = none,
  amount: Rupees? = none,
}

// The gold and the labor, which are known even if a stone's price isn't.
pub data Work {
  weight: Grams,
  gold_rate: Rupees,
  gold: Rupees,
  wastage: Rupees,
  making: Rupees,
  main_stones: Size,
  main_setting: Rupees,
  other_stones: Size,
  other_setting: Rupees,
}

pub data Totals { subtotal: Rupees, gst: Rupees, total: Rupees }

pub data Quote { lines: List<Line>, work: Work, totals: Totals? }

pub fn Quote.of(design: Design, plan: Plan, rates: Rates) -> Quote {
  spec stones = piece.gems(design, plan)

  // Every stone is on just one line, and a line counts just its own stones.
  claim every gem in stones {
    any line in result.lines { line.source == gem.source }
  }

  claim every later in 0..result.lines.size {
    every earlier in 0..later { result.lines[earlier].source != result.lines[later].source }
  }

  claim every line in result.lines {
    line.count == stones.count(gem => gem.source == line.source) > 0
      and line.to_buy == stones.count(gem => gem.source == line.source and gem.is_to_buy)
  }

  // Its setting is charged once too.
  claim result.work.main_stones + result.work.other_stones == stones.size

  // There's a total just when every stone's price is known.
  claim (result.totals is not none)
    == every gem in stones { has_price(gem.source, plan.layout.stock) }

  // The amounts add up to it.
  claim if result.totals is some(totals) { adds_up(result.lines, result.work, totals) }

  gems = piece.gems(design, plan)
  var lines = List<Line>()
  for source in sources(gems) { lines.push(line_for(source, gems, plan.layout.stock)) }
  work = work_for(design, plan, gems, rates)
  Quote { lines, work, totals: add_up(lines, work, rates.gst_percent) }
}

spec fn has_price(source: Source, stock: Stock) -> Bool {
  source is :packet(index)
    and stock.packets.get(index) is some(packet)
    and packet.rate_per_carat is some(rate)
    and (rate == 0 or packet.carats_each is not none)
}

spec fn adds_up(lines: [Line], work: Work, totals: Totals) -> Bool {
  every line in lines { line.amount is not none }
    and totals.subtotal.units
      == lines.sum(line => line.amount?.units else 0)
        + work.gold.units
        + work.wastage.units
        + work.making.units
        + work.main_setting.units
        + work.other_setting.units
    and totals.total.units == totals.subtotal.units + totals.gst.units
}

// In the stock's order, and then those that have no packet.
fn sources(gems: [Gem]) -> List<Source> {
  claim every gem in gems { result.has(gem.source) }
  claim every source in result {
    any gem in gems { gem.source == source }
  }

  claim every later in 0..result.size {
    every earlier in 0..later { result[earlier] != result[later] }
  }

  var found = List<Source>()
  for gem in gems { found.push_unique(gem.source) }
  found.sorted_by(source => if source is :packet(index) { index } else { Int.max_value() })
}

fn line_for(source: Source, gems: [Gem], stock: Stock) -> Line {
  claim result.source == source
    and result.count == gems.count(gem => gem.source == source)
    and result.to_buy == gems.count(gem => gem.source == source and gem.is_to_buy)
  claim (result.amount is not none) == has_price(source, stock)

  // The amount is the packet's rate for the weight of all the line's stones.
  claim if source is :packet(index) and result.amount is some(charged) {
    stock.packets[index].rate_per_carat is some(rate)
      and is_rounded(
        charged,
        rate.units * ((stock.packets[index].carats_each?.units else 0) * result.count),
        10_000,
      )
  }

  (kind, size) = source.kind_and_size(stock)
  count = gems.count(gem => gem.source == source)
  to_buy = gems.count(gem => gem.source == source and gem.is_to_buy)
  :packet(index) = source else return Line { source, kind, size, count, to_buy }

  packet = stock.packets[index]
  carats = packet.carats_each.map(weight => Carats.units(weight.units * count))
  rate = packet.rate_per_carat
  Line { source, kind, size, count, to_buy, carats, rate, amount: price(carats, rate) }
}

// A rate of 0, as for a customer's own stone, needs no weight.
fn price(carats: Carats?, rate: Rate?) -> Rupees? {
  per_carat = try rate
  if per_carat == 0 { 0 } else { amount(per_carat, (try carats).units, per: 10_000) }
}

fn work_for(design: Design, plan: Plan, gems: [Gem], rates: Rates) -> Work {
  weight = plate_weight(design, plan, gems) + rates.bail_grams
  gold_rate = rates.fine_gold_per_gram.mul_div(design.plate.alloy.karats, 24, :half_up)
    else panic("an alloy has at most 24 karats")
  gold_amount = amount(gold_rate, weight.units, per: 1000)
  (main_stones, other_stones) = (gems.count(gem => gem.is_main), gems.count(gem => not gem.is_main))
  Work {
    weight,
    gold_rate,
    gold: gold_amount,
    wastage: share(gold_amount, rates.wastage_percent),
    making: max(
      amount(rates.making_per_gram, weight.units, per: 1000),
      amount(rates.least_making, 1),
    ),
    main_stones,
    main_setting: amount(rates.setting_per_main_stone, main_stones),
    other_stones,
    other_setting: amount(rates.setting_per_stone, other_stones),
  }
}

// It's rounded by way of its text, as on the job sheet, so that the two never differ by a
// milligram.
fn plate_weight(design: Design, plan: Plan, gems: [Gem]) -> Grams {
  estimate = gold.with_seats(plan.layout.outline, gems.map(gem => gem.place), design.plate)
  Grams.read(estimate.net.to_fixed(3)) else panic("a plate's weight is finite")
}

fn share(whole: Rupees, percent: Percent) -> Rupees { amount(whole, percent.units, per: 10_000) }

// None unless every stone's price is known, since a partial total would be too low.
fn add_up(lines: [Line], work: Work, gst_percent: Percent) -> Totals? {
  claim (result is not none) == every line in lines { line.amount is not none }
  claim if result is some(totals) { adds_up(lines, work, totals) }

  var subtotal = work.gold + work.wastage + work.making + work.main_setting + work.other_setting
  for line in lines { subtotal += try line.amount }
  gst = share(subtotal, gst_percent)
  Totals { subtotal, gst, total: subtotal + gst }
}
