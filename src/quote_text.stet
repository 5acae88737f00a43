// The quote in the customer's words. It has no packet labels or stock counts.
import ./arrange { is_arranged }
import ./design { Design }
import ./gold { Alloy }
import ./money { Rupees }
import ./plan { Plan }
import ./quote { Line, Quote }
import ./rates { Percent, Rates }
import ./sheet_text
import ./tables { Table }

// What a quote needs besides a design and its stones.
pub data Pricing { job_name: Text, rates: Rates }

pub data QuoteText { title: Text, summary: Text, charges: Table, notes: List<Text> }

const weights_note = "Weights are estimates, and the finished piece may differ a little."

pub fn QuoteText.of(design: Design, plan: Plan, pricing: Pricing) -> QuoteText {
  proved require is_arranged(design, plan)

  priced = Quote.of(design, plan, pricing.rates)
  bounds = plan.layout.outline.bounds() else panic("there's no quote without an outline")
  QuoteText {
    title: "Quote for {pricing.job_name}",
    summary: "Pendant, {sheet_text.size_text(bounds)}",
    charges: charges(priced, pricing.rates, design.plate.alloy),
    notes: priced.lines.flat_map(lacking) + [copy weights_note],
  }
}

pub fn amount_text(amount: Rupees?) -> Text {
  if amount is some(known) { money.text(known) } else { "unknown" }
}

fn percent_text(percent: Percent) -> Text { "{percent.text().without_trailing_zeros()}%" }

fn charges(priced: Quote, rates: Rates, alloy: Alloy) -> Table {
  // After the headings, the last column has each amount once, and then the totals.
  spec after = priced.lines.size + 1
  claim result.rows.size == after + 8
  claim every index, line in priced.lines {
    result.rows[index + 1][1] == "{line.count}"
      and result.rows[index + 1][5] == amount_text(line.amount)
  }

  claim result.rows[after][5] == amount_text(priced.work.gold)
    and result.rows[after + 1][5] == amount_text(priced.work.wastage)
    and result.rows[after + 2][5] == amount_text(priced.work.making)
    and result.rows[after + 3][5] == amount_text(priced.work.main_setting)
    and result.rows[after + 4][5] == amount_text(priced.work.other_setting)
    and result.rows[after + 5][5] == amount_text(priced.totals?.subtotal)
    and result.rows[after + 6][5] == amount_text(priced.totals?.gst)
    and result.rows[after + 7][5] == amount_text(priced.totals?.total)

  (work, totals) = (priced.work, priced.totals)
  weight = "{work.weight} g"
  gold = "{alloy.karats}K gold{if rates.bail_grams > 0 { ", with the bail" } else { "" }}"
  making = if rates.least_making > 0 {
    "Making, at least {money.text(rates.least_making)}"
  } else {
    "Making"
  }

  var rows: List<List<Text>> = [["Item", "Count", "To buy", "Weight", "Rate", "Amount"]]
  for line in priced.lines { rows.push(stone_row(line)) }
  rows.append([
    row(gold, work.gold, weight: weight, rate: "{money.text(work.gold_rate)}/g"),
    row("Wastage", work.wastage, rate: percent_text(rates.wastage_percent)),
    row(making, work.making, weight: weight, rate: "{money.text(rates.making_per_gram)}/g"),
    setting_row("main", work.main_stones, rates.setting_per_main_stone, work.main_setting),
    setting_row("other", work.other_stones, rates.setting_per_stone, work.other_setting),
    row("Subtotal", totals?.subtotal),
    row("GST", totals?.gst, rate: percent_text(rates.gst_percent)),
    row("Total", totals?.total),
  ])
  Table { rows, numeric: [1, 2, 3, 4, 5] }
}

fn row(
  item: Str,
  amount: Rupees?,
  count: Str = "",
  to_buy: Str = "",
  weight: Str = "",
  rate: Str = "",
) -> List<Text> {
  [item, count, to_buy, weight, rate, amount_text(amount)]
}

fn stones_text(line: Line) -> Text { "{line.size} mm {line.kind}" }

fn stone_row(line: Line) -> List<Text> {
  weight = line.carats.map(carats => "{carats} ct")
    else if line.rate == 0 { "-" } else { "unknown" }
  rate = line.rate.map(known => "{money.text(known)}/ct") else "unknown"
  row(stones_text(line), line.amount, "{line.count}", "{line.to_buy}", weight, rate)
}

fn setting_row(which: Str, count: Size, rate: Rupees, amount: Rupees) -> List<Text> {
  row("Setting, {which} stones", amount, count: "{count}", rate: "{money.text(rate)} each")
}

// What the stock would have to say for this line to have an amount.
fn lacking(line: Line) -> List<Text> {
  if line.amount is not none { return [] }
  if line.source is :unlisted(_, _) { return ["Price unknown: no {stones_text(line)} is listed."] }

  what = if line.carats is not none {
    "rate"
  } else if line.rate is not none {
    "weight"
  } else {
    "rate or weight"
  }

  ["Price unknown: no {what} is listed for the {stones_text(line)}."]
}

pub fn QuoteText.text(self) -> Text {
  "{@title}\n{@summary}\n\n{@charges.text().trim_end()}\n\n{@notes.join("\n")}\n"
}
