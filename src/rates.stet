// What the shop charges for gold and labor, as the back office lists it in a CSV file.
import csv
import system
import ./listing
import ./money { Rate }

// Every item is written with two decimals at most, whatever its unit.
pub type Value = Decimal(2)

pub type Percent = Value where 0 <= it <= 100
pub type Grams = Decimal(3)
pub type BailWeight = Grams where 0 <= it <= 10_000_000

pub data Rates {
  fine_gold_per_gram: Rate,
  bail_grams: BailWeight = 0,
  wastage_percent: Percent = 0,
  making_per_gram: Rate = 0,
  least_making: Rate = 0,
  setting_per_stone: Rate = 0,
  setting_per_main_stone: Rate = 0,
  gst_percent: Percent = 0,
}

table Item               | most: Int {
  fine_gold_per_gram     | 10_000_000
  bail_grams             | 10_000_000
  wastage_percent        | 100
  making_per_gram        | 10_000_000
  least_making           | 10_000_000
  setting_per_stone      | 10_000_000
  setting_per_main_stone | 10_000_000
  gst_percent            | 100
}

data Entry { item: Text, value: Text }

Entry is csv.Csv

pub data BadItem { item: Text, problem: Text }

BadItem is Shown {
  fn text(self) -> LogLine { "the item {@item} {system.unquoted_line(@problem)}" }
}

pub fn Rates.from_csv(text: Str) -> Rates {
  var rates = Rates { fine_gold_per_gram: 0 }, given = List<Item>()
  for entry in read_entries(text) {
    if entry.item == "" and entry.value == "" { continue }  // a spreadsheet's blank row
    item = Item.from_name(entry.item) else fail BadItem { item: entry.item, problem: "isn't known" }
    if given.has(item) { fail BadItem { item: item.name, problem: "is listed twice" } }
    given.push(item)
    rates.set(item, read_value(item, entry.value))
  }

  if not given.has(:fine_gold_per_gram) {
    fail BadItem { item: Item.fine_gold_per_gram.name, problem: "is required" }
  }

  rates
}

fn read_entries(text: Str) -> List<Entry> {
  csv.decode<Entry>(text, ',', csv.RecordOptions { trim_cells: true }) catch e {
    csv.ParseError { kind: :wrong_cell_count, line } = e else fail e
    item = listing.name_on_line(text, line, "item") else fail e
    fail BadItem { item, problem: "needs one value, written without commas" }
  }
}

fn read_value(item: Item, text: Str) -> Value {
  if Value.read(text) is some(value) and 0 <= value <= Value(item.most) { return value }
  fail BadItem {
    item: item.name,
    problem: "must be from 0 to {item.most.with_commas()}, with two decimals at most",
  }
}

fn Rates.set(edit self, item: Item, value: Value) {
  rupees = money.Rupees.units(value.units)
  match item {
    :fine_gold_per_gram => @fine_gold_per_gram = rupees
    :bail_grams => @bail_grams = Grams.units(10 * value.units)
    :wastage_percent => @wastage_percent = value
    :making_per_gram => @making_per_gram = rupees
    :least_making => @least_making = rupees
    :setting_per_stone => @setting_per_stone = rupees
    :setting_per_main_stone => @setting_per_main_stone = rupees
    :gst_percent => @gst_percent = value
  }
}
