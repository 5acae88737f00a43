import ./desk { example_rates }

const header = "item,value\n"

test "each of the example's rates is read as its own item" {
  expect Rates.from_csv(example_rates) == Rates {
    fine_gold_per_gram: 12_000,
    bail_grams: 0.5,
    wastage_percent: 8,
    making_per_gram: 900,
    least_making: 3000,
    setting_per_stone: 25,
    setting_per_main_stone: 400,
    gst_percent: 3,
  }
}

test "a list from a spreadsheet is read, and only fine gold is needed" {
  expect Rates.from_csv(
    "\u{feff}value,item,note\r\n,,\r\n 12000.25 , fine_gold_per_gram ,today\r\n"
  ) == Rates { fine_gold_per_gram: 12_000.25 }
}

fn with_value(item: Item, value: Str) -> Rates {
  gold = if item == :fine_gold_per_gram { "" } else { "fine_gold_per_gram,1\n" }
  Rates.from_csv("{header}{gold}{item.name},{value}\n")
}

test "every item runs from 0 to its limit, and anything else is refused by name" {
  item = each(Item.all)
  most = if item.name.ends_with("percent") { "100" } else { "10000000" }
  expect with_value(item, "0") != with_value(item, most)
  for value in ["{most}.01", "-0.01", "1.005", "", "abc", "8%", "12,000", "9".repeat(30)] {
    expect with_value(item, value) fails BadItem { item: named, .. } and named == item.name
  }
}

test "an item that's missing, unknown or repeated is refused by name" {
  expect Rates.from_csv(header + "gst_percent,3") fails BadItem { item: "fine_gold_per_gram", .. }
  expect Rates.from_csv(example_rates + "polish,5") fails BadItem { item: "polish", .. }
  expect Rates.from_csv(example_rates + "gst_percent,3") fails BadItem { item: "gst_percent", .. }
  expect Rates.from_csv(example_rates + ",3") fails BadItem { item: "", .. }
}
