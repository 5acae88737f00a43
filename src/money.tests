test "money is written in lakhs and crores, with paise only if there are any" {
  amounts: List<Rupees> = [0, 0.05, 999, 1000, 11_000.92, 123_456, 1_234_567.5, 1_000_000_000]
  expect amounts.map(text) == [
    "₹0",
    "₹0.05",
    "₹999",
    "₹1,000",
    "₹11,000.92",
    "₹1,23,456",
    "₹12,34,567.50",
    "₹1,00,00,00,000",
  ]
}

test "any rate reads back as it's written" (rate: Rate) {
  expect Rupees.read(text(rate).replace("₹", "").replace(",", "")) == rate
}

test "an amount is rounded once, and a half goes up" {
  expect amount(0.49, 1) == 0 and amount(0.5, 1) == 1 and amount(2.5, 1) == 3
  expect amount(0.01, 49_999, per: 1000) == 0 and amount(900, 8785, per: 1000) == 7907
}
