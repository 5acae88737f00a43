// Rupees, and how they're written.
pub type Rupees = Decimal(2)

pub type Rate = Rupees where 0 <= it <= 10_000_000, "must be from 0 to 10,000,000"

// As in ₹1,23,456, with paise only if there are any.
pub fn text(amount: Rupees) -> Text {
  require amount >= 0

  (whole, paise) = (amount.units / 100, amount.units % 100)
  if paise == 0 { "₹{grouped(whole)}" } else { "₹{grouped(whole)}.{paise.zero_pad(2)}" }
}

// The last three digits are a group, and those before them go in twos.
fn grouped(number: Int) -> Text {
  digits = "{number}"
  var written = ""
  for index, digit in digits.char_list() {
    left = digits.size - index
    if index > 0 and left >= 3 and left % 2 == 1 { written.push(',') }
    written.push_char(digit)
  }

  written
}
