// Rupees, and how they're written.
pub type Rupees = Decimal(2)

pub type Rate = Rupees where 0 <= it <= 10_000_000, "must be from 0 to 10,000,000"

// `rate` times `quantity / per`, to the nearest rupee.
pub fn amount(rate: Rupees, quantity: Int, per: Int = 1) -> Rupees {
  require per >= 1
  claim if rate >= 0 and quantity >= 0 { is_rounded(result, rate.units * quantity, per) }

  Rupees(
    rate.units.mul_div(quantity, 100 * per, :half_up) else panic("the limits keep it in range")
  )
}

// Whether this is the whole rupee that's nearest to `paise / per`, with a half going up.
pub spec fn is_rounded(rounded: Rupees, paise: Int, per: Int) -> Bool {
  rounded.units % 100 == 0 and (rounded.units - 50) * per <= paise < (rounded.units + 50) * per
}

// As in ₹1,23,456, with paise only if there are any.
pub fn text(sum: Rupees) -> Text {
  require sum >= 0

  (whole, paise) = (sum.units / 100, sum.units % 100)
  if paise == 0 { "₹{grouped(whole)}" } else { "₹{grouped(whole)}.{paise.zero_pad(2)}" }
}

// The last three digits are a group, and those before them go in twos.
fn grouped(number: Int) -> Text {
  digits = "{number}"
  var written = ""
  for index, digit in digits.char_list() {
    left = digits.size - index
    if index > 0 and left >= 3 and left % 2 == 1 { written.push(',') }
    written.push_char(digit)
  }

  written
}
