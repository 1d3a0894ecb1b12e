// Amounts in a currency's whole smallest units, and the exact rates that convert them.
import messages

pub type Currency = Text
  where it.size == 3 and it.bytes.all(letter => letter is 'A'..='Z'),
    "must be three capital letters, like USD"

pub type Positive = Int where it >= 1

// An amount in one record. Totals are i128s, so that no number of records can overflow them.
pub data Money { units: Positive, currency: Currency }

Money is Shown {
  fn text(self) -> Text { format(@units, @currency) }
}

// Adds up the amounts that are in `currency`, and no others.
pub fn total(amounts: [Money], currency: Currency) -> i128 {
  claim result == exact_total(amounts, currency)

  amounts.sum(amount => if amount.currency == currency { i128(amount.units) } else { 0 })
}

pub spec fn exact_total(amounts: [Money], currency: Currency) -> Int {
  amounts.sum(amount => if amount.currency == currency { amount.units } else { 0 })
}

pub fn is_all_in(amounts: [Money], currency: Currency) -> Bool {
  amounts.all(amount => amount.currency == currency)
}

// `denominator` smallest units of `from` buy exactly `numerator` smallest units of `to`.
pub data Rate { from: Currency, to: Currency, numerator: Positive, denominator: Positive }

// What the units buy at the rate, to the nearest unit, with a half going to the even one.
pub spec fn nearest_worth(units: Int, rate: Rate) -> Int {
  claim 2 * (result * rate.denominator - units * rate.numerator).abs() <= rate.denominator

  below = (units * rate.numerator).floor_div(rate.denominator)
  twice_left = 2 * (units * rate.numerator - below * rate.denominator)
  is_up = twice_left > rate.denominator or (twice_left == rate.denominator and below % 2 != 0)
  if is_up { below + 1 } else { below }
}

// What a sender handed over, and what the rate that they were promised makes of it. If the exact
// payout isn't a whole number of units, then `least` and `most` are the two on either side of it.
pub type Promise {
  pub readonly sent: Money,
  pub readonly rate: Rate,
  pub readonly least: Int,
  pub readonly most: Int,
}
  claim @sent.currency == @rate.from
  claim 0 <= @least <= @most
  claim @least * @rate.denominator <= @sent.units * @rate.numerator
  claim @sent.units * @rate.numerator < (@least + 1) * @rate.denominator
  claim (@most - 1) * @rate.denominator < @sent.units * @rate.numerator
  claim @sent.units * @rate.numerator <= @most * @rate.denominator

// Returns none if the payout is too large to count.
pub fn Promise.of(units: Positive, rate: Rate) -> Promise? {
  claim if result is some(promise) { promise.sent.units == units and promise.rate == rate }

  least = try units.mul_div(rate.numerator, rate.denominator, :floor)
  most = try units.mul_div(rate.numerator, rate.denominator, :ceiling)
  Promise { sent: Money { units, currency: rate.from }, rate, least, most }
}

// The number of decimal places that ISO 4217 gives the currency, or 2 if it isn't listed there.
fn places(currency: Currency) -> Size {
  zero = messages.Money.minor(0, currency)
  (_, fraction) = zero.amount.cut('.')
  fraction?.size else 0
}

// Reads a rate as people quote it: "56.10" from USD to PHP means that a dollar buys 56.10 pesos.
// Returns none unless it's a plain decimal above zero, with few enough digits to keep exactly.
pub fn Rate.parse(quote: Str, from: Currency, to: Currency) -> Rate? {
  (whole, after_point) = quote.cut('.')
  if whole.is_empty() or after_point == "" { return none }
  fraction = after_point else ""
  digits = try "{whole}{fraction}".parse_digits(10)

  shift = places(to) - places(from) - fraction.size
  scale = try Int(10).checked_pow(shift.abs())
  numerator = if shift > 0 { try digits.checked_mul(scale) } else { digits }
  denominator = if shift > 0 { 1 } else { scale }

  // In lowest terms, 56.1 and 56.10 are the same rate.
  common = numerator.gcd(denominator)
  Rate {
    from,
    to,
    numerator: try Positive.of(numerator / common),
    denominator: try Positive.of(denominator / common),
  }
}

// Writes 1122000 PHP as "PHP 11,220.00".
pub fn format(units: i128, currency: Currency) -> Text {
  decimals = places(currency)
  digits = "{units}".trim_prefix("-").pad_start(decimals + 1, '0')
  point = digits.size - decimals
  sign = if units < 0 { "-" } else { "" }
  fraction = if decimals == 0 { "" } else { ".{digits[point..]}" }
  "{currency} {sign}{digits[..point].with_commas()}{fraction}"
}
