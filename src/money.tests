fn payout(units: Positive, from: Currency, quote: Str, to: Currency) -> (Int, Int)? {
  promise = try Promise.of(units, try Rate.parse(quote, from, to))
  (promise.least, promise.most)
}

test "a rate allows for each currency's decimal places" {
  expect payout(200_00, "USD", "56.10", "PHP") == (11_220_00, 11_220_00)
  expect payout(200_00, "USD", "25400", "VND") == (5_080_000, 5_080_000)
  expect payout(30_000, "JPY", "0.3725", "PHP") == (11_175_00, 11_175_00)
  expect payout(100_000, "KWD", "271.5", "INR") == (27_150_00, 27_150_00)
  expect payout(100_00, "EUR", "0.745", "JOD") == (74_500, 74_500)
}

// ZZZ isn't in ISO 4217.
table Sample | code: Currency | units_in_one: Int {
  dong       | "VND"          | 1
  dollar     | "USD"          | 100
  dinar      | "KWD"          | 1000
  unlisted   | "ZZZ"          | 100
}

type Digits = Int where 1 <= it <= 999_999_999
type Decimals = Int where 0 <= it <= 9

test "a quoted rate is read exactly" (digits: Digits, decimals: Decimals) {
  from = each(Sample.all)
  to = each(Sample.all)
  scale = Int(10).pow(decimals)
  fraction = if decimals == 0 { "" } else { ".{(digits % scale).zero_pad(decimals)}" }
  rate =
    Rate.parse("{digits / scale}{fraction}", from.code, to.code) else panic("it's short enough")

  // `scale` of one currency buys `digits` of the other.
  expect rate.from == from.code and rate.to == to.code
  expect i128(scale) * from.units_in_one * rate.numerator
    == i128(digits) * to.units_in_one * rate.denominator
}

test "a payout between two units may be either" {
  expect payout(33_33, "USD", "56.105", "PHP") == (1_869_97, 1_869_98)
  expect payout(1, "VND", "0.00004", "USD") == (0, 1)
}

test "a payout is exact up to the largest amount, and refused beyond it" {
  largest = Int.max_value()
  expect payout(largest, "USD", "1", "EUR") == (largest, largest)
  expect payout(largest, "USD", "1.01", "EUR") is none
}

test "a rate is a plain decimal above zero" {
  bad = each("", "0", "0.00", "-1", "+1", "1.", ".5", "1.2.3", "1,5", "1e3", "1.-5", "é")
  expect Rate.parse(bad, "USD", "PHP") is none
}

test "a rate with too many digits is refused, and not rounded" {
  expect Rate.parse("0.0000000000000000001", "USD", "PHP") is none
  expect Rate.parse("9223372036854775807", "JPY", "PHP") is none
}

expect Rate.parse("56.1", "USD", "PHP") == Rate.parse("56.100", "USD", "PHP")

test "an amount is shown with its currency's places" {
  expect format(1_122_000, "PHP") == "PHP 11,220.00"
  expect format(1_122_000, "VND") == "VND 1,122,000"
  expect format(5, "KWD") == "KWD 0.005"
  expect format(-123_456, "USD") == "USD -1,234.56"
  expect format(0, "USD") == "USD 0.00"
  expect format(i128(Int.max_value()) * 10, "JPY") == "JPY 92,233,720,368,547,758,070"
}
