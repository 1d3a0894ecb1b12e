import ./sheets { Invalid }

fn rates(rows: Str) -> List<Rate> { read_rates("currency,rate,pay_currency\n{rows}") }

fn balances(amounts: [(Str, i128)]) -> Totals {
  var totals = Totals()
  for (currency, units) in amounts { totals.add(units, currency) }
  totals
}

test "a recorded rate nets in either direction" {
  owed = balances([("PHP", 11_220_00), ("USD", -50_00)])
  expect "{net(owed, "USD", rates("USD,56.10,PHP"))}" == "USD 150.00"
  expect "{net(owed, "PHP", rates("USD,56.10,PHP"))}" == "PHP 8,415.00"
}

test "a currency with no rate of its own stays apart" {
  owed = balances([("PHP", 5600), ("VND", 25_400), ("USD", 1)])
  expect "{net(owed, "USD", rates("USD,56,PHP\nPHP,450,VND"))}" == "USD 1.01 and VND 25,400"
}

test "rounding favors neither firm" {
  sign = each(1, -1)
  expect convert(sign * 5, "EUR", "USD", rates("EUR,0.5,USD")) == sign * 2
  expect convert(sign * 7, "EUR", "USD", rates("EUR,0.5,USD")) == sign * 4
}

test "a pair of currencies has one rate" {
  expect rates("USD,56,PHP\n{each("USD,57,PHP", "PHP,0.018,USD")}") fails Invalid {
    line: 3,
    message: "there's already a rate between PHP and USD",
  }
}

test "a balance that's too large to convert is refused" {
  huge = each(i128(Int.max_value()), i128.max_value())
  expect convert(huge, "USD", "PHP", rates("USD,56,PHP")) fails TooLarge { currency: "USD" }
}
