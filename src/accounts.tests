import ./samples { by_bank, judged, paid, php, rate, refunded, sent, terms, usd }

test "cash in dispute is held back" {
  disputed = each(
    judged([sent(), refunded(usd(100))], [paid(php(5000))]),
    judged([sent(), by_bank(2, "B2", :sent(terms(100)))], [paid(php(5000))]),
    judged([sent(), by_bank(6, "B1", :amended(terms(90)))], [paid(php(5000))]),
  )
  accounts = Accounts.of([disputed], [])
  expect accounts.held_back("PHP") == 5000
  expect accounts.balances().get("PHP") == 0
}

test "a wire only settles the currency that it was credited in" {
  accounts = Accounts.of(
    [judged([sent()], [paid(php(5000)), paid(usd(7))]), judged([sent()], [paid(php(6000))])],
    [
      Settlement.of(:bank, usd(100)),
      Settlement.of(:bank, usd(60), rate("USD", "50", "PHP")),
      Settlement.of(:partner, php(500)),
    ],
  )
  expect "{accounts.balances()}" == "PHP 75.00 and USD -1.00"
  expect accounts.held_back("PHP") == 1000 and accounts.held_back("USD") == 7
}

test "totals go past the largest amount" {
  wire = Settlement.of(:partner, php(Int.max_value()))
  expect Accounts.of([], [wire, wire]).balances().get("PHP") == i128(Int.max_value()) * 2
}
