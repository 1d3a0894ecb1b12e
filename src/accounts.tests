import ./money { Money }
import ./samples { by_bank, by_partner, hour, php, rate, terms, usd }

// A promise of 5,000 centavos, and these payouts.
fn paid(payouts: [Money], later: [BankRecord] = []) -> Obligation {
  var bank: List<BankRecord> = [by_bank(1, "B1", :sent(terms(100)))]
  bank.extend(later)
  partner = payouts.map(cash => by_partner(5, "P1", :paid(cash), "B1"))
  verdicts.judge(Chain { bank, partner }, Cutoffs { bank: hour(10), partner: hour(10) })
}

test "the bank owes what was paid, up to one promise" {
  expect charge(paid([php(5000)]).endings) == php(5000)
  expect charge(paid([php(4000)]).endings) == php(4000)
  expect charge(paid([php(5000), php(5000)], [by_bank(2, "B2", :reissued("B1", none))]).endings)
    == php(5000)
  expect charge(paid([]).endings) is none
}

test "cash in dispute is held back" {
  disputed = each(
    paid([php(5000)], [by_bank(6, "B1", :refunded(usd(100)))]),
    paid([php(5000)], [by_bank(2, "B2", :sent(terms(100)))]),
    paid([php(5000)], [by_bank(6, "B1", :amended(terms(90)))]),
  )
  accounts = Accounts.of([disputed], [])
  expect accounts.held_back("PHP") == 5000
  expect accounts.balances().get("PHP") == 0
}

test "a wire only settles the currency that it was credited in" {
  accounts = Accounts.of(
    [paid([php(5000), usd(7)]), paid([php(6000)])],
    [
      Settlement.of(:bank, usd(100)),
      Settlement.of(:bank, usd(60), rate("USD", "50", "PHP")),
      Settlement.of(:partner, php(500)),
    ],
  )
  expect "{accounts.balances()}" == "PHP 75.00 and USD -1.00"
  expect accounts.held_back("PHP") == 1000 and accounts.held_back("USD") == 7
}

test "totals go past the largest amount" {
  wire = Settlement.of(:partner, php(Int.max_value()))
  expect Accounts.of([], [wire, wire]).balances().get("PHP") == i128(Int.max_value()) * 2
}
