import ./records { BankRecord }
import ./samples { judged, paid, php, rate, sent, usd }
import ./settlements { Settlement }

// The partner has paid out PHP 50.00 on these records of the bank's, and the bank has wired these
// sums.
fn paid_on(bank: [BankRecord], wired: [money.Money]) -> Accounts {
  Accounts.of([judged(bank, [paid(php(5000))])], wired.map(cash => Settlement.of(:bank, cash)))
}

test "each firm may owe the other, until a rate is recorded" {
  sample = paid_on([sent()], [usd(100)])
  expect statement(sample, none)
    .ends_with("  The bank owes the partner PHP 50.00.\n  The partner owes the bank USD 1.00.\n")
  expect statement(sample, Netting { target: "USD", rates: [] }).ends_with("""
      PHP 50.00 stays apart, as no rate to USD is recorded.
      The bank owes the partner PHP 50.00.
      The partner owes the bank USD 1.00.

    """)
  expect statement(sample, Netting { target: "USD", rates: [rate("PHP", "0.02", "USD")] })
    .ends_with("is USD 1.00 at the recorded rate.\n  Neither firm owes the other anything.\n")
}

test "a currency whose cash is all held back still has its row" {
  expect statement(paid_on([], []), none)
    .contains("PHP 50.00  PHP 50.00       PHP 0.00   PHP 0.00\n")
}

expect statement(Accounts.of([], []), none).contains("Nothing has been paid out or wired.")
