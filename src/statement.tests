import ./samples { php, rate, usd }

fn accounts_with(paid_out: [money.Money], owed: [money.Money], wired: [money.Money]) -> Accounts {
  Accounts { paid_out: Totals.of(paid_out), owed: Totals.of(owed), wired: Totals.of(wired) }
}

test "each firm may owe the other, until a rate is recorded" {
  sample = accounts_with([php(5000)], [php(5000)], [usd(100)])
  expect statement(sample, none)
    .ends_with("  The bank owes the partner PHP 50.00.\n  The partner owes the bank USD 1.00.\n")
  expect statement(sample, Netting { target: "USD", rates: [] }).ends_with("""
      PHP 50.00 stays apart, as no rate to USD is recorded.
      The bank owes the partner PHP 50.00.
      The partner owes the bank USD 1.00.

    """)
  expect statement(sample, Netting { target: "USD", rates: [rate("PHP", "0.02", "USD")] })
    .ends_with("is USD 1.00 at the recorded rate.\n  Neither firm owes the other anything.\n")
}

test "a currency whose cash is all held back still has its row" {
  expect statement(accounts_with([php(5000)], [], []), none)
    .contains("PHP 50.00  PHP 50.00       PHP 0.00   PHP 0.00\n")
}

expect statement(accounts_with([], [], []), none).contains("Nothing has been paid out or wired.")
