// The last part of the report: what the firms owe each other.
import unicode
import ./accounts { Accounts }
import ./money { Currency }
import ./netting
import ./totals { Totals }

// The currency to net the balances in, and the rates that the firms recorded.
pub data Netting { target: Currency, rates: List<money.Rate> }

pub fn statement(accounts: Accounts, request: Netting?, has_agreements: Bool = false) -> Text {
  balances = accounts.balances()
  var text = "\nBetween the firms\n"
  for row in table_of(accounts, balances, has_agreements).lines() { text.add("  {row}\n") }
  text.add("\nNet amount owed\n")
  Netting { target, rates } = request else return text + debts(balances)

  for currency in balances.currencies() {
    units = balances.get(currency)
    if currency == target or units == 0 { continue }
    balance = money.format(units, currency)
    text.add(match netting.convert(units, currency, target, rates) {
      some(worth) => "  {balance} is {money.format(worth, target)} at the recorded rate.\n"
      none => "  {balance} stays apart, as no rate to {target} is recorded.\n"
    })
  }

  text + debts(netting.net(balances, target, rates))
}

fn table_of(accounts: Accounts, balances: Totals, has_agreements: Bool) -> Text {
  currencies = (accounts.paid_out.currencies() + balances.currencies()).sorted()
  if currencies.is_empty() { return "Nothing has been paid out or wired." }
  var rows: List<List<Text>> = [
    ["Paid out", "Held back", "Written off", "Wired by bank", "Bank owes"],
  ]
  for currency in Set.of(currencies) {
    columns = [
      accounts.paid_out.get(currency),
      accounts.held_back(currency),
      accounts.written_off.get(currency),
      accounts.wired.get(currency),
      balances.get(currency),
    ]
    rows.push(columns.map(units => money.format(units, currency)))
  }

  // Only an agreement writes anything off.
  if not has_agreements {
    for edit row in rows { _ = row.remove(2) }
  }

  unicode.format_table(rows, [:right; 5])
}

fn debts(balances: Totals) -> Text {
  var text = ""
  for currency in balances.currencies() {
    units = balances.get(currency)
    amount = money.format(units.abs(), currency)
    if units > 0 { text.add("  The bank owes the partner {amount}.\n") }
    if units < 0 { text.add("  The partner owes the bank {amount}.\n") }
  }

  if text.is_empty() { "  Neither firm owes the other anything.\n" } else { text }
}
