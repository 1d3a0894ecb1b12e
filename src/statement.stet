// The last part of the report: what the firms owe each other.
import unicode
import ./accounts { Accounts }
import ./money { Currency }
import ./netting
import ./totals { Totals }

// The currency to net the balances in, and the rates that the firms recorded.
pub data Netting { target: Currency, rates: List<money.Rate> }

table Column  | title: Str {
  paid_out    | "Paid out"
  held_back   | "Held back"
  written_off | "Written off"
  wired       | "Wired by bank"
  balance     | "Bank owes"
}

pub fn statement(accounts: Accounts, request: Netting?, has_agreements: Bool = false) -> Text {
  balances = accounts.balances()
  var text = "\nBetween the firms\n"
  for row in table_of(accounts, balances, has_agreements).lines() { text.add("  {row}\n") }
  text.add("\nNet amount owed\n")
  Netting { target, rates } = request else return text + debts(balances)

  for currency in balances.currencies() {
    units = balances.get(currency)
    if currency == target or units == 0 { continue }
    balance = money.format(units, currency)
    text.add(match netting.convert(units, currency, target, rates) {
      some(worth) => "  {balance} is {money.format(worth, target)} at the recorded rate.\n"
      none => "  {balance} stays apart, as no rate to {target} is recorded.\n"
    })
  }

  text + debts(netting.net(balances, target, rates))
}

fn table_of(accounts: Accounts, balances: Totals, has_agreements: Bool) -> Text {
  currencies = (accounts.paid_out.currencies() + balances.currencies()).sorted()
  if currencies.is_empty() { return "Nothing has been paid out or wired." }

  // Only an agreement writes anything off.
  columns = Column.all.filter(column => column is not :written_off or has_agreements)
  var rows: List<List<Text>> = [columns.map(column => copy column.title)]
  for currency in Set.of(currencies) {
    rows.push(columns.map(column => {
      units = match column {
        :paid_out => accounts.paid_out.get(currency)
        :held_back => accounts.held_back(currency)
        :written_off => accounts.written_off.get(currency)
        :wired => accounts.wired.get(currency)
        :balance => balances.get(currency)
      }

      money.format(units, currency)
    }))
  }

  unicode.format_table(rows, columns.map(_ => :right))
}

fn debts(balances: Totals) -> Text {
  var text = ""
  for currency in balances.currencies() {
    units = balances.get(currency)
    amount = money.format(units.abs(), currency)
    if units > 0 { text.add("  The bank owes the partner {amount}.\n") }
    if units < 0 { text.add("  The partner owes the bank {amount}.\n") }
  }

  if text.is_empty() { "  Neither firm owes the other anything.\n" } else { text }
}
