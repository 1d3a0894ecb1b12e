// Running totals that keep each currency apart.
import ./money { Currency, Money }

pub type Totals { pub readonly by_currency: Map<Currency, i128> = Map() }

pub fn Totals.new() -> Totals { Totals {} }

pub fn Totals.of(amounts: [Money]) -> Totals {
  claim every currency: Currency { result.get(currency) == money.exact_total(amounts, currency) }

  var totals = Totals {}
  totals.add_all(amounts)
  totals
}

pub fn Totals.get(self, currency: Currency) -> i128 { @by_currency.get(currency) else 0 }

pub fn Totals.add(edit self, units: i128, currency: Currency) {
  claim every other: Currency {
    @get(other) == (old self).get(other) + if other == currency { units } else { 0 }
  }

  @by_currency.get_or_insert(currency, 0) += units
}

pub fn Totals.add_all(edit self, amounts: [Money]) {
  claim every currency: Currency {
    @get(currency) == (old self).get(currency) + money.exact_total(amounts, currency)
  }

  for amount in amounts { @add(amount.units, amount.currency) }
}

// Every currency that anything was added in, in alphabetical order.
pub fn Totals.currencies(self) -> List<Currency> { @by_currency.keys().sorted() }

pub Totals is Shown {
  fn text(self) -> Text {
    @currencies().map(currency => money.format(@get(currency), currency)).join(" and ")
  }
}

test "currencies are shown side by side, and never added" {
  totals = Totals.of([
    Money { units: 100, currency: "USD" },
    Money { units: 5, currency: "JPY" },
    Money { units: 1, currency: "USD" },
  ])
  expect "{totals}" == "JPY 5 and USD 1.01"
}
