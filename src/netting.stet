// Nets balances in several currencies into one, as far as recorded rates allow.
import ./money { Currency, Rate }
import ./sheets { Sheet }
import ./totals { Totals }

pub data TooLarge { currency: Currency }

// Each row also gives the exact rate back, so a pair of currencies may have only one row.
pub fn read_rates(text: Str) -> List<Rate> {
  var sheet = Sheet.open(text, ["currency", "rate", "pay_currency"])
  var rates = List<Rate>(), pairs = Set<(Currency, Currency)>()
  while sheet.next() {
    rate = sheet.rate()
    pair = (min(rate.from, rate.to), max(rate.from, rate.to))
    if pairs.has(pair) {
      fail sheet.invalid("there's already a rate between {pair.0} and {pair.1}")
    }

    pairs.add(pair)
    rates.push(rate)
    rates.push(Rate {
      from: rate.to,
      to: rate.from,
      numerator: rate.denominator,
      denominator: rate.numerator,
    })
  }

  rates
}

// What a balance is worth in `target`, to the nearest unit, or none if no rate is recorded. A rate
// is never worked out through a third currency, since the firms didn't agree to that one.
pub fn convert(units: i128, currency: Currency, target: Currency, rates: [Rate]) -> Int? {
  claim if succeeds { (result is not none) == can_convert(currency, target, rates) }

  if currency == target { return none }
  rate = try rates.first_where(rate => rate.from == currency and rate.to == target)
  worth = units.mul_div(rate.numerator, rate.denominator, :half_even)
    else fail TooLarge { currency }
  Int.of(worth) else fail TooLarge { currency }
}

spec fn can_convert(currency: Currency, target: Currency, rates: [Rate]) -> Bool {
  currency != target and rates.any(rate => rate.from == currency and rate.to == target)
}

pub fn net(balances: Totals, target: Currency, rates: [Rate]) -> Totals {
  // A currency with no recorded rate keeps its own balance, and one with a rate isn't owed twice.
  claim if succeeds {
    every currency: Currency {
      if currency != target {
        result.get(currency)
          == if can_convert(currency, target, rates) { 0 } else { balances.get(currency) }
      }
    }
  }

  // With no rate into it, nothing is added to the target's balance either.
  claim if succeeds and rates.all(rate => rate.to != target) {
    result.get(target) == balances.get(target)
  }

  var netted = Totals()
  for currency, units in balances.by_currency {
    invariant if rates.all(rate => rate.to != target) {
      netted.get(target) == if _rest.has(target) { 0 } else { balances.get(target) }
    }

    if convert(units, currency, target, rates) is some(worth) {
      netted.add(worth, target)
    } else {
      netted.add(units, currency)
    }
  }

  netted
}
