// Nets balances in several currencies into one, as far as recorded rates allow.
import ./money { Currency, Rate, nearest_worth }
import ./sheets { Sheet }
import ./totals { Totals }

pub data TooLarge { currency: Currency }

// Each row also gives the exact rate back, so a pair of currencies may have only one row.
pub fn read_rates(text: Str) -> List<Rate> {
  claim if succeeds { agree(result) }

  var sheet = Sheet.open(text, ["currency", "rate", "pay_currency"])
  var rates = List<Rate>(), pairs = Set<(Currency, Currency)>()
  while sheet.next() {
    invariant every rate in rates {
      pairs.has((min(rate.from, rate.to), max(rate.from, rate.to)))
    }

    rate = sheet.rate()
    pair = (min(rate.from, rate.to), max(rate.from, rate.to))
    if pairs.has(pair) {
      fail sheet.invalid("there's already a rate between {pair.0} and {pair.1}")
    }

    pairs.add(pair)
    rates.push(rate)
    rates.push(Rate {
      from: rate.to,
      to: rate.from,
      numerator: rate.denominator,
      denominator: rate.numerator,
    })
  }

  rates
}

// Between two currencies there's only one rate, whichever way the money goes.
spec fn agree(rates: [Rate]) -> Bool {
  every one in rates {
    rates.any(back => back.from == one.to and back.to == one.from) and every other in rates {
      if other.from == one.to and other.to == one.from {
        other.numerator == one.denominator and other.denominator == one.numerator
      }
    }
  }
}

// What a balance is worth in `target`, to the nearest unit, or none if no rate is recorded. A rate
// is never worked out through a third currency, since the firms didn't agree to that one.
pub fn convert(units: i128, currency: Currency, target: Currency, rates: [Rate]) -> Int? {
  claim if succeeds { (result is not none) == can_convert(currency, target, rates) }
  claim if succeeds and result is some(worth) { worth == worth_in(target, units, currency, rates) }

  // It's only refused if the answer is too large to count.
  claim fails
    == (can_convert(currency, target, rates)
      and not (Int.min_value() <= worth_in(target, units, currency, rates) <= Int.max_value()))

  if currency == target { return none }
  rate = try rates.first_where(rate => rate.from == currency and rate.to == target)
  worth = units.mul_div(rate.numerator, rate.denominator, :half_even)
    else fail TooLarge { currency }
  Int.of(worth) else fail TooLarge { currency }
}

spec fn can_convert(currency: Currency, target: Currency, rates: [Rate]) -> Bool {
  currency != target and rates.any(rate => rate.from == currency and rate.to == target)
}

// What a balance adds to the one in `target`.
spec fn worth_in(target: Currency, units: Int, currency: Currency, rates: [Rate]) -> Int {
  if currency == target { return units }
  rate = rates.first_where(rate => rate.from == currency and rate.to == target) else return 0
  nearest_worth(units, rate)
}

pub fn net(balances: Totals, target: Currency, rates: [Rate]) -> Totals {
  // A currency with no recorded rate keeps its own balance, and one with a rate isn't owed twice.
  claim if succeeds {
    every currency: Currency {
      if currency != target {
        result.get(currency)
          == if can_convert(currency, target, rates) { 0 } else { balances.get(currency) }
      }
    }
  }

  // The figure that's wired is the target's own balance, and each of the others once, at its rate.
  spec entries = balances.by_currency.entry_list()
  claim if succeeds {
    result.get(target) == entries.sum(entry => worth_in(target, entry.value, entry.key, rates))
  }

  // Netting is only refused if a balance is worth too much to count.
  claim if fails {
    entries.any(
      entry => not (Int.min_value()
        <= worth_in(target, entry.value, entry.key, rates)
        <= Int.max_value())
    )
  }

  // With no rate into it, nothing is added to the target's balance either.
  claim if succeeds and rates.all(rate => rate.to != target) {
    result.get(target) == balances.get(target)
  }

  var netted = Totals()
  for currency, units in balances.by_currency {
    invariant netted.get(target) == entries.sum(entry => if _rest.has(entry.key) {
      0
    } else {
      worth_in(target, entry.value, entry.key, rates)
    })

    invariant if rates.all(rate => rate.to != target) {
      netted.get(target) == if _rest.has(target) { 0 } else { balances.get(target) }
    }

    if convert(units, currency, target, rates) is some(worth) {
      netted.add(worth, target)
    } else {
      netted.add(units, currency)
    }
  }

  netted
}
