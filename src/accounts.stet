// What the two firms owe each other, in each currency.
import ./money { Currency, Money }
import ./settlements { Settlement }
import ./totals { Totals }
import ./verdicts { Obligation }

pub data Accounts {
  paid_out: Totals,  // all the cash in the partner's report
  owed: Totals,      // the part of that which the bank has to repay
  wired: Totals,     // the bank's settlements, less the partner's
}

// What the bank owes the partner for one obligation: the cash that kept the sender's promise.
pub fn charge(obligation: Obligation) -> Money? {
  spec endings = obligation.endings

  // The bank pays for no more than was promised, and for no more than was handed over.
  claim if result is some(owed) {
    endings.promise is some(promise)
      and owed.currency == promise.rate.to
      and owed.units <= promise.most
      and owed.units <= money.exact_total(endings.payouts, owed.currency)
  }

  // It isn't charged for money that it has already given back to the sender.
  claim if not endings.refunds.is_empty() { result is none }

  // Otherwise, on sound records, the partner is repaid all that it paid up to the promise.
  claim if endings.promise is some(promise)
      and endings.refunds.is_empty()
      and endings.contradictions.is_empty() {
    (result?.units else 0) == min(money.exact_total(endings.payouts, promise.rate.to), promise.most)
  }

  promise = try obligation.endings.promise
  if not obligation.endings.refunds.is_empty() { return none }
  if not obligation.endings.contradictions.is_empty() { return none }
  units = Int(min(money.total(obligation.endings.payouts, promise.rate.to), promise.most))
  if units == 0 { none } else { Money { units, currency: promise.rate.to } }
}

spec fn units_in(amount: Money?, currency: Currency) -> Int {
  if amount is some(cash) and cash.currency == currency { cash.units } else { 0 }
}

pub fn Accounts.of(obligations: [Obligation], settlements: [Settlement]) -> Accounts {
  // Each currency's totals have everything that's in that currency, and nothing that isn't.
  claim every currency: Currency {
    result.paid_out.get(currency)
      == obligations.sum(obligation => money.exact_total(obligation.endings.payouts, currency))
  }

  claim every currency: Currency {
    result.owed.get(currency)
      == obligations.sum(obligation => units_in(charge(obligation), currency))
  }

  claim every currency: Currency {
    result.wired.get(currency) == settlements.sum(wire => {
      units_in(wire.credited, currency) * if wire.payer is :bank { 1 } else { -1 }
    })
  }

  var paid_out = Totals(), owed = Totals(), wired = Totals()
  for obligation in obligations {
    paid_out.add_all(obligation.endings.payouts)
    if charge(obligation) is some(amount) { owed.add(amount.units, amount.currency) }
  }

  for wire in settlements {
    units = if wire.payer is :bank { wire.credited.units } else { -wire.credited.units }
    wired.add(units, wire.credited.currency)
  }

  Accounts { paid_out, owed, wired }
}

// Cash that the partner paid and isn't being repaid for, until the firms agree who bears it.
pub fn Accounts.held_back(self, currency: Currency) -> i128 {
  @paid_out.get(currency) - @owed.get(currency)
}

// What the bank still owes the partner. It's negative where the partner owes the bank.
pub fn Accounts.balances(self) -> Totals {
  claim every currency: Currency {
    result.get(currency) == @owed.get(currency) - @wired.get(currency)
  }

  var balances = copy @owed
  for currency, units in @wired.by_currency { balances.add(-units, currency) }
  balances
}
