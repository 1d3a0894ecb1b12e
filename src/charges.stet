// Divides a remittance's cash into what the bank has to repay, and what's held back in dispute.
import ./chains { Chain }
import ./endings { Endings }
import ./evidence { cash_paid, is_consistent, is_too_much, was_promised, was_refunded }
import ./money { Currency, Money }
import ./totals { Totals }

// What the bank owes the partner for one remittance: the cash that kept the sender's promise.
pub fn charge(endings: Endings) -> Money? {
  // The rest of the cash is in dispute.
  claim every currency: Currency {
    units_in(result, currency) + in_dispute(endings, currency)
      == money.exact_total(endings.payouts, currency)
  }

  promise = try endings.promise
  if not endings.refunds.is_empty() { return none }
  if not endings.contradictions.is_empty() { return none }
  units = Int(min(money.total(endings.payouts, promise.rate.to), promise.most))
  if units == 0 { none } else { Money { units, currency: promise.rate.to } }
}

pub spec fn units_in(amount: Money?, currency: Currency) -> Int {
  if amount is some(cash) and cash.currency == currency { cash.units } else { 0 }
}

pub spec fn in_dispute(endings: Endings, currency: Currency) -> Int {
  paid = money.exact_total(endings.payouts, currency)
  is_chargeable = endings.refunds.is_empty() and endings.contradictions.is_empty()
  if is_chargeable and endings.promise is some(promise) and promise.rate.to == currency {
    max(paid - promise.most, 0)
  } else {
    paid
  }
}

// The cash that's held back on one remittance, before any agreement.
pub fn disputed(endings: Endings) -> Totals {
  claim every currency: Currency { result.get(currency) == in_dispute(endings, currency) }

  var cash = Totals.of(endings.payouts)
  if charge(endings) is some(owed) { cash.add(-owed.units, owed.currency) }
  cash
}

pub proof fn charge_follows_the_records(endings: Endings, chain: Chain) {
  require endings.describe(chain)

  spec charged = charge(endings)

  // The bank pays for no more than was promised, and for no more than was handed over.
  claim if charged is some(owed) {
    endings.promise is some(promise)
      and was_promised(chain, promise)
      and owed.currency == promise.rate.to
      and not is_too_much(owed.units, promise)
      and owed.units <= cash_paid(chain.partner, owed.currency)
  }

  // It isn't charged for money that it has already given back to the sender, or on records that
  // can't be believed.
  claim if was_refunded(chain.bank) or not is_consistent(chain) { charged is none }

  // Otherwise the partner is repaid all that it paid up to the promise.
  claim if is_consistent(chain) and not was_refunded(chain.bank) {
    endings.promise is some(promise)
      and units_in(charged, promise.rate.to)
        == min(cash_paid(chain.partner, promise.rate.to), promise.most)
  }

  evidence.refunds_match(chain.bank)
  if endings.promise is some(promise) { evidence.payouts_add_up(chain.partner, promise.rate.to) }
}
