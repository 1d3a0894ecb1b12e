// What the two firms owe each other, in each currency.
import ./agreements { borne_by, cash_borne }
import ./chains { Chain }
import ./closing
import ./endings { Endings }
import ./evidence {
  cash_paid, cash_recovered, is_consistent, is_too_much, was_payout_cancelled, was_promised,
  was_refunded,
}
import ./grace
import ./money { Currency, Money }
import ./records { BankRecord, Cutoffs, PartnerRecord }
import ./settlements { Settlement }
import ./totals { Totals }
import ./verdicts { Obligation }

pub type Accounts {
  pub readonly paid_out: Totals,     // all the cash in the partner's report, less reversals
  pub readonly owed: Totals,         // the part of that which the bank has to repay
  pub readonly written_off: Totals,  // the part which the partner has agreed to bear
  pub readonly wired: Totals,        // the bank's settlements, less the partner's
}
  claim every currency: Currency { are_parts(@owed, @written_off, @paid_out, currency) }

spec fn are_parts(one: Totals, other: Totals, whole: Totals, currency: Currency) -> Bool {
  one.get(currency) >= 0
    and other.get(currency) >= 0
    and one.get(currency) + other.get(currency) <= whole.get(currency)
}

// What the bank owes the partner for one obligation: the cash that kept the sender's promise.
pub fn charge(obligation: Obligation) -> Money? {
  spec chain = obligation.chain

  // The bank pays for no more than was promised, and for no more than was handed over.
  claim if result is some(owed) {
    obligation.endings.promise is some(promise)
      and was_promised(chain, promise)
      and owed.currency == promise.rate.to
      and not is_too_much(owed.units, promise)
      and owed.units <= cash_paid(chain.partner, owed.currency)
  }

  // It isn't charged for money that it has already given back to the sender, or on records that
  // can't be believed.
  claim if was_refunded(chain.bank) or not is_consistent(chain) { result is none }

  // Otherwise the partner is repaid all that it paid up to the promise.
  claim if is_consistent(chain) and not was_refunded(chain.bank) {
    obligation.endings.promise is some(promise)
      and units_in(result, promise.rate.to)
        == min(cash_paid(chain.partner, promise.rate.to), promise.most)
  }

  // The rest is in dispute.
  claim every currency: Currency {
    units_in(result, currency) + in_dispute(obligation.endings, currency)
      == money.exact_total(obligation.endings.payouts, currency)
  }

  proof evidence.refunds_match(chain.bank)
  promise = try obligation.endings.promise
  if not obligation.endings.refunds.is_empty() { return none }
  if not obligation.endings.contradictions.is_empty() { return none }
  proof evidence.payouts_add_up(chain.partner, promise.rate.to)
  units = Int(min(money.total(obligation.endings.payouts, promise.rate.to), promise.most))
  if units == 0 { none } else { Money { units, currency: promise.rate.to } }
}

spec fn units_in(amount: Money?, currency: Currency) -> Int {
  if amount is some(cash) and cash.currency == currency { cash.units } else { 0 }
}

pub spec fn in_dispute(endings: Endings, currency: Currency) -> Int {
  paid = money.exact_total(endings.payouts, currency)
  is_chargeable = endings.refunds.is_empty() and endings.contradictions.is_empty()
  if is_chargeable and endings.promise is some(promise) and promise.rate.to == currency {
    max(paid - promise.most, 0)
  } else {
    paid
  }
}

// The cash that's held back on one obligation, before any agreement.
pub fn disputed(obligation: Obligation) -> Totals {
  claim every currency: Currency {
    result.get(currency) == in_dispute(obligation.endings, currency)
  }

  var cash = Totals.of(obligation.endings.payouts)
  if charge(obligation) is some(owed) { cash.add(-owed.units, owed.currency) }
  cash
}

pub fn Accounts.of(obligations: [Obligation], settlements: [Settlement]) -> Accounts {
  // Each currency's totals have everything that's in that currency, and nothing that isn't.
  claim every currency: Currency {
    result.paid_out.get(currency)
      == obligations.sum(obligation => cash_paid(obligation.chain.partner, currency))
  }

  claim every currency: Currency {
    result.owed.get(currency) == obligations.sum(
      obligation => units_in(charge(obligation), currency)
        + cash_borne(:bank, obligation.shares(), currency)
    )
  }

  claim every currency: Currency {
    result.written_off.get(currency)
      == obligations.sum(obligation => cash_borne(:partner, obligation.shares(), currency))
  }

  claim every currency: Currency {
    result.wired.get(currency) == settlements.sum(wire => {
      units_in(wire.credited, currency) * if wire.payer is :bank { 1 } else { -1 }
    })
  }

  var paid_out = Totals(), owed = Totals(), written_off = Totals(), wired = Totals()
  for obligation in obligations {
    // Each charge or share is part of the cash that's added with it.
    invariant every currency: Currency { are_parts(owed, written_off, paid_out, currency) }

    prove every currency: Currency {
      money.exact_total(obligation.endings.payouts, currency)
        == cash_paid(obligation.chain.partner, currency)
    } by {
      evidence.payouts_add_up(obligation.chain.partner, currency)
    }

    proof agreements.shares_add_up(obligation.shares())
    paid_out.add_all(obligation.endings.payouts)
    if charge(obligation) is some(amount) { owed.add(amount.units, amount.currency) }
    owed.add_all(borne_by(:bank, obligation.shares()))
    written_off.add_all(borne_by(:partner, obligation.shares()))
  }

  for wire in settlements {
    units = if wire.payer is :bank { wire.credited.units } else { -wire.credited.units }
    wired.add(units, wire.credited.currency)
  }

  Accounts { paid_out, owed, written_off, wired }
}

// Cash that the partner paid and isn't being repaid for, until the firms agree who bears it.
pub fn Accounts.held_back(self, currency: Currency) -> i128 {
  claim result >= 0
    and @owed.get(currency) + @written_off.get(currency) + result == @paid_out.get(currency)

  @paid_out.get(currency) - @owed.get(currency) - @written_off.get(currency)
}

// From the records to the accounts, every unit that the partner paid and hasn't recovered is owed
// to it, written off or held back. `agreed` is the obligations with any agreements, or with none.
pub proof fn all_cash_is_accounted_for(
  bank: List<BankRecord>,
  partner: List<PartnerRecord>,
  cutoffs: Cutoffs,
  agreed: [Obligation],
  settlements: [Settlement],
  currency: Currency,
) {
  spec judged = verdicts.judge_all(bank, partner, cutoffs)
  spec accounts = Accounts.of(agreed, settlements)
  spec recovered = chains.link(bank, partner).sum(chain => cash_recovered(chain, currency))
  claim if closing.have_same_chains(agreed, judged) {
    accounts.owed.get(currency) + accounts.written_off.get(currency) + accounts.held_back(currency)
      == cash_paid(partner, currency) - recovered
  }

  if closing.have_same_chains(agreed, judged) {
    same_chains_hold_same_cash(judged, agreed, currency)
  }
}

proof fn same_chains_hold_same_cash(
  judged: [Obligation],
  agreed: [Obligation],
  currency: Currency,
) {
  require closing.have_same_chains(agreed, judged)
  claim agreed.sum(each => cash_paid(each.chain.partner, currency))
    == judged.sum(each => cash_paid(each.chain.partner, currency))
}

// Beyond what it has agreed to bear, the bank pays for no more than one promise, and for nothing
// that it has refunded. Not even an agreement makes it pay for a payout that was cancelled.
pub proof fn bank_is_never_overcharged(obligation: Obligation, currency: Currency) {
  spec owed = Accounts.of([obligation], []).owed.get(currency)
  spec unagreed = owed - cash_borne(:bank, obligation.agreements, currency)
  claim if unagreed > 0 {
    not was_refunded(obligation.chain.bank)
      and obligation.endings.promise is some(promise)
      and promise.rate.to == currency
      and unagreed <= promise.most
  }

  claim if was_payout_cancelled(obligation.chain.partner) { owed == 0 }
}

// Cash that may never have left the till isn't said to have arrived, and the bank doesn't pay for
// it.
pub proof fn cancelled_payout_is_not_believed(chain: Chain, cutoffs: Cutoffs) {
  require was_payout_cancelled(chain.partner)

  spec judged = verdicts.judge(chain, cutoffs)
  claim not judged.is_delivered() and judged.needs_action()
  claim charge(judged) is none
}

pub proof fn grace_changes_no_amount(
  eased: [Obligation],
  plain: [Obligation],
  settlements: [Settlement],
  currency: Currency,
) {
  require grace.are_at_most_put_off(eased, plain)

  spec with_grace = Accounts.of(eased, settlements)
  spec without = Accounts.of(plain, settlements)
  claim with_grace.paid_out.get(currency) == without.paid_out.get(currency)
  claim with_grace.owed.get(currency) == without.owed.get(currency)
  claim with_grace.written_off.get(currency) == without.written_off.get(currency)
  claim with_grace.wired.get(currency) == without.wired.get(currency)
}

// What the bank still owes the partner. It's negative where the partner owes the bank.
pub fn Accounts.balances(self) -> Totals {
  claim every currency: Currency {
    result.get(currency) == @owed.get(currency) - @wired.get(currency)
  }

  var balances = copy @owed
  for currency, units in @wired.by_currency { balances.add(-units, currency) }
  balances
}
