// What the two firms owe each other, in each currency.
import ./agreements { borne_by, cash_borne }
import ./chains { Chain }
import ./charges { charge, units_in }
import ./closing
import ./evidence { cash_paid, cash_recovered, was_payout_cancelled, was_refunded }
import ./grace
import ./money { Currency }
import ./obligations { Obligation }
import ./records { BankRecord, Cutoffs, PartnerRecord }
import ./settlements { Settlement }
import ./totals { Totals }
import ./verdicts

pub type Accounts {
  pub readonly paid_out: Totals,     // all the cash in the partner's report, less reversals
  pub readonly owed: Totals,         // the part of that which the bank has to repay
  pub readonly written_off: Totals,  // the part which the partner has agreed to bear
  pub readonly wired: Totals,        // the bank's settlements, less the partner's
}
  claim every currency: Currency { are_parts(@owed, @written_off, @paid_out, currency) }

spec fn are_parts(one: Totals, other: Totals, whole: Totals, currency: Currency) -> Bool {
  one.get(currency) >= 0
    and other.get(currency) >= 0
    and one.get(currency) + other.get(currency) <= whole.get(currency)
}

pub fn Accounts.of(obligations: [Obligation], settlements: [Settlement]) -> Accounts {
  // Each currency's totals have everything that's in that currency, and nothing that isn't.
  claim every currency: Currency {
    result.paid_out.get(currency)
      == obligations.sum(obligation => cash_paid(obligation.chain.partner, currency))
  }

  claim every currency: Currency {
    result.owed.get(currency) == obligations.sum(
      obligation => units_in(charge(obligation.endings), currency)
        + cash_borne(:bank, obligation.shares, currency)
    )
  }

  claim every currency: Currency {
    result.written_off.get(currency)
      == obligations.sum(obligation => cash_borne(:partner, obligation.shares, currency))
  }

  claim every currency: Currency {
    result.wired.get(currency) == settlements.sum(wire => {
      units_in(wire.credited, currency) * if wire.payer is :bank { 1 } else { -1 }
    })
  }

  var paid_out = Totals(), owed = Totals(), written_off = Totals(), wired = Totals()
  for obligation in obligations {
    // Each charge or share is part of the cash that's added with it.
    invariant every currency: Currency { are_parts(owed, written_off, paid_out, currency) }

    prove every currency: Currency {
      money.exact_total(obligation.endings.payouts, currency)
        == cash_paid(obligation.chain.partner, currency)
    } by {
      evidence.payouts_add_up(obligation.chain.partner, currency)
    }

    proof agreements.shares_add_up(obligation.shares)
    paid_out.add_all(obligation.endings.payouts)
    if charge(obligation.endings) is some(amount) { owed.add(amount.units, amount.currency) }
    owed.add_all(borne_by(:bank, obligation.shares))
    written_off.add_all(borne_by(:partner, obligation.shares))
  }

  for wire in settlements {
    units = if wire.payer is :bank { wire.credited.units } else { -wire.credited.units }
    wired.add(units, wire.credited.currency)
  }

  Accounts { paid_out, owed, written_off, wired }
}

// Cash that the partner paid and isn't being repaid for, until the firms agree who bears it.
pub fn Accounts.held_back(self, currency: Currency) -> i128 {
  claim result >= 0
    and @owed.get(currency) + @written_off.get(currency) + result == @paid_out.get(currency)

  @paid_out.get(currency) - @owed.get(currency) - @written_off.get(currency)
}

// From the records to the accounts, every unit that the partner paid and hasn't recovered is owed
// to it, written off or held back. `agreed` is the obligations with any agreements, or with none.
pub proof fn all_cash_is_accounted_for(
  bank: List<BankRecord>,
  partner: List<PartnerRecord>,
  cutoffs: Cutoffs,
  agreed: [Obligation],
  settlements: [Settlement],
  currency: Currency,
) {
  spec judged = verdicts.judge_all(bank, partner, cutoffs)
  spec accounts = Accounts.of(agreed, settlements)
  spec recovered = chains.link(bank, partner).sum(chain => cash_recovered(chain, currency))
  claim if closing.have_same_chains(agreed, judged) {
    accounts.owed.get(currency) + accounts.written_off.get(currency) + accounts.held_back(currency)
      == cash_paid(partner, currency) - recovered
  }

  if closing.have_same_chains(agreed, judged) {
    same_chains_hold_same_cash(judged, agreed, currency)
  }
}

proof fn same_chains_hold_same_cash(
  judged: [Obligation],
  agreed: [Obligation],
  currency: Currency,
) {
  require closing.have_same_chains(agreed, judged)
  claim agreed.sum(each => cash_paid(each.chain.partner, currency))
    == judged.sum(each => cash_paid(each.chain.partner, currency))
}

// Beyond what it has agreed to bear, the bank pays for no more than one promise, and for nothing
// that it has refunded. Not even an agreement makes it pay for a payout that was cancelled.
pub proof fn bank_is_never_overcharged(obligation: Obligation, currency: Currency) {
  spec owed = Accounts.of([obligation], []).owed.get(currency)
  spec unagreed = owed - cash_borne(:bank, obligation.shares, currency)
  claim if unagreed > 0 {
    not was_refunded(obligation.chain.bank)
      and obligation.endings.promise is some(promise)
      and promise.rate.to == currency
      and unagreed <= promise.most
  }

  claim if was_payout_cancelled(obligation.chain.partner) { owed == 0 }
}

// Cash that may never have left the till isn't said to have arrived, and the bank doesn't pay for
// it.
pub proof fn cancelled_payout_is_not_believed(chain: Chain, cutoffs: Cutoffs) {
  require was_payout_cancelled(chain.partner)

  spec judged = verdicts.judge(chain, cutoffs)
  claim judged.outcome is not :delivered and judged.needs_action()
  claim charge(judged.endings) is none
}

pub proof fn grace_changes_no_amount(
  eased: [Obligation],
  plain: [Obligation],
  settlements: [Settlement],
  currency: Currency,
) {
  require grace.are_at_most_put_off(eased, plain)

  spec with_grace = Accounts.of(eased, settlements)
  spec without = Accounts.of(plain, settlements)
  claim with_grace.paid_out.get(currency) == without.paid_out.get(currency)
  claim with_grace.owed.get(currency) == without.owed.get(currency)
  claim with_grace.written_off.get(currency) == without.written_off.get(currency)
  claim with_grace.wired.get(currency) == without.wired.get(currency)
}

// What the bank still owes the partner. It's negative where the partner owes the bank.
pub fn Accounts.balances(self) -> Totals {
  claim every currency: Currency {
    result.get(currency) == @owed.get(currency) - @wired.get(currency)
  }

  var balances = copy @owed
  for currency, units in @wired.by_currency { balances.add(-units, currency) }
  balances
}
