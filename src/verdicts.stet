// Judges whether the two firms' endings of a chain are compatible.
import ./agreements { Agreement }
import ./chains { Chain }
import ./charges
import ./closing
import ./endings { Endings }
import ./evidence {
  bank_issued_late, bank_missed_payout, cash_paid, cash_recovered, cash_refunded, is_consistent,
  is_payout, is_ready, reversals_count, stands_open, was_collected, was_paid_in_full, was_refunded,
  was_refunded_and_collected, was_refunded_in_full,
}
import ./findings { Finding, findings_of, is_called_for }
import ./money { Currency, Promise }
import ./records { BankRecord, Cutoffs, PartnerRecord }
import ./reversals
import ./terms

part proofs/verdicts

pub type Obligation {
  pub readonly chain: Chain,
  pub readonly endings: Endings,
  pub readonly findings: List<Finding>,
  pub readonly agreements: List<Agreement> = [],
  pub readonly put_off_until: Moment? = none,
}
  claim @endings.describe(@chain)
  claim if @findings.is_empty() and @agreements.is_empty() {
    every currency: Currency { charges.in_dispute(@endings, currency) == 0 }
  }
  claim @findings.has(:agreement_misfit)
    == (not @agreements.is_empty() and not closing.fit(@agreements, @endings))
  claim if @findings.has(:unknown_to_bank) { @chain.bank.is_empty() }

  // Money that went out at both ends is reported as that, unless it's a plain double loss.
  claim if was_refunded_and_collected(@chain) and not @findings.has(:refunded_and_collected) {
    @endings.promise is some(promise) and evidence.is_plain_double_loss(@chain, promise)
  }

  // If the wrong person may have the cash, it stays listed until the bank has completed an order
  // that stands, or the sender has it all back.
  claim if evidence.may_have_paid_wrong_person(@chain) and @findings.is_empty() {
    @chain.bank.any(record => evidence.confirms(record, @chain.bank))
      or (@endings.promise is some(promise)
        and cash_refunded(@chain.bank, promise.sent.currency) >= promise.sent.units)
  }

pub fn Obligation.is_delivered(self) -> Bool {
  @findings.is_empty() and not @is_closed() and not @endings.payouts.is_empty()
}

pub fn Obligation.is_refunded(self) -> Bool {
  @findings.is_empty() and not @is_closed() and @endings.payouts.is_empty()
}

pub fn Obligation.is_closed(self) -> Bool { @findings.is_empty() and not @agreements.is_empty() }

pub fn Obligation.needs_action(self) -> Bool {
  claim result
    == (@put_off_until is none and @findings.any(finding => finding is not :waiting | :too_early))

  @put_off_until is none and @findings.any(finding => finding.needs_action)
}

pub fn Obligation.is_urgent(self) -> Bool { @findings.any(finding => finding.is_urgent) }

// It keeps its findings for its history, but the report doesn't list it under them.
pub fn Obligation.put_off(edit self, until: Moment) { @put_off_until = until }

pub spec fn Obligation.is_at_most_put_off(self, plain: Obligation) -> Bool {
  self == Obligation { ..plain, put_off_until: @put_off_until }
}

pub fn Obligation.is_under(self, finding: Finding) -> Bool {
  @put_off_until is none and @findings.has(finding)
}

// The agreements that count, which are all of them or none.
pub fn Obligation.shares(self) -> [Agreement] {
  if @findings.has(:agreement_misfit) { [] } else { @agreements }
}

// `rows` are all of the remittance's agreements, since they only count together.
pub fn Obligation.agree(edit self, take rows: List<Agreement>) {
  require @agreements.is_empty(), not rows.is_empty()
  claim self == Obligation { ..old self, findings: @findings, agreements: old rows }
  claim @is_closed()
    == (closing.fit(old rows, @endings) and closing.leave_nothing_to_do(old rows, old self))
  claim closing.hides_nothing(self, old self)

  // A payout that someone tried and failed to void is never taken as the family's.
  claim if @chain.has_excess_reversal { not @is_closed() }

  // Unless it's closed, it keeps all its findings, and a misfit is the only one that it can gain.
  claim every finding: Finding {
    if not @is_closed() and finding is not :agreement_misfit {
      @findings.has(finding) == (old @findings).has(finding)
    }
  }

  if closing.misfit(self, rows) is not none {
    @findings =
      Finding.all.filter(finding => finding is :agreement_misfit or @findings.has(finding))
  } else if closing.can_close(self, rows) {
    @findings.clear()
  }

  @agreements = rows
}

// Links both firms' records, and judges each chain once.
pub fn judge_all(
  take bank: List<BankRecord>,
  take partner: List<PartnerRecord>,
  cutoffs: Cutoffs,
) -> List<Obligation> {
  spec recorded = chains.link(old bank, old partner)
  claim result.size == recorded.size
  claim every at, chain in recorded { result[at] == judge(reversals.take_off(chain), cutoffs) }
  claim every at, chain in recorded {
    if not reversals_count(chain) { result[at].findings.has(:contradictory) }
  }

  // The obligations have all the cash in the partner's report that it hasn't recovered, and none of
  // it twice.
  claim every currency: Currency {
    result.sum(obligation => cash_paid(obligation.chain.partner, currency))
      == cash_paid(old partner, currency) - recorded.sum(chain => cash_recovered(chain, currency))
  }

  linked = chains.link(bank, partner)
  var obligations = List<Obligation>()
  for done, chain in take linked {
    invariant obligations.size == done
    invariant every currency: Currency {
      obligations.sum(obligation => cash_paid(obligation.chain.partner, currency))
        == cash_paid(recorded[..done].flat_map(each => each.partner), currency)
          - recorded[..done].sum(each => cash_recovered(each, currency))
    }

    obligations.push(judge(reversals.take_off(chain), cutoffs))
  }

  obligations
}

// Judges a chain whose reversals have been taken off, if they count.
pub fn judge(take chain: Chain, cutoffs: Cutoffs) -> Obligation {
  spec bank = old chain.bank
  spec partner = old chain.partner
  claim result.chain == old chain and result.endings.promise == terms.promise(old chain)
  claim result.agreements.is_empty() and result.put_off_until is none

  // Each finding is made just when the records call for it.
  claim every finding: Finding {
    result.findings.has(finding)
      == is_called_for(finding, old chain, result.endings.promise, cutoffs)
  }

  // A sound remittance is called delivered or refunded, and no other is.
  spec is_sound = is_consistent(old chain) and not is_ready(partner)
  claim result.is_delivered()
    == (is_sound
      and result.endings.promise is some(promise)
      and was_paid_in_full(partner, promise)
      and not was_refunded(bank)
      and not bank_missed_payout(old chain))
  claim result.is_refunded()
    == (is_sound
      and result.endings.promise is some(promise)
      and was_refunded_in_full(bank, promise)
      and not was_collected(partner)
      and not bank_issued_late(bank, cutoffs))

  endings = Endings.of(chain, cutoffs)
  proof evidence.payouts_match(partner)
  proof evidence.refunds_match(bank)
  if endings.promise is some(promise) {
    proof evidence.payouts_add_up(partner, promise.rate.to)
    proof evidence.refunds_add_up(bank, promise.sent.currency)
    proof evidence.rounding_is_exact(cash_paid(partner, promise.rate.to), promise)
  }

  Obligation { findings: findings_of(endings), chain, endings }
}
