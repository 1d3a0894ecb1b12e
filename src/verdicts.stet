// Judges whether the two firms' endings of a chain are compatible.
import ./chains { Chain }
import ./endings { Endings }
import ./evidence {
  bank_issued_late, bank_missed_payout, cash_paid, cash_recovered, is_consistent, is_payout,
  is_ready, reversals_count, stands_open, was_collected, was_paid_in_full, was_refunded,
  was_refunded_in_full,
}
import ./findings { Finding, is_called_for }
import ./money { Currency, Promise }
import ./obligations { Obligation }
import ./records { BankRecord, Cutoffs, PartnerRecord }
import ./reversals
import ./terms

part proofs/verdicts

// Links both firms' records, and judges each chain once.
pub fn judge_all(
  take bank: List<BankRecord>,
  take partner: List<PartnerRecord>,
  cutoffs: Cutoffs,
) -> List<Obligation> {
  spec recorded = chains.link(old bank, old partner)
  claim result.size == recorded.size
  claim every at, chain in recorded { result[at] == judge(reversals.take_off(chain), cutoffs) }
  claim every at, chain in recorded {
    if not reversals_count(chain) { result[at].findings.has(:contradictory) }
  }

  // The obligations have all the cash in the partner's report that it hasn't recovered, and none of
  // it twice.
  claim every currency: Currency {
    result.sum(obligation => cash_paid(obligation.chain.partner, currency))
      == cash_paid(old partner, currency) - recorded.sum(chain => cash_recovered(chain, currency))
  }

  linked = chains.link(bank, partner)
  var obligations = List<Obligation>()
  for done, chain in take linked {
    invariant obligations.size == done
    invariant every currency: Currency {
      obligations.sum(obligation => cash_paid(obligation.chain.partner, currency))
        == cash_paid(recorded[..done].flat_map(each => each.partner), currency)
          - recorded[..done].sum(each => cash_recovered(each, currency))
    }

    obligations.push(judge(reversals.take_off(chain), cutoffs))
  }

  obligations
}

// Judges a chain whose reversals have been taken off, if they count.
pub fn judge(take chain: Chain, cutoffs: Cutoffs) -> Obligation {
  spec bank = old chain.bank
  spec partner = old chain.partner
  claim result.chain == old chain and result.endings.promise == terms.promise(old chain)
  claim result.is_just_judged()

  // Each finding is made just when the records call for it.
  claim every finding: Finding {
    result.findings.has(finding)
      == is_called_for(finding, old chain, result.endings.promise, cutoffs)
  }

  // A sound remittance is called delivered or refunded, and no other is.
  spec is_sound = is_consistent(old chain) and not is_ready(partner)
  claim (result.outcome is :delivered)
    == (is_sound
      and result.endings.promise is some(promise)
      and was_paid_in_full(partner, promise)
      and not was_refunded(bank)
      and not bank_missed_payout(old chain))
  claim (result.outcome is :refunded)
    == (is_sound
      and result.endings.promise is some(promise)
      and was_refunded_in_full(bank, promise)
      and not was_collected(partner)
      and not bank_issued_late(bank, cutoffs))

  endings = Endings.of(chain, cutoffs)
  proof evidence.payouts_match(partner)
  proof evidence.refunds_match(bank)
  if endings.promise is some(promise) {
    proof evidence.payouts_add_up(partner, promise.rate.to)
    proof evidence.refunds_add_up(bank, promise.sent.currency)
    proof evidence.rounding_is_exact(cash_paid(partner, promise.rate.to), promise)
  }

  Obligation.of(chain, endings)
}
