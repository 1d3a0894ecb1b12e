// What the firms' agreements do to a remittance that has been judged.
import ./agreements { Agreement, cash_agreed, fit }
import ./charges { in_dispute }
import ./endings { Endings }
import ./evidence {
  cash_paid, cash_refunded, is_plain_double_loss, is_too_little, may_have_paid_wrong_person,
  stands_completed, was_refunded_and_collected,
}
import ./findings { Finding }
import ./money { Currency, is_all_in }
import ./obligations { Obligation }

// Gives each obligation the agreements under any of its partner references.
pub fn apply(edit obligations: List<Obligation>, rows: [Agreement]) {
  claim have_same_chains(obligations, old obligations)
  claim every at, obligation in obligations { hides_nothing(obligation, (old obligations)[at]) }

  by_ref = rows.group_by(row => row.partner_ref)
  for done, edit obligation in obligations {
    invariant every at, each in obligations {
      if at < done {
        hides_nothing(each, (old obligations)[at])
      } else {
        each == (old obligations)[at]
      }
    }

    var its_rows = List<Agreement>()
    for ref in obligation.chain.partner_refs() {
      if by_ref.get(ref) is some(found) { its_rows.extend(found) }
    }

    if not its_rows.is_empty() { agree(edit obligation, its_rows) }
  }
}

// `rows` are all of the remittance's agreements, since they only count together.
fn agree(edit obligation: Obligation, take rows: List<Agreement>) {
  require obligation.is_just_judged(), not rows.is_empty()
  spec fits = fit(old rows, (old obligation).endings)
  claim obligation.chain == old obligation.chain and obligation.endings == old obligation.endings
  claim obligation.put_off_until is none
  claim if fits { obligation.shares == old rows } else { obligation.shares.is_empty() }
  claim obligation.findings.has(:agreement_misfit) != fits
  claim (obligation.outcome is :closed) == (fits and leave_nothing_to_do(old rows, old obligation))
  claim hides_nothing(obligation, old obligation)

  // A payout that someone tried and failed to void is never taken as the family's.
  claim if obligation.chain.has_excess_reversal { obligation.outcome is not :closed }

  // Unless it's closed, it keeps all its findings, and a misfit is the only one that it can gain.
  claim every finding: Finding {
    if obligation.outcome is not :closed and finding is not :agreement_misfit {
      obligation.findings.has(finding) == (old obligation.findings).has(finding)
    }
  }

  if agreements.misfit(rows, obligation.endings) is some(reason) {
    obligation.reject_agreements(reason)
    return
  }

  is_settled = can_close(obligation, rows)
  obligation.accept_agreements(rows)
  if is_settled { obligation.close() }
}

// Whether agreements that fit leave nothing more to do.
fn can_close(obligation: Obligation, rows: [Agreement]) -> Bool {
  claim if fit(rows, obligation.endings) { result == leave_nothing_to_do(rows, obligation) }

  proof evidence.payouts_match(obligation.chain.partner)
  proof evidence.refunds_match(obligation.chain.bank)
  if obligation.endings.promise is some(promise) {
    proof evidence.payouts_add_up(obligation.chain.partner, promise.rate.to)
    proof evidence.refunds_add_up(obligation.chain.bank, promise.sent.currency)
    proof evidence.rounding_is_exact(cash_paid(obligation.chain.partner, promise.rate.to), promise)
  }

  agreed = agreements.total(rows)
  findings = obligation.findings
  charges.disputed(obligation.endings).by_currency
      .all((currency, units) => agreed.get(currency) == units)
    and (is_anyone_made_whole(obligation.endings) or findings.has(:unknown_to_bank))
    and not findings.has(:still_collectable)
    and not findings.has(:payout_overlooked)
    and not obligation.endings.contradictions.has(:excess_reversal)
    and not may_hide_refund(obligation.endings)
}

// Agreements have no time. If more is wrong than that it was refunded and collected, they may have
// been made before the latest refund, and about something else.
fn may_hide_refund(endings: Endings) -> Bool {
  if endings.refunds.is_empty() or endings.payouts.is_empty() { return false }
  promise = endings.promise else return true
  not endings.contradictions.is_empty()
    or not is_all_in(endings.payouts, promise.rate.to)
    or not is_all_in(endings.refunds, promise.sent.currency)
    or money.total(endings.refunds, promise.sent.currency) > promise.sent.units
}

// With no clear promise, nothing shows that the family or the sender has enough.
fn is_anyone_made_whole(endings: Endings) -> Bool {
  promise = endings.promise else return false
  reached_family = not endings.is_collector_in_doubt or endings.standing is :completed
  (reached_family and money.total(endings.payouts, promise.rate.to) >= promise.least)
    or money.total(endings.refunds, promise.sent.currency) >= promise.sent.units
}

pub spec fn have_same_chains(agreed: [Obligation], judged: [Obligation]) -> Bool {
  agreed.size == judged.size and every at, each in agreed { each.chain == judged[at].chain }
}

// No agreement makes a remittance delivered or refunded. If the bank has a record of it, and its
// family and its sender are both still short, then it keeps every finding.
spec fn hides_nothing(agreed: Obligation, judged: Obligation) -> Bool {
  (judged.outcome is :delivered or agreed.outcome is not :delivered)
    and (judged.outcome is :refunded or agreed.outcome is not :refunded)
    and (judged.findings.has(:unknown_to_bank)
      or is_someone_whole(judged)
      or judged.findings.all(finding => agreed.findings.has(finding)))
}

// The family has at least the promise, or the sender has back at least what they sent. Cash that
// the wrong person may have is only the family's on the bank's word.
spec fn is_someone_whole(obligation: Obligation) -> Bool {
  chain = obligation.chain
  is_cash_theirs = not may_have_paid_wrong_person(chain) or stands_completed(chain)
  obligation.endings.promise is some(promise)
    and ((is_cash_theirs and not is_too_little(cash_paid(chain.partner, promise.rate.to), promise))
      or cash_refunded(chain.bank, promise.sent.currency) >= promise.sent.units)
}

spec fn leave_nothing_to_do(rows: [Agreement], obligation: Obligation) -> Bool {
  (every currency: Currency {
    cash_agreed(rows, currency) == in_dispute(obligation.endings, currency)
  })
    and (is_someone_whole(obligation) or obligation.findings.has(:unknown_to_bank))
    and not obligation.findings.any(finding => finding is :still_collectable | :payout_overlooked)
    and not obligation.chain.has_excess_reversal
    and (not was_refunded_and_collected(obligation.chain)
      or (obligation.endings.promise is some(promise)
        and is_plain_double_loss(obligation.chain, promise)))
}
