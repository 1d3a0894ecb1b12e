// The report's headings, and the rules that put a remittance under each.
import ./chains { Chain }
import ./endings { Endings }
import ./evidence {
  bank_ended_late, bank_issued_late, bank_missed_payout, cash_paid, is_contradictory, is_payout,
  is_ready, is_ready_twice, is_too_little, is_too_much, partner_cancelled_late,
  partner_started_late, stands_open, was_collected, was_paid_only_in, was_refunded,
  was_refunded_in_full,
}
import ./money { Promise, is_all_in }
import ./records { Cutoffs, PartnerRecord }

// The reasons to list an obligation, in the report's order. One obligation may have several.
// Grace doesn't put off an urgent one: either acting today can prevent a loss, or it was refunded
// and collected, which is always reported.
pub table Finding        | needs_action: Bool | is_urgent: Bool | heading: Str {
  refunded_and_collected | true               | true            | "Refunded and collected"
  neither                | true               | false           | "Neither refunded nor collected"
  paid_twice             | true               | false           | "Double payments"
  short_payout           | true               | false           | "Short payouts"
  overpaid               | true               | false           | "Overpaid"
  wrong_currency         | true               | false           | "Paid in the wrong currency"
  wrong_refund           | true               | false           | "Refunded the wrong amount"
  still_collectable      | true               | true            | "Could still be paid again"
  payout_overlooked      | true               | true            | "Collected, but cancelled or reissued by the bank"
  unknown_to_bank        | true               | false           | "Unknown to the bank"
  contradictory          | true               | false           | "Records that contradict each other"
  agreement_misfit       | true               | false           | "Agreements that don't fit"
  waiting                | false              | false           | "Families still waiting"
  too_early              | false              | false           | "Too early to tell"
}

pub fn findings_of(endings: Endings) -> List<Finding> {
  Finding.all.filter(finding => applies(finding, endings))
}

fn applies(finding: Finding, endings: Endings) -> Bool {
  is_paid = not endings.payouts.is_empty()
  is_refunded = not endings.refunds.is_empty()
  match finding {
    :refunded_and_collected => is_refunded and is_paid
    :neither => is_stranded(endings) and not may_be_mid_cancellation(endings)
    :paid_twice => endings.payouts.size > 1 and is_overpaid(endings)
    :short_payout => is_paid and is_short(endings)
    :overpaid => endings.payouts.size == 1 and is_overpaid(endings)
    :wrong_currency =>
      endings.promise is some(promise) and not is_all_in(endings.payouts, promise.rate.to)
    :wrong_refund => is_refunded and not is_paid and is_refund_wrong(endings)
    :still_collectable => has_spare_reference(endings) and not may_be_mid_refund(endings)
    :payout_overlooked => is_paid and not is_refunded and is_payout_overlooked(endings)
    :unknown_to_bank => endings.standing is :unknown and not endings.unanswered.partner_start
    :contradictory => not endings.contradictions.is_empty()
    :agreement_misfit => false  // Agreements come after the judging.
    :waiting => is_waiting(endings)
    :too_early => is_too_early(endings)
  }
}

// Cash in another currency can't be called short or enough, as there's no rate for it.
fn is_short(endings: Endings) -> Bool {
  promise = endings.promise else return false
  is_all_in(endings.payouts, promise.rate.to)
    and money.total(endings.payouts, promise.rate.to) < promise.least
}

// But on top of a full payout, it's too much at any rate.
fn is_overpaid(endings: Endings) -> Bool {
  promise = endings.promise else return false
  paid = money.total(endings.payouts, promise.rate.to)
  is_paid_in_full = paid > 0 and paid >= promise.least
  paid > promise.most or (is_paid_in_full and not is_all_in(endings.payouts, promise.rate.to))
}

fn is_refund_wrong(endings: Endings) -> Bool {
  promise = endings.promise else return false
  not is_all_in(endings.refunds, promise.sent.currency)
    or money.total(endings.refunds, promise.sent.currency) != promise.sent.units
}

// The bank's next step would be to refund the sender or tell them that the wrong person has the
// money, or the partner's to pay again.
fn is_payout_overlooked(endings: Endings) -> Bool {
  endings.standing is :cancelled
    or (endings.standing is :open
      and (endings.is_reissued_since_payout or endings.is_collector_in_doubt))
}

fn has_money_moved(endings: Endings) -> Bool {
  not endings.payouts.is_empty() or not endings.refunds.is_empty()
}

// The bank wants it paid, and the partner has it ready or hasn't yet been able to report it.
fn is_waiting(endings: Endings) -> Bool {
  not has_money_moved(endings) and endings.standing is :open and may_be_collectable(endings)
}

fn may_be_collectable(endings: Endings) -> Bool {
  not endings.collectable.is_empty() or endings.unanswered.issue
}

// The bank has the sender's money, and it isn't on its way to anyone.
fn is_stranded(endings: Endings) -> Bool {
  endings.standing is not :unknown and not has_money_moved(endings) and not is_waiting(endings)
}

fn has_spare_reference(endings: Endings) -> Bool {
  endings.collectable.size > if has_money_moved(endings) { 0 } else { 1 }
}

// One firm has ended it since the other's cutoff, so the other's answer may be in its next file.
fn may_be_mid_cancellation(endings: Endings) -> Bool {
  if may_be_collectable(endings) {
    endings.unanswered.bank_ending
  } else {
    endings.unanswered.partner_cancellation
  }
}

// The bank has refunded it, and the partner's next report may show that it has stopped it too.
fn may_be_mid_refund(endings: Endings) -> Bool {
  if endings.refunds.is_empty() or not endings.payouts.is_empty() { return false }
  if endings.collectable.is_empty() { return endings.unanswered.issue }
  endings.collectable.size == 1 and endings.unanswered.bank_ending
}

// A cutoff only ever explains a record that's missing, and never one that's there.
fn is_too_early(endings: Endings) -> Bool {
  (endings.standing is :unknown and endings.unanswered.partner_start)
    or (is_stranded(endings) and may_be_mid_cancellation(endings))
    or may_be_mid_refund(endings)
}

// The same rules, in terms of the records themselves. `promise` is the chain's, if that's clear.
pub spec fn is_called_for(
  finding: Finding,
  chain: Chain,
  promise: Promise?,
  cutoffs: Cutoffs,
) -> Bool {
  bank = chain.bank
  partner = chain.partner
  payouts = partner.count(record => is_payout(record))
  match finding {
    :refunded_and_collected => was_refunded(bank) and was_collected(partner)
    :neither | :waiting => not was_collected(partner)
      and not was_refunded(bank)
      and finding == heading_if_unpaid(chain, cutoffs)
    :paid_twice => payouts > 1 and promise is some(terms) and was_paid_too_much(partner, terms)
    :short_payout => promise is some(terms)
      and was_collected(partner)
      and was_paid_only_in(partner, terms.rate.to)
      and is_too_little(cash_paid(partner, terms.rate.to), terms)
    :overpaid => payouts == 1 and promise is some(terms) and was_paid_too_much(partner, terms)
    :wrong_currency => promise is some(terms) and not was_paid_only_in(partner, terms.rate.to)
    :wrong_refund => was_refunded(bank)
      and not was_collected(partner)
      and promise is some(terms)
      and not was_refunded_in_full(bank, terms)
    :still_collectable => is_ready_twice(partner)
      or (is_ready(partner)
        and (was_collected(partner) or (was_refunded(bank) and not bank_ended_late(bank, cutoffs))))
    :payout_overlooked =>
      was_collected(partner) and not was_refunded(bank) and bank_missed_payout(chain)
    :unknown_to_bank => bank.is_empty() and not partner_started_late(partner, cutoffs)
    :contradictory => is_contradictory(chain)
    :agreement_misfit => false
    :too_early => awaits_answer(chain, cutoffs)
  }
}

spec fn was_paid_too_much(records: [PartnerRecord], promise: Promise) -> Bool {
  paid = cash_paid(records, promise.rate.to)
  if was_paid_only_in(records, promise.rate.to) {
    is_too_much(paid, promise)
  } else {
    paid > 0 and not is_too_little(paid, promise)
  }
}

spec fn awaits_answer(chain: Chain, cutoffs: Cutoffs) -> Bool {
  if was_collected(chain.partner) {
    chain.bank.is_empty() and partner_started_late(chain.partner, cutoffs)
  } else if not was_refunded(chain.bank) {
    heading_if_unpaid(chain, cutoffs) == :too_early
  } else if is_ready(chain.partner) {
    not is_ready_twice(chain.partner) and bank_ended_late(chain.bank, cutoffs)
  } else {
    bank_issued_late(chain.bank, cutoffs)
  }
}

// Where a chain belongs while no money has moved.
spec fn heading_if_unpaid(chain: Chain, cutoffs: Cutoffs) -> Finding {
  if chain.bank.is_empty() {
    if partner_started_late(chain.partner, cutoffs) { :too_early } else { :unknown_to_bank }
  } else if is_ready(chain.partner) or bank_issued_late(chain.bank, cutoffs) {
    if stands_open(chain) {
      :waiting
    } else if bank_ended_late(chain.bank, cutoffs) {
      :too_early
    } else {
      :neither
    }
  } else {
    if partner_cancelled_late(chain.partner, cutoffs) { :too_early } else { :neither }
  }
}
