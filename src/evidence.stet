// What the records themselves show, in the terms that claims use, and lemmas that tie those to the
// summaries that the code works from. None of this is built into the program.
import ./chains { Chain }
import ./money { Currency, Promise }
import ./records { BankRecord, Cutoffs, PartnerRecord }

// Here and below, a payout or a refund is what reversals have left of it.
pub spec fn is_payout(record: PartnerRecord) -> Bool {
  record.event is :paid(cash) and record.taken_off < cash.units
}

pub spec fn is_refund(record: BankRecord) -> Bool {
  record.event is :refunded(cash) and record.taken_off < cash.units
}

pub spec fn was_collected(records: [PartnerRecord]) -> Bool {
  records.any(record => is_payout(record))
}

pub spec fn was_refunded(records: [BankRecord]) -> Bool { records.any(record => is_refund(record)) }

pub spec fn was_refunded_and_collected(chain: Chain) -> Bool {
  was_refunded(chain.bank) and was_collected(chain.partner)
}

pub spec fn cash_paid(records: [PartnerRecord], currency: Currency) -> Int {
  records.sum(record => {
    if record.event is :paid(cash) and cash.currency == currency {
      max(cash.units - record.taken_off, 0)
    } else {
      0
    }
  })
}

pub spec fn cash_refunded(records: [BankRecord], currency: Currency) -> Int {
  records.sum(record => {
    if record.event is :refunded(cash) and cash.currency == currency {
      max(cash.units - record.taken_off, 0)
    } else {
      0
    }
  })
}

pub spec fn refunds_reversed(records: [BankRecord], currency: Currency) -> Int {
  records.sum(record => {
    if record.event is :reversed(cash) and cash.currency == currency { cash.units } else { 0 }
  })
}

pub spec fn payouts_reversed(records: [PartnerRecord], currency: Currency) -> Int {
  records.sum(record => {
    if record.event is :reversed(cash) and cash.currency == currency { cash.units } else { 0 }
  })
}

// In these two, no reference ever has more reversed than had been paid under it by that moment.
pub spec fn refunds_cover_reversals(records: [BankRecord]) -> Bool {
  every reversal in records {
    so_far = records.filter(record => record.ref == reversal.ref and record.at <= reversal.at)
    if reversal.event is :reversed(cash) {
      refunds_reversed(so_far, cash.currency) <= cash_refunded(so_far, cash.currency)
    }
  }
}

pub spec fn payouts_cover_reversals(records: [PartnerRecord]) -> Bool {
  every reversal in records {
    so_far = records.filter(record => record.ref == reversal.ref and record.at <= reversal.at)
    if reversal.event is :reversed(cash) {
      payouts_reversed(so_far, cash.currency) <= cash_paid(so_far, cash.currency)
    }
  }
}

pub spec fn reversals_count(chain: Chain) -> Bool {
  refunds_cover_reversals(chain.bank) and payouts_cover_reversals(chain.partner)
}

// The partner's reversals, if they count.
pub spec fn cash_recovered(chain: Chain, currency: Currency) -> Int {
  if reversals_count(chain) { payouts_reversed(chain.partner, currency) } else { 0 }
}

pub spec fn was_paid_only_in(records: [PartnerRecord], currency: Currency) -> Bool {
  every record in records {
    if is_payout(record) and record.event is :paid(cash) { cash.currency == currency }
  }
}

pub spec fn was_refunded_only_in(records: [BankRecord], currency: Currency) -> Bool {
  every record in records {
    if is_refund(record) and record.event is :refunded(cash) { cash.currency == currency }
  }
}

pub spec fn was_sent_once(records: [BankRecord]) -> Bool {
  records.count(record => record.event is :sent(_)) == 1
}

// Money that has been reversed since had still moved.
pub spec fn had_money_moved(chain: Chain, as_of: Moment) -> Bool {
  chain.partner.any(record => record.event is :paid(_) and record.at <= as_of)
    or chain.bank.any(record => record.event is :refunded(_) and record.at <= as_of)
}

// The terms that an amendment or a reissue gives, if it gives any.
pub spec fn new_terms(record: BankRecord) -> Promise? {
  match record.event {
    :amended(promise) | :reissued(_, promise) => promise
    :sent(_) | :cancelled | :refunded(_) | :completed | :reversed(_) => none
  }
}

pub spec fn terms_clash(records: [BankRecord]) -> Bool {
  any one in records {
    any other in records {
      one.at == other.at
        and new_terms(one) is some(these)
        and new_terms(other) is some(those)
        and these != those
    }
  }
}

// The record changed the terms while that was still possible: after the sending, and before any
// payout or refund.
pub spec fn is_timely_change(record: BankRecord, chain: Chain) -> Bool {
  new_terms(record) is not none
    and chain.bank.all(send => send.event is not :sent(_) or send.at <= record.at)
    and not had_money_moved(chain, as_of: record.at)
}

// The terms are for the same amount and the same two currencies as the promise, at a lower rate.
pub spec fn is_worse(terms: Promise, promise: Promise) -> Bool {
  terms.sent == promise.sent
    and terms.rate.to == promise.rate.to
    and terms.rate.numerator * promise.rate.denominator
      < promise.rate.numerator * terms.rate.denominator
}

pub spec fn reprices(record: BankRecord, promise: Promise) -> Bool {
  record.event is :reissued(_, some(terms)) and is_worse(terms, promise)
}

// The sending or a timely change gave these terms. No other change at that moment gave different
// ones, and any timely change since has only repriced them.
pub spec fn still_stands(chain: Chain, promise: Promise) -> Bool {
  any record in chain.bank {
    is_sending = record.event == :sent(promise)
    (is_sending or (is_timely_change(record, chain) and new_terms(record) == promise))
      and every other in chain.bank {
        if is_timely_change(other, chain) {
          if is_sending or other.at > record.at {
            reprices(other, promise)
          } else {
            other.at < record.at or new_terms(other) == promise
          }
        }
      }
  }
}

// Of the terms that still stand, these have the best rate.
pub spec fn was_promised(chain: Chain, promise: Promise) -> Bool {
  was_sent_once(chain.bank) and still_stands(chain, promise) and every other: Promise {
    if still_stands(chain, other) { not is_worse(promise, other) }
  }
}

pub spec fn is_issue(record: BankRecord) -> Bool { record.event is :sent(_) | :reissued(_, _) }

pub spec fn replaces(record: BankRecord, ref: Text) -> Bool {
  record.event is :reissued(replaced, _) and replaced == ref
}

// `line` is every reference that the bank issued, once each. The first was sent, and each of the
// others replaced the one before it.
pub spec fn is_line(records: [BankRecord], line: [Text]) -> Bool {
  line.size == records.count(record => is_issue(record))
    and line.all_distinct(ref => ref)
    and records.any(record => record.event is :sent(_) and line.first() == record.ref)
    and (every at in 1..line.size {
      records.any(record => replaces(record, line[at - 1]) and record.ref == line[at])
    })
    and every record in records {
      if record.event is :reissued(replaced, _) {
        any at in 1..line.size { line[at - 1] == replaced and line[at] == record.ref }
      }
    }
}

// No fork, no loop and no reference that's issued twice.
pub spec fn reissues_line_up(records: [BankRecord]) -> Bool {
  was_sent_once(records) and any line: List<Text> { is_line(records, line) }
}

// The bank issued the reference, and hasn't replaced it.
pub spec fn is_current(records: [BankRecord], ref: Text) -> Bool {
  records.any(record => is_issue(record) and record.ref == ref)
    and not records.any(record => replaces(record, ref))
}

// The bank had issued each reference by the time that it used or replaced it.
pub spec fn uses_only_issued(records: [BankRecord]) -> Bool {
  every record in records {
    used = if record.event is :reissued(replaced, _) { replaced } else { record.ref }
    records.any(issue => is_issue(issue) and issue.ref == used and issue.at <= record.at)
  }
}

pub spec fn was_reissued_after_refund(records: [BankRecord]) -> Bool {
  any refund in records {
    is_refund(refund)
      and records.any(record => record.event is :reissued(_, _) and record.at > refund.at)
  }
}

pub spec fn was_paid_before_sent(chain: Chain) -> Bool {
  any send in chain.bank {
    send.event is :sent(_)
      and chain.partner.any(record => is_payout(record) and record.at < send.at)
  }
}

pub spec fn was_payout_cancelled(records: [PartnerRecord]) -> Bool {
  any payout in records {
    is_payout(payout) and any record in records {
      record.event is :cancelled and record.ref == payout.ref and record.at >= payout.at
    }
  }
}

pub spec fn was_changed_late(chain: Chain, promise: Promise) -> Bool {
  any record in chain.bank {
    new_terms(record) is some(terms)
      and terms != promise
      and had_money_moved(chain, as_of: record.at)
  }
}

// The bank has a record of the remittance, and nothing in the chain contradicts anything else.
pub spec fn is_consistent(chain: Chain) -> Bool {
  reissues_line_up(chain.bank)
    and uses_only_issued(chain.bank)
    and not was_reissued_after_refund(chain.bank)
    and not was_paid_before_sent(chain)
    and not terms_clash(chain.bank)
    and not was_payout_cancelled(chain.partner)
    and not chain.has_excess_reversal
    and every promise: Promise {
      not (was_promised(chain, promise) and was_changed_late(chain, promise))
    }
}

// With no bank record, only the partner's own records can contradict each other.
pub spec fn is_contradictory(chain: Chain) -> Bool {
  if chain.bank.is_empty() {
    was_payout_cancelled(chain.partner) or chain.has_excess_reversal
  } else {
    not is_consistent(chain)
  }
}

// The record cancels the remittance, and not just a reference that it used to have.
pub spec fn cancels(record: BankRecord, records: [BankRecord]) -> Bool {
  record.event is :cancelled and reissues_line_up(records) and is_current(records, record.ref)
}

// The record is a completion that counts.
pub spec fn completes(record: BankRecord, chain: Chain) -> Bool {
  confirms(record, chain.bank)
    or (record.event is :completed and not may_have_paid_wrong_person(chain))
}

// The bank cancelled it, and hasn't completed it since.
pub spec fn stands_cancelled(chain: Chain) -> Bool {
  any record in chain.bank {
    cancels(record, chain.bank)
      and chain.bank.all(other => not completes(other, chain) or other.at <= record.at)
  }
}

// The bank has neither cancelled it, nor completed it since it last issued it.
pub spec fn stands_open(chain: Chain) -> Bool {
  not chain.bank.is_empty() and not stands_cancelled(chain) and every record in chain.bank {
    if completes(record, chain) {
      chain.bank.any(other => is_issue(other) and other.at > record.at)
    }
  }
}

// The bank's last word is a completion that counts.
pub spec fn stands_completed(chain: Chain) -> Bool {
  not chain.bank.is_empty() and not stands_cancelled(chain) and not stands_open(chain)
}

// The bank reissued it at or after a payout, and any payout since was on a replaced order.
pub spec fn was_reissued_since_payout(chain: Chain) -> Bool {
  any reissue in chain.bank {
    reissue.event is :reissued(_, _)
      and chain.partner.any(record => is_payout(record) and record.at <= reissue.at)
      and every record in chain.partner {
        if is_payout(record) and record.at > reissue.at { is_on_replaced_order(record, chain) }
      }
  }
}

pub spec fn was_replaced(records: [BankRecord], ref: Text) -> Bool {
  records.any(record => replaces(record, ref))
}

// The record marks an order completed that no reissue has replaced, before it or after.
pub spec fn confirms(record: BankRecord, records: [BankRecord]) -> Bool {
  record.event is :completed and not was_replaced(records, record.ref)
}

// The record names one of the bank's orders under the payout's own reference, and isn't after it.
pub spec fn quotes_for(record: PartnerRecord, payout: PartnerRecord) -> Bool {
  record.bank_ref is not none and record.ref == payout.ref and record.at <= payout.at
}

pub spec fn is_on_replaced_order(payout: PartnerRecord, chain: Chain) -> Bool {
  chain.partner.any(record => quotes_for(record, payout)) and every record in chain.partner {
    if quotes_for(record, payout) and record.bank_ref is some(order) {
      was_replaced(chain.bank, order)
    }
  }
}

pub spec fn was_paid_on_replaced_order(chain: Chain) -> Bool {
  chain.partner.any(record => is_payout(record) and is_on_replaced_order(record, chain))
}

pub spec fn was_renamed(records: [BankRecord]) -> Bool {
  any one in records {
    any other in records {
      one.recipient is some(this) and other.recipient is some(that) and this != that
    }
  }
}

pub spec fn may_have_paid_wrong_person(chain: Chain) -> Bool {
  was_renamed(chain.bank) and was_paid_on_replaced_order(chain)
}

pub spec fn opens(record: PartnerRecord, ref: Text) -> Bool {
  record.ref == ref and record.event is :received | :reissued(_)
}

pub spec fn stops(record: PartnerRecord, ref: Text) -> Bool {
  (record.ref == ref and (record.event is :cancelled or is_payout(record)))
    or record.event == :reissued(ref)
}

// The record stops the reference, and the partner hasn't opened it since.
pub spec fn stops_for_good(record: PartnerRecord, ref: Text, records: [PartnerRecord]) -> Bool {
  stops(record, ref) and records.all(other => not opens(other, ref) or other.at <= record.at)
}

// The partner has used the reference, and has opened it again after each time that it stopped it.
pub spec fn is_collectable(records: [PartnerRecord], ref: Text) -> Bool {
  records.any(record => record.ref == ref) and every record in records {
    if stops(record, ref) {
      records.any(later => opens(later, ref) and later.at > record.at)
    }
  }
}

pub spec fn is_ready(records: [PartnerRecord]) -> Bool {
  records.any(record => is_collectable(records, record.ref))
}

pub spec fn is_ready_twice(records: [PartnerRecord]) -> Bool {
  any one in records {
    any other in records {
      one.ref != other.ref
        and is_collectable(records, one.ref)
        and is_collectable(records, other.ref)
    }
  }
}

// The rows up to that moment show at least one reference, and all of them stopped.
pub spec fn was_stopped_by(moment: Moment, records: [PartnerRecord]) -> Bool {
  so_far = records.filter(record => record.at <= moment)
  not so_far.is_empty() and not is_ready(so_far)
}

// In these four, "late" is after the other firm's cutoff, so that its files can't answer yet.
pub spec fn bank_issued_late(records: [BankRecord], cutoffs: Cutoffs) -> Bool {
  records.any(record => is_issue(record) and record.at > cutoffs.partner)
}

pub spec fn bank_ended_late(records: [BankRecord], cutoffs: Cutoffs) -> Bool {
  records.any(record => ends(record, records))
    and records.all(record => not ends(record, records) or record.at > cutoffs.partner)
}

pub spec fn partner_started_late(records: [PartnerRecord], cutoffs: Cutoffs) -> Bool {
  not records.is_empty() and records.all(record => record.at > cutoffs.bank)
}

// Cancelling a reference that was already stopped at the cutoff tells the bank nothing new. Nor
// does any cancellation, if they all were.
pub spec fn partner_cancelled_late(records: [PartnerRecord], cutoffs: Cutoffs) -> Bool {
  not was_stopped_by(cutoffs.bank, records) and any record in records {
    record.event is :cancelled and record.at > cutoffs.bank and every other in records {
      if stops_for_good(other, record.ref, records) { other.at > cutoffs.bank }
    }
  }
}

// A reissue undoes an earlier completion or cancellation, but never a refund.
pub spec fn ends(record: BankRecord, records: [BankRecord]) -> Bool {
  is_undone = records.any(other => is_issue(other) and other.at > record.at)
  is_refund(record) or ((record.event is :completed or cancels(record, records)) and not is_undone)
}

// `paid` is a whole unit or more below what the sender's money buys at the promised rate.
pub spec fn is_too_little(paid: Int, promise: Promise) -> Bool {
  (paid + 1) * promise.rate.denominator <= promise.sent.units * promise.rate.numerator
}

pub spec fn is_too_much(paid: Int, promise: Promise) -> Bool {
  (paid - 1) * promise.rate.denominator >= promise.sent.units * promise.rate.numerator
}

pub spec fn was_paid_in_full(records: [PartnerRecord], promise: Promise) -> Bool {
  paid = cash_paid(records, promise.rate.to)
  was_collected(records)
    and was_paid_only_in(records, promise.rate.to)
    and not is_too_little(paid, promise)
    and not is_too_much(paid, promise)
}

pub spec fn was_refunded_in_full(records: [BankRecord], promise: Promise) -> Bool {
  cash_refunded(records, promise.sent.currency) == promise.sent.units
    and was_refunded_only_in(records, promise.sent.currency)
}

// Of a chain that was refunded and collected: its records agree, its cash is all in the right
// currencies, and the sender got back no more than they sent.
pub spec fn is_plain_double_loss(chain: Chain, promise: Promise) -> Bool {
  is_consistent(chain)
    and was_paid_only_in(chain.partner, promise.rate.to)
    and was_refunded_only_in(chain.bank, promise.sent.currency)
    and cash_refunded(chain.bank, promise.sent.currency) <= promise.sent.units
}

// The bank has cancelled it. Or it hasn't yet completed it, and has reissued it since it was
// paid, or the wrong person may have collected.
pub spec fn bank_missed_payout(chain: Chain) -> Bool {
  stands_cancelled(chain)
    or (stands_open(chain)
      and (was_reissued_since_payout(chain) or may_have_paid_wrong_person(chain)))
}

pub proof fn rounding_is_exact(paid: Int, promise: Promise) {
  claim is_too_little(paid, promise) == (paid < promise.least)
  claim is_too_much(paid, promise) == (paid > promise.most)
}

pub proof fn payouts_match(records: [PartnerRecord]) {
  spec payouts = records.filter_map(record => record.payout())
  claim payouts.is_empty() != was_collected(records)
  claim payouts.size == records.count(record => is_payout(record))
}

pub proof fn refunds_match(records: [BankRecord]) {
  spec refunds = records.filter_map(record => record.refund())
  claim refunds.is_empty() != was_refunded(records)
}

pub proof fn payouts_add_up(records: [PartnerRecord], currency: Currency) {
  spec payouts = records.filter_map(record => record.payout())
  claim money.exact_total(payouts, currency) == cash_paid(records, currency)
  claim payouts.all(cash => cash.currency == currency) == was_paid_only_in(records, currency)

  if records.size > 0 { payouts_add_up(records[..records.size - 1], currency) }
}

pub proof fn refunds_add_up(records: [BankRecord], currency: Currency) {
  spec refunds = records.filter_map(record => record.refund())
  claim money.exact_total(refunds, currency) == cash_refunded(records, currency)
  claim refunds.all(cash => cash.currency == currency) == was_refunded_only_in(records, currency)

  if records.size > 0 { refunds_add_up(records[..records.size - 1], currency) }
}

// An open remittance has no ending yet, so one that's added after the cutoff is its first.
pub proof fn first_ending_is_late(
  chain: Chain,
  ended: Chain,
  ending: BankRecord,
  cutoffs: Cutoffs,
) {
  require stands_open(chain), not was_refunded(chain.bank), not was_collected(chain.partner)
  require ended.bank == chain.bank + [ending], ended.partner == chain.partner
  require chain.bank.all(record => record.at <= cutoffs.partner)
  require not is_issue(ending), ending.at > cutoffs.partner
  claim bank_ended_late(ended.bank, cutoffs)
    or (stands_open(ended) and not was_refunded(ended.bank))

  prove was_sent_once(ended.bank) == was_sent_once(chain.bank)
  prove every line: List<Text> {
    if is_line(ended.bank, line) { is_line(chain.bank, line) }
  }

  // The new record issues no reference, so it can't turn an earlier one into an ending.
  prove every record in chain.bank { not ends(record, ended.bank) }
}
