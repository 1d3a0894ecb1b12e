// How each firm's side of a chain ends.
import ./chains { Chain }
import ./contradictions { Contradiction }
import ./evidence {
  bank_ended_late, bank_issued_late, cancels, stops_for_good, is_collectable, is_consistent,
  is_contradictory, is_ready, is_ready_twice, may_have_paid_wrong_person, partner_cancelled_late,
  partner_started_late, stands_cancelled, stands_open, was_paid_on_replaced_order,
  was_payout_cancelled, was_promised, was_reissued_since_payout, was_renamed,
}
import ./money { Money, Promise }
import ./records { BankRecord, Cutoffs, PartnerRecord, first_times }
import ./reissues { Line }
import ./terms
import ./times

part proofs/endings

// The bank's last word on a remittance, apart from refunds.
pub type Standing = unknown | open | cancelled | completed

// What one firm did after the other's cutoff, which the other's files can't answer yet.
pub data Unanswered {
  issue: Bool,                 // the bank sent or reissued it
  bank_ending: Bool,           // the bank first cancelled, refunded or completed it
  partner_start: Bool,         // the partner first recorded it
  partner_cancellation: Bool,  // the partner cancelled it, and hadn't stopped it by the cutoff
}

pub data Endings {
  promise: Promise?,
  contradictions: List<Contradiction>,
  standing: Standing,
  refunds: List<Money>,
  payouts: List<Money>,
  collectable: List<Text>,  // the partner's references that a family could still collect on
  is_reissued_since_payout: Bool,
  is_collector_in_doubt: Bool,  // it was paid on a replaced order, and the recipient has changed
  unanswered: Unanswered,
}

// The endings say just what the chain's records do, apart from what depends on the cutoffs. Every
// payout and every refund counts, whenever it was and under whichever reference.
pub spec fn Endings.describe(self, chain: Chain) -> Bool {
  @payouts == chain.partner.filter_map(record => record.payout())
    and @refunds == chain.bank.filter_map(record => record.refund())
    and (every promise: Promise { (@promise == promise) == was_promised(chain, promise) })
    and (@promise is not none or not is_consistent(chain))
    and @contradictions.is_empty() != is_contradictory(chain)
    and @contradictions.has(:cancelled_payout) == was_payout_cancelled(chain.partner)
    and @contradictions.has(:excess_reversal) == chain.has_excess_reversal
    and is_standing_of(@standing, chain)
    and lists_collectable(@collectable, chain.partner)
    and @is_reissued_since_payout == was_reissued_since_payout(chain)
    and @is_collector_in_doubt == may_have_paid_wrong_person(chain)
}

pub fn Endings.of(chain: Chain, cutoffs: Cutoffs) -> Endings {
  claim result.describe(chain) and result.promise == terms.promise(chain)
  claim is_unanswered_in(result.unanswered, chain, cutoffs)

  promise = terms.promise(chain)
  line = Line.of(chain.bank)
  current = line?.current
  stopped = stopped_since(chain.partner)
  is_collector_in_doubt = is_renamed(chain.bank) and is_paid_on_replaced_order(chain)
  Endings {
    promise,
    contradictions: contradictions.found_in(chain, promise, line),
    standing: standing(chain, current, is_collector_in_doubt),
    refunds: chain.bank.filter_map(record => record.refund()),
    payouts: chain.partner.filter_map(record => record.payout()),
    collectable: collectable(chain, stopped),
    is_reissued_since_payout: is_reissued_since_payout(chain),
    is_collector_in_doubt,
    unanswered: unanswered(chain, current, stopped, cutoffs),
  }
}

spec fn is_standing_of(standing: Standing, chain: Chain) -> Bool {
  (standing is :unknown) == chain.bank.is_empty()
    and (standing is :cancelled) == stands_cancelled(chain)
    and (standing is :open) == stands_open(chain)
}

spec fn lists_collectable(refs: [Text], records: [PartnerRecord]) -> Bool {
  (refs.size > 0) == is_ready(records)
    and (refs.size > 1) == is_ready_twice(records)
    and every ref: Text { refs.has(ref) == is_collectable(records, ref) }
}

spec fn is_unanswered_in(unanswered: Unanswered, chain: Chain, cutoffs: Cutoffs) -> Bool {
  unanswered.issue == bank_issued_late(chain.bank, cutoffs)
    and unanswered.bank_ending == bank_ended_late(chain.bank, cutoffs)
    and unanswered.partner_start == partner_started_late(chain.partner, cutoffs)
    and unanswered.partner_cancellation == partner_cancelled_late(chain.partner, cutoffs)
}

// Cancelling a reference that a reissue has replaced doesn't cancel the remittance.
fn is_cancellation(record: BankRecord, current: Text?) -> Bool {
  record.event is :cancelled and record.ref == current
}

// Of records at one moment, a cancellation is taken as the last, and an issue as the first.
fn standing(chain: Chain, current: Text?, is_collector_in_doubt: Bool) -> Standing {
  proved require tells_cancellations(current, chain.bank)
  proved require is_collector_in_doubt == may_have_paid_wrong_person(chain)
  claim is_standing_of(result, chain)

  records = chain.bank
  if records.is_empty() { return :unknown }

  // Completing a former recipient's order doesn't say that the new one has anything.
  doubted = if is_collector_in_doubt { reissues.replacements(records) } else { Map<Text, Text>() }
  issued = last_time(records, record => record.is_issue())
  completed =
    last_time(records, record => record.event is :completed and not doubted.has(record.ref))
  cancelled = last_time(records, record => is_cancellation(record, current))
  if is_since(cancelled, completed) { return :cancelled }
  if is_since(completed, issued) { :completed } else { :open }
}

fn last_time(records: [BankRecord], matches: fn(BankRecord) -> Bool) -> Moment? {
  records.filter(matches).map(record => record.at).max()
}

// Whether an event happened, and no earlier than another if that happened too.
fn is_since(event: Moment?, other: Moment?) -> Bool {
  at = event else return false
  at >= (other else at)
}

fn collectable(chain: Chain, stopped: Map<Text, Moment>) -> List<Text> {
  proved require are_first_stops(stopped, chain.partner)
  claim lists_collectable(result, chain.partner)

  refs = chain.partner_refs().filter(ref => not stopped.has(ref))
  prove every ref: Text {
    is_collectable(chain.partner, ref)
      == (chain.partner.any(record => record.ref == ref) and not stopped.has(ref))
  }

  proof count_collectable(refs, chain.partner)
  refs
}

// The partner's stopped references, and since when. One stays collectable until the partner itself
// pays, cancels or replaces it, and becomes so again if the partner takes it in afresh.
fn stopped_since(records: [PartnerRecord]) -> Map<Text, Moment> {
  claim are_first_stops(result, records)

  opened = times.by_reference(:last, records, record => {
    if record.event is :received | :reissued(_) { (record.ref, record.at) } else { none }
  })

  times.by_reference(:first, records, record => {
    ref = try stopped_ref(record)
    if is_since(record.at, opened.get(ref)) { (ref, record.at) } else { none }
  })
}

fn stopped_ref(record: PartnerRecord) -> Text? {
  match record.event {
    :reissued(replaced) => replaced
    :cancelled => record.ref
    :paid(_) if record.is_payout() => record.ref
    :received | :amended | :paid(_) | :reversed(_) => none
  }
}

fn is_reissued_since_payout(chain: Chain) -> Bool {
  claim result == was_reissued_since_payout(chain)

  reissued = last_time(chain.bank, record => record.event is :reissued(_, _)) else return false
  if not chain.partner.any(record => record.is_payout() and record.at <= reissued) { return false }

  // A top-up on an old order leaves the new one to be paid in full.
  quotes = Quotes.of(chain)
  chain.partner.all(record => {
    not record.is_payout() or record.at <= reissued or quotes.are_all_replaced(record)
  })
}

fn is_renamed(records: [BankRecord]) -> Bool {
  claim result == was_renamed(records)

  named = records.first_where(record => record.recipient is not none) else return false
  records.any(record => record.recipient is not none and record.recipient != named.recipient)
}

fn is_paid_on_replaced_order(chain: Chain) -> Bool {
  claim result == was_paid_on_replaced_order(chain)

  quotes = Quotes.of(chain)
  chain.partner.any(record => record.is_payout() and quotes.are_all_replaced(record))
}

// When each of the partner's references first quoted an order, and first quoted an unreplaced one.
data Quotes { of_any: Map<Text, Moment>, of_unreplaced: Map<Text, Moment> }

fn Quotes.of(chain: Chain) -> Quotes {
  claim every payout in chain.partner {
    result.are_all_replaced(payout) == evidence.is_on_replaced_order(payout, chain)
  }

  replaced = reissues.replacements(chain.bank)
  Quotes {
    of_any: first_times(chain.partner, record => record.bank_ref is not none),
    of_unreplaced: first_times(
      chain.partner,
      record => record.bank_ref is some(order) and not replaced.has(order),
    ),
  }
}

// By the time of the payout, its reference had quoted the bank's orders, but only replaced ones.
fn Quotes.are_all_replaced(self, payout: PartnerRecord) -> Bool {
  payout.follows(@of_any) and not payout.follows(@of_unreplaced)
}

fn unanswered(
  chain: Chain,
  current: Text?,
  stopped: Map<Text, Moment>,
  cutoffs: Cutoffs,
) -> Unanswered {
  proved require tells_cancellations(current, chain.bank)
  proved require are_first_stops(stopped, chain.partner)
  claim is_unanswered_in(result, chain, cutoffs)

  issued = last_time(chain.bank, record => record.is_issue())
  endings = chain.bank.filter(record => {
    is_ending = record.event is :completed or is_cancellation(record, current)
    record.is_refund() or (is_ending and is_since(record.at, issued))
  })

  prove every record in chain.bank { endings.has(record) == evidence.ends(record, chain.bank) }
  is_cancelled_late = chain.partner.any(record => {
    record.event is :cancelled
      and record.at > cutoffs.bank
      and not (stopped.get(record.ref) is some(since) and since <= cutoffs.bank)
  })

  Unanswered {
    issue: chain.bank.any(record => record.is_issue() and record.at > cutoffs.partner),
    bank_ending: not endings.is_empty() and endings.all(record => record.at > cutoffs.partner),
    partner_start: not chain.partner.is_empty()
      and chain.partner.all(record => record.at > cutoffs.bank),
    partner_cancellation: is_cancelled_late and not is_stopped_by(cutoffs.bank, chain.partner),
  }
}

// This leaves out the later records, since one of them may have reopened a reference.
fn is_stopped_by(moment: Moment, records: [PartnerRecord]) -> Bool {
  claim result == evidence.was_stopped_by(moment, records)

  so_far = records.filter(record => record.at <= moment)
  stopped = stopped_since(so_far)
  not so_far.is_empty() and so_far.all(record => stopped.has(record.ref))
}
