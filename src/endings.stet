// How each firm's side of a chain ends.
import ./chains { Chain }
import ./money { Money, Promise }
import ./records { BankRecord, Cutoffs }
import ./terms { Contradiction }

// The bank's last word on a remittance, apart from refunds.
pub type Standing = unknown | open | cancelled | completed

// What one firm did after the other's cutoff, which the other's files can't answer yet.
pub data Unanswered {
  issue: Bool,          // the bank sent or reissued it
  bank_ending: Bool,    // the bank first cancelled, refunded or completed it
  partner_start: Bool,  // the partner first recorded it
  partner_cancellation: Bool,
}

pub data Endings {
  promise: Promise?,
  contradictions: List<Contradiction>,
  standing: Standing,
  refunds: List<Money>,
  payouts: List<Money>,
  collectable: List<Text>,  // the partner's references that a family could still collect on
  is_reissued_since_payout: Bool,
  unanswered: Unanswered,
}

pub fn Endings.of(chain: Chain, cutoffs: Cutoffs) -> Endings {
  // Every payout record and every refund counts, whenever it was and under whichever reference.
  claim result.payouts == chain.partner.filter_map(record => record.payout())
  claim result.refunds == chain.bank.filter_map(record => record.refund())
  claim result.promise == terms.promise(chain)
  claim (result.standing is :unknown) == chain.bank.is_empty()
  claim if result.promise is none {
    chain.bank.is_empty() or not result.contradictions.is_empty()
  }

  current = terms.current_reference(chain.bank)
  Endings {
    promise: terms.promise(chain),
    contradictions: terms.contradictions(chain),
    standing: standing(chain.bank, current),
    refunds: chain.bank.filter_map(record => record.refund()),
    payouts: chain.partner.filter_map(record => record.payout()),
    collectable: collectable(chain),
    is_reissued_since_payout: is_reissued_since_payout(chain),
    unanswered: unanswered(chain, current, cutoffs),
  }
}

// Cancelling a reference that a reissue has replaced doesn't cancel the remittance.
fn is_cancellation(record: BankRecord, current: Text?) -> Bool {
  record.event is :cancelled and record.ref == current
}

// Of records at one moment, a cancellation is taken as the last, and an issue as the first.
fn standing(records: [BankRecord], current: Text?) -> Standing {
  if records.is_empty() { return :unknown }
  issued = last_time(records, record => record.is_issue())
  completed = last_time(records, record => record.event is :completed)
  cancelled = last_time(records, record => is_cancellation(record, current))
  if is_since(cancelled, completed) { return :cancelled }
  if is_since(completed, issued) { :completed } else { :open }
}

fn last_time(records: [BankRecord], matches: fn(BankRecord) -> Bool) -> Moment? {
  records.filter(matches).map(record => record.at).max()
}

// Whether an event happened, and no earlier than another if that happened too.
fn is_since(event: Moment?, other: Moment?) -> Bool {
  at = event else return false
  at >= (other else at)
}

// A reference stays collectable until the partner itself pays, cancels or replaces it, and becomes
// so again if the partner takes it in afresh.
fn collectable(chain: Chain) -> List<Text> {
  var opened = Map<Text, Moment>(), closed = Map<Text, Moment>()
  for record in chain.partner {
    match record.event {
      :received => keep_latest(edit opened, record.ref, record.at)
      :reissued(replaced) => {
        keep_latest(edit opened, record.ref, record.at)
        keep_latest(edit closed, replaced, record.at)
      }
      :cancelled | :paid(_) => keep_latest(edit closed, record.ref, record.at)
      :amended => {}
    }
  }

  chain.partner_refs().filter(ref => not is_since(closed.get(ref), opened.get(ref)))
}

fn keep_latest(edit times: Map<Text, Moment>, ref: Str, at: Moment) {
  edit latest = times.get_or_insert(ref, at)
  latest = max(latest, at)
}

fn is_reissued_since_payout(chain: Chain) -> Bool {
  payouts = chain.partner.filter(record => record.event is :paid(_))
  paid = payouts.map(record => record.at).max() else return false
  chain.bank.any(record => record.event is :reissued(_, _) and record.at >= paid)
}

fn unanswered(chain: Chain, current: Text?, cutoffs: Cutoffs) -> Unanswered {
  endings = chain.bank.filter(record => {
    record.event is :refunded(_) | :completed or is_cancellation(record, current)
  })

  Unanswered {
    issue: chain.bank.any(record => record.is_issue() and record.at > cutoffs.partner),
    bank_ending: not endings.is_empty() and endings.all(record => record.at > cutoffs.partner),
    partner_start: not chain.partner.is_empty()
      and chain.partner.all(record => record.at > cutoffs.bank),
    partner_cancellation: chain.partner.any(record => {
      record.event is :cancelled and record.at > cutoffs.bank
    }),
  }
}
