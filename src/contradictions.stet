// Why a chain's records can't all be believed.
import ./chains { Chain }
import ./evidence {
  is_contradictory, reissues_line_up, terms_clash, uses_only_issued, was_paid_before_sent,
  was_payout_cancelled, was_promised, was_reissued_after_refund, was_sent_once,
}
import ./money { Promise }
import ./records { BankRecord, PartnerRecord, first_times }
import ./reissues { Line }
import ./terms
import ./times

pub table Contradiction | message: Str {
  never_sent            | "the bank has no sent record for it"
  sent_repeatedly       | "it links more than one sent record"
  not_issued            | "the bank used a reference that it hadn't issued"
  tangled_reissues      | "the bank's reissues fork, loop or reuse a reference"
  unclear_terms         | "the bank gave it different terms at the same moment"
  late_terms            | "its terms were changed after money had moved"
  reissued_after_refund | "the bank reissued it after refunding it"
  paid_before_sent      | "it was paid out before it was sent"
  cancelled_payout      | "the partner cancelled a reference that it had paid"
  excess_reversal       | "more was reversed than was paid or refunded"
}

// Having no bank records isn't one: the chain is unknown to the bank, which is another matter.
pub fn found_in(chain: Chain, promise: Promise?, line: Line?) -> List<Contradiction> {
  proved require (line is not none) == reissues_line_up(chain.bank)
  proved require every agreed: Promise { (promise == agreed) == was_promised(chain, agreed) }
  proved require promise is not none or not was_sent_once(chain.bank) or terms_clash(chain.bank)

  // A remittance whose promise can't be told never passes as sound.
  claim if not chain.bank.is_empty() and promise is none { not result.is_empty() }

  // A sound chain has none, and any other has one.
  claim result.is_empty() != is_contradictory(chain)
  claim result.has(:cancelled_payout) == was_payout_cancelled(chain.partner)
  claim result.has(:excess_reversal) == chain.has_excess_reversal

  var found = List<Contradiction>()
  sends = chain.bank.filter(record => record.event is :sent(_))
  if sends[..] is [send] {
    if uses_unissued_reference(chain.bank) { found.push(:not_issued) }
    if line is none { found.push(:tangled_reissues) }
    if is_reissued_after_refund(chain.bank) { found.push(:reissued_after_refund) }
    if is_paid_before(chain, send.at) { found.push(:paid_before_sent) }
    if not terms.clashing_moments(chain.bank).is_empty() { found.push(:unclear_terms) }
    if promise is some(agreed) and terms.has_late_terms(chain, agreed) { found.push(:late_terms) }

    prove every record in chain.bank {
      if record.event is :sent(_) { record == send }
    }

    prove is_paid_before(chain, send.at) == was_paid_before_sent(chain)
  } else if not chain.bank.is_empty() {
    found.push(if sends.is_empty() { :never_sent } else { :sent_repeatedly })
  }

  if is_payout_cancelled(chain.partner) { found.push(:cancelled_payout) }
  if chain.has_excess_reversal { found.push(:excess_reversal) }
  found
}

fn is_payout_cancelled(records: [PartnerRecord]) -> Bool {
  claim result == was_payout_cancelled(records)

  if not records.any(record => record.event is :cancelled) { return false }
  paid = first_times(records, record => record.is_payout())
  records.any(record => record.event is :cancelled and record.follows(paid))
}

fn is_paid_before(chain: Chain, at: Moment) -> Bool {
  chain.partner.any(record => record.is_payout() and record.at < at)
}

// Without this, the refund would pass as the end of a remittance that a family is expecting again.
fn is_reissued_after_refund(records: [BankRecord]) -> Bool {
  claim result == was_reissued_after_refund(records)

  refunds = records.filter(record => record.is_refund())
  refunded = refunds.map(record => record.at).min() else return false
  records.any(record => record.event is :reissued(_, _) and record.at > refunded)
}

fn uses_unissued_reference(records: [BankRecord]) -> Bool {
  claim result != uses_only_issued(records)

  issued_at = times.by_reference(:first, records, record => {
    if record.is_issue() { (record.ref, record.at) } else { none }
  })

  records.any(record => {
    used = if record.event is :reissued(replaced, _) { replaced[..] } else { record.ref[..] }
    not (issued_at.get(used) is some(at) and at <= record.at)
  })
}
