// The harms that no verdict may do, each proved apart from the rules that lead to it.
part of verdicts

// Once both firms could have answered every record, nothing is too early to tell. If it needs no
// action, then the family has the money, or the sender has it back, or the partner has it ready.
pub proof fn no_money_is_stranded_quietly(chain: Chain, cutoffs: Cutoffs) {
  require chain.bank.all(record => record.at <= cutoffs.partner)
  require chain.partner.all(record => record.at <= cutoffs.bank)

  spec judged = judge(chain, cutoffs)
  claim not judged.findings.has(:too_early)
  claim if not judged.needs_action() and not chain.bank.is_empty() {
    judged.outcome is :delivered
      or judged.outcome is :refunded
      or (judged.findings.has(:waiting) and is_ready(chain.partner))
  }
}

// No cutoff excuses anything about a payout on a remittance that the bank has recorded.
pub proof fn cutoffs_excuse_no_payout(
  chain: Chain,
  one: Cutoffs,
  other: Cutoffs,
  finding: Finding,
) {
  require was_collected(chain.partner), not chain.bank.is_empty()
  claim judge(chain, one).findings.has(finding) == judge(chain, other).findings.has(finding)
}

// The partner had stopped it in time for the bank to refund it, or has never recorded it. Nothing
// that the partner writes after the bank's cutoff makes that refund any less overdue.
pub proof fn overdue_refund_is_never_excused(chain: Chain, cutoffs: Cutoffs) {
  spec in_time = chain.partner.filter(record => record.at <= cutoffs.bank)
  spec opens_nothing = every record in chain.partner {
    if record.at > cutoffs.bank {
      record.event is :cancelled | :amended and in_time.any(earlier => earlier.ref == record.ref)
    }
  }

  require not chain.bank.is_empty(), not bank_issued_late(chain.bank, cutoffs)
  require not was_refunded(chain.bank), not was_collected(chain.partner)
  require not is_ready(in_time), chain.partner.is_empty() or not in_time.is_empty()

  // Only having the money ready for the family again takes it off the heading, and cancelling or
  // amending the same references doesn't do that.
  claim judge(chain, cutoffs).findings.has(:neither) or is_ready(chain.partner)
  claim if opens_nothing { judge(chain, cutoffs).findings.has(:neither) }

  if opens_nothing {
    // Each of the partner's references was stopped for good by the bank's cutoff.
    prove every record in chain.partner {
      in_time.any(stop => evidence.stops_for_good(stop, record.ref, chain.partner))
    } by {
      prove in_time.any(earlier => earlier.ref == record.ref)
      prove not evidence.is_collectable(in_time, record.ref)
      prove in_time.any(stop => evidence.stops_for_good(stop, record.ref, in_time))
    }

    prove not is_ready(chain.partner)
  }
}

// A family was simply waiting when the partner's files ended, and may have collected since. However
// the bank then ends the remittance, nobody is told to act on the partner's silence.
pub proof fn late_ending_raises_no_alarm(
  chain: Chain,
  ended: Chain,
  ending: BankRecord,
  cutoffs: Cutoffs,
) {
  require chain.bank.all(record => record.at <= cutoffs.partner)
  require judge(chain, cutoffs).findings == [:waiting]
  require ended.bank == chain.bank + [ending], ended.partner == chain.partner
  require ending.event is :completed | :cancelled | :refunded(_), ending.at > cutoffs.partner
  claim not judge(ended, cutoffs).findings.has(:neither)
  claim not judge(ended, cutoffs).findings.has(:still_collectable)

  prove judge(chain, cutoffs).findings.has(:waiting)
  prove not judge(chain, cutoffs).findings.has(:still_collectable)
  prove stands_open(chain) and not was_refunded(chain.bank)
  prove bank_issued_late(ended.bank, cutoffs) == bank_issued_late(chain.bank, cutoffs)

  evidence.first_ending_is_late(chain, ended, ending, cutoffs)
}

// The money was meant for one person and then another. It's only said to have arrived if the bank
// has completed an order that stands, or if each paying reference that named an order had named one
// that stands.
pub proof fn wrong_recipient_is_not_vouched_for(
  chain: Chain,
  cutoffs: Cutoffs,
  payout: PartnerRecord,
  reissue: BankRecord,
) {
  spec orders = chain.partner.filter(record => {
    record.ref == payout.ref and record.at <= payout.at and record.bank_ref is not none
  })

  require chain.partner.has(payout), is_payout(payout), not orders.is_empty()
  require chain.bank.has(reissue), reissue.event is :reissued(_, _)
  require reissue.recipient is not none
  require chain.bank.any(record => record.recipient is some(name) and name != reissue.recipient)

  claim if judge(chain, cutoffs).outcome is :delivered {
    chain.bank.any(record => evidence.confirms(record, chain.bank) and record.at >= reissue.at)
      or orders.any(order => {
        not chain.bank.any(record => record.event is :reissued(ref, _) and ref == order.bank_ref)
      })
  }

  prove orders.has(orders[0]) and chain.partner.any(record => evidence.quotes_for(record, payout))
  if judge(chain, cutoffs).outcome is :delivered {
    if evidence.was_paid_on_replaced_order(chain) {
      // Only the bank's word can have cleared it, and a replaced order's completion doesn't count.
      prove evidence.stands_completed(chain)
    } else {
      prove orders.any(record => {
        record.bank_ref is some(order) and not evidence.was_replaced(chain.bank, order)
      })
    }
  }
}

// The bank put out a new order after cash had gone out, so the family could be paid again. That's
// urgent until the bank ends the remittance, or a payout may have used the new order up.
pub proof fn live_reissue_stays_listed(
  chain: Chain,
  cutoffs: Cutoffs,
  payout: PartnerRecord,
  reissue: BankRecord,
) {
  require chain.partner.has(payout), is_payout(payout)
  require chain.bank.has(reissue), reissue.event is :reissued(_, _), payout.at <= reissue.at
  require not was_refunded(chain.bank)
  require chain.bank.all(record => record.event is not :completed or record.at < reissue.at)

  claim judge(chain, cutoffs).findings.has(:payout_overlooked) or any later in chain.partner {
    is_payout(later) and later.at > reissue.at and not evidence.is_on_replaced_order(later, chain)
  }
}

// The plainest remittance, written out, so that no slip in what "sound" means can rule them all
// out.
pub proof fn plain_payout_is_delivered(chain: Chain, cutoffs: Cutoffs, promise: Promise) {
  require chain.bank.size == 1, chain.partner.size == 1
  require not chain.has_excess_reversal, chain.partner[0].taken_off == 0
  require chain.bank[0].event == :sent(promise), chain.bank[0].at <= chain.partner[0].at
  require chain.partner[0].event is :paid(cash)
    and cash.currency == promise.rate.to
    and cash.units == promise.most
  claim judge(chain, cutoffs).outcome is :delivered

  line: List<Text> = [chain.bank[0].ref]
  prove evidence.is_line(chain.bank, line)
  prove was_paid_in_full(chain.partner, promise)
  prove not is_ready(chain.partner) and not bank_missed_payout(chain)
}
