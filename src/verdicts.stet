// Judges whether the two firms' endings of a chain are compatible.
import ./accounts
import ./agreements { Agreement }
import ./chains { Chain }
import ./closing
import ./endings { Endings }
import ./evidence {
  bank_ended_late, bank_issued_late, bank_missed_payout, cash_paid, cash_recovered, cash_refunded,
  has_stray_reversal, is_consistent, is_contradictory, is_ready, is_ready_twice, is_too_little,
  is_too_much, partner_cancelled_late, partner_started_late, reversals_count, stands_open,
  was_collected, was_paid_in_full, was_paid_only_in, was_refunded, was_refunded_and_collected,
  was_refunded_in_full,
}
import ./findings { Finding, findings_of }
import ./money { Currency, Promise }
import ./records { BankRecord, Cutoffs, PartnerRecord }
import ./reversals
import ./terms

pub type Obligation {
  pub readonly chain: Chain,  // what's left after the reversals that count
  before_reversals: Frozen<Chain>? = none,
  pub readonly endings: Endings,
  pub readonly findings: List<Finding>,
  pub readonly agreements: List<Agreement> = [],
  pub readonly put_off_until: Moment? = none,
}
  claim @endings.describe(@chain)
  claim if @findings.is_empty() and @agreements.is_empty() {
    every currency: Currency { accounts.in_dispute(@endings, currency) == 0 }
  }
  claim @findings.has(:agreement_misfit)
    == (not @agreements.is_empty() and not closing.fit(@agreements, @endings))
  claim if @findings.has(:unknown_to_bank) { @chain.bank.is_empty() }

  // Money that went out at both ends is reported as that, unless it's a plain double loss.
  claim if was_refunded_and_collected(@chain) and not @findings.has(:refunded_and_collected) {
    @endings.promise is some(promise) and evidence.is_plain_double_loss(@chain, promise)
  }

  // If the wrong person may have the cash, it stays listed until the bank has completed an order
  // that stands, or the sender has it all back.
  claim if evidence.may_have_paid_wrong_person(@chain) and @findings.is_empty() {
    @chain.bank.any(record => evidence.confirms(record, @chain.bank))
      or (@endings.promise is some(promise)
        and cash_refunded(@chain.bank, promise.sent.currency) >= promise.sent.units)
  }

// The chain as the firms' files have it.
pub fn Obligation.recorded(self) -> read Chain {
  if @before_reversals is some(chain) { chain.value } else { @chain }
}

pub fn Obligation.is_delivered(self) -> Bool {
  @findings.is_empty() and not @is_closed() and not @endings.payouts.is_empty()
}

pub fn Obligation.is_refunded(self) -> Bool {
  @findings.is_empty() and not @is_closed() and @endings.payouts.is_empty()
}

pub fn Obligation.is_closed(self) -> Bool { @findings.is_empty() and not @agreements.is_empty() }

pub fn Obligation.needs_action(self) -> Bool {
  claim result
    == (@put_off_until is none and @findings.any(finding => finding is not :waiting | :too_early))

  @put_off_until is none and @findings.any(finding => finding.needs_action)
}

pub fn Obligation.is_urgent(self) -> Bool { @findings.any(finding => finding.is_urgent) }

// It keeps its findings for its history, but the report doesn't list it under them.
pub fn Obligation.put_off(edit self, until: Moment) { @put_off_until = until }

pub spec fn Obligation.is_at_most_put_off(self, plain: Obligation) -> Bool {
  self == Obligation { ..plain, put_off_until: @put_off_until }
}

pub fn Obligation.is_under(self, finding: Finding) -> Bool {
  @put_off_until is none and @findings.has(finding)
}

// The agreements that count, which are all of them or none.
pub fn Obligation.shares(self) -> [Agreement] {
  if @findings.has(:agreement_misfit) { [] } else { @agreements }
}

// `rows` are all of the remittance's agreements, since they only count together.
pub fn Obligation.agree(edit self, take rows: List<Agreement>) {
  require @agreements.is_empty(), not rows.is_empty()
  claim self == Obligation { ..old self, findings: @findings, agreements: old rows }
  claim @is_closed()
    == (closing.fit(old rows, @endings) and closing.leave_nothing_to_do(old rows, old self))
  claim closing.hides_nothing(self, old self)

  // A payout that someone tried and failed to void is never taken as the family's.
  claim if has_stray_reversal(@chain) { not @is_closed() }

  // Unless it's closed, it keeps all its findings, and a misfit is the only one that it can gain.
  claim every finding: Finding {
    if not @is_closed() and finding is not :agreement_misfit {
      @findings.has(finding) == (old @findings).has(finding)
    }
  }

  if closing.misfit(self, rows) is not none {
    @findings =
      Finding.all.filter(finding => finding is :agreement_misfit or @findings.has(finding))
  } else if closing.can_close(self, rows) {
    @findings.clear()
  }

  @agreements = rows
}

// Links both firms' records, and judges each chain once.
pub fn judge_all(
  take bank: List<BankRecord>,
  take partner: List<PartnerRecord>,
  cutoffs: Cutoffs,
) -> List<Obligation> {
  claim result.map(obligation => obligation.recorded()) == chains.link(old bank, old partner)
  claim every obligation in result { obligation == judge_recorded(obligation.recorded(), cutoffs) }

  // The obligations have all the cash in the partner's report, and none of it twice.
  claim every currency: Currency {
    result.sum(obligation => cash_paid(obligation.recorded().partner, currency))
      == cash_paid(old partner, currency)
  }

  claim every obligation in result {
    every currency: Currency {
      cash_paid(obligation.chain.partner, currency)
        == cash_paid(obligation.recorded().partner, currency)
          - cash_recovered(obligation.recorded(), currency)
    }
  }

  linked = chains.link(bank, partner)
  spec all = linked
  var obligations = List<Obligation>()
  for done, chain in take linked {
    invariant obligations.map(obligation => obligation.recorded()) == all[..done]
    invariant every currency: Currency {
      obligations.sum(obligation => cash_paid(obligation.recorded().partner, currency))
        == cash_paid(all[..done].flat_map(each => each.partner), currency)
    }

    obligations.push(judge_recorded(chain, cutoffs))
  }

  obligations
}

fn judge_recorded(take chain: Chain, cutoffs: Cutoffs) -> Obligation {
  claim result.recorded() == old chain

  // The verdict is on what the reversals leave, or on the records as they are if none counts.
  claim if reversals_count(old chain) {
    reversals.is_left_of(result.chain, old chain)
  } else {
    result.chain == old chain and result.findings.has(:contradictory)
  }

  claim every currency: Currency {
    cash_paid(result.chain.partner, currency)
      == cash_paid(old chain.partner, currency) - cash_recovered(old chain, currency)
  }

  claim result.endings == judge(result.chain, cutoffs).endings
  claim result.findings == judge(result.chain, cutoffs).findings and result.agreements.is_empty()
  claim result.put_off_until is none
  claim has_stray_reversal(result.chain) != reversals_count(old chain)

  if chain.has_reversals() and reversals.take_off(chain) is some(left) {
    return Obligation { ..judge(left, cutoffs), before_reversals: Frozen.of(chain) }
  }

  judge(chain, cutoffs)
}

// Judges a chain whose reversals have been taken off, if they count.
pub fn judge(take chain: Chain, cutoffs: Cutoffs) -> Obligation {
  spec bank = old chain.bank
  spec partner = old chain.partner
  claim result.chain == old chain and result.endings.promise == terms.promise(old chain)
  claim result.before_reversals is none and result.agreements.is_empty()
  claim result.put_off_until is none

  // Nothing is delivered without payout records for what was promised, or if it was refunded.
  claim if result.is_delivered() {
    was_collected(partner)
      and not was_refunded(bank)
      and result.endings.promise is some(promise)
      and was_paid_only_in(partner, promise.rate.to)
      and not is_too_little(cash_paid(partner, promise.rate.to), promise)
      and not is_too_much(cash_paid(partner, promise.rate.to), promise)
  }

  // Anything else that isn't listed went back to its sender in full, and was never collected.
  claim if result.findings.is_empty() and not result.is_delivered() {
    not was_collected(partner)
      and result.endings.promise is some(promise)
      and cash_refunded(bank, promise.sent.currency) == promise.sent.units
  }

  // Nothing is closed while the partner would still pay on one of its references.
  claim if result.findings.is_empty() { result.endings.collectable.is_empty() }

  claim result.findings.has(:refunded_and_collected)
    == (was_refunded(bank) and was_collected(partner))

  // Payouts are called short, or too much, exactly when the promised rate says that they are.
  claim if result.endings.promise is some(promise) and was_paid_only_in(partner, promise.rate.to) {
    paid = cash_paid(partner, promise.rate.to)
    is_over = result.findings.has(:paid_twice) or result.findings.has(:overpaid)
    result.findings.has(:short_payout) == (was_collected(partner) and is_too_little(paid, promise))
      and is_over == is_too_much(paid, promise)
  }

  // Cash in another currency is never called short, and is too much on top of a full payout.
  claim if result.endings.promise is some(promise)
      and not was_paid_only_in(partner, promise.rate.to) {
    paid = cash_paid(partner, promise.rate.to)
    not result.findings.has(:short_payout)
      and not result.findings.has(:overpaid)
      and result.findings.has(:paid_twice) == (paid > 0 and not is_too_little(paid, promise))
  }

  claim if result.endings.promise is none {
    not result.findings.any(finding => finding is :short_payout | :overpaid | :paid_twice)
  }

  // Nobody is led to refund or reissue money that has already moved.
  claim if result.findings.has(:waiting) or result.findings.has(:neither) {
    not was_collected(partner) and not was_refunded(bank)
  }

  // A sound remittance is called delivered or refunded, and no other is.
  spec is_sound = is_consistent(old chain) and not is_ready(partner)
  claim result.is_delivered()
    == (is_sound
      and result.endings.promise is some(promise)
      and was_paid_in_full(partner, promise)
      and not was_refunded(bank)
      and not bank_missed_payout(old chain))
  claim result.is_refunded()
    == (is_sound
      and result.endings.promise is some(promise)
      and was_refunded_in_full(bank, promise)
      and not was_collected(partner)
      and not bank_issued_late(bank, cutoffs))
  claim result.findings.has(:contradictory) == is_contradictory(old chain)

  // With no payout and no refund, it's under just one of these headings, and the right one.
  claim if not was_collected(partner) and not was_refunded(bank) {
    every finding in [Finding.waiting, :neither, :too_early, :unknown_to_bank] {
      result.findings.has(finding) == (finding == heading_if_unpaid(old chain, cutoffs))
    }
  }

  // Each of the other findings is made just when the records show it.
  spec payouts = partner.count(record => record.event is :paid(_))
  claim if result.findings.has(:paid_twice) { payouts > 1 }
  claim if result.findings.has(:overpaid) { payouts == 1 }
  claim result.findings.has(:wrong_currency)
    == (result.endings.promise is some(promise) and not was_paid_only_in(partner, promise.rate.to))
  claim result.findings.has(:wrong_refund)
    == (was_refunded(bank)
      and not was_collected(partner)
      and result.endings.promise is some(promise)
      and not was_refunded_in_full(bank, promise))
  claim result.findings.has(:payout_overlooked)
    == (was_collected(partner) and not was_refunded(bank) and bank_missed_payout(old chain))
  claim result.findings.has(:unknown_to_bank)
    == (bank.is_empty() and not partner_started_late(partner, cutoffs))
  claim result.findings.has(:still_collectable)
    == (is_ready_twice(partner)
      or (is_ready(partner)
        and (was_collected(partner)
          or (was_refunded(bank) and not bank_ended_late(bank, cutoffs)))))

  claim if was_collected(partner) {
    result.findings.has(:too_early) == (bank.is_empty() and partner_started_late(partner, cutoffs))
  } else if was_refunded(bank) {
    result.findings.has(:too_early)
      == if is_ready(partner) {
        not is_ready_twice(partner) and bank_ended_late(bank, cutoffs)
      } else {
        bank_issued_late(bank, cutoffs)
      }
  }

  endings = Endings.of(chain, cutoffs)
  proof evidence.payouts_match(partner)
  proof evidence.refunds_match(bank)
  if endings.promise is some(promise) {
    proof evidence.payouts_add_up(partner, promise.rate.to)
    proof evidence.refunds_add_up(bank, promise.sent.currency)
    proof evidence.rounding_is_exact(cash_paid(partner, promise.rate.to), promise)
  }

  Obligation { findings: findings_of(endings), chain, endings }
}

// Once both firms could have answered every record, nothing is too early to tell. If it needs no
// action, then the family has the money, or the sender has it back, or the partner has it ready.
pub proof fn no_money_is_stranded_quietly(chain: Chain, cutoffs: Cutoffs) {
  require chain.bank.all(record => record.at <= cutoffs.partner)
  require chain.partner.all(record => record.at <= cutoffs.bank)

  spec judged = judge(chain, cutoffs)
  claim not judged.findings.has(:too_early)
  claim if not judged.needs_action() and not chain.bank.is_empty() {
    judged.is_delivered()
      or judged.is_refunded()
      or (judged.findings.has(:waiting) and is_ready(chain.partner))
  }
}

// No cutoff excuses anything about a payout on a remittance that the bank has recorded.
pub proof fn cutoffs_excuse_no_payout(
  chain: Chain,
  one: Cutoffs,
  other: Cutoffs,
  finding: Finding,
) {
  require was_collected(chain.partner), not chain.bank.is_empty()
  claim judge(chain, one).findings.has(finding) == judge(chain, other).findings.has(finding)
}

// The partner had stopped it in time for the bank to refund it. Whatever else the partner writes
// about those references, short of paying or opening one, the sender's money is still stranded.
pub proof fn stranded_money_stays_listed(chain: Chain, cutoffs: Cutoffs) {
  spec in_time = chain.partner.filter(record => record.at <= cutoffs.bank)

  require not chain.bank.is_empty(), not bank_issued_late(chain.bank, cutoffs)
  require not was_refunded(chain.bank), not was_collected(chain.partner), not is_ready(in_time)
  require every record in chain.partner {
    if record.at > cutoffs.bank {
      record.event is :cancelled | :amended and in_time.any(earlier => earlier.ref == record.ref)
    }
  }

  claim judge(chain, cutoffs).findings.has(:neither)

  // Each of the partner's references was closed for good by the bank's cutoff.
  prove every record in chain.partner {
    in_time.any(stop => evidence.closes_for_good(stop, record.ref, chain.partner))
  } by {
    prove in_time.any(earlier => earlier.ref == record.ref)
    prove not evidence.is_collectable(in_time, record.ref)
    prove in_time.any(stop => evidence.closes_for_good(stop, record.ref, in_time))
  }

  prove not is_ready(chain.partner)
  prove not partner_cancelled_late(chain.partner, cutoffs)
}

// Nothing that the partner writes after the bank's cutoff makes that refund any less overdue. Only
// having the money ready for the family again takes it off the heading.
pub proof fn overdue_refund_is_never_excused(chain: Chain, cutoffs: Cutoffs) {
  spec in_time = chain.partner.filter(record => record.at <= cutoffs.bank)

  require not chain.bank.is_empty(), not bank_issued_late(chain.bank, cutoffs)
  require not was_refunded(chain.bank), not was_collected(chain.partner)
  require not in_time.is_empty(), not is_ready(in_time)

  claim judge(chain, cutoffs).findings.has(:neither) or is_ready(chain.partner)
}

// A family was simply waiting when the partner's files ended, and may have collected since. However
// the bank then ends the remittance, nobody is told to act on the partner's silence.
pub proof fn late_ending_raises_no_alarm(
  chain: Chain,
  ended: Chain,
  ending: BankRecord,
  cutoffs: Cutoffs,
) {
  require chain.bank.all(record => record.at <= cutoffs.partner)
  require judge(chain, cutoffs).findings == [:waiting]
  require ended.bank == chain.bank + [ending], ended.partner == chain.partner
  require ending.event is :completed | :cancelled | :refunded(_), ending.at > cutoffs.partner
  claim not judge(ended, cutoffs).findings.has(:neither)
  claim not judge(ended, cutoffs).findings.has(:still_collectable)

  prove judge(chain, cutoffs).findings.has(:waiting)
  prove not judge(chain, cutoffs).findings.has(:still_collectable)
  prove stands_open(chain) and not was_refunded(chain.bank)
  prove bank_issued_late(ended.bank, cutoffs) == bank_issued_late(chain.bank, cutoffs)

  evidence.first_ending_is_late(chain, ended, ending, cutoffs)
}

// The money was meant for one person and then another. It's only said to have arrived if the bank
// has completed an order that stands, or if each paying reference that named an order had named one
// that stands.
pub proof fn wrong_recipient_is_not_vouched_for(
  chain: Chain,
  cutoffs: Cutoffs,
  payout: PartnerRecord,
  reissue: BankRecord,
) {
  spec orders = chain.partner.filter(record => {
    record.ref == payout.ref and record.at <= payout.at and record.bank_ref is not none
  })

  require chain.partner.has(payout), payout.event is :paid(_), not orders.is_empty()
  require chain.bank.has(reissue), reissue.event is :reissued(_, _)
  require reissue.recipient is not none
  require chain.bank.any(record => record.recipient is some(name) and name != reissue.recipient)

  claim if judge(chain, cutoffs).is_delivered() {
    chain.bank.any(record => evidence.confirms(record, chain.bank) and record.at >= reissue.at)
      or orders.any(order => {
        not chain.bank.any(record => record.event is :reissued(ref, _) and ref == order.bank_ref)
      })
  }

  prove orders.has(orders[0]) and chain.partner.any(record => evidence.quotes_for(record, payout))
  if judge(chain, cutoffs).is_delivered() {
    if evidence.was_paid_on_replaced_order(chain) {
      // Only the bank's word can have cleared it, and a replaced order's completion doesn't count.
      prove evidence.stands_completed(chain)
    } else {
      prove orders.any(record => {
        record.bank_ref is some(order) and not evidence.was_replaced(chain.bank, order)
      })
    }
  }
}

// The bank put out a new order after cash had gone out, so the family could be paid again. That's
// urgent until the bank ends the remittance, or a payout may have used the new order up.
pub proof fn live_reissue_stays_listed(
  chain: Chain,
  cutoffs: Cutoffs,
  payout: PartnerRecord,
  reissue: BankRecord,
) {
  require chain.partner.has(payout), payout.event is :paid(_)
  require chain.bank.has(reissue), reissue.event is :reissued(_, _), payout.at <= reissue.at
  require not was_refunded(chain.bank)
  require chain.bank.all(record => record.event is not :completed or record.at < reissue.at)

  claim judge(chain, cutoffs).findings.has(:payout_overlooked) or any later in chain.partner {
    later.event is :paid(_)
      and later.at > reissue.at
      and not evidence.is_on_replaced_order(later, chain)
  }
}

// The plainest remittance, written out, so that no slip in what "sound" means can rule them all
// out.
pub proof fn plain_payout_is_delivered(chain: Chain, cutoffs: Cutoffs, promise: Promise) {
  require chain.bank.size == 1, chain.partner.size == 1
  require chain.bank[0].event == :sent(promise), chain.bank[0].at <= chain.partner[0].at
  require chain.partner[0].event is :paid(cash)
    and cash.currency == promise.rate.to
    and cash.units == promise.most
  claim judge(chain, cutoffs).is_delivered()

  line: List<Text> = [chain.bank[0].ref]
  prove evidence.is_line(chain.bank, line)
  prove is_consistent(chain)
  prove evidence.was_promised(chain, promise)
  evidence.rounding_is_exact(promise.most, promise)
  prove was_paid_in_full(chain.partner, promise)
  prove not is_ready(chain.partner) and not bank_missed_payout(chain)
}

// Where a chain belongs while no money has moved.
spec fn heading_if_unpaid(chain: Chain, cutoffs: Cutoffs) -> Finding {
  if chain.bank.is_empty() {
    if partner_started_late(chain.partner, cutoffs) { :too_early } else { :unknown_to_bank }
  } else if is_ready(chain.partner) or bank_issued_late(chain.bank, cutoffs) {
    if stands_open(chain) {
      :waiting
    } else if bank_ended_late(chain.bank, cutoffs) {
      :too_early
    } else {
      :neither
    }
  } else {
    if partner_cancelled_late(chain.partner, cutoffs) { :too_early } else { :neither }
  }
}
