// One remittance, and what became of it. It's judged first, then closing.stet applies any
// agreements, and then grace.stet may put it off.
import ./agreements { Agreement, Misfit, fit }
import ./chains { Chain }
import ./charges { in_dispute }
import ./endings { Endings }
import ./evidence {
  cash_refunded, confirms, is_plain_double_loss, may_have_paid_wrong_person,
  was_refunded_and_collected,
}
import ./findings { Finding, findings_of }
import ./money { Currency, Promise }

// In the order that the summary counts them.
pub table Outcome | label: Str {
  delivered       | "delivered"
  refunded        | "refunded"
  closed          | "closed"
  pending         | "pending"
  to_act_on       | "to act on"
}

pub type Obligation {
  pub readonly chain: Chain,
  pub readonly endings: Endings,
  pub readonly findings: List<Finding>,
  pub readonly outcome: Outcome,
  pub readonly shares: List<Agreement> = [],  // the agreements that count, which are all or none
  pub readonly misfit: Box<Misfit>? = none,   // why none of them counts
  pub readonly put_off_until: Moment? = none,
}
  claim @endings.describe(@chain)
  claim match @outcome {
    :delivered => @findings.is_empty() and @shares.is_empty() and not @endings.payouts.is_empty()
    :refunded => @findings.is_empty() and @shares.is_empty() and @endings.payouts.is_empty()
    :closed => @findings.is_empty() and not @shares.is_empty()
    :pending => not @findings.is_empty() and (@put_off_until is not none or can_all_wait(@findings))
    :to_act_on => @put_off_until is none and not can_all_wait(@findings)
  }
  claim if @outcome is :delivered | :refunded {
    every currency: Currency { in_dispute(@endings, currency) == 0 }
  }
  claim @shares.is_empty() or fit(@shares, @endings)
  claim @findings.has(:agreement_misfit) == (@misfit is not none)
  claim if @findings.has(:unknown_to_bank) { @chain.bank.is_empty() }

  // Whatever the firms agree, these two stay in the report.
  claim if is_tangled_double_loss(@chain, @endings.promise) {
    @findings.has(:refunded_and_collected)
  }
  claim if may_be_with_wrong_person(@chain, @endings.promise) { not @findings.is_empty() }

spec fn can_all_wait(findings: [Finding]) -> Bool {
  findings.all(finding => finding is :waiting | :too_early)
}

// Money went out at both ends, and that isn't all that's wrong.
spec fn is_tangled_double_loss(chain: Chain, promise: Promise?) -> Bool {
  was_refunded_and_collected(chain)
    and not (promise is some(terms) and is_plain_double_loss(chain, terms))
}

// The wrong person may have the cash. The bank hasn't completed an order that stands, and the
// sender doesn't have it all back.
spec fn may_be_with_wrong_person(chain: Chain, promise: Promise?) -> Bool {
  may_have_paid_wrong_person(chain)
    and not chain.bank.any(record => confirms(record, chain.bank))
    and not (promise is some(terms)
      and cash_refunded(chain.bank, terms.sent.currency) >= terms.sent.units)
}

pub fn Obligation.of(take chain: Chain, take endings: Endings) -> Obligation {
  proved require endings.describe(chain)
  claim result.chain == old chain and result.endings == old endings
  claim result.findings == findings_of(old endings) and result.is_just_judged()

  proof evidence.payouts_match(chain.partner)
  proof evidence.refunds_match(chain.bank)
  if endings.promise is some(promise) {
    proof evidence.payouts_add_up(chain.partner, promise.rate.to)
    proof evidence.refunds_add_up(chain.bank, promise.sent.currency)
  }

  findings = findings_of(endings)
  outcome: Outcome = if findings.is_empty() {
    if endings.payouts.is_empty() { :refunded } else { :delivered }
  } else if findings.any(finding => finding.needs_action) {
    :to_act_on
  } else {
    :pending
  }

  Obligation { chain, endings, findings, outcome }
}

// Neither agreements nor grace have been applied to it.
pub fn Obligation.is_just_judged(self) -> Bool {
  @shares.is_empty() and @misfit is none and @put_off_until is none
}

pub fn Obligation.needs_action(self) -> Bool { @outcome is :to_act_on }

pub fn Obligation.is_urgent(self) -> Bool { @findings.any(finding => finding.is_urgent) }

pub fn Obligation.is_under(self, finding: Finding) -> Bool {
  @put_off_until is none and @findings.has(finding)
}

pub fn Obligation.reject_agreements(edit self, take reason: Misfit) {
  proved require @is_just_judged()

  @outcome = :to_act_on
  @misfit = Box.of(reason)
  @findings = Finding.all.filter(finding => finding is :agreement_misfit or @findings.has(finding))
}

pub fn Obligation.accept_agreements(edit self, take rows: List<Agreement>) {
  proved require @is_just_judged(), fit(rows, @endings)
  proved require @outcome is :pending | :to_act_on

  @shares = rows
}

pub fn Obligation.close(edit self) {
  proved require not @shares.is_empty(), @misfit is none
  proved require not is_tangled_double_loss(@chain, @endings.promise)
  proved require not may_be_with_wrong_person(@chain, @endings.promise)

  @outcome = :closed
  @findings.clear()
}

// It keeps its findings for its history, but the report doesn't list it under them.
pub fn Obligation.put_off(edit self, until: Moment) {
  proved require @needs_action()

  @outcome = :pending
  @put_off_until = until
}

pub spec fn Obligation.is_at_most_put_off(self, plain: Obligation) -> Bool {
  (@chain, @endings, @findings, @shares, @misfit)
    == (plain.chain, plain.endings, plain.findings, plain.shares, plain.misfit)
}
