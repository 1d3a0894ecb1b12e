// One remittance, and what became of it. It's judged first, then closing.stet applies any
// agreements, and then grace.stet may put it off.
import ./agreements { Agreement, Misfit, fit }
import ./chains { Chain }
import ./charges { in_dispute }
import ./endings { Endings }
import ./evidence {
  cash_refunded, confirms, is_plain_double_loss, may_have_paid_wrong_person,
  was_refunded_and_collected,
}
import ./findings { Finding, findings_of }
import ./money { Currency, Promise }

pub type Obligation {
  pub readonly chain: Chain,
  pub readonly endings: Endings,
  pub readonly findings: List<Finding>,
  pub readonly shares: List<Agreement> = [],  // the agreements that count, which are all or none
  pub readonly misfit: Box<Misfit>? = none,   // why none of them counts
  pub readonly put_off_until: Moment? = none,
}
  claim @endings.describe(@chain)
  claim if @findings.is_empty() and @shares.is_empty() {
    every currency: Currency { in_dispute(@endings, currency) == 0 }
  }
  claim @shares.is_empty() or fit(@shares, @endings)
  claim @findings.has(:agreement_misfit) == (@misfit is not none)
  claim if @findings.has(:unknown_to_bank) { @chain.bank.is_empty() }

  // Whatever the firms agree, these two stay in the report.
  claim if is_tangled_double_loss(@chain, @endings.promise) {
    @findings.has(:refunded_and_collected)
  }
  claim if may_be_with_wrong_person(@chain, @endings.promise) { not @findings.is_empty() }

// Money went out at both ends, and that isn't all that's wrong.
spec fn is_tangled_double_loss(chain: Chain, promise: Promise?) -> Bool {
  was_refunded_and_collected(chain)
    and not (promise is some(terms) and is_plain_double_loss(chain, terms))
}

// The wrong person may have the cash. The bank hasn't completed an order that stands, and the
// sender doesn't have it all back.
spec fn may_be_with_wrong_person(chain: Chain, promise: Promise?) -> Bool {
  may_have_paid_wrong_person(chain)
    and not chain.bank.any(record => confirms(record, chain.bank))
    and not (promise is some(terms)
      and cash_refunded(chain.bank, terms.sent.currency) >= terms.sent.units)
}

pub fn Obligation.of(take chain: Chain, take endings: Endings) -> Obligation {
  proved require endings.describe(chain)
  claim result.chain == old chain and result.endings == old endings
  claim result.findings == findings_of(old endings) and result.is_just_judged()

  proof evidence.payouts_match(chain.partner)
  proof evidence.refunds_match(chain.bank)
  if endings.promise is some(promise) {
    proof evidence.payouts_add_up(chain.partner, promise.rate.to)
    proof evidence.refunds_add_up(chain.bank, promise.sent.currency)
  }

  Obligation { findings: findings_of(endings), chain, endings }
}

// Neither agreements nor grace have been applied to it.
pub fn Obligation.is_just_judged(self) -> Bool {
  @shares.is_empty() and @misfit is none and @put_off_until is none
}

pub fn Obligation.is_delivered(self) -> Bool {
  @findings.is_empty() and not @is_closed() and not @endings.payouts.is_empty()
}

pub fn Obligation.is_refunded(self) -> Bool {
  @findings.is_empty() and not @is_closed() and @endings.payouts.is_empty()
}

pub fn Obligation.is_closed(self) -> Bool { @findings.is_empty() and not @shares.is_empty() }

pub fn Obligation.needs_action(self) -> Bool {
  claim result
    == (@put_off_until is none and @findings.any(finding => finding is not :waiting | :too_early))

  @put_off_until is none and @findings.any(finding => finding.needs_action)
}

pub fn Obligation.is_urgent(self) -> Bool { @findings.any(finding => finding.is_urgent) }

// It keeps its findings for its history, but the report doesn't list it under them.
pub fn Obligation.put_off(edit self, until: Moment) { @put_off_until = until }

pub spec fn Obligation.is_at_most_put_off(self, plain: Obligation) -> Bool {
  self == Obligation { ..plain, put_off_until: @put_off_until }
}

pub fn Obligation.is_under(self, finding: Finding) -> Bool {
  @put_off_until is none and @findings.has(finding)
}

pub fn Obligation.reject_agreements(edit self, take reason: Misfit) {
  proved require @is_just_judged()

  @misfit = Box.of(reason)
  @findings = Finding.all.filter(finding => finding is :agreement_misfit or @findings.has(finding))
}

pub fn Obligation.accept_agreements(edit self, take rows: List<Agreement>) {
  proved require @is_just_judged(), fit(rows, @endings)

  @shares = rows
}

pub fn Obligation.close(edit self) {
  proved require not @shares.is_empty(), @misfit is none
  proved require not is_tangled_double_loss(@chain, @endings.promise)
  proved require not may_be_with_wrong_person(@chain, @endings.promise)

  @findings.clear()
}
