// The report's words: a summary, and the obligations under each finding.
import printf
import time
import ./agreements { Misfit }
import ./chains { Chain }
import ./endings { Endings }
import ./findings { Finding }
import ./money { Promise }
import ./obligations { Obligation, Outcome }
import ./records { Cutoffs }
import ./reissues { Line }
import ./totals { Totals }

pub fn summary(obligations: [Obligation], cutoffs: Cutoffs, has_agreements: Bool) -> Text {
  outcomes = Outcome.all.filter(outcome => outcome is not :closed or has_agreements)
  counts = outcomes.map(outcome => {
    count = obligations.count(obligation => obligation.outcome == outcome)
    "{count.with_commas()} {outcome.label}"
  })

  line("Bank's records to {utc(cutoffs.bank)}, partner's to {utc(cutoffs.partner)}")
    + line("{obligations.size.with_noun("remittance")}: {counts.join(", ")}")
}

pub fn utc(moment: Moment) -> Text { "{time.Timestamp.of(moment)}" }

// A section for each finding that anything is under, and then one for what's put off. Each is in
// the order of `obligations`.
pub fn sections(obligations: [Obligation], cutoffs: Cutoffs) -> Text {
  var text = ""
  for finding in Finding.all {
    add_section(edit text, finding.heading, obligations, obligation => {
      if obligation.is_under(finding) { explanation(finding, obligation, cutoffs) } else { none }
    })
  }

  add_section(edit text, settling_heading, obligations, obligation => settling(obligation))
  text
}

// Lists the obligations that `explain` has a sentence for.
fn add_section(
  edit text: Text,
  heading: Str,
  obligations: [Obligation],
  explain: fn(Obligation) -> Text?,
) {
  var entries = "", count = 0
  for obligation in obligations {
    sentence = explain(obligation) else continue
    entries.add(line("  {title(obligation.chain)}"))
    entries.add(line("    {sentence}"))
    count += 1
  }

  if count > 0 { text.add("\n{heading} ({count.with_commas()})\n{entries}") }
}

pub const settling_heading = "Still settling"

pub fn settling(obligation: Obligation) -> Text? {
  obligation.put_off_until.map(end => "Give it until {utc(end)}.")
}

// Names and references come from outside, and mustn't be able to forge a line of the report.
pub fn line(text: Str) -> Text { "{printf.replace_control_chars(text)}\n" }

pub fn title(chain: Chain) -> Text {
  "{recipient(chain)} (bank {listed(chain.bank_refs())}; partner {listed(chain.partner_refs())})"
}

fn listed(refs: [Text]) -> Text {
  if refs.is_empty() { "none" } else { refs.join(", ") }
}

// The latest name on the newest reference that has one, where an amendment counts as later than the
// record that it amends. The name itself settles a tie, so that the order of rows doesn't.
fn recipient(chain: Chain) -> Text {
  places = Line.of(chain.bank)?.places else Map<Text, Int>()
  named = chain.bank.filter(record => record.recipient is not none)
  latest = named.max_by(record => {
    is_amendment = record.event is :amended(_)
    (places.get(record.ref) else 0, record.at, is_amendment, record.recipient else "")
  })

  latest?.recipient else "Unnamed recipient"
}

// Returns none if the obligation doesn't have the finding.
pub fn explanation(finding: Finding, obligation: Obligation, cutoffs: Cutoffs) -> Text? {
  claim (result is not none) == obligation.findings.has(finding)

  if not obligation.findings.has(finding) { return none }
  endings = obligation.endings
  paid = Totals.of(endings.payouts)
  refunded = Totals.of(endings.refunds)
  match finding {
    :refunded_and_collected => "The sender got {refunded} back, and the family collected {paid}."
    :neither =>
      "{amount_sent(endings)} was {bank_position(endings)}, but {partner_position(obligation)}."
    :paid_twice => "Paid {endings.payouts.size} times. {comparison(endings)}"
    :short_payout | :overpaid | :wrong_currency => comparison(endings)
    :wrong_refund => "{amount_sent(endings)} was sent, but {refunded} was refunded."
    :still_collectable => "{money_moved(endings)}, and {partner_position(obligation)}."
    :payout_overlooked if endings.standing is :cancelled =>
      "{paid} was collected, but the bank has cancelled it. Don't refund it."
    :payout_overlooked if endings.is_reissued_since_payout =>
      "{paid} was collected, but the bank has reissued it since."
    :payout_overlooked =>
      "{paid} was collected on a replaced order, and the recipient has changed. "
        + "Check who collected it."
    :unknown_to_bank => "{money_moved(endings)}, and {quoted_refs(obligation.chain)}."
    :contradictory => "{money_moved(endings)}, and {endings.contradictions.map(reason => reason.message).join(", and ")}."
    :agreement_misfit => misfit((try obligation.misfit).value)
    :waiting => waiting(obligation, cutoffs)
    :too_early => too_early(obligation)
  }
}

fn amount_sent(endings: Endings) -> Text {
  if endings.promise is some(promise) { "{promise.sent}" } else { "An unclear amount" }
}

pub fn promised(promise: Promise) -> Text { money.format(promise.least, promise.rate.to) }

// Sets the payouts against the promise.
fn comparison(endings: Endings) -> Text {
  promise = endings.promise else panic("a payout is only judged against a promise")
  paid = money.total(endings.payouts, promise.rate.to)
  gap = if endings.payouts.any(cash => cash.currency != promise.rate.to) {
    ""
  } else if paid < promise.least {
    ": {money.format(promise.least - paid, promise.rate.to)} short"
  } else {
    ": {money.format(paid - promise.most, promise.rate.to)} too much"
  }

  "Promised {promised(promise)} for {promise.sent}, paid {Totals.of(endings.payouts)}{gap}."
}

fn money_moved(endings: Endings) -> Text {
  if not endings.payouts.is_empty() { return "{Totals.of(endings.payouts)} was collected" }
  if not endings.refunds.is_empty() { return "{Totals.of(endings.refunds)} was refunded" }
  "Nothing was collected"
}

fn bank_position(endings: Endings) -> Str {
  match endings.standing {
    :open => "sent"
    :cancelled => "cancelled with no refund"
    :completed => "marked completed with no payout record"
    :unknown => "never recorded"
  }
}

fn partner_position(obligation: Obligation) -> Text {
  collectable = obligation.endings.collectable
  if obligation.chain.partner.is_empty() { return "the partner has no record of it" }
  if collectable.is_empty() { return "the partner has cancelled it" }
  "the partner would still pay on {collectable.join(" and ")}"
}

fn quoted_refs(chain: Chain) -> Text {
  quoted = Set.of(chain.partner.filter_map(record => record.bank_ref)).keys()
  if quoted.is_empty() { return "the partner quotes no bank reference" }
  "the bank has no record of {quoted.join(" or ")}"
}

fn misfit(reason: Misfit) -> Text {
  match reason {
    :cancelled_payout => "The partner has cancelled a payout, and must reverse it first."
    :too_much(currency, agreed, held_back) =>
      "The firms agreed on {money.format(agreed, currency)}, "
        + "but {money.format(held_back, currency)} is held back."
  }
}

// A reissue doesn't restart the family's wait.
fn waiting(obligation: Obligation, cutoffs: Cutoffs) -> Text {
  endings = obligation.endings
  amount = if endings.promise is some(promise) { promised(promise) } else { "An unclear amount" }
  since = obligation.chain.bank[0].at
  if endings.collectable.is_empty() and since > cutoffs.partner {
    return "{amount}, sent after the partner's cutoff."
  }

  days = (max(cutoffs.bank, cutoffs.partner) - since) / 24h
  age = if days == 0 { "under a day" } else { days.with_noun("day") }
  place = if endings.collectable.is_empty() {
    "Reissued after the partner's cutoff"
  } else {
    "Ready on {endings.collectable.join(" and ")}"
  }

  "{amount}, waiting {age}. {place}."
}

fn too_early(obligation: Obligation) -> Text {
  endings = obligation.endings
  if endings.standing is :unknown {
    "{money_moved(endings)}, and the partner first recorded it after the bank's cutoff."
  } else if not endings.refunds.is_empty() {
    "{Totals.of(endings.refunds)} was refunded, and the partner's next report must show it stopped."
  } else if endings.unanswered.bank_ending {
    "{amount_sent(endings)} was {bank_position(endings)}, after the partner's cutoff."
  } else {
    "{amount_sent(endings)} isn't refunded yet, but the partner cancelled it after the bank's cutoff."
  }
}
