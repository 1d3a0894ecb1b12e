// One remittance's whole story, for someone who asks whether their money arrived.
import unicode
import ./agreements { borne_by }
import ./chains { Chain }
import ./obligations { Obligation }
import ./records { BankRecord, Cutoffs, PartnerRecord }
import ./report
import ./settlements { Firm }
import ./totals { Totals }

// Whether either firm mentions the reference anywhere in the chain.
pub fn mentions(chain: Chain, ref: Str) -> Bool {
  chain.bank.any(
    record => record.ref == ref or (record.event is :reissued(earlier, _) and earlier == ref)
  )
    or chain.partner.any(record => {
      record.ref == ref
        or record.bank_ref == ref
        or (record.event is :reissued(earlier) and earlier == ref)
    })
}

pub fn history(obligation: Obligation, cutoffs: Cutoffs) -> Text {
  chain = obligation.chain
  var events = chain.bank.map(record => (record.at, "bank", record.ref, bank_event(record)))
  events.append(
    chain.partner.map(record => (record.at, "partner", record.ref, partner_event(record)))
  )
  events.sort_by(event => event.0)
  rows: List<List<Text>> = events.map(((at, firm, ref, what)) => [report.utc(at), firm, ref, what])

  var text = report.line(report.title(chain))
  for row in unicode.format_table(rows, []).lines() { text.add("  {row}\n") }
  for firm in Firm.all {
    shares = borne_by(firm, obligation.shares)
    if not shares.is_empty() { text.add("  The {firm.name} bears {Totals.of(shares)}.\n") }
  }

  text.add(match obligation.outcome {
    :delivered => "  Delivered.\n"
    :refunded => "  Refunded.\n"
    :closed => "  Closed by agreement.\n"
    :pending | :to_act_on => ""
  })

  for finding in obligation.findings {
    if report.explanation(finding, obligation, cutoffs) is some(sentence) {
      text.add(report.line("  {finding.heading}: {sentence}"))
    }
  }

  if report.settling(obligation) is some(advice) {
    text.add("  {report.settling_heading}: {advice}\n")
  }

  text
}

fn bank_event(record: BankRecord) -> Text {
  action: Text = match record.event {
    :sent(_) => "sent"
    :amended(_) => "amended"
    :reissued(replaced, _) => "reissued in place of {replaced}"
    :cancelled => "cancelled"
    :refunded(amount) => "refunded {amount}"
    :completed => "marked completed"
    :reversed(amount) => "reversed {amount}"
  }

  promise = record.terms() else return action
  "{action}: {promise.sent} to pay {report.promised(promise)}"
}

fn partner_event(record: PartnerRecord) -> Text {
  action: Text = match record.event {
    :received => "received"
    :amended => "amended"
    :reissued(replaced) => "reissued in place of {replaced}"
    :cancelled => "cancelled"
    :paid(amount) => "paid {amount}"
    :reversed(amount) => "reversed {amount}"
  }

  if record.bank_ref is some(quoted) { "{action}, for {quoted}" } else { action }
}
