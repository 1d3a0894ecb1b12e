import ./records { BankRecord, PartnerRecord }
import ./samples { by_bank, by_partner, hour, php, terms, usd }

// The second line of each entry, for a chain whose cutoffs are both at hour 50.
fn explained(bank: [BankRecord], partner: [PartnerRecord]) -> List<Text> {
  cutoffs = Cutoffs { bank: hour(50), partner: hour(50) }
  obligation = verdicts.judge(Chain { bank, partner }, cutoffs)
  obligation.findings.map(finding => explanation(finding, obligation, cutoffs))
}

// The sample report has the commonest findings, and these are the others.
test "each finding says what happened" {
  send = by_bank(1, "B1", :sent(terms(100)))
  receipt = by_partner(2, "P1", :received, "B1")
  payout = by_partner(3, "P1", :paid(php(5000)), "B1")
  expect explained([send], []) == ["USD 1.00 was sent, but the partner has no record of it."]
  expect explained([send, by_bank(4, "B1", :completed)], [receipt]) == [
    "USD 1.00 was marked completed with no payout record, but the partner would still pay on P1.",
  ]
  expect explained([send], [by_partner(3, "P1", :paid(usd(100)))])
    == ["Promised PHP 50.00 for USD 1.00, paid USD 1.00."]
  expect explained([send], [by_partner(3, "P1", :paid(php(5001)))])
    == ["Promised PHP 50.00 for USD 1.00, paid PHP 50.01: PHP 0.01 too much."]
  expect explained([send, by_bank(4, "B1", :refunded(usd(90)))], [receipt]) == [
    "USD 1.00 was sent, but USD 0.90 was refunded.",
    "USD 0.90 was refunded, and the partner would still pay on P1.",
  ]
  expect explained([send, by_bank(4, "B1", :cancelled)], [payout])
    == ["PHP 50.00 was collected, but the bank has cancelled it. Don't refund it."]
  expect explained([send, by_bank(4, "B2", :reissued("B1", none))], [payout])
    == ["PHP 50.00 was collected, but the bank has reissued it since."]
  expect explained([], [payout]) == ["PHP 50.00 was collected, and the bank has no record of B1."]
  expect explained([send, by_bank(2, "B2", :sent(terms(100)))], [payout])
    == ["PHP 50.00 was collected, and it links more than one sent record."]
}

test "what's too early to tell says which file is awaited" {
  send = by_bank(1, "B1", :sent(terms(100)))
  expect explained([], [by_partner(51, "P1", :received)])
    == ["Nothing was collected, and the partner first recorded it after the bank's cutoff."]
  expect explained([send], [by_partner(51, "P1", :cancelled)])
    == ["USD 1.00 isn't refunded yet, but the partner cancelled it after the bank's cutoff."]
  expect explained([send, by_bank(51, "B1", :refunded(usd(100)))], [by_partner(2, "P1", :received)])
    == ["USD 1.00 was refunded, and the partner's next report must show it stopped."]
}

test "a reissue doesn't restart a family's wait" {
  bank = [by_bank(1, "B1", :sent(terms(100))), by_bank(51, "B2", :reissued("B1", none))]
  expect explained(bank, []) == ["PHP 50.00, waiting 2 days. Reissued after the partner's cutoff."]
}
