import ./accounts { Accounts }
import ./grace
import ./history
import ./records { BankRecord, PartnerRecord }
import ./samples {
  both_at, by_bank, by_partner, cancelled, hour, judged, paid, php, received, refunded, sent,
  stopped, terms, usd,
}
import ./verdicts

// The second line of each entry, for a chain whose cutoffs are both at hour 50.
fn explained(bank: [BankRecord], partner: [PartnerRecord]) -> List<Text> {
  cutoffs = both_at(50)
  obligation = judged(bank, partner, cutoffs: cutoffs)
  obligation.findings.filter_map(finding => explanation(finding, obligation, cutoffs))
}

// The sample report has the commonest findings, and these are the others.
test "each finding says what happened" {
  payout = paid(php(5000), 3)
  expect explained([sent()], []) == ["USD 1.00 was sent, but the partner has no record of it."]
  expect explained([sent(), by_bank(4, "B1", :completed)], [received()]) == [
    "USD 1.00 was marked completed with no payout record, but the partner would still pay on P1.",
  ]
  expect explained([sent()], [by_partner(3, "P1", :paid(usd(100)))])
    == ["Promised PHP 50.00 for USD 1.00, paid USD 1.00."]
  expect explained([sent()], [by_partner(3, "P1", :paid(php(5001)))])
    == ["Promised PHP 50.00 for USD 1.00, paid PHP 50.01: PHP 0.01 too much."]
  expect explained([sent(), by_bank(4, "B1", :refunded(usd(90)))], [received()]) == [
    "USD 1.00 was sent, but USD 0.90 was refunded.",
    "USD 0.90 was refunded, and the partner would still pay on P1.",
  ]
  expect explained([sent(), by_bank(4, "B1", :cancelled)], [payout])
    == ["PHP 50.00 was collected, but the bank has cancelled it. Don't refund it."]
  expect explained([sent(), by_bank(4, "B2", :reissued("B1", none))], [payout])
    == ["PHP 50.00 was collected, but the bank has reissued it since."]
  expect explained([], [payout]) == ["PHP 50.00 was collected, and the bank has no record of B1."]
  expect explained([sent(), by_bank(2, "B2", :sent(terms(100)))], [payout])
    == ["PHP 50.00 was collected, and it links more than one sent record."]
}

test "a gap is measured to the nearer of the two amounts that keep the promise" {
  send = by_bank(1, "B1", :sent(terms(100, "50.505")))
  (centavos, gap) = each((5049, "PHP 0.01 short."), (5052, "PHP 0.01 too much."))
  expect explained([send], [by_partner(3, "P1", :paid(php(centavos)))])[0].ends_with(gap)
}

test "what's too early to tell says which file is awaited" {
  expect explained([], [by_partner(51, "P1", :received)])
    == ["Nothing was collected, and the partner first recorded it after the bank's cutoff."]
  expect explained([sent()], [by_partner(51, "P1", :cancelled)])
    == ["USD 1.00 isn't refunded yet, but the partner cancelled it after the bank's cutoff."]
  expect explained(
    [sent(), by_bank(51, "B1", :refunded(usd(100)))],
    [by_partner(2, "P1", :received)],
  ) == ["USD 1.00 was refunded, and the partner's next report must show it stopped."]
}

test "a reissue doesn't restart a family's wait" {
  bank = [sent(), by_bank(51, "B2", :reissued("B1", none))]
  expect explained(bank, []) == ["PHP 50.00, waiting 2 days. Reissued after the partner's cutoff."]
}

fn naming(recipient: Str, record: BankRecord) -> BankRecord { BankRecord { ..record, recipient } }

test "cancelling the old reference doesn't bring back the old recipient" {
  bank: List<BankRecord> = [
    naming("Ana", sent()),
    naming("Ana", by_bank(each(2, 3), "B1", :cancelled)),
    naming("Ben", by_bank(2, "B2", :reissued("B1", none))),
  ]
  expect title(Chain { bank, partner: [] }) == "Ben (bank B1, B2; partner none)"
}

test "a payout on a replaced order gives way to the heading's other sentences, and to a refund" {
  bank: List<BankRecord> = [
    naming("Ana", sent()),
    naming("ana", by_bank(3, "B2", :reissued("B1", none))),
  ]
  payout = by_partner(4, "P1", :paid(php(5000)), "B1")
  expect explained(bank + [by_bank(5, "B2", :cancelled)], [payout])
    == ["PHP 50.00 was collected, but the bank has cancelled it. Don't refund it."]
  expect explained(bank + [by_bank(4, "B3", :reissued("B2", none))], [payout])
    == ["PHP 50.00 was collected, but the bank has reissued it since."]
  expect explained(bank + [by_bank(5, "B2", :refunded(usd(100)))], [payout])
    == ["The sender got USD 1.00 back, and the family collected PHP 50.00."]

  // The order may be replaced after a part of it was paid, and a completion before that is undone.
  parts = [by_partner(2, "P1", :paid(php(1000)), "B1"), by_partner(4, "P2", :paid(php(4000)), "B2")]
  expect explained(bank + [by_bank(2, "B1", :completed)], parts) == [
    "PHP 50.00 was collected on a replaced order, and the recipient has changed. "
      + "Check who collected it.",
  ]
}

// A new reference starts with any letter, so that spelling doesn't tell which came first.
type Change = reissue(initial: Name, is_renamed: Bool) | rename | cancel(which: u8) | wait

test "the title names whoever the money is now for, in any order of rows" (changes: List<Change>) {
  var at = 0, is_just_amended = false
  var bank: List<BankRecord> = [naming("first", by_bank(at, "b", :sent(terms(100))))]
  var issued: List<(Text, Text)> = [("b", "first")]  // each reference, and its recipient
  for count, change in changes {
    (ref, name) = issued[issued.size - 1]
    new_name = "family {changes.size - count}"
    match change {
      :reissue(initial, is_renamed) => {
        record = by_bank(at, "{initial}{count}", :reissued(ref, none))
        bank.push(if is_renamed { naming(new_name, record) } else { record })
        issued.push((record.ref, if is_renamed { new_name } else { name }))
        is_just_amended = false
      }
      :rename => {
        // Nothing could order two amendments of one reference at one moment.
        if is_just_amended { at += 1 }
        bank.push(naming(new_name, by_bank(at, ref, :amended(none))))
        issued[issued.size - 1] = (ref, new_name)
        is_just_amended = true
      }
      :cancel(which) => {
        (earlier, its_name) = issued[Int(which) % issued.size]
        bank.push(naming(its_name, by_bank(at, earlier, :cancelled)))
      }
      :wait => at += 1
    }
  }

  chain = Chain { bank: each(bank, bank.reversed()), partner: [] }
  expect title(chain).cut_text(" (").0 == issued[issued.size - 1].1
}

// With so few hours, references and amounts, generated histories are full of ties and tangles.
type Hour = Int where 0 <= it <= 3
type Cents = Int where 1 <= it <= 2
type Name = a | b | c

type Step =
  | send(Cents)
  | amend(Cents)
  | reissue(Name, Cents?)
  | cancel
  | refund(Cents)
  | complete
  | receive(Name)
  | replace(Name)
  | stop
  | pay(Cents, is_in_pesos: Bool)
  | take_back(Cents)
  | void(Cents)

// Every history starts from one ordinary remittance, so that the steps have something to act on.
fn judged_steps(steps: [(Hour, Name, Step)], cutoffs: Cutoffs) -> List<Obligation> {
  var bank: List<BankRecord> = [by_bank(0, "a", :sent(terms(2, "1")))]
  var partner: List<PartnerRecord> = [by_partner(0, "a", :received, "a")]
  for (at, name, step) in steps {
    ref = name.name
    match step {
      :send(cents) => bank.push(by_bank(at, ref, :sent(terms(cents, "1"))))
      :amend(cents) => bank.push(by_bank(at, ref, :amended(terms(cents, "1"))))
      :reissue(earlier, cents) =>
        bank.push(by_bank(at, ref, :reissued(earlier.name, cents.map(n => terms(n, "1")))))
      :cancel => bank.push(by_bank(at, ref, :cancelled))
      :refund(cents) => bank.push(by_bank(at, ref, :refunded(usd(cents))))
      :complete => bank.push(by_bank(at, ref, :completed))
      :receive(quoted) => partner.push(by_partner(at, ref, :received, quoted.name))
      :replace(earlier) => partner.push(by_partner(at, ref, :reissued(earlier.name)))
      :stop => partner.push(by_partner(at, ref, :cancelled))
      :pay(units, is_in_pesos) =>
        partner.push(by_partner(at, ref, :paid(if is_in_pesos { php(units) } else { usd(units) })))
      :take_back(cents) => bank.push(by_bank(at, ref, :reversed(usd(cents))))
      :void(units) => partner.push(by_partner(at, ref, :reversed(php(units))))
    }
  }

  verdicts.judge_all(bank, partner, cutoffs)
}

test "any history can be reported, and neither row order nor a cutoff hides a problem" (
  steps: List<(Hour, Name, Step)>,
  bank_cutoff: Hour,
  partner_cutoff: Hour,
) {
  cutoffs = Cutoffs { bank: hour(bank_cutoff), partner: hour(partner_cutoff) }
  obligations = judged_steps(steps, cutoffs)
  expect judged_steps(steps.reversed(), cutoffs).map(other => other.findings)
    == obligations.map(obligation => obligation.findings)

  answered = judged_steps(steps, Cutoffs { bank: hour(9), partner: hour(9) })
  for at, obligation in obligations {
    expect not answered[at].findings.has(:too_early)
    if not answered[at].findings.is_empty() { expect not obligation.findings.is_empty() }
    story = history.history(obligation, cutoffs)
    expect story.starts_with(title(obligation.chain))
    expect story.contains("  Delivered.\n") == (obligation.outcome is :delivered)
    expect story.contains("  Refunded.\n") == (obligation.outcome is :refunded)

    // There's a line for the title, for each record and for each verdict.
    records = obligation.chain.bank.size + obligation.chain.partner.size
    expect story.lines().size == 1 + records + max(obligation.findings.size, 1)
  }

  entries = sections(obligations, cutoffs).lines().count(text => text.starts_with("    "))
  expect entries == obligations.sum(obligation => obligation.findings.size)
  expect Accounts.of(obligations, []).held_back(each("PHP", "USD")) >= 0
}

test "grace adds at most a line to a history, and once it's over it changes nothing" (
  steps: List<(Hour, Name, Step)>,
  bank_cutoff: Hour,
  partner_cutoff: Hour,
) {
  cutoffs = Cutoffs { bank: hour(3 + bank_cutoff), partner: hour(3 + partner_cutoff) }
  plain = judged_steps(steps, cutoffs)
  var eased = copy plain
  grace.apply(edit eased, 2, cutoffs)
  if min(bank_cutoff, partner_cutoff) >= 2 {
    expect summary(eased, cutoffs, false) == summary(plain, cutoffs, false)
    expect sections(eased, cutoffs) == sections(plain, cutoffs)
  }

  for at, obligation in eased {
    var story = history.history(plain[at], cutoffs)
    if obligation.put_off_until is some(end) {
      story.add("  Still settling: Give it until {utc(end)}.\n")
    }

    expect history.history(obligation, cutoffs) == story
  }
}
