import ./agreements { Agreement }
import ./closing
import ./records { BankRecord, PartnerRecord }
import ./report
import ./samples { by_bank, by_partner, hour, php, terms, usd }
import ./verdicts

fn both_at(count: Int) -> Cutoffs { Cutoffs { bank: hour(count), partner: hour(count) } }

// A promise of 5,000 centavos.
fn sent() -> BankRecord { by_bank(1, "B1", :sent(terms(100))) }
fn paid_short() -> PartnerRecord { by_partner(2, "P1", :paid(php(4000)), "B1") }

fn with_three_hours(
  bank: [BankRecord],
  partner: [PartnerRecord],
  cutoffs: Cutoffs,
  rows: [Agreement] = [],
) -> Obligation {
  var obligations = verdicts.judge_all(bank, partner, cutoffs)
  closing.apply(edit obligations, rows)
  apply(edit obligations, 3, cutoffs)
  [only] = obligations[..] else panic("a test's records are all linked")
  only
}

test "grace lasts until both cutoffs have reached its end" {
  cutoffs = Cutoffs { bank: hour(5) - each(0us, 1us), partner: hour(5) - each(0us, 1us) }
  obligation = with_three_hours([sent()], [paid_short()], cutoffs)
  if cutoffs == both_at(5) {
    expect obligation == verdicts.judge(obligation.chain, cutoffs) and obligation.needs_action()
  } else {
    expect obligation.put_off_until == hour(5) and not obligation.needs_action()
  }
}

test "any later record restarts the grace, from either firm and under any reference" {
  ours = each(by_bank(4, "B1", :completed), by_bank(4, "B1", :reversed(usd(1))))
  expect with_three_hours([ours, sent()], [paid_short()], both_at(6)).put_off_until == hour(7)

  theirs = each(by_partner(4, "P2", :cancelled, "B1"), by_partner(4, "P1", :reversed(php(1))))
  expect with_three_hours([sent()], [theirs, paid_short()], both_at(6)).put_off_until == hour(7)
}

test "one that's put off leaves the waiting families too" {
  misfit = Agreement { partner_ref: "P1", bearer: :bank, share: php(1) }
  ready = by_partner(2, "P1", :received, "B1")
  obligation = with_three_hours([sent()], [ready], both_at(4), [misfit])
  expect obligation.findings == [:agreement_misfit, :waiting]
  expect report.sections([obligation], both_at(4)) == """

    Still settling (1)
      Unnamed recipient (bank B1; partner P1)
        Give it until 1970-01-01T05:00:00Z.

    """
}

test "one that was both refunded and collected is never put off" {
  bank = [sent(), by_bank(3, "B1", :refunded(usd(100)))]
  obligation = with_three_hours(bank, [paid_short()], both_at(3))
  expect obligation.is_under(:refunded_and_collected) and obligation.is_under(:short_payout)
  expect obligation.needs_action()
}
