import ./agreements { Agreement }
import ./records { PartnerRecord }
import ./report
import ./samples {
  both_at, by_bank, by_partner, hour, judged, paid, php, received, refunded, sent, usd,
}
import ./verdicts

fn paid_short() -> PartnerRecord { paid(php(4000), 2) }

test "grace lasts until both cutoffs have reached its end" {
  cutoffs = Cutoffs { bank: hour(5) - each(0us, 1us), partner: hour(5) - each(0us, 1us) }
  obligation = judged([sent()], [paid_short()], cutoffs: cutoffs, grace_hours: 3)
  if cutoffs == both_at(5) {
    expect obligation == verdicts.judge(obligation.chain, cutoffs) and obligation.needs_action()
  } else {
    expect obligation.put_off_until == hour(5) and not obligation.needs_action()
  }
}

test "any later record restarts the grace, from either firm and under any reference" {
  ours = each(by_bank(4, "B1", :completed), by_bank(4, "B1", :reversed(usd(1))))
  expect judged([ours, sent()], [paid_short()], cutoffs: both_at(6), grace_hours: 3).put_off_until
    == hour(7)

  theirs = each(by_partner(4, "P2", :cancelled, "B1"), by_partner(4, "P1", :reversed(php(1))))
  expect judged([sent()], [theirs, paid_short()], cutoffs: both_at(6), grace_hours: 3).put_off_until
    == hour(7)
}

test "one that's put off leaves the waiting families too" {
  misfit = Agreement { partner_ref: "P1", bearer: :bank, share: php(1) }
  obligation = judged([sent()], [received()], [misfit], both_at(4), grace_hours: 3)
  expect obligation.findings == [:agreement_misfit, :waiting]
  expect report.sections([obligation], both_at(4)) == """

    Still settling (1)
      Unnamed recipient (bank B1; partner P1)
        Give it until 1970-01-01T05:00:00Z.

    """
}

test "one that was both refunded and collected is never put off" {
  bank = [sent(), refunded(usd(100), 3)]
  obligation = judged(bank, [paid_short()], cutoffs: both_at(3), grace_hours: 3)
  expect obligation.is_under(:refunded_and_collected) and obligation.is_under(:short_payout)
  expect obligation.needs_action()
}
