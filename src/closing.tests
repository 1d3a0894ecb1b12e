import ./accounts { Accounts }
import ./history
import ./money { Money }
import ./records { BankRecord }
import ./samples {
  both_at, by_bank, by_partner, cancelled, judged, paid, php, received, refunded, sent, stopped,
  terms, usd,
}
import ./settlements { Firm }

fn bears(bearer: Firm, share: Money, partner_ref: Str = "P1") -> Agreement {
  Agreement { partner_ref, bearer, share }
}

test "rows add up across a remittance's references, and the rest stays held back" {
  partner = [paid(php(5000)), by_partner(6, "P2", :paid(php(10)), "B1")]
  (centavos, owed, written_off) = each((5, 5004, 5), (6, 5004, 6), (7, 5000, 0))
  rows = [bears(:bank, php(4)), bears(:partner, php(centavos), "P2")]
  totals = Accounts.of([judged([sent()], partner, rows)], [])
  expect totals.owed.get("PHP") == owed and totals.written_off.get("PHP") == written_off
  expect totals.held_back("PHP") == 5010 - owed - written_off
}

test "a misfit names a cancelled payout first, and then the first currency" {
  rows = [bears(:bank, usd(1)), bears(:partner, php(5002))]
  expect judged([sent()], [paid(php(5001))], rows).misfit?.value == :too_much("PHP", 5002, 1)

  disowned = [paid(php(5001)), by_partner(6, "P1", :cancelled)]
  expect judged([sent()], disowned, rows).misfit?.value == :cancelled_payout
}

test "an agreement on a remittance with no payout needs action" {
  rows = [bears(:bank, php(1))]
  returned = judged([sent(), refunded(usd(100))], [stopped(2)], rows)
  expect returned.findings == [:agreement_misfit] and returned.outcome is not :refunded

  waiting = judged([sent()], [received()], rows)
  expect waiting.findings == [:agreement_misfit, :waiting] and waiting.needs_action()
}

test "a history gives only the shares that count, before the findings" {
  partner = [paid(php(5002)), paid(usd(7))]
  rows: List<Agreement> = [bears(:partner, usd(7)), bears(:partner, php(1))]
  expect history.history(judged([sent()], partner, rows), both_at(10))
    .contains(", for B1\n  The partner bears PHP 0.01 and USD 0.07.\n  Double payments: ")

  story = history.history(judged([sent()], partner, rows + [bears(:bank, usd(1))]), both_at(10))
  expect not story.contains("bears")
  expect story.ends_with("don't fit: The firms agreed on USD 0.08, but USD 0.07 is held back.\n")
}

test "a case closes only if the family has the promise, or the sender all that they sent" {
  (payout, refund, is_closed) = each(
    (php(5000), usd(1), true),
    (php(4999), usd(99), false),
    (php(1), usd(100), true),
    (php(1), usd(101), false),
    (usd(5000), php(100), false),
  )
  obligation = judged([sent(), refunded(refund)], [paid(payout)], [bears(:partner, payout)])
  expect (obligation.outcome is :closed) == is_closed and obligation.needs_action() != is_closed
  expect obligation.outcome is not :delivered and obligation.outcome is not :refunded
}

test "refunds add up, and a cent too many or any other currency keeps a case open" {
  (second, is_closed) = each((usd(40), true), (usd(41), false), (php(1), false))
  bank = [sent(), refunded(usd(60)), refunded(second)]
  obligation = judged(bank, [paid(php(5000))], [bears(:bank, php(5000))])
  expect obligation.is_under(:refunded_and_collected) != is_closed
  expect (obligation.outcome is :closed) == is_closed and obligation.shares.size == 1
}

test "cash that's held back in any currency keeps a case open" {
  partner = [paid(php(5001)), paid(usd(7))]
  rows = [bears(:bank, php(1)), bears(:bank, usd(7))]
  expect judged([sent()], partner, rows).outcome is :closed
  expect judged([sent()], partner, [rows[each(0, 1)]]).findings == [:paid_twice, :wrong_currency]
}

test "cash on a former recipient's order is only the family's while a completion stands" {
  (last_word, cents, is_closed) = each(
    (by_bank(8, "B2", :amended(none)), 1, true),
    (by_bank(8, "B2", :cancelled), 99, false),
    (by_bank(8, "B2", :cancelled), 100, true),
    (by_bank(7, "B3", :reissued("B2", none)), 99, false),
  )
  bank = [
    BankRecord { ..sent(), recipient: "Ana" },
    BankRecord { ..by_bank(2, "B2", :reissued("B1", none)), recipient: "Ben" },
    by_bank(7, "B2", :completed),
    last_word,
    by_bank(9, "B2", :refunded(usd(cents))),
  ]
  obligation = judged(bank, [paid(php(5000))], [bears(:partner, php(5000))])
  expect (obligation.outcome is :closed) == is_closed
  expect is_closed or obligation.findings == [:refunded_and_collected]
}

test "a later record reopens a case, with all its findings" {
  rows = [bears(:bank, php(1))]
  payout = paid(php(5001))
  expect judged([sent()], [payout], rows).outcome is :closed
  expect judged([sent()], [payout, paid(php(1), 7)], rows).findings == [:paid_twice]
  expect judged([sent(), cancelled(7)], [payout], rows).findings == [:overpaid, :payout_overlooked]
  expect judged([sent()], [payout, by_partner(7, "P1", :received)], rows).findings
    == [:overpaid, :still_collectable]
  expect judged([sent()], [payout, by_partner(7, "P1", :reversed(php(1)))], rows).findings
    == [:agreement_misfit]
}

test "late terms can be closed, but an unclear promise can't" {
  rows = [bears(:bank, php(5000))]
  late = by_bank(7, "B1", :amended(terms(200)))
  expect judged([sent(), late], [paid(php(5000))], rows).outcome is :closed

  unclear = judged([sent(), sent()], [paid(php(5000))], rows)
  expect unclear.findings == [:contradictory] and unclear.shares == rows
}

test "a case stays open if either firm reversed too much, though its agreements count" {
  rows = [bears(:bank, php(5000))]
  payout = paid(php(5000))
  void = by_partner(7, "P1", :reversed(php(5001)))
  obligation = each(
    judged([sent(), by_bank(7, "B1", :reversed(usd(1)))], [payout], rows),
    judged([sent()], [payout, void], rows),
    judged([], [payout, void], rows),
  )
  expect obligation.findings.has(:contradictory) and obligation.shares == rows
}

test "a payout that the bank may yet record isn't closed" {
  rows = [bears(:bank, php(9))]
  early = judged([], [paid(php(9), 11)], rows)
  expect early.findings == [:too_early] and early.shares == rows
}
