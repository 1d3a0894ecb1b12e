import ./money { Positive }
import ./records { BankRecord, PartnerRecord }
import ./samples {
  by_bank, by_partner, cancelled, judged, paid, php, received, refunded, sent, sent_then, stopped,
  terms, usd,
}

// The findings once B1 has been sent. A record after hour 10 is past the other firm's cutoff.
fn found(later: [BankRecord], partner: [PartnerRecord]) -> List<Finding> {
  judged(sent_then(later).bank, partner).findings
}

test "a full payout is delivered, and a full refund is refunded" {
  expect judged([sent()], [received(), paid(php(5000))]).outcome is :delivered
  expect judged([sent()], [paid(php(4000)), paid(php(1000))]).outcome is :delivered
  expect judged([sent(), cancelled(), refunded(usd(100))], [received(), stopped()]).outcome
    is :refunded
  expect judged([sent(), refunded(usd(100))], []).outcome is :refunded
}

test "the bank's word isn't a payout record" {
  expect found([by_bank(3, "B1", :completed)], [received()]) == [:neither]
  expect found([by_bank(11, "B1", :completed)], [received()]) == [:too_early]
}

test "refunded and collected is found on either side of the cutoffs" {
  expect found(
    [refunded(usd(each(1, 100)), each(3, 11))],
    [received(), paid(php(5000), each(5, 11))],
  ) == [:refunded_and_collected]
}

test "a payout is judged to the unit" {
  expect found([], [paid(php(4999))]) == [:short_payout]
  expect found([], [paid(php(5001))]) == [:overpaid]
  expect found([], [paid(php(5000)), paid(php(5000))]) == [:paid_twice]
  expect found([], [paid(php(2000)), paid(php(2000))]) == [:short_payout]
}

test "a promise between two units is kept by either" {
  (centavos, is_kept) = each((5049, false), (5050, true), (5051, true), (5052, false))
  obligation = judged([by_bank(1, "B1", :sent(terms(100, "50.505")))], [paid(php(centavos))])
  expect (obligation.outcome is :delivered) == is_kept
}

test "cash in another currency isn't counted toward the promise" {
  dollars = paid(usd(5000))
  expect found([], [dollars]) == [:wrong_currency]
  expect found([], [dollars, paid(php(5000))]) == [:paid_twice, :wrong_currency]
}

test "a refund has to be what was sent" {
  expect found([refunded(usd(99))], []) == [:wrong_refund]
  expect found([refunded(usd(100)), refunded(usd(100))], []) == [:wrong_refund]
  expect found([refunded(php(100))], []) == [:wrong_refund]
}

test "a family is waiting only if the partner has the money ready, or may have" {
  expect found([], [received()]) == [:waiting]
  expect judged([sent(11)], []).findings == [:waiting]
  expect found([], []) == [:neither]
  expect found([by_bank(11, "B1", :amended(none))], []) == [:neither]
  expect found([], [received(), stopped()]) == [:neither]
  expect found([cancelled()], [received()]) == [:neither]
  expect found([cancelled(each(3, 11))], [received(), stopped()]) == [:neither]
}

test "an answer that may be in the other firm's next file isn't missing yet" {
  expect found([], [received(), stopped(11)]) == [:too_early]
  expect found([], [stopped(4), received(each(5, 10)), stopped(12)]) == [:too_early]
  expect found([cancelled(11)], [received()]) == [:too_early]
  expect found([refunded(usd(100), 11)], [received()]) == [:too_early]
  expect judged([], [paid(php(5000), 11)]).findings == [:too_early]
  expect judged([], [received(), paid(php(5000), 11)]).findings == [:unknown_to_bank]
}

test "a late cancellation of a dead reference doesn't excuse a missing refund" {
  expect found([], [received(), stopped(4), stopped(11)]) == [:neither]

  replaced = by_partner(3, "P2", :reissued("P1"))
  expect found([], [received(), replaced, by_partner(4, "P2", :cancelled), stopped(11)])
    == [:neither]
}

test "once every reference was stopped by the cutoff, no later cancellation excuses the refund" {
  ref = each("P1", "P2")
  again = by_partner(11, ref, :received, "B1")
  stopped_again = by_partner(each(11, 12), ref, :cancelled)
  expect found([], [stopped(each(4, 10)), again, stopped_again]) == [:neither]
  expect found([], [stopped(4), again]) == [:waiting]
  expect found(
    [],
    [by_partner(2, "P2", :received, "B1"), stopped(4), by_partner(11, "P2", :cancelled)],
  ) == [:too_early]
}

test "a completion that a reissue has undone doesn't make a late ending overdue" {
  ending = by_bank(11, "B2", each(:completed, :cancelled, :refunded(usd(100))))
  bank = [by_bank(3, "B1", :completed), by_bank(4, "B2", :reissued("B1", none)), ending]
  expect found(bank, [received(), by_partner(5, "P2", :reissued("P1"), "B2")]) == [:too_early]
}

test "a refund isn't final before the partner has had a chance to report the remittance" {
  bank = [sent(11), refunded(usd(100), 12)]
  expect judged(bank, []).findings == [:too_early]
}

test "a reference that could pay out a second time is reported" {
  second = by_partner(4, "P2", :received, "B2")
  reissue = by_bank(3, "B2", :reissued("B1", none))
  expect found([refunded(usd(100))], [received()]) == [:still_collectable]
  expect found([reissue], [received(), second, paid(php(5000))]) == [:still_collectable]
  expect found([reissue], [received(), second]) == [:still_collectable, :waiting]
}

test "a payout that the bank has overlooked is reported until it marks it completed" {
  mistake = each(cancelled(7), by_bank(7, "B2", :reissued("B1", none)))
  expect found([mistake], [paid(php(5000))]) == [:payout_overlooked]
  expect found([mistake, by_bank(8, "B1", :completed)], [paid(php(5000))]).is_empty()
}

test "an amendment after a short payout doesn't hide it" {
  expect found([by_bank(6, "B1", :amended(terms(100, "40")))], [paid(php(4000))])
    == [:short_payout, :contradictory]
}

test "a refund doesn't end a remittance that was reissued afterward" {
  expect found([refunded(usd(100)), by_bank(7, "B2", :reissued("B1", none))], [])
    == [:contradictory]
  expect found([by_bank(5, "B2", :reissued("B1", none)), refunded(usd(100))], []).is_empty()
}

fn voided(centavos: Positive, at: Int = 7) -> PartnerRecord {
  by_partner(at, "P1", :reversed(php(centavos)))
}

fn taken_back(cents: Positive) -> BankRecord { by_bank(7, "B1", :reversed(usd(cents))) }

test "a payout with nothing left can be collected again, or cancelled" {
  expect found([], [paid(php(5000), each(0, 5)), voided(5000)]) == [:waiting]
  expect found([refunded(usd(100))], [paid(php(5000)), voided(5000, each(7, 11))])
    == [:still_collectable]
  expect found([], [paid(php(5000)), stopped(each(6, 8)), voided(5000)]) == [:neither]
  expect found([], [paid(php(5001)), stopped(6), voided(1)]) == [:contradictory]
}

test "a refund with nothing left allows a reissue, but still fixes the promise" {
  undone: List<BankRecord> = [refunded(usd(100)), taken_back(100)]
  expect found(undone + [by_bank(8, "B2", :reissued("B1", none))], [paid(php(5000), 9)]).is_empty()
  expect found(undone + [by_bank(each(6, 8), "B1", :amended(terms(80)))], [paid(php(4000), 9)])
    == [:short_payout, :contradictory]
}

test "one firm's excess stops the other's reversals too" {
  (cents, centavos) = each((101, 5000), (100, 5001))
  expect found([refunded(usd(100)), taken_back(cents)], [paid(php(5000)), voided(centavos)])
    == [:refunded_and_collected, :contradictory]
}

test "an excess contradicts without a bank record, and is the last reason" {
  expect judged([], [paid(php(1), 11), voided(2, 11)]).findings == [:contradictory, :too_early]
  expect judged([], [paid(php(1)), stopped(6), voided(2)]).endings.contradictions
    == [:cancelled_payout, :excess_reversal]
}
