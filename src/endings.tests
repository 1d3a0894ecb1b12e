import ./records { PartnerRecord }
import ./samples {
  both_at, by_bank, by_partner, cancelled, hour, php, received, sent_then, stopped, usd,
}

// B1 is sent at hour 1, and both cutoffs are at hour 10.
fn endings(bank: [BankRecord] = [], partner: [PartnerRecord] = []) -> Endings {
  Endings.of(Chain { ..sent_then(bank), partner }, both_at(10))
}

test "only cancelling the current reference cancels the remittance" {
  reissue = by_bank(3, "B2", :reissued("B1", none))
  expect endings([by_bank(2, "B1", :cancelled)]).standing == :cancelled
  expect endings([by_bank(each(2, 3, 4), "B1", :cancelled), reissue]).standing == :open
  expect endings([by_bank(3, "B2", :cancelled), reissue]).standing == :cancelled
}

test "the bank's last word stands, and a cancellation wins a tie" {
  completion = by_bank(3, "B1", :completed)
  expect endings([by_bank(2, "B1", :cancelled), completion]).standing == :completed
  expect endings([by_bank(3, "B1", :cancelled), completion]).standing == :cancelled
  expect endings([completion, by_bank(4, "B2", :reissued("B1", none))]).standing == :open
}

test "completing a replaced order counts, unless the wrong person may have collected" {
  (name, order, completed) = (each("Ana", "Ben"), each("B1", "B2"), each("B1", "B2"))
  (last_word, standing) =
    each((records.BankEvent.amended(none), Standing.open), (:cancelled, :cancelled))
  bank = [
    BankRecord { ..by_bank(1, "B1", :amended(none)), recipient: "Ana" },
    BankRecord { ..by_bank(2, "B2", :reissued("B1", none)), recipient: name },
    by_bank(4, "B2", last_word),
    by_bank(5, completed, :completed),
  ]
  is_ignored = name == "Ben" and order == "B1" and completed == "B1"
  expect endings(bank, [by_partner(3, "P1", :paid(php(5000)), order)]).standing
    == if is_ignored { standing } else { :completed }
}

test "a reference is collectable until the partner pays, cancels or replaces it" {
  receipt = received()
  expect endings([by_bank(3, "B1", :cancelled)], [receipt]).collectable == ["P1"]
  expect endings([], [receipt, by_partner(2, "P2", :reissued("P1"))]).collectable == ["P2"]
  expect endings([], [receipt, by_partner(2, "P1", :cancelled)]).collectable.is_empty()
  expect endings([], [receipt, by_partner(3, "P1", :paid(php(1)))]).collectable.is_empty()
}

test "a cancelled reference is reopened by a receipt, but not by an amendment" {
  cancellation = stopped(3)
  expect endings([], [cancellation, by_partner(4, "P1", :received)]).collectable == ["P1"]
  expect endings([], [cancellation, by_partner(4, "P1", :amended)]).collectable.is_empty()
}

test "a reissue that a later payout answers isn't outstanding" {
  reissue = by_bank(4, "B2", :reissued("B1", none))
  first = by_partner(each(3, 4), "P1", :paid(php(4000)), "B1")
  expect endings([reissue], [first]).is_reissued_since_payout
  expect not endings(
    [reissue],
    [first, by_partner(5, "P2", :paid(php(1000)), "B2")],
  ).is_reissued_since_payout
}

test "only a payout after the last reissue, and not on a replaced order, answers it" {
  reissues = [by_bank(3, "B2", :reissued("B1", none)), by_bank(6, "B3", :reissued("B2", none))]
  (at, order) = (each(6, 7), each("B1", "B2", "B3"))
  top_up = by_partner(at, "P2", :paid(php(500)), order)
  partner = [by_partner(each(2, 4, 8), "P1", :paid(php(4500)), "B1"), top_up]
  was_paid_first = partner.any(payout => payout.at <= hour(6))
  is_answered = at == 7 and order == "B3"
  expect endings(reissues, partner).is_reissued_since_payout == (was_paid_first and not is_answered)
}

test "a record at the other firm's cutoff should have been answered" {
  at = each(10, 11)
  late = endings(
    [by_bank(at, "B2", :reissued("B1", none)), by_bank(at, "B2", :cancelled)],
    [by_partner(at, "P1", :cancelled, "B1")],
  )
  is_late = at == 11
  expect late.unanswered == Unanswered {
    issue: is_late,
    bank_ending: is_late,
    partner_start: is_late,
    partner_cancellation: is_late,
  }
}

test "a late refund doesn't excuse an old cancellation that went unanswered" {
  late = endings([by_bank(2, "B1", :cancelled), by_bank(11, "B1", :refunded(usd(100)))])
  expect not late.unanswered.bank_ending
}
