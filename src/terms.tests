import ./contradictions { reasons }
import ./reissues { Line }
import ./samples { by_bank, rate, sent_then, terms, usd }

test "a reissue or an amendment with no terms keeps the promised rate" {
  chain = sent_then([by_bank(2, "B2", :reissued("B1", none)), by_bank(3, "B2", :amended(none))])
  expect promise(chain) == terms(100)
  expect reasons(chain).is_empty()
  expect Line.of(chain.bank)?.current == "B2"
}

test "the latest terms are the promise" {
  chain = sent_then([
    by_bank(3, "B2", :reissued("B1", terms(200, "51"))),
    by_bank(2, "B1", :amended(terms(200))),
  ])
  expect promise(chain) == terms(200, "51")
  expect reasons(chain).is_empty()
}

test "only a reissue of the same money at a lower rate leaves the promise as it was" {
  in_dong = Promise.of(100, rate("USD", "40", "VND")) else panic("it's small")
  from_euros = Promise.of(100, rate("EUR", "40", "PHP")) else panic("it's small")
  (offered, is_set) = each(
    (terms(100, "49.999999"), false),
    (terms(100, "50.000001"), true),
    (terms(99, "40"), true),
    (in_dong, true),
    (from_euros, true),
  )
  chain = sent_then([by_bank(each(1, 2), "B2", :reissued("B1", offered))])
  expect promise(chain) == if is_set { offered } else { terms(100) }
  expect reasons(chain).is_empty()
}

test "an amendment lowers the rate at a repriced reissue's moment, if they agree" {
  reissue = by_bank(2, "B2", :reissued("B1", terms(100, "40")))
  (quote, agreed) = each(("40", some(terms(100, "40"))), ("45", none))
  amendment = by_bank(2, "B2", :amended(terms(100, quote)))
  chain = sent_then(each([reissue, amendment], [amendment, reissue]))
  expect promise(chain) == agreed
  expect reasons(chain).has(:unclear_terms) == (agreed is none)
}

test "a repriced reissue still contradicts if it clashes, or if money has moved" {
  first = by_bank(3, "B2", :reissued("B1", terms(100, "40")))
  clashing = sent_then([first, by_bank(3, "B3", :reissued("B2", terms(100, "45")))])
  expect promise(clashing) == terms(100) and reasons(clashing) == [:unclear_terms]
  expect reasons(sent_then([first], paid_at: 2)) == [:late_terms]
}

test "an amendment at the moment of sending replaces the first terms" {
  expect promise(sent_then([by_bank(1, "B1", :amended(terms(200)))])) == terms(200)
}

test "an amendment that's dated before the sending isn't the latest terms" {
  chain = sent_then([by_bank(0, "B1", :amended(terms(100, "40")))], paid_at: 2)
  expect promise(chain) == terms(100)
  expect reasons(chain) == [:not_issued]
}

test "lowering the rate after a short payout doesn't change the promise" {
  chain = sent_then([by_bank(3, "B1", :amended(terms(100, "40")))], paid_at: 2)
  expect promise(chain) == terms(100)
  expect reasons(chain) == [:late_terms]
}

test "nor does lowering the amount after a short refund" {
  chain = sent_then([by_bank(2, "B1", :refunded(usd(80))), by_bank(3, "B1", :amended(terms(80)))])
  expect promise(chain) == terms(100)
  expect reasons(chain) == [:late_terms]
}

test "terms at the moment that money moves are late, even if it was sent at that moment too" {
  at = each(1, 2)
  lower = terms(100, "40")
  change = each(by_bank(at, "B1", :amended(lower)), by_bank(at, "B2", :reissued("B1", lower)))
  chain = each(
    sent_then([change], paid_at: at),
    sent_then([change, by_bank(at, "B1", :refunded(usd(100)))]),
  )
  expect promise(chain) == terms(100)
  expect reasons(chain) == [:late_terms]
}

test "restating the same terms after a payout is no change" {
  chain = sent_then([by_bank(3, "B1", :amended(terms(100, "50.00")))], paid_at: 2)
  expect reasons(chain).is_empty()
}

test "two sets of terms at one moment leave no promise" {
  chain = sent_then([by_bank(2, "B1", :amended(terms(1))), by_bank(2, "B1", :amended(terms(2)))])
  expect promise(chain) is none
  expect reasons(chain) == [:unclear_terms]
}

test "a later amendment gives a promise again, but the clash is still reported" {
  chain = sent_then([
    by_bank(2, "B1", :amended(terms(1))),
    by_bank(2, "B1", :amended(terms(2))),
    by_bank(3, "B1", :amended(terms(3))),
  ])
  expect promise(chain) == terms(3)
  expect reasons(chain) == [:unclear_terms]
}
