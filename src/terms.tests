import ./samples { by_bank, by_partner, php, rate, terms, usd }

// A chain in which B1 was sent at hour 1 for 100 cents, and perhaps paid out later.
fn sent_then(later: [BankRecord], paid_at: Int? = none) -> Chain {
  var chain = Chain { bank: [by_bank(1, "B1", :sent(terms(100)))], partner: [] }
  chain.bank.extend(later)
  if paid_at is some(at) {
    chain.partner.push(by_partner(at, "P1", :paid(php(4000)), "B1"))
  }

  chain
}

test "a reissue or an amendment with no terms keeps the promised rate" {
  chain = sent_then([by_bank(2, "B2", :reissued("B1", none)), by_bank(3, "B2", :amended(none))])
  expect promise(chain) == terms(100)
  expect contradictions(chain).is_empty()
  expect Line.of(chain.bank)?.current == "B2"
}

test "the latest terms are the promise" {
  chain = sent_then([
    by_bank(3, "B2", :reissued("B1", terms(200, "51"))),
    by_bank(2, "B1", :amended(terms(200))),
  ])
  expect promise(chain) == terms(200, "51")
  expect contradictions(chain).is_empty()
}

test "only a reissue of the same money at a lower rate leaves the promise as it was" {
  in_dong = Promise.of(100, rate("USD", "40", "VND")) else panic("it's small")
  from_euros = Promise.of(100, rate("EUR", "40", "PHP")) else panic("it's small")
  (offered, is_set) = each(
    (terms(100, "49.999999"), false),
    (terms(100, "50.000001"), true),
    (terms(99, "40"), true),
    (in_dong, true),
    (from_euros, true),
  )
  chain = sent_then([by_bank(each(1, 2), "B2", :reissued("B1", offered))])
  expect promise(chain) == if is_set { offered } else { terms(100) }
  expect contradictions(chain).is_empty()
}

test "an amendment lowers the rate at a repriced reissue's moment, if they agree" {
  reissue = by_bank(2, "B2", :reissued("B1", terms(100, "40")))
  (quote, agreed) = each(("40", some(terms(100, "40"))), ("45", none))
  amendment = by_bank(2, "B2", :amended(terms(100, quote)))
  chain = sent_then(each([reissue, amendment], [amendment, reissue]))
  expect promise(chain) == agreed
  expect contradictions(chain).has(:unclear_terms) == (agreed is none)
}

test "a repriced reissue still contradicts if it clashes, or if money has moved" {
  first = by_bank(3, "B2", :reissued("B1", terms(100, "40")))
  clashing = sent_then([first, by_bank(3, "B3", :reissued("B2", terms(100, "45")))])
  expect promise(clashing) == terms(100) and contradictions(clashing) == [:unclear_terms]
  expect contradictions(sent_then([first], paid_at: 2)) == [:late_terms]
}

test "an amendment at the moment of sending replaces the first terms" {
  expect promise(sent_then([by_bank(1, "B1", :amended(terms(200)))])) == terms(200)
}

test "an amendment that's dated before the sending isn't the latest terms" {
  chain = sent_then([by_bank(0, "B1", :amended(terms(100, "40")))], paid_at: 2)
  expect promise(chain) == terms(100)
  expect contradictions(chain) == [:not_issued]
}

test "lowering the rate after a short payout doesn't change the promise" {
  chain = sent_then([by_bank(3, "B1", :amended(terms(100, "40")))], paid_at: 2)
  expect promise(chain) == terms(100)
  expect contradictions(chain) == [:late_terms]
}

test "nor does lowering the amount after a short refund" {
  chain = sent_then([by_bank(2, "B1", :refunded(usd(80))), by_bank(3, "B1", :amended(terms(80)))])
  expect promise(chain) == terms(100)
  expect contradictions(chain) == [:late_terms]
}

test "terms at the moment that money moves are late, even if it was sent at that moment too" {
  at = each(1, 2)
  lower = terms(100, "40")
  change = each(by_bank(at, "B1", :amended(lower)), by_bank(at, "B2", :reissued("B1", lower)))
  chain = each(
    sent_then([change], paid_at: at),
    sent_then([change, by_bank(at, "B1", :refunded(usd(100)))]),
  )
  expect promise(chain) == terms(100)
  expect contradictions(chain) == [:late_terms]
}

test "a reissue at the moment of a refund still comes before it" {
  reissue = by_bank(2, "B2", :reissued("B1", each(none, some(terms(100)))))
  expect contradictions(sent_then([reissue, by_bank(2, "B2", :refunded(usd(100)))])).is_empty()
}

test "restating the same terms after a payout is no change" {
  chain = sent_then([by_bank(3, "B1", :amended(terms(100, "50.00")))], paid_at: 2)
  expect contradictions(chain).is_empty()
}

test "two sets of terms at one moment leave no promise" {
  chain = sent_then([by_bank(2, "B1", :amended(terms(1))), by_bank(2, "B1", :amended(terms(2)))])
  expect promise(chain) is none
  expect contradictions(chain) == [:unclear_terms]
}

test "a later amendment gives a promise again, but the clash is still reported" {
  chain = sent_then([
    by_bank(2, "B1", :amended(terms(1))),
    by_bank(2, "B1", :amended(terms(2))),
    by_bank(3, "B1", :amended(terms(3))),
  ])
  expect promise(chain) == terms(3)
  expect contradictions(chain) == [:unclear_terms]
}

test "a chain needs exactly one sent record" {
  expect contradictions(sent_then([by_bank(2, "B2", :sent(terms(100)))])) == [:sent_repeatedly]
  expect contradictions(Chain { bank: [by_bank(2, "B1", :cancelled)], partner: [] })
    == [:never_sent]
}

test "reissues at one moment are followed by reference" {
  chain = sent_then([by_bank(1, "A", :reissued("Z", none)), by_bank(1, "Z", :reissued("B1", none))])
  expect Line.of(chain.bank)?.current == "A"
  expect contradictions(chain).is_empty()
}

test "a fork or a loop of reissues is a contradiction" {
  second = each(by_bank(2, "B3", :reissued("B1", none)), by_bank(2, "B1", :reissued("B2", none)))
  chain = sent_then([by_bank(2, "B2", :reissued("B1", none)), second])
  expect contradictions(chain).has(:tangled_reissues)
}

test "a reference that's issued again wasn't unissued the first time" {
  chain =
    sent_then([by_bank(2, "B2", :reissued("B1", none)), by_bank(3, "B1", :reissued("B2", none))])
  expect contradictions(chain) == [:tangled_reissues]
}

test "a reference can't be used before it's issued" {
  early = each(by_bank(0, "B1", :cancelled), by_bank(2, "B7", :cancelled))
  expect contradictions(sent_then([early])) == [:not_issued]
}

expect contradictions(sent_then([], paid_at: 0)) == [:paid_before_sent]

test "a cancelled payout is the last reason, whatever the bank has recorded" {
  send = by_bank(3, "B1", :sent(terms(100)))
  partner: List<PartnerRecord> = [
    by_partner(5, "P1", :paid(php(1000))),
    by_partner(4, "P1", :cancelled),
    by_partner(2, "P1", :paid(php(4000)), "B1"),
  ]
  expect contradictions(Chain { bank: [send], partner }) == [:paid_before_sent, :cancelled_payout]
  expect contradictions(Chain { bank: [send, send], partner })
    == [:sent_repeatedly, :cancelled_payout]
  expect contradictions(Chain { bank: [by_bank(3, "B1", :cancelled)], partner })
    == [:never_sent, :cancelled_payout]
  expect contradictions(Chain { bank: [], partner }) == [:cancelled_payout]
}
