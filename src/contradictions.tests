import ./samples { by_bank, by_partner, cancelled, php, sent, sent_then, usd }

pub fn reasons(chain: Chain) -> List<Contradiction> {
  found_in(chain, terms.promise(chain), Line.of(chain.bank))
}

test "a chain needs exactly one sent record" {
  expect reasons(sent_then([by_bank(2, "B2", :sent(samples.terms(100)))])) == [:sent_repeatedly]
  expect reasons(Chain { bank: [by_bank(2, "B1", :cancelled)], partner: [] }) == [:never_sent]
}

test "reissues at one moment are followed by reference" {
  chain = sent_then([by_bank(1, "A", :reissued("Z", none)), by_bank(1, "Z", :reissued("B1", none))])
  expect Line.of(chain.bank)?.current == "A"
  expect reasons(chain).is_empty()
}

test "a fork or a loop of reissues is a contradiction" {
  second = each(by_bank(2, "B3", :reissued("B1", none)), by_bank(2, "B1", :reissued("B2", none)))
  chain = sent_then([by_bank(2, "B2", :reissued("B1", none)), second])
  expect reasons(chain).has(:tangled_reissues)
}

test "a reference that's issued again wasn't unissued the first time" {
  chain =
    sent_then([by_bank(2, "B2", :reissued("B1", none)), by_bank(3, "B1", :reissued("B2", none))])
  expect reasons(chain) == [:tangled_reissues]
}

test "a reference can't be used before it's issued" {
  early = each(by_bank(0, "B1", :cancelled), by_bank(2, "B7", :cancelled))
  expect reasons(sent_then([early])) == [:not_issued]
}

expect reasons(sent_then([], paid_at: 0)) == [:paid_before_sent]

test "a cancelled payout is the last reason, whatever the bank has recorded" {
  partner: List<PartnerRecord> = [
    by_partner(5, "P1", :paid(php(1000))),
    by_partner(4, "P1", :cancelled),
    by_partner(2, "P1", :paid(php(4000)), "B1"),
  ]
  expect reasons(Chain { bank: [sent(3)], partner }) == [:paid_before_sent, :cancelled_payout]
  expect reasons(Chain { bank: [sent(3), sent(3)], partner })
    == [:sent_repeatedly, :cancelled_payout]
  expect reasons(Chain { bank: [by_bank(3, "B1", :cancelled)], partner })
    == [:never_sent, :cancelled_payout]
  expect reasons(Chain { bank: [], partner }) == [:cancelled_payout]
}

test "a reissue at the moment of a refund still comes before it" {
  reissue = by_bank(2, "B2", :reissued("B1", each(none, some(samples.terms(100)))))
  expect reasons(sent_then([reissue, by_bank(2, "B2", :refunded(usd(100)))])).is_empty()
}
