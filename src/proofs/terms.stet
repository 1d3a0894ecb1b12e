// The steps behind the claims on a chain's promise.
part of terms

spec fn is_unopposed(record: BankRecord, records: [BankRecord]) -> Bool {
  every other in records {
    if other.at == record.at and new_terms(other) is some(terms) { new_terms(record) == terms }
  }
}

// The terms still stand after those of the revisions that are `done`.
spec fn are_left(terms: Promise, first: Promise, done: [BankRecord], all: [BankRecord]) -> Bool {
  (terms == first and done.all(later => reprices(later, terms))) or any record in done {
    new_terms(record) == terms
      and is_unopposed(record, all)
      and done.all(later => later.at <= record.at or reprices(later, terms))
  }
}

spec fn is_best_left(
  best: Promise?,
  first: Promise,
  done: [BankRecord],
  all: [BankRecord],
) -> Bool {
  (if best is some(terms) { are_left(terms, first, done, all) } else { terms_clash(all) })
    and every other: Promise {
      if are_left(other, first, done, all) {
        best is some(terms) and (other == terms or is_worse(other, terms))
      }
    }
}

proof fn late_record_changes_no_promise(chain: Chain, amended: Chain, late: BankRecord) {
  require amended.bank == chain.bank + [late], amended.partner == chain.partner
  require had_money_moved(chain, as_of: late.at), late.event is not :sent(_)
  claim every terms: Promise { was_promised(amended, terms) == was_promised(chain, terms) }

  prove every record: BankRecord {
    is_timely_change(record, amended) == is_timely_change(record, chain)
  }
}

proof fn left_is_standing(chain: Chain, first: Promise, revisions: [BankRecord]) {
  require chain.bank.any(record => record.event == :sent(first))
  require every record in chain.bank {
    if record.event is :sent(terms) { terms == first }
  }

  require every record in revisions { chain.bank.has(record) and is_timely_change(record, chain) }
  require every record in chain.bank {
    if is_timely_change(record, chain) { revisions.has(record) }
  }

  claim every terms: Promise {
    if still_stands(chain, terms) { are_left(terms, first, revisions, revisions) }
  }

  claim every terms: Promise {
    if are_left(terms, first, revisions, revisions) { still_stands(chain, terms) }
  }
}

proof fn reissue_sets_no_worse(
  chain: Chain,
  reissued: Chain,
  reissue: BankRecord,
  owed: Promise,
  now: Promise,
) {
  require reissued.bank == chain.bank + [reissue]
  require every record: BankRecord {
    is_timely_change(record, reissued) == is_timely_change(record, chain)
  }

  require reissue.event is :reissued(_, some(terms))
    and terms.sent == owed.sent
    and terms.rate.to == owed.rate.to
  require chain.bank.all(record => record.terms() is none or record.at <= reissue.at)
  require still_stands(chain, owed), not still_stands(reissued, owed), still_stands(reissued, now)
  claim now.sent == owed.sent and now.rate.to == owed.rate.to and not is_worse(now, owed)

  prove is_timely_change(reissue, reissued)
  prove new_terms(reissue) == now or reprices(reissue, now)
  prove not reprices(reissue, owed)
    or chain.bank.any(record => record.at == reissue.at and new_terms(record) == owed)
}

proof fn no_lower_rate_pays_no_less(owed: Promise, now: Promise) {
  require now.sent == owed.sent, now.rate.to == owed.rate.to, not is_worse(now, owed)
  claim now.least >= owed.least and now.most >= owed.most
}
