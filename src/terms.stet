// What a chain's sender was promised.
import ./chains { Chain, is_oldest_first }
import ./evidence {
  had_money_moved, is_contradictory, is_timely_change, is_worse, new_terms, reprices, still_stands,
  terms_clash, was_changed_late, was_promised, was_sent_once,
}
import ./money { Promise }
import ./records { BankRecord }

part proofs/terms

// The terms in force just before the first payout or refund, so that an amendment can't make a
// short payout look right. Returns none if the records don't say what they were.
pub fn promise(chain: Chain) -> Promise? {
  // A promise always comes from the bank's records, and never from the partner's.
  claim if result is some(terms) { chain.bank.any(record => record.terms() == terms) }

  // It's the terms that were in force until money first moved, whenever the records settle those.
  claim if result is some(terms) { was_promised(chain, terms) }
  claim every terms: Promise {
    if was_promised(chain, terms) { result == terms }
  }

  // No terms that still stand are better.
  claim every terms: Promise {
    if was_sent_once(chain.bank) and still_stands(chain, terms) {
      result is some(best) and (terms == best or is_worse(terms, best))
    }
  }

  claim if result is none { not was_sent_once(chain.bank) or terms_clash(chain.bank) }

  sends = chain.bank.filter(record => record.event is :sent(_))
  [send] = sends[..] else return none
  moved = money_moved_at(chain)
  var revisions = chain.bank.filter(record => {
    is_revision(record) and record.at >= send.at and not is_too_late(record, moved)
  })

  revisions.sort_by(record => record.at)

  // There is no other sending.
  prove every record in chain.bank {
    if record.event is :sent(_) { record == send }
  }

  // Each revision is a timely change.
  prove every record in revisions { chain.bank.has(record) and is_timely_change(record, chain) }

  // And each timely change is a revision.
  prove every record in chain.bank {
    if is_timely_change(record, chain) { revisions.has(record) }
  }

  first = try send.terms()
  proof left_is_standing(chain, first, revisions)
  revised(first, revisions)
}

// Each revision sets the terms in turn, unless it only reissues them at a lower rate.
fn revised(first: Promise, revisions: [BankRecord]) -> Promise? {
  proved require is_oldest_first(revisions), revisions.all(record => is_revision(record))
  claim is_best_left(result, first, revisions, revisions)

  clashes = clashing_moments(revisions)
  var agreed: Promise? = first
  for done, record in revisions {
    invariant is_best_left(agreed, first, revisions[..done], revisions)

    if agreed is some(terms) and is_repricing(record, terms) { continue }
    agreed = if clashes.has(record.at) { none } else { record.terms() }
  }

  agreed
}

fn is_repricing(record: BankRecord, agreed: Promise) -> Bool {
  claim result == reprices(record, agreed)

  :reissued(_, some(offered)) = record.event else return false
  if offered.sent != agreed.sent or offered.rate.to != agreed.rate.to { return false }
  i128(offered.rate.numerator) * agreed.rate.denominator
    < i128(agreed.rate.numerator) * offered.rate.denominator
}

fn is_revision(record: BankRecord) -> Bool {
  record.event is :amended(some(_)) | :reissued(_, some(_))
}

// Whether money had moved by the time of the record.
fn is_too_late(record: BankRecord, moved: Moment?) -> Bool { moved is some(at) and record.at >= at }

// Money that has been reversed since had still moved.
fn money_moved_at(chain: Chain) -> Moment? {
  claim every at: Moment {
    had_money_moved(chain, as_of: at) == (result is some(moved) and moved <= at)
  }

  payouts = chain.partner.filter(record => record.event is :paid(_))
  refunds = chain.bank.filter(record => record.event is :refunded(_))
  (payouts.map(record => record.at) + refunds.map(record => record.at)).min()
}

pub fn has_late_terms(chain: Chain, agreed: Promise) -> Bool {
  claim result == was_changed_late(chain, agreed)

  moved = money_moved_at(chain)
  chain.bank.any(
    record => is_revision(record) and is_too_late(record, moved) and record.terms() != agreed
  )
}

// An amendment at the moment of sending is no clash, since it can only have come second.
pub fn clashing_moments(records: [BankRecord]) -> Set<Moment> {
  claim result.is_empty() != terms_clash(records)
  claim every record in records {
    if is_revision(record) { result.has(record.at) != is_unopposed(record, records) }
  }

  revisions = records.filter(record => is_revision(record))
  terms_at = Map.of(revisions, record => (record.at, record.terms()))
  clashing = revisions.filter(record => terms_at[record.at] != record.terms())
  prove every record in revisions {
    clashing.any(other => other.at == record.at) != is_unopposed(record, records)
  } by {
    prove revisions.any(other => other.at == record.at and other.terms() == terms_at[record.at])
  }

  prove clashing.is_empty() != terms_clash(records) by {
    if not clashing.is_empty() {
      prove revisions.has(clashing[0]) and not is_unopposed(clashing[0], records)
    }
  }

  Set.of(clashing.map(record => record.at))
}

// A short payout or refund can't be hidden: from the very moment that money first moves, nothing
// that the bank adds changes the promise, and any other terms are reported.
pub proof fn promise_is_fixed_once_money_moves(chain: Chain, amended: Chain, late: BankRecord) {
  require amended.bank == chain.bank + [late], amended.partner == chain.partner
  require late.event is not :sent(_)
  require chain.partner.any(record => record.event is :paid(_) and record.at <= late.at)
    or chain.bank.any(record => record.event is :refunded(_) and record.at <= late.at)
  claim promise(amended) == promise(chain)
  claim if late.terms() is some(terms) and promise(amended) != terms { is_contradictory(amended) }

  late_record_changes_no_promise(chain, amended, late)
  prove amended.bank[chain.bank.size] == late and had_money_moved(amended, as_of: late.at)
  if promise(amended) is some(agreed) {
    prove if late.terms() is some(terms) and terms != agreed { was_changed_late(amended, agreed) }
  }
}

// Reissuing the same amount in the same currencies never lowers what the family is owed. It can
// only make that unclear, by clashing with other terms at its own moment.
pub proof fn reissue_never_lowers_promise(
  chain: Chain,
  reissued: Chain,
  reissue: BankRecord,
  owed: Promise,
) {
  require promise(chain) == owed
  require reissued.bank == chain.bank + [reissue], reissued.partner == chain.partner
  require reissue.event is :reissued(_, some(terms))
    and terms.sent == owed.sent
    and terms.rate.to == owed.rate.to
  require chain.bank.all(record => record.terms() is none or record.at <= reissue.at)
  claim if promise(reissued) is some(now) {
    now.rate.to == owed.rate.to and now.least >= owed.least and now.most >= owed.most
  } else {
    chain.bank.any(record => is_revision(record) and record.at == reissue.at)
  }

  prove every record: BankRecord {
    is_timely_change(record, reissued) == is_timely_change(record, chain)
  }

  prove was_sent_once(reissued.bank) and still_stands(chain, owed)

  // Either the old promise still stands, or the reissue is timely and isn't a mere repricing.
  if promise(reissued) is some(now) {
    if not still_stands(reissued, owed) {
      reissue_sets_no_worse(chain, reissued, reissue, owed, now)
    }

    no_lower_rate_pays_no_less(owed, now)
  } else {
    prove not still_stands(reissued, owed)
    prove reissue.terms() is some(offered) and not still_stands(reissued, offered)
    prove reissued.bank.any(other => {
      is_timely_change(other, reissued) and other.at >= reissue.at and other != reissue
    })
  }
}
