// Takes one firm's reversals off its payments, which are the partner's payouts or the bank's
// refunds.
import ./money { Currency }

part proofs/ledger

// A reversal only takes from payments that have the same one of these.
pub data Account { ref: Text, currency: Currency? }

// What one record does to its account. A payment is above zero, and a reversal is below it. Any
// other record has no units and no currency.
pub data Entry { at: Moment, account: Account, units: Int }

pub spec fn balance(entries: [Entry], account: Account, as_of: Moment) -> Int {
  entries.sum(entry => if entry.account == account and entry.at <= as_of { entry.units } else { 0 })
}

// No account is overdrawn at the moment of any of its reversals.
pub spec fn is_covered(entries: [Entry]) -> Bool {
  every entry in entries {
    entry.units >= 0 or balance(entries, entry.account, entry.at) >= 0
  }
}

pub spec fn total(entries: [Entry], currency: Currency) -> Int {
  entries.sum(entry => if entry.account.currency == currency { entry.units } else { 0 })
}

pub spec fn is_left_of(left: Entry, entry: Entry) -> Bool {
  left.at == entry.at and left.account == entry.account and 0 <= left.units <= max(entry.units, 0)
}

// Returns the same entries, each with what's left of it, which for a reversal is nothing. Returns
// none if any reversal finds too little to take.
pub fn offset(entries: [Entry]) -> List<Entry>? {
  claim (result is not none) == is_covered(entries)
  claim if result is some(kept) {
    kept.size == entries.size and every row, entry in entries { is_left_of(kept[row], entry) }
  }

  claim if result is some(kept) {
    every currency: Currency { total(kept, currency) == total(entries, currency) }
  }

  // Going back in time, each payment meets the later reversals that haven't been made up yet. That
  // leaves the same as taking each reversal in turn, oldest first, but needs only one pass.
  order = entries.sorted_indexes((one, other) => is_before(one, other))
  var left = copy entries, untaken = Map<Account, i128>()
  spec sorted = order.map(row => entries[row])
  proof order_keeps_cover(entries, order, sorted)
  prove is_in_order(sorted)
  for at, row in reverse order {
    invariant left.size == entries.size and every place, each in order {
      if place < at { left[each] == entries[each] } else { is_left_of(left[each], entries[each]) }
    }

    invariant every currency: Currency {
      total(left, currency) - untaken_in(untaken, currency) == total(entries, currency)
    }

    invariant holds_shortfalls(untaken, sorted[at..])
    invariant if is_covered(sorted) { can_be_made_up(untaken, sorted[..at]) }

    proof reversal_is_covered_so_far(sorted, at)
    proof earliest_starts_balance(sorted, at)
    entry = entries[row]
    surplus = entry.units - (untaken.get(entry.account) else 0)
    left[row].units = Int(max(surplus, 0))
    untaken[entry.account] = max(-surplus, 0)
  }

  if untaken.all((_, units) => units == 0) { left } else { none }
}

// Within a moment, the largest payment comes first, and the reversals last.
fn is_before(one: Entry, other: Entry) -> Bool {
  one.at < other.at or (one.at == other.at and one.units > other.units)
}
