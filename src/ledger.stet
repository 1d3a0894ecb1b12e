// Takes one firm's reversals off its payments, which are the partner's payouts or the bank's
// refunds.
import ./money { Currency }

// A reversal only takes from payments that have the same one of these.
pub data Account { ref: Text, currency: Currency? }

// What one record does to its account. A payment is above zero, and a reversal is below it. Any
// other record has no units and no currency.
pub data Entry { at: Moment, account: Account, units: Int }

// Returns the same entries, each with what's left of it, which for a reversal is nothing. Returns
// none if any reversal finds too little to take.
pub fn offset(entries: [Entry]) -> List<Entry>? {
  // Going back in time, each payment meets the later reversals that haven't been made up yet. That
  // leaves the same as taking each reversal in turn, oldest first, but needs only one pass.
  order = entries.sorted_indexes((one, other) => is_before(one, other))
  var left = copy entries, untaken = Map<Account, i128>()
  for row in reverse order {
    entry = entries[row]
    surplus = entry.units - (untaken.get(entry.account) else 0)
    left[row].units = Int(max(surplus, 0))
    untaken[entry.account] = max(-surplus, 0)
  }

  if untaken.all((_, units) => units == 0) { left } else { none }
}

// Within a moment, the largest payment comes first, and the reversals last.
fn is_before(one: Entry, other: Entry) -> Bool {
  one.at < other.at or (one.at == other.at and one.units > other.units)
}
