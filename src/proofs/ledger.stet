// What holds between the steps of taking reversals off.
part of ledger

spec fn account_total(entries: [Entry], account: Account) -> Int {
  entries.sum(entry => if entry.account == account { entry.units } else { 0 })
}

spec fn untaken_in(untaken: Map<Account, i128>, currency: Currency) -> Int {
  untaken.entry_list().sum(each => if each.key.currency == currency { each.value } else { 0 })
}

// What's untaken is at least any shortfall of the entries that are `done`.
spec fn holds_shortfalls(untaken: Map<Account, i128>, done: [Entry]) -> Bool {
  every account: Account {
    wanted = untaken.get(account) else 0
    wanted >= 0 and every as_of: Moment { wanted + balance(done, account, as_of) >= 0 }
  }
}

spec fn can_be_made_up(untaken: Map<Account, i128>, earlier: [Entry]) -> Bool {
  every account: Account {
    wanted = untaken.get(account) else 0
    wanted == 0 or wanted <= account_total(earlier, account)
  }
}

spec fn is_in_order(entries: [Entry]) -> Bool {
  every later in 0..entries.size {
    every earlier in 0..later { not is_before(entries[later], entries[earlier]) }
  }
}

proof fn order_keeps_cover(entries: [Entry], order: [Int], sorted: [Entry]) {
  require is_permutation(order, range_list(0, entries.size))
  require every row in order { 0 <= row < entries.size }
  require sorted == order.map(row => entries[row])
  claim is_covered(sorted) == is_covered(entries)

  if entries.size > 0 {
    // Sorting only permutes the entries, so it changes no balance.
    permutation_map(order, range_list(0, entries.size), row => entries.get(row) else entries[0])
    prove range_list(0, entries.size).map(row => entries.get(row) else entries[0]) == entries
    prove order.map(row => entries.get(row) else entries[0]) == sorted
  }
}

// Only reversals follow a reversal within its moment, so the account isn't overdrawn part way.
proof fn reversal_is_covered_so_far(sorted: [Entry], at: Int) {
  require is_in_order(sorted), 0 <= at < sorted.size
  claim if is_covered(sorted) and sorted[at].units < 0 {
    account_total(sorted[..at + 1], sorted[at].account) >= 0
  }
}

proof fn earliest_starts_balance(sorted: [Entry], at: Int) {
  require is_in_order(sorted), 0 <= at < sorted.size
  claim every account: Account {
    units = if sorted[at].account == account { sorted[at].units } else { 0 }
    every as_of: Moment {
      balance(sorted[at..], account, as_of)
        == if sorted[at].at > as_of { 0 } else { units + balance(sorted[at + 1..], account, as_of) }
    }
  }
}
