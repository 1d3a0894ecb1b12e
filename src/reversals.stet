// What's left of a chain once both firms' reversals have been taken off.
import ./chains { Chain }
import ./evidence {
  cash_paid, cash_refunded, had_money_moved, has_stray_reversal, payouts_cover_reversals,
  payouts_reversed, refunds_cover_reversals, refunds_reversed, reversals_count, was_promised,
}
import ./ledger { Account, Entry }
import ./money { Currency, Money, Promise }
import ./records { BankRecord, PartnerRecord }

part proofs/reversals

// Every row stays, since it may link references or fix the promise. Returns none if any reversal
// finds too little to take, and then neither firm's count.
pub fn take_off(chain: Chain) -> Chain? {
  claim (result is not none) == reversals_count(chain)
  claim if result is some(left) { is_left_of(left, chain) and not has_stray_reversal(left) }

  Chain { bank: try bank_left(chain.bank), partner: try partner_left(chain.partner) }
}

// The rows are the same, except that just what was reversed has come off the payouts and refunds.
pub spec fn is_left_of(left: Chain, chain: Chain) -> Bool {
  is_bank_left(left.bank, chain.bank) and is_partner_left(left.partner, chain.partner)
}

spec fn is_bank_left(left: [BankRecord], records: [BankRecord]) -> Bool {
  left.size == records.size
    and (every row, record in records {
      left[row] == BankRecord { ..record, event: left[row].event } and match record.event {
        :refunded(cash) => left[row].event is :offset
          or (left[row].event is :refunded(rest) and is_part_of(rest, cash))
        :reversed(_) => left[row].event is :offset
        else => left[row].event == record.event
      }
    })
    and every currency: Currency {
      cash_refunded(left, currency)
        == cash_refunded(records, currency) - refunds_reversed(records, currency)
    }
}

spec fn is_partner_left(left: [PartnerRecord], records: [PartnerRecord]) -> Bool {
  left.size == records.size
    and (every row, record in records {
      left[row] == PartnerRecord { ..record, event: left[row].event } and match record.event {
        :paid(cash) =>
          left[row].event is :offset or (left[row].event is :paid(rest) and is_part_of(rest, cash))
        :reversed(_) => left[row].event is :offset
        else => left[row].event == record.event
      }
    })
    and every currency: Currency {
      cash_paid(left, currency)
        == cash_paid(records, currency) - payouts_reversed(records, currency)
    }
}

spec fn is_part_of(rest: Money, cash: Money) -> Bool {
  rest.currency == cash.currency and rest.units <= cash.units
}

// Voiding a short payout doesn't let the bank lower the promise to match it.
pub proof fn reversals_change_no_promise(chain: Chain, left: Chain, promise: Promise) {
  require take_off(chain) == left
  claim was_promised(left, promise) == was_promised(chain, promise)

  // Each firm's money first moved when it did before.
  prove every as_of: Moment {
    had_money_moved(left, as_of) == had_money_moved(chain, as_of)
  } by {
    bank_still_moved(left.bank, chain.bank, as_of)
    partner_still_moved(left.partner, chain.partner, as_of)
  }

  same_terms_make_same_promise(chain, left, promise)
}

fn bank_left(records: [BankRecord]) -> List<BankRecord>? {
  claim (result is not none) == refunds_cover_reversals(records)
  claim if result is some(kept) { is_bank_left(kept, records) }

  entries = records.map(record => bank_entry(record))
  proof bank_cover_matches(records, entries)
  left = try ledger.offset(entries)
  rows = List.filled_by(records.size, row => bank_row(records[row], left[row].units))
  proof bank_totals_match(records, entries)
  proof bank_totals_match(rows, left)
  rows
}

fn partner_left(records: [PartnerRecord]) -> List<PartnerRecord>? {
  claim (result is not none) == payouts_cover_reversals(records)
  claim if result is some(kept) { is_partner_left(kept, records) }

  entries = records.map(record => partner_entry(record))
  proof partner_cover_matches(records, entries)
  left = try ledger.offset(entries)
  rows = List.filled_by(records.size, row => partner_row(records[row], left[row].units))
  proof partner_totals_match(records, entries)
  proof partner_totals_match(rows, left)
  rows
}

fn bank_entry(record: BankRecord) -> Entry {
  match record.event {
    :refunded(cash) => entry(record.at, record.ref, cash.currency, cash.units)
    :reversed(cash) => entry(record.at, record.ref, cash.currency, -cash.units)
    else => entry(record.at, record.ref, none, 0)
  }
}

fn partner_entry(record: PartnerRecord) -> Entry {
  match record.event {
    :paid(cash) => entry(record.at, record.ref, cash.currency, cash.units)
    :reversed(cash) => entry(record.at, record.ref, cash.currency, -cash.units)
    else => entry(record.at, record.ref, none, 0)
  }
}

fn entry(at: Moment, ref: Text, currency: Currency?, units: Int) -> Entry {
  Entry { at, account: Account { ref, currency }, units }
}

// The record, with just this many units left of it.
fn bank_row(record: BankRecord, units: Int) -> BankRecord {
  match record.event {
    :refunded(cash) if units > 0 => BankRecord {
      ..record,
      event: :refunded(Money { ..cash, units }),
    }
    :refunded(_) | :reversed(_) => BankRecord { ..record, event: :offset }
    else => record
  }
}

fn partner_row(record: PartnerRecord, units: Int) -> PartnerRecord {
  match record.event {
    :paid(cash) if units > 0 => PartnerRecord { ..record, event: :paid(Money { ..cash, units }) }
    :paid(_) | :reversed(_) => PartnerRecord { ..record, event: :offset }
    else => record
  }
}
