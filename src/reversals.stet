// Takes both firms' reversals off a chain's refunds and payouts.
import ./chains { Chain }
import ./evidence {
  cash_paid, cash_refunded, had_money_moved, cash_recovered, payouts_cover_reversals,
  payouts_reversed, refunds_cover_reversals, refunds_reversed, reversals_count, was_promised,
}
import ./ledger { Account, Entry }
import ./money { Currency, Promise }
import ./records { BankRecord, PartnerRecord }

part proofs/reversals

// Every row stays as it was recorded, since it may link references or fix the promise, and notes
// how much came off it. If any reversal finds too little to take, then neither firm's count.
pub fn take_off(take chain: Chain) -> Chain {
  claim result.has_excess_reversal != reversals_count(old chain)
  claim if reversals_count(old chain) {
    is_bank_left(result.bank, old chain.bank) and is_partner_left(result.partner, old chain.partner)
  } else {
    result.bank == old chain.bank and result.partner == old chain.partner
  }

  claim every currency: Currency {
    cash_paid(result.partner, currency)
      == cash_paid(old chain.partner, currency) - cash_recovered(old chain, currency)
  }

  if not has_reversals(chain) { return Chain { ..chain, has_excess_reversal: false } }
  if bank_left(chain.bank) is some(bank) and partner_left(chain.partner) is some(partner) {
    return Chain { bank, partner }
  }

  Chain { ..chain, has_excess_reversal: true }
}

fn has_reversals(chain: Chain) -> Bool {
  chain.bank.any(record => record.event is :reversed(_))
    or chain.partner.any(record => record.event is :reversed(_))
}

// In these two, the rows are the same and none has grown, and just what was reversed has come off.
spec fn is_bank_left(left: [BankRecord], records: [BankRecord]) -> Bool {
  left.size == records.size
    and (every row, record in records {
      left[row] == BankRecord { ..record, taken_off: left[row].taken_off }
        and left[row].taken_off >= record.taken_off
    })
    and every currency: Currency {
      cash_refunded(left, currency)
        == cash_refunded(records, currency) - refunds_reversed(records, currency)
    }
}

spec fn is_partner_left(left: [PartnerRecord], records: [PartnerRecord]) -> Bool {
  left.size == records.size
    and (every row, record in records {
      left[row] == PartnerRecord { ..record, taken_off: left[row].taken_off }
        and left[row].taken_off >= record.taken_off
    })
    and every currency: Currency {
      cash_paid(left, currency)
        == cash_paid(records, currency) - payouts_reversed(records, currency)
    }
}

// Voiding a short payout doesn't let the bank lower the promise to match it.
pub proof fn reversals_change_no_promise(chain: Chain, promise: Promise) {
  spec left = take_off(chain)
  claim was_promised(left, promise) == was_promised(chain, promise)

  prove every as_of: Moment {
    had_money_moved(left, as_of) == had_money_moved(chain, as_of)
  }

  if reversals_count(chain) { same_terms_make_same_promise(chain, left, promise) }
}

fn bank_left(records: [BankRecord]) -> List<BankRecord>? {
  claim (result is not none) == refunds_cover_reversals(records)
  claim if result is some(kept) { is_bank_left(kept, records) }

  entries = records.map(record => bank_entry(record))
  proof bank_cover_matches(records, entries)
  left = try ledger.offset(entries)
  rows = List.filled_by(records.size, row => bank_row(records[row], left[row].units))
  proof bank_rest_matches(rows, left)
  rows
}

fn partner_left(records: [PartnerRecord]) -> List<PartnerRecord>? {
  claim (result is not none) == payouts_cover_reversals(records)
  claim if result is some(kept) { is_partner_left(kept, records) }

  entries = records.map(record => partner_entry(record))
  proof partner_cover_matches(records, entries)
  left = try ledger.offset(entries)
  rows = List.filled_by(records.size, row => partner_row(records[row], left[row].units))
  proof partner_rest_matches(rows, left)
  rows
}

fn bank_entry(record: BankRecord) -> Entry {
  if record.refund() is some(cash) {
    return entry(record.at, record.ref, cash.currency, cash.units)
  }

  :reversed(cash) = record.event else return entry(record.at, record.ref, none, 0)
  entry(record.at, record.ref, cash.currency, -cash.units)
}

fn partner_entry(record: PartnerRecord) -> Entry {
  if record.payout() is some(cash) {
    return entry(record.at, record.ref, cash.currency, cash.units)
  }

  :reversed(cash) = record.event else return entry(record.at, record.ref, none, 0)
  entry(record.at, record.ref, cash.currency, -cash.units)
}

fn entry(at: Moment, ref: Text, currency: Currency?, units: Int) -> Entry {
  Entry { at, account: Account { ref, currency }, units }
}

// The record, with just this many units left of it.
fn bank_row(record: BankRecord, units: Int) -> BankRecord {
  cash = record.refund() else return record
  BankRecord { ..record, taken_off: record.taken_off + cash.units - units }
}

fn partner_row(record: PartnerRecord, units: Int) -> PartnerRecord {
  cash = record.payout() else return record
  PartnerRecord { ..record, taken_off: record.taken_off + cash.units - units }
}
