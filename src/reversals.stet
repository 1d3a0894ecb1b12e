// What's left of a chain once both firms' reversals have been taken off.
import ./chains { Chain }
import ./ledger { Account, Entry }
import ./money { Money }
import ./records { BankRecord, PartnerRecord }

// Every row stays, since it may link references or fix the promise. Returns none if any reversal
// finds too little to take, and then neither firm's count.
pub fn take_off(chain: Chain) -> Chain? {
  Chain { bank: try bank_left(chain.bank), partner: try partner_left(chain.partner) }
}

fn bank_left(records: [BankRecord]) -> List<BankRecord>? {
  left = try ledger.offset(records.map(record => bank_entry(record)))
  List.filled_by(records.size, row => bank_row(records[row], left[row].units))
}

fn partner_left(records: [PartnerRecord]) -> List<PartnerRecord>? {
  left = try ledger.offset(records.map(record => partner_entry(record)))
  List.filled_by(records.size, row => partner_row(records[row], left[row].units))
}

fn bank_entry(record: BankRecord) -> Entry {
  match record.event {
    :refunded(cash) => entry(record.at, record.ref, cash.currency, cash.units)
    :reversed(cash) => entry(record.at, record.ref, cash.currency, -cash.units)
    else => entry(record.at, record.ref, none, 0)
  }
}

fn partner_entry(record: PartnerRecord) -> Entry {
  match record.event {
    :paid(cash) => entry(record.at, record.ref, cash.currency, cash.units)
    :reversed(cash) => entry(record.at, record.ref, cash.currency, -cash.units)
    else => entry(record.at, record.ref, none, 0)
  }
}

fn entry(at: Moment, ref: Text, currency: money.Currency?, units: Int) -> Entry {
  Entry { at, account: Account { ref, currency }, units }
}

// The record, with just this many units left of it.
fn bank_row(record: BankRecord, units: Int) -> BankRecord {
  match record.event {
    :refunded(cash) if units > 0 => BankRecord {
      ..record,
      event: :refunded(Money { ..cash, units }),
    }
    :refunded(_) | :reversed(_) => BankRecord { ..record, event: :offset }
    else => record
  }
}

fn partner_row(record: PartnerRecord, units: Int) -> PartnerRecord {
  match record.event {
    :paid(cash) if units > 0 => PartnerRecord { ..record, event: :paid(Money { ..cash, units }) }
    :paid(_) | :reversed(_) => PartnerRecord { ..record, event: :offset }
    else => record
  }
}
