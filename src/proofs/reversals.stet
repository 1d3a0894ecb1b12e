// Ties each firm's records to its ledger.
part of reversals

spec fn has_bank_amounts(entries: [Entry], records: [BankRecord]) -> Bool {
  entries.size == records.size and every row, each in entries {
    match records[row].event {
      :refunded(cash) if evidence.is_refund(records[row]) =>
        each.account.currency == cash.currency and each.units == cash.units - records[row].taken_off
      :reversed(cash) => each.account.currency == cash.currency and each.units == -cash.units
      else => each.units == 0
    }
  }
}

proof fn bank_rest_matches(rows: [BankRecord], left: [Entry]) {
  require left.size == rows.size,
    every row, each in left {
      if rows[row].refund() is some(cash) {
        each.account.currency == cash.currency and each.units == cash.units
      } else {
        each.units == 0
      }
    }

  claim every currency: Currency {
    ledger.total(left, currency) == cash_refunded(rows, currency)
  }

  if rows.size > 0 {
    bank_rest_matches(rows[..rows.size - 1], left[..rows.size - 1])
  }
}

proof fn bank_cover_matches(records: [BankRecord], entries: [Entry]) {
  require has_bank_amounts(entries, records)
  require every row, record in records {
    entries[row].at == record.at and entries[row].account.ref == record.ref
  }

  claim ledger.is_covered(entries) == refunds_cover_reversals(records)

  prove every row, reversal in records {
    so_far = records.filter(record => record.ref == reversal.ref and record.at <= reversal.at)
    if reversal.event is :reversed(cash) {
      ledger.balance(entries, entries[row].account, entries[row].at)
        == cash_refunded(so_far, cash.currency) - refunds_reversed(so_far, cash.currency)
    }
  }
}

spec fn has_partner_amounts(entries: [Entry], records: [PartnerRecord]) -> Bool {
  entries.size == records.size and every row, each in entries {
    match records[row].event {
      :paid(cash) if evidence.is_payout(records[row]) =>
        each.account.currency == cash.currency and each.units == cash.units - records[row].taken_off
      :reversed(cash) => each.account.currency == cash.currency and each.units == -cash.units
      else => each.units == 0
    }
  }
}

proof fn partner_rest_matches(rows: [PartnerRecord], left: [Entry]) {
  require left.size == rows.size,
    every row, each in left {
      if rows[row].payout() is some(cash) {
        each.account.currency == cash.currency and each.units == cash.units
      } else {
        each.units == 0
      }
    }

  claim every currency: Currency { ledger.total(left, currency) == cash_paid(rows, currency) }

  if rows.size > 0 {
    partner_rest_matches(rows[..rows.size - 1], left[..rows.size - 1])
  }
}

proof fn partner_cover_matches(records: [PartnerRecord], entries: [Entry]) {
  require has_partner_amounts(entries, records)
  require every row, record in records {
    entries[row].at == record.at and entries[row].account.ref == record.ref
  }

  claim ledger.is_covered(entries) == payouts_cover_reversals(records)

  prove every row, reversal in records {
    so_far = records.filter(record => record.ref == reversal.ref and record.at <= reversal.at)
    if reversal.event is :reversed(cash) {
      ledger.balance(entries, entries[row].account, entries[row].at)
        == cash_paid(so_far, cash.currency) - payouts_reversed(so_far, cash.currency)
    }
  }
}

proof fn same_terms_make_same_promise(chain: Chain, left: Chain, promise: Promise) {
  require is_bank_left(left.bank, chain.bank)
  require every as_of: Moment {
    had_money_moved(left, as_of) == had_money_moved(chain, as_of)
  }

  claim was_promised(left, promise) == was_promised(chain, promise)

  prove evidence.was_sent_once(left.bank) == evidence.was_sent_once(chain.bank)
  prove every record: BankRecord {
    evidence.is_timely_change(record, left) == evidence.is_timely_change(record, chain)
  }

  prove every terms: Promise {
    evidence.still_stands(left, terms) == evidence.still_stands(chain, terms)
  }
}
