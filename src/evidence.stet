// What the records themselves show, in the terms that claims use, and lemmas that tie those to the
// summaries that the code works from. None of this is built into the program.
import ./money { Currency, Promise }
import ./records { BankRecord, PartnerRecord }

pub spec fn was_collected(records: [PartnerRecord]) -> Bool {
  records.any(record => record.event is :paid(_))
}

pub spec fn was_refunded(records: [BankRecord]) -> Bool {
  records.any(record => record.event is :refunded(_))
}

pub spec fn cash_paid(records: [PartnerRecord], currency: Currency) -> Int {
  records.sum(record => {
    if record.event is :paid(cash) and cash.currency == currency { cash.units } else { 0 }
  })
}

pub spec fn cash_refunded(records: [BankRecord], currency: Currency) -> Int {
  records.sum(record => {
    if record.event is :refunded(cash) and cash.currency == currency { cash.units } else { 0 }
  })
}

pub spec fn was_paid_only_in(records: [PartnerRecord], currency: Currency) -> Bool {
  every record in records {
    if record.event is :paid(cash) { cash.currency == currency }
  }
}

// `paid` is a whole unit or more below what the sender's money buys at the promised rate.
pub spec fn is_too_little(paid: Int, promise: Promise) -> Bool {
  (paid + 1) * promise.rate.denominator <= promise.sent.units * promise.rate.numerator
}

pub spec fn is_too_much(paid: Int, promise: Promise) -> Bool {
  (paid - 1) * promise.rate.denominator >= promise.sent.units * promise.rate.numerator
}

pub proof fn rounding_is_exact(paid: Int, promise: Promise) {
  claim is_too_little(paid, promise) == (paid < promise.least)
  claim is_too_much(paid, promise) == (paid > promise.most)
}

pub proof fn payouts_match(records: [PartnerRecord]) {
  spec payouts = records.filter_map(record => record.payout())
  claim payouts.is_empty() != was_collected(records)
}

pub proof fn refunds_match(records: [BankRecord]) {
  spec refunds = records.filter_map(record => record.refund())
  claim refunds.is_empty() != was_refunded(records)
}

pub proof fn payouts_add_up(records: [PartnerRecord], currency: Currency) {
  spec payouts = records.filter_map(record => record.payout())
  claim money.exact_total(payouts, currency) == cash_paid(records, currency)
  claim payouts.all(cash => cash.currency == currency) == was_paid_only_in(records, currency)

  if records.size > 0 { payouts_add_up(records[..records.size - 1], currency) }
}

pub proof fn refunds_add_up(records: [BankRecord], currency: Currency) {
  spec refunds = records.filter_map(record => record.refund())
  claim money.exact_total(refunds, currency) == cash_refunded(records, currency)

  if records.size > 0 { refunds_add_up(records[..records.size - 1], currency) }
}
