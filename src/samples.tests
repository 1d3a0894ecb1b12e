// Short ways for tests to write records, and to judge them. Times are hours after the start of
// 1970.
import ./agreements { Agreement }
import ./chains { Chain }
import ./closing
import ./grace
import ./money { Currency, Money, Positive, Promise, Rate }
import ./obligations { Obligation }
import ./records { BankEvent, BankRecord, Cutoffs, PartnerEvent, PartnerRecord }
import ./reversals
import ./verdicts

pub fn hour(count: Int) -> Moment { Moment.epoch() + count * 1h }

pub fn usd(units: Positive) -> Money { Money { units, currency: "USD" } }

pub fn php(units: Positive) -> Money { Money { units, currency: "PHP" } }

pub fn rate(from: Currency, quote: Str, to: Currency) -> Rate {
  Rate.parse(quote, from, to) else panic("a test's rate is valid")
}

// A promise to pay out US cents as Philippine centavos.
pub fn terms(cents: Positive, quote: Str = "50") -> Promise {
  Promise.of(cents, rate("USD", quote, "PHP")) else panic("a test's amounts are small")
}

pub fn by_bank(at: Int, ref: Str, event: BankEvent) -> BankRecord {
  BankRecord { at: hour(at), ref, event }
}

pub fn by_partner(at: Int, ref: Str, event: PartnerEvent, bank_ref: Str? = none) -> PartnerRecord {
  PartnerRecord { at: hour(at), ref, event, bank_ref }
}

pub fn both_at(count: Int) -> Cutoffs { Cutoffs { bank: hour(count), partner: hour(count) } }

// The records of one ordinary remittance. The bank calls it B1, and promises 5,000 centavos for 100
// cents. The partner calls it P1.
pub fn sent(at: Int = 1) -> BankRecord { by_bank(at, "B1", :sent(terms(100))) }
pub fn cancelled(at: Int = 3) -> BankRecord { by_bank(at, "B1", :cancelled) }
pub fn refunded(cash: Money, at: Int = 6) -> BankRecord { by_bank(at, "B1", :refunded(cash)) }
pub fn received(at: Int = 2) -> PartnerRecord { by_partner(at, "P1", :received, "B1") }
pub fn stopped(at: Int = 4) -> PartnerRecord { by_partner(at, "P1", :cancelled, "B1") }
pub fn paid(cash: Money, at: Int = 5) -> PartnerRecord { by_partner(at, "P1", :paid(cash), "B1") }

// A chain in which B1 was sent, and perhaps paid out short.
pub fn sent_then(later: [BankRecord], paid_at: Int? = none) -> Chain {
  var chain = Chain { bank: [sent()], partner: [] }
  chain.bank.extend(later)
  if paid_at is some(at) { chain.partner.push(paid(php(4000), at)) }
  chain
}

// Takes the records as one chain, and puts it through the same steps as the command does.
pub fn judged(
  bank: [BankRecord],
  partner: [PartnerRecord],
  agreed: [Agreement] = [],
  cutoffs: Cutoffs = both_at(10),
  grace_hours: grace.Hours? = none,
) -> Obligation {
  var all: List<Obligation> = [verdicts.judge(reversals.take_off(Chain { bank, partner }), cutoffs)]
  closing.apply(edit all, agreed)
  if grace_hours is some(hours) { grace.apply(edit all, hours, cutoffs) }
  all[0]
}
