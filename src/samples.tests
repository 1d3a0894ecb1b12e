// Short ways for tests to write records. Times are hours after the start of 1970.
import ./chains { Chain }
import ./money { Currency, Money, Positive, Promise, Rate }
import ./records { BankEvent, BankRecord, PartnerEvent, PartnerRecord }

pub fn hour(count: Int) -> Moment { Moment.epoch() + count * 1h }

pub fn usd(units: Positive) -> Money { Money { units, currency: "USD" } }

pub fn php(units: Positive) -> Money { Money { units, currency: "PHP" } }

pub fn rate(from: Currency, quote: Str, to: Currency) -> Rate {
  Rate.parse(quote, from, to) else panic("a test's rate is valid")
}

// A promise to pay out US cents as Philippine centavos.
pub fn terms(cents: Positive, quote: Str = "50") -> Promise {
  Promise.of(cents, rate("USD", quote, "PHP")) else panic("a test's amounts are small")
}

pub fn by_bank(at: Int, ref: Str, event: BankEvent) -> BankRecord {
  BankRecord { at: hour(at), ref, event }
}

pub fn by_partner(at: Int, ref: Str, event: PartnerEvent, bank_ref: Str? = none) -> PartnerRecord {
  PartnerRecord { at: hour(at), ref, event, bank_ref }
}

// A chain in which B1 was sent at hour 1 for 100 cents, and perhaps paid out later.
pub fn sent_then(later: [BankRecord], paid_at: Int? = none) -> Chain {
  var chain = Chain { bank: [by_bank(1, "B1", :sent(terms(100)))], partner: [] }
  chain.bank.extend(later)
  if paid_at is some(at) {
    chain.partner.push(by_partner(at, "P1", :paid(php(4000)), "B1"))
  }

  chain
}
