// The two firms' histories, and how they're read from CSV.
import ./money { Money, Promise }
import ./sheets { Sheet }
import ./times

type Units = Int where it >= 0

// An amendment or a reissue with no promise leaves the terms as they were. `completed` is only the
// bank's belief that the money arrived.
pub type BankEvent =
  | sent(Promise)
  | amended(Promise?)
  | reissued(replaces: Text, Promise?)
  | cancelled
  | refunded(Money)
  | completed
  | reversed(Money)

pub data BankRecord {
  at: Moment,
  ref: Text,
  event: BankEvent,
  recipient: Text? = none,
  taken_off: Units = 0,  // how many units of a refund have been reversed
}

// Whether the record brings a new reference into use.
pub fn BankRecord.is_issue(self) -> Bool { @event is :sent(_) | :reissued(_, _) }

pub fn BankRecord.terms(self) -> Promise? {
  match @event {
    :sent(promise) => promise
    :amended(promise) | :reissued(_, promise) => promise
    :cancelled | :refunded(_) | :completed | :reversed(_) => none
  }
}

// A refund that has been wholly reversed no longer counts as one.
pub fn BankRecord.is_refund(self) -> Bool { @event is :refunded(cash) and cash.units > @taken_off }

// What's left of the refund.
pub fn BankRecord.refund(self) -> Money? {
  if @event is :refunded(cash) { less(cash, @taken_off) } else { none }
}

pub type PartnerEvent =
  | received
  | amended
  | reissued(replaces: Text)
  | cancelled
  | paid(Money)
  | reversed(Money)

pub data PartnerRecord {
  at: Moment,
  ref: Text,
  event: PartnerEvent,
  bank_ref: Text? = none,
  taken_off: Units = 0,  // how many units of a payout have been reversed
}

// A payout that has been wholly reversed no longer counts as one.
pub fn PartnerRecord.is_payout(self) -> Bool { @event is :paid(cash) and cash.units > @taken_off }

// What's left of the payout.
pub fn PartnerRecord.payout(self) -> Money? {
  if @event is :paid(cash) { less(cash, @taken_off) } else { none }
}

fn less(cash: Money, units: Units) -> Money? {
  if cash.units > units { Money { ..cash, units: cash.units - units } } else { none }
}

// The time of the earliest record that `counts` under each reference.
pub fn first_times(
  records: [PartnerRecord],
  counts: fn(PartnerRecord) -> Bool,
) -> Map<Text, Moment> {
  times.by_reference(:first, records, record => if counts(record) {
    (record.ref, record.at)
  } else {
    none
  })
}

// Whether the record's reference has one of the times, and the record is no earlier than that.
pub fn PartnerRecord.follows(self, firsts: Map<Text, Moment>) -> Bool {
  firsts.get(@ref) is some(first) and first <= @at
}

// Each firm's files hold everything that it recorded up to its own cutoff, and nothing later.
pub data Cutoffs { bank: Moment, partner: Moment }

const bank_columns: [Str] = [
  "id", "at", "event", "ref", "replaces", "recipient", "amount", "currency", "rate", "pay_currency",
]

const partner_columns: [Str] = [
  "id", "at", "event", "ref", "replaces", "bank_ref", "amount", "currency",
]

// Adds one of the bank's files to `records`, which are kept by id.
pub fn read_bank(text: Str, cutoff: Moment, edit records: Map<Text, BankRecord>) {
  // A later file never loses or changes a record, and adds none that's after the cutoff.
  claim every id, earlier in old records { records.get(id) == earlier }
  claim every id, record in records { (old records).has(id) or record.at <= cutoff }

  var sheet = Sheet.open(text, bank_columns)
  while sheet.next() {
    check_replaces(sheet)
    sheet.keep(edit records, BankRecord {
      at: time_by(cutoff, sheet),
      ref: sheet.required("ref"),
      event: bank_event(sheet),
      recipient: sheet.optional("recipient"),
    })
  }
}

// Adds one of the partner's files to `records`, which are kept by id.
pub fn read_partner(text: Str, cutoff: Moment, edit records: Map<Text, PartnerRecord>) {
  // A later file never loses or changes a record, and adds none that's after the cutoff.
  claim every id, earlier in old records { records.get(id) == earlier }
  claim every id, record in records { (old records).has(id) or record.at <= cutoff }

  var sheet = Sheet.open(text, partner_columns)
  while sheet.next() {
    check_replaces(sheet)
    sheet.keep(edit records, PartnerRecord {
      at: time_by(cutoff, sheet),
      ref: sheet.required("ref"),
      event: partner_event(sheet),
      bank_ref: sheet.optional("bank_ref"),
    })
  }
}

fn bank_event(sheet: Sheet) -> BankEvent {
  match sheet.required("event") {
    "sent" => :sent(sheet.promise())
    "amended" => :amended(new_terms(sheet))
    "reissued" => :reissued(sheet.required("replaces"), new_terms(sheet))
    "cancelled" => :cancelled
    "refunded" => :refunded(sheet.money())
    "completed" => :completed
    "reversed" => :reversed(sheet.money())
    else => fail sheet.expected(
      "event",
      "sent, amended, reissued, cancelled, refunded, completed or reversed",
    )
  }
}

fn partner_event(sheet: Sheet) -> PartnerEvent {
  match sheet.required("event") {
    "received" => :received
    "amended" => :amended
    "reissued" => :reissued(sheet.required("replaces"))
    "cancelled" => :cancelled
    "paid" => :paid(sheet.money())
    "reversed" => :reversed(sheet.money())
    else => fail sheet.expected("event", "received, amended, reissued, cancelled, paid or reversed")
  }
}

// New terms are given in full or not at all.
fn new_terms(sheet: Sheet) -> Promise? {
  columns = ["amount", "currency", "rate", "pay_currency"]
  if columns.all(column => sheet.optional(column) is none) { none } else { sheet.promise() }
}

// A later record is refused and not skipped, since it may be the payout that rules out a refund.
fn time_by(cutoff: Moment, sheet: Sheet) -> Moment {
  at = sheet.moment("at")
  if at > cutoff {
    fail sheet.invalid("{at} is after this file's cutoff, {cutoff}")
  }

  at
}

// Ignoring a stray `replaces` would split one remittance in two.
fn check_replaces(sheet: Sheet) {
  replaced = sheet.optional("replaces") else return
  if sheet.required("event") != "reissued" {
    fail sheet.invalid("only a reissued record replaces a reference")
  }

  if replaced == sheet.required("ref") { fail sheet.invalid("a reissue needs a new reference") }
}
