import time
import ./sheets { Invalid }

const bank_header = "id,at,event,ref,replaces,recipient,amount,currency,rate,pay_currency"
const partner_header = "id,at,event,ref,replaces,bank_ref,amount,currency"

fn noon() -> Moment {
  time.parse("2027-01-07T12:00:00Z") else panic("that's a time")
}

fn bank(rows: Str) -> List<BankRecord> {
  var records = Map<Text, BankRecord>()
  read_bank("{bank_header}\n{rows}", noon(), edit records)
  records.values()
}

fn partner(rows: Str) -> List<PartnerRecord> {
  var records = Map<Text, PartnerRecord>()
  read_partner("{partner_header}\n{rows}", noon(), edit records)
  records.values()
}

fn bank_error(rows: Str) -> Text {
  _ = bank(rows) catch e { return "{e.line}: {e.message}" }
  "accepted"
}

test "each of the bank's events is read" {
  records = bank("""
    1,2027-01-07T07:00:00-05:00,sent, B1 ,,"Cruz, Ana",20000,USD,56.10,PHP
    2,2027-01-07T12:00:00Z,amended,B1,,Ana Cruz,,,,
    ,,,,,,,,,
    3,2027-01-07T12:00:00Z,reissued,B2,B1,,10000,USD,56,PHP
    4,2027-01-07T12:00:00Z,cancelled,B2,,,,,,
    5,2027-01-07T12:00:00Z,refunded,B2,,,10000,USD,,
    6,2027-01-07T12:00:00Z,completed,B2,,,,,,
    """)
  expect records[0].at == noon() and records[0].ref == "B1"
  expect records[0].recipient == "Cruz, Ana"
  expect records[0].event is :sent(promise) and promise.least == 11_220_00
  expect records[1].event == :amended(none)
  expect records[2].event is :reissued("B1", some(terms)) and terms.least == 5_600_00
  expect records[3].event == :cancelled
  expect records[4].event == :refunded(Money { units: 100_00, currency: "USD" })
  expect records[5].event == :completed
}

test "each of the partner's events is read" {
  records = partner("""
    1,2027-01-07T20:00:00+08:00,received,P1,,B1,,
    2,2027-01-07T12:00:00Z,amended,P1,,,,
    3,2027-01-07T12:00:00Z,cancelled,P1,,,,
    4,2027-01-07T12:00:00Z,reissued,P2,P1,,,
    5,2027-01-07T12:00:00Z,paid,P2,,,500,PHP
    """)
  expect records[0] == PartnerRecord { at: noon(), ref: "P1", event: :received, bank_ref: "B1" }
  expect records[1..].map(record => record.event)
    == [:amended, :cancelled, :reissued("P1"), :paid(Money { units: 500, currency: "PHP" })]
}

test "a repeated row counts once, but the same payout under another id counts again" {
  payout = "2027-01-07T12:00:00Z,paid,P1,,B1,500,PHP"
  expect partner("1,{payout}\n1,{payout}").size == 1
  expect partner("1,{payout}\n2,{payout}").size == 2
  expect partner("1,{payout}\n1,{payout.replace("500", "600")}") fails Invalid {
    line: 3,
    message: "the id 1 was already used for a different record",
  }
}

test "a record after its file's cutoff is refused" {
  expect bank_error("1,2027-01-07T07:00:01-05:00,cancelled,B1,,,,,,")
    == "2: 2027-01-07T12:00:01.000Z is after this file's cutoff, 2027-01-07T12:00:00.000Z"
  expect partner("1,9999-01-07T12:00:00Z,paid,P1,,B1,500,PHP") fails Invalid { line: 2, .. }
}

test "a bad cell is named, with its line" {
  (row, message) = each(
    ("sent,B1,,,200.00,USD,56,PHP", "amount must be a count of smallest units"),
    ("sent,B1,,,0,USD,56,PHP", "amount must be"),
    ("refunded,B1,,,-5,USD,,", "amount must be"),
    ("reversed,B1,,,,USD,,", "amount must be"),
    ("sent,B1,,,9223372036854775808,USD,56,PHP", "amount must be"),
    ("sent,B1,,,9223372036854775807,USD,56,PHP", "the amount is too large to convert"),
    ("sent,B1,,,100,usd,56,PHP", "currency must be three capital letters"),
    ("sent,B1,,,100,USD,,PHP", "rate must be a decimal"),
    ("sent,B1,,,100,USD,2,USD", "rate must be 1 between USD and itself"),
    ("amended,B1,,,100,USD,,", "pay_currency must be"),
    ("amended,B1,,,,,57,", "amount must be"),
    ("reissued,B2,B1,,,USD,,", "amount must be"),
    ("amended,B1,,,,,,PHP", "amount must be"),
    ("delivered,B1,,,,,,", "event must be sent,"),
    ("cancelled,,,,,,,", "ref is empty"),
    ("reissued,B2,,,,,,", "replaces is empty"),
    ("reissued,B1,B1,,,,,", "a reissue needs a new reference"),
    ("amended,B2,B1,,,,,", "only a reissued record replaces a reference"),
  )
  expect bank_error("1,2027-01-07T12:00:00Z,{row}").starts_with("2: {message}")
}

test "a payout with no id is refused, and not skipped as a blank row" {
  expect partner(",2027-01-07T12:00:00Z,paid,P1,,B1,500,PHP") fails Invalid {
    line: 2,
    message: "id is empty",
  }
}

test "a link of the partner's is never dropped" {
  (row, message) = each(
    ("paid,P2,P1,,500,PHP", "only a reissued record replaces a reference"),
    ("reissued,P2,,,,", "replaces is empty"),
    ("reissued,P2,P2,,,", "a reissue needs a new reference"),
  )
  expect partner("1,2027-01-07T12:00:00Z,{row}") fails Invalid { line: 2, message }
}

test "a no-break space isn't part of a reference, and a blank cell isn't one" {
  start = "1,2027-01-07T12:00:00Z,paid,P1,"
  expect partner("{start},B1\u{a0},500,PHP")[0].bank_ref == "B1"
  expect partner("{start},{each("\u{a0}", "\u{200b}")},500,PHP")[0].bank_ref is none
}

test "a time needs its offset" {
  expect bank_error("1,2027-01-07T09:00:00,cancelled,B1,,,,,,").starts_with("2: at must be a time")
}

test "an empty or cut-off file isn't taken for a quiet day" {
  var records = Map<Text, PartnerRecord>()
  expect read_partner("", noon(), edit records) fails Invalid { line: 1, .. }
  expect read_partner(bank_header, noon(), edit records) fails Invalid {
    line: 1,
    message: "there's no column named bank_ref",
  }

  expect partner("1,2027-01-07T12:00:00Z,paid,P1,,B1,50") fails Invalid { line: 2, .. }
  expect partner("").is_empty()
}
