// Reads the cells of a CSV file as checked values, and says where a bad one is.
import csv
import time
import unicode
import ./money { Currency, Money, Promise, Rate }

pub data Invalid { line: Int, message: Text }

// A CSV file, positioned at one of its rows.
pub type Sheet { reader: csv.Reader }

// Every one of `columns` has to be there, so that a misspelled one isn't taken for empty cells.
pub fn Sheet.open(text: Str, columns: [Str]) -> Sheet {
  reader = csv.named_reader(text, ',') catch e { fail malformed(e) }
  for column in columns {
    if not reader.names.any(name => name == column) {
      fail Invalid { line: 1, message: "there's no column named {column}" }
    }
  }

  Sheet { reader }
}

fn malformed(error: csv.ParseError) -> Invalid {
  Invalid { line: error.line, message: "{error.kind.message()}" }
}

// Moves to the next row that has anything in it, or returns false if there's none.
pub fn Sheet.next(edit self) -> Bool {
  while @reader.next() catch e { fail malformed(e) } {
    if @reader.row.any(cell => not cell.is_blank()) { return true }
  }

  false
}

pub fn Sheet.invalid(self, message: Str) -> Invalid { Invalid { line: @reader.line, message } }

pub fn Sheet.expected(self, column: Str, what: Str) -> Invalid {
  @invalid("{column} must be {what}, not \"{@cell(column)}\"")
}

fn Sheet.cell(self, column: Str) -> Str {
  unicode.trim(@reader.get(column) else panic("the column was named when the sheet was opened"))
}

pub fn Sheet.optional(self, column: Str) -> Text? {
  cell = @cell(column)
  if cell.is_blank() { none } else { cell }
}

pub fn Sheet.required(self, column: Str) -> Text {
  @optional(column) else fail @invalid("{column} is empty")
}

pub fn Sheet.moment(self, column: Str) -> Moment {
  time.parse(@cell(column))
    else fail @expected(column, "a time with its offset, like 2027-01-07T09:30:00-05:00")
}

pub fn Sheet.currency(self, column: Str) -> Currency {
  Currency.of(@cell(column)) else fail @expected(column, "three capital letters, like USD")
}

// Reads the columns amount and currency.
pub fn Sheet.money(self) -> Money {
  if @cell("amount").parse_digits(10) is some(units) and units >= 1 {
    return Money { units, currency: @currency("currency") }
  }

  fail @expected("amount", "a count of smallest units above zero, like 20000 for 200.00")
}

// Reads the columns currency, rate and pay_currency.
pub fn Sheet.rate(self) -> Rate {
  rate = Rate.parse(@cell("rate"), @currency("currency"), @currency("pay_currency"))
    else fail @expected("rate", "a decimal above zero with up to 15 digits, like 56.10")
  if rate.from == rate.to and rate.numerator != rate.denominator {
    fail @expected("rate", "1 between {rate.from} and itself")
  }

  rate
}

// Reads the columns amount, currency, rate and pay_currency.
pub fn Sheet.promise(self) -> Promise {
  Promise.of(@money().units, @rate())
    else fail @invalid("the amount is too large to convert at that rate")
}

// Keeps a record under the row's id. Daily files may overlap, so an exact repeat counts once.
pub fn Sheet.keep<T: Equal>(self, edit records: Map<Text, T>, take record: T) {
  id = @required("id")
  if records.get(id) is some(earlier) and earlier != record {
    fail @invalid("the id {id} was already used for a different record")
  }

  records[id] = record
}
