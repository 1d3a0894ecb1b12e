// Money that one firm has already wired to the other.
import ./money { Money }
import ./sheets { Sheet }

pub type Firm = bank | partner

// `credited` is what was wired, unless the firms recorded a rate to credit it in another currency.
pub data Settlement { payer: Firm, wired: Money, credited: Money }

const columns: [Str] = ["id", "payer", "amount", "currency", "rate", "pay_currency"]

// Adds one file to `settlements`, which are kept by id.
pub fn read_settlements(text: Str, edit settlements: Map<Text, Settlement>) {
  var sheet = Sheet.open(text, columns)
  while sheet.next() {
    payer =
      Firm.from_name(sheet.required("payer")) else fail sheet.expected("payer", "bank or partner")
    sheet.keep(edit settlements, Settlement {
      payer,
      wired: sheet.money(),
      credited: credited(sheet),
    })
  }
}

fn credited(sheet: Sheet) -> Money {
  wired = sheet.money()
  if sheet.optional("rate") is none and sheet.optional("pay_currency") is none { return wired }
  rate = sheet.rate()
  units = wired.units.mul_div(rate.numerator, rate.denominator, :half_even)
    else fail sheet.invalid("the amount is too large to convert at that rate")
  if units < 1 {
    fail sheet.invalid("the amount comes to nothing at that rate")
  }

  Money { units, currency: rate.to }
}
