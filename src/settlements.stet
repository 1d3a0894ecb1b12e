// Money that one firm has already wired to the other.
import ./money { Money, Rate, nearest_worth }
import ./sheets { Sheet }

pub type Firm = bank | partner

pub type Settlement {
  pub readonly payer: Firm,
  pub readonly wired: Money,
  pub readonly rate: Rate?,
  pub readonly credited: Money,
}
  // It's credited as what was wired, unless the firms recorded a rate into another currency.
  claim match @rate {
    none => @credited == @wired
    some(rate) => rate.from == @wired.currency
      and @credited.currency == rate.to
      and @credited.units == nearest_worth(@wired.units, rate)
  }

pub table Uncreditable | message: Str {
  too_large            | "the amount is too large to convert at that rate"
  worthless            | "the amount comes to nothing at that rate"
}

pub fn Settlement.of(payer: Firm, wired: Money, rate: Rate? = none) -> Settlement {
  require rate is none or rate?.from == wired.currency
  claim if succeeds {
    result.payer == payer and result.wired == wired and result.rate == rate
  }

  claim fails
    == (rate is some(agreed) and not (1 <= nearest_worth(wired.units, agreed) <= Int.max_value()))

  agreed = rate else return Settlement { payer, wired, rate, credited: wired }
  units = wired.units.mul_div(agreed.numerator, agreed.denominator, :half_even)
    else fail Uncreditable.too_large
  if units < 1 { fail Uncreditable.worthless }
  Settlement { payer, wired, rate, credited: Money { units, currency: agreed.to } }
}

const columns: [Str] = ["id", "payer", "amount", "currency", "rate", "pay_currency"]

// Adds one file to `settlements`, which are kept by id.
pub fn read_settlements(text: Str, edit settlements: Map<Text, Settlement>) {
  var sheet = Sheet.open(text, columns)
  while sheet.next() { sheet.keep(edit settlements, settlement(sheet)) }
}

fn settlement(sheet: Sheet) -> Settlement {
  payer =
    Firm.from_name(sheet.required("payer")) else fail sheet.expected("payer", "bank or partner")
  wired = sheet.money()
  has_rate = sheet.optional("rate") is not none or sheet.optional("pay_currency") is not none
  rate: Rate? = if has_rate { sheet.rate() } else { none }
  Settlement.of(payer, wired, rate) catch e { fail sheet.invalid(e.message) }
}
