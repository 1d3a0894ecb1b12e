// What the firms have agreed to bear of the cash that's held back.
import ./charges { in_dispute }
import ./endings { Endings }
import ./money { Currency, Money }
import ./settlements { Firm }
import ./sheets { Sheet }
import ./totals { Totals }

pub data Agreement { partner_ref: Text, bearer: Firm, share: Money }

pub spec fn cash_agreed(rows: [Agreement], currency: Currency) -> Int {
  rows.sum(row => if row.share.currency == currency { row.share.units } else { 0 })
}

pub spec fn cash_borne(bearer: Firm, rows: [Agreement], currency: Currency) -> Int {
  rows.sum(row => if row.bearer == bearer and row.share.currency == currency {
    row.share.units
  } else {
    0
  })
}

pub proof fn shares_add_up(rows: [Agreement]) {
  claim every currency: Currency {
    bank = cash_borne(:bank, rows, currency)
    partner = cash_borne(:partner, rows, currency)
    bank >= 0 and partner >= 0 and bank + partner == cash_agreed(rows, currency)
  }
}

pub fn total(rows: [Agreement]) -> Totals {
  claim every currency: Currency { result.get(currency) == cash_agreed(rows, currency) }

  Totals.of(rows.map(row => row.share))
}

pub fn borne_by(bearer: Firm, rows: [Agreement]) -> List<Money> {
  claim every currency: Currency {
    money.exact_total(result, currency) == cash_borne(bearer, rows, currency)
  }

  rows.filter(row => row.bearer == bearer).map(row => row.share)
}

pub spec fn fit(rows: [Agreement], endings: Endings) -> Bool {
  not endings.contradictions.has(:cancelled_payout)
    and every currency: Currency { cash_agreed(rows, currency) <= in_dispute(endings, currency) }
}

pub type Misfit = cancelled_payout | too_much(Currency, agreed: i128, held_back: i128)

// Why none of a remittance's agreements counts, if none does.
pub fn misfit(rows: [Agreement], endings: Endings) -> Misfit? {
  claim (result is none) == fit(rows, endings)

  if endings.contradictions.has(:cancelled_payout) { return :cancelled_payout }
  agreed = total(rows)
  disputed = charges.disputed(endings)
  for currency in agreed.currencies() {
    if agreed.get(currency) > disputed.get(currency) {
      return :too_much(currency, agreed.get(currency), disputed.get(currency))
    }
  }

  none
}

const columns: [Str] = ["id", "partner_ref", "bearer", "amount", "currency"]

// Adds one file to `agreements`, which are kept by id. `partner_refs` are the references that the
// partner has a row under.
pub fn read_agreements(text: Str, partner_refs: Set<Text>, edit agreements: Map<Text, Agreement>) {
  var sheet = Sheet.open(text, columns)
  while sheet.next() { sheet.keep(edit agreements, agreement(sheet, partner_refs)) }
}

fn agreement(sheet: Sheet, partner_refs: Set<Text>) -> Agreement {
  partner_ref = sheet.required("partner_ref")
  if not partner_refs.has(partner_ref) {
    fail sheet.invalid("the partner has no record under {partner_ref}")
  }

  bearer =
    Firm.from_name(sheet.required("bearer")) else fail sheet.expected("bearer", "bank or partner")
  Agreement { partner_ref, bearer, share: sheet.money() }
}
