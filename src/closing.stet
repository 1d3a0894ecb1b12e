// What the firms' agreements do to a remittance that has been judged.
import ./accounts
import ./agreements { Agreement }
import ./endings { Endings }
import ./money { Currency }
import ./verdicts { Obligation }

// Gives each obligation the agreements under any of its partner references.
pub fn apply(edit obligations: List<Obligation>, rows: [Agreement]) {
  by_ref = rows.group_by(row => row.partner_ref)
  for edit obligation in obligations {
    var its_rows = List<Agreement>()
    for ref in obligation.chain.partner_refs() {
      if by_ref.get(ref) is some(found) { its_rows.extend(found) }
    }

    if not its_rows.is_empty() { obligation.agree(its_rows) }
  }
}

pub type Misfit = cancelled_payout | too_much(Currency, agreed: i128, held_back: i128)

// Why none of an obligation's agreements counts, if none does.
pub fn misfit(obligation: Obligation, rows: [Agreement]) -> Misfit? {
  if obligation.endings.contradictions.has(:cancelled_payout) { return :cancelled_payout }
  agreed = agreements.total(rows)
  disputed = accounts.disputed(obligation)
  for currency in agreed.currencies() {
    if agreed.get(currency) > disputed.get(currency) {
      return :too_much(currency, agreed.get(currency), disputed.get(currency))
    }
  }

  none
}

// Whether agreements that fit leave nothing more to do.
pub fn can_close(obligation: Obligation, rows: [Agreement]) -> Bool {
  agreed = agreements.total(rows)
  findings = obligation.findings
  accounts.disputed(obligation).by_currency.all((currency, units) => agreed.get(currency) == units)
    and (is_anyone_made_whole(obligation.endings) or findings.has(:unknown_to_bank))
    and not findings.has(:still_collectable)
    and not findings.has(:payout_overlooked)
}

// With no clear promise, nothing shows that the family or the sender has enough.
fn is_anyone_made_whole(endings: Endings) -> Bool {
  promise = endings.promise else return false
  money.total(endings.payouts, promise.rate.to) >= promise.least
    or money.total(endings.refunds, promise.sent.currency) >= promise.sent.units
}
