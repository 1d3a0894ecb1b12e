import ./accounts { Accounts }
import ./history
import ./money { Money }
import ./records { BankRecord, Cutoffs, PartnerRecord }
import ./samples { by_bank, by_partner, hour, php, terms, usd }
import ./settlements { Firm }

fn cutoffs() -> Cutoffs { Cutoffs { bank: hour(10), partner: hour(10) } }

fn agreed_on(bank: [BankRecord], partner: [PartnerRecord], rows: [Agreement]) -> Obligation {
  var obligations = verdicts.judge_all(bank, partner, cutoffs())
  apply(edit obligations, rows)
  [only] = obligations[..] else panic("a test's records are all linked")
  only
}

// A promise of 5,000 centavos.
fn sent() -> BankRecord { by_bank(1, "B1", :sent(terms(100))) }
fn refunded(cash: Money) -> BankRecord { by_bank(6, "B1", :refunded(cash)) }
fn paid(cash: Money, at: Int = 5) -> PartnerRecord { by_partner(at, "P1", :paid(cash), "B1") }

fn bears(bearer: Firm, share: Money, partner_ref: Str = "P1") -> Agreement {
  Agreement { partner_ref, bearer, share }
}

test "rows add up across a remittance's references, and the rest stays held back" {
  partner = [paid(php(5000)), by_partner(6, "P2", :paid(php(10)), "B1")]
  (centavos, owed, written_off) = each((5, 5004, 5), (6, 5004, 6), (7, 5000, 0))
  rows = [bears(:bank, php(4)), bears(:partner, php(centavos), "P2")]
  totals = Accounts.of([agreed_on([sent()], partner, rows)], [])
  expect totals.owed.get("PHP") == owed and totals.written_off.get("PHP") == written_off
  expect totals.held_back("PHP") == 5010 - owed - written_off
}

test "a misfit names a cancelled payout first, and then the first currency" {
  rows = [bears(:bank, usd(1)), bears(:partner, php(5002))]
  expect misfit(agreed_on([sent()], [paid(php(5001))], rows), rows) == :too_much("PHP", 5002, 1)

  cancelled = [paid(php(5001)), by_partner(6, "P1", :cancelled)]
  expect misfit(agreed_on([sent()], cancelled, rows), rows) == :cancelled_payout
}

test "an agreement on a remittance with no payout needs action" {
  rows = [bears(:bank, php(1))]
  returned = agreed_on([sent(), refunded(usd(100))], [by_partner(2, "P1", :cancelled, "B1")], rows)
  expect returned.findings == [:agreement_misfit] and not returned.is_refunded()

  waiting = agreed_on([sent()], [by_partner(2, "P1", :received, "B1")], rows)
  expect waiting.findings == [:agreement_misfit, :waiting] and waiting.needs_action()
}

test "a history gives only the shares that count, before the findings" {
  partner = [paid(php(5002)), paid(usd(7))]
  rows: List<Agreement> = [bears(:partner, usd(7)), bears(:partner, php(1))]
  expect history.history(agreed_on([sent()], partner, rows), cutoffs())
    .contains(", for B1\n  The partner bears PHP 0.01 and USD 0.07.\n  Double payments: ")

  story = history.history(agreed_on([sent()], partner, rows + [bears(:bank, usd(1))]), cutoffs())
  expect not story.contains("bears")
  expect story.ends_with("don't fit: The firms agreed on USD 0.08, but USD 0.07 is held back.\n")
}
