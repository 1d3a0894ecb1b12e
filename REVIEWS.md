# Reviews

## 2027-01-08, at 521c196

Tried on the built program:
- The edges of `--grace`, to the microsecond, and grace meeting reversals, agreements and unequal cutoffs.
- 300 generated runs of about 200 tangled remittances. Each report with grace was just what the rules make of the one without. Shuffled rows and repeated files changed nothing, and the table and net amount added up.
- Odd CSV, times, amounts and rates, control characters in names and references, and every currency's decimal places. Files that were cut at each byte, swapped, linked or piped.
- A million remittances, apart and linked into one chain: 10 to 12 seconds. Apart, they took 1.2 GB.

Nothing panicked, and no bug was found in grace or in the sums.

Unless a case says otherwise, the bank sends B1 to Ana at 2027-01-01T00:00:00Z, for USD 200.00 at 56.10 (PHP 11,220.00). The partner receives it as P1 at 01:00, and both cutoffs are 2027-01-11T00:00:00Z.

### Bugs

**1. A top-up on the old order clears the warning that a paid remittance was reissued.**

    id,at,event,ref,replaces,recipient,amount,currency,rate,pay_currency
    1,2027-01-01T00:00:00Z,sent,B1,,Ana,20000,USD,56.10,PHP
    2,2027-01-01T03:00:00Z,reissued,B2,B1,,,,,

    id,at,event,ref,replaces,bank_ref,amount,currency
    1,2027-01-01T01:00:00Z,received,P1,,B1,,
    2,2027-01-01T02:00:00Z,paid,P1,,,1100000,PHP
    3,2027-01-01T04:00:00Z,paid,P1,,,22000,PHP

It should be under "Collected, but cancelled or reissued by the bank", and exit with 1. NOTES.md says that a payout on a remittance that the bank has reissued since "is reported until the bank marks it completed". B2 is a live order for the whole amount, which the partner has yet to record, so it can still be paid again.

The program says "1 delivered", lists nothing and exits with 0. It does warn without the top-up, or with the top-up at 02:30. With a top-up of only PHP 10.00, `--grace 720` puts the remittance off. (A test in src/endings.tests expects a later payout on the *new* order to clear the warning. NOTES.md doesn't give that exception either.)

**2. A misdated row gives a wrong wait, and a reissue that never happened.** This is minor, since the remittance is also listed as contradictory. NOTES.md says that the wait is counted from the first sending.
- Add the bank row `2,2026-01-02T00:00:00Z,amended,B1,,,,,,`, with last year's date. It should say "waiting 10 days", and says "waiting 374 days".
- Send B1 at 2027-01-10T14:00:00Z, with an amendment dated 2027-01-01T01:00:00Z, no partner rows and a partner's cutoff of 2027-01-09T08:00:00Z. It should say "sent after the partner's cutoff", and says "waiting 9 days. Reissued after the partner's cutoff."

### For the owner to decide

Each of these was seen, follows the rules as they're written, and could hurt someone.

1. **Should grace have a limit?** A family that was paid PHP 1.00 is still only under "Still settling" after 90 days with `--grace 72`, if the partner writes an `amended` row each day. It exits with 0.
2. **Should grace put off these, where acting today could prevent a loss?** It does for one that the bank refunded and then reissued, before the partner has the new order; one that the bank cancelled and the partner would still pay; and an open order that's unknown to the bank.
3. **Should grace put off "Refunded and collected"?** It doesn't, though the ticket gives only two exceptions. This is NOTES.md's open question.
4. **Should a late void come off the payout that was cancelled?** P1 is paid PHP 10.00 by mistake, cancelled, received again and paid in full. Then the PHP 10.00 is reversed. That comes off the good payout, so the records stay contradictory and the partner is owed nothing, though Ana has her money.
5. **Should agreements count when too much was reversed?** P1 is paid once and reversed twice, and the bank agrees to bear it. It stays open, but the bank owes PHP 11,220.00 for a voided payout.
6. **Should a reissue be able to lower the amount?** Reissued as USD 199.99 at 28, it's delivered for PHP 5,599.72. Reissued as USD 100.00, it's "refunded" once the sender has half back. Reissued to pay USD, and again to pay PHP at 28, the whole USD 200.00 is delivered for PHP 5,600.00.
7. **Should a reissue that the partner hasn't recorded be listed?** The bank reissues B1 as B2, and then P1 is paid in full. It's delivered, with no warning until the partner takes in B2.
8. **Should more payouts to a former recipient be listed?** If the bank changes Ana to Ben by an amendment, even after the payout, it's delivered under Ben's name. So it is after a reissue to Ben, in the two cases that README.md gives.
9. **Should there be a way to close these?** An unpaid order that's unknown to the bank still needs action after the partner cancels it. One wrong `bank_ref`, or a placeholder such as `N/A`, joins remittances into one contradictory chain, under one family's name and with all their cash held back.
10. **Should a file have to end with a line break?** With `rate` as the last column, `56.10` cut to `56` makes a payout that's PHP 20.00 short delivered.
11. **Should a tie leave a reference open?** If the partner cancels P1 and receives it again at one moment, and the bank refunds it, it's "refunded", though P1 may still be payable. An earlier ticket settled this as it stands.
