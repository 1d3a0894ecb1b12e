# Reviews

Each review describes the program as it was then. Bugs 2 and 4 are still open. The owner has settled all the questions, and NOTES.md and README.md have today's rules.

## 2027-01-08, at 521c196

Tried on the built program:
- The edges of `--grace`, to the microsecond, and grace meeting reversals, agreements and unequal cutoffs.
- 300 generated runs of about 200 tangled remittances. Each report with grace was just what the rules make of the one without. Shuffled rows and repeated files changed nothing, and the table and net amount added up.
- Odd CSV, times, amounts and rates, control characters in names and references, and every currency's decimal places. Files that were cut at each byte, swapped, linked or piped.
- A million remittances, apart and linked into one chain: 10 to 12 seconds. Apart, they took 1.2 GB.

Nothing panicked, and no bug was found in grace or in the sums.

Unless a case says otherwise, the bank sends B1 to Ana at 2027-01-01T00:00:00Z, for USD 200.00 at 56.10 (PHP 11,220.00). The partner receives it as P1 at 01:00, and both cutoffs are 2027-01-11T00:00:00Z.

### Bugs

**1. A top-up on the old order clears the warning that a paid remittance was reissued.**

    id,at,event,ref,replaces,recipient,amount,currency,rate,pay_currency
    1,2027-01-01T00:00:00Z,sent,B1,,Ana,20000,USD,56.10,PHP
    2,2027-01-01T03:00:00Z,reissued,B2,B1,,,,,

    id,at,event,ref,replaces,bank_ref,amount,currency
    1,2027-01-01T01:00:00Z,received,P1,,B1,,
    2,2027-01-01T02:00:00Z,paid,P1,,,1100000,PHP
    3,2027-01-01T04:00:00Z,paid,P1,,,22000,PHP

It should be under "Collected, but cancelled or reissued by the bank", and exit with 1. NOTES.md says that a payout on a remittance that the bank has reissued since "is reported until the bank marks it completed". B2 is a live order for the whole amount, which the partner has yet to record, so it can still be paid again.

The program says "1 delivered", lists nothing and exits with 0. It does warn without the top-up, or with the top-up at 02:30. With a top-up of only PHP 10.00, `--grace 720` puts the remittance off. (A test in src/endings.tests expects a later payout on the *new* order to clear the warning. NOTES.md doesn't give that exception either.)

**2. A misdated row gives a wrong wait, and a reissue that never happened.** This is minor, since the remittance is also listed as contradictory. NOTES.md says that the wait is counted from the first sending.
- Add the bank row `2,2026-01-02T00:00:00Z,amended,B1,,,,,,`, with last year's date. It should say "waiting 10 days", and says "waiting 374 days".
- Send B1 at 2027-01-10T14:00:00Z, with an amendment dated 2027-01-01T01:00:00Z, no partner rows and a partner's cutoff of 2027-01-09T08:00:00Z. It should say "sent after the partner's cutoff", and says "waiting 9 days. Reissued after the partner's cutoff."

### For the owner to decide

Each of these was seen, follows the rules as they're written, and could hurt someone.

1. **Should grace have a limit?** A family that was paid PHP 1.00 is still only under "Still settling" after 90 days with `--grace 72`, if the partner writes an `amended` row each day. It exits with 0.
2. **Should grace put off these, where acting today could prevent a loss?** It does for one that the bank refunded and then reissued, before the partner has the new order; one that the bank cancelled and the partner would still pay; and an open order that's unknown to the bank.
3. **Should grace put off "Refunded and collected"?** It doesn't, though the ticket gives only two exceptions. This is NOTES.md's open question.
4. **Should a late void come off the payout that was cancelled?** P1 is paid PHP 10.00 by mistake, cancelled, received again and paid in full. Then the PHP 10.00 is reversed. That comes off the good payout, so the records stay contradictory and the partner is owed nothing, though Ana has her money.
5. **Should agreements count when too much was reversed?** P1 is paid once and reversed twice, and the bank agrees to bear it. It stays open, but the bank owes PHP 11,220.00 for a voided payout.
6. **Should a reissue be able to lower the amount?** Reissued as USD 199.99 at 28, it's delivered for PHP 5,599.72. Reissued as USD 100.00, it's "refunded" once the sender has half back. Reissued to pay USD, and again to pay PHP at 28, the whole USD 200.00 is delivered for PHP 5,600.00.
7. **Should a reissue that the partner hasn't recorded be listed?** The bank reissues B1 as B2, and then P1 is paid in full. It's delivered, with no warning until the partner takes in B2.
8. **Should more payouts to a former recipient be listed?** If the bank changes Ana to Ben by an amendment, even after the payout, it's delivered under Ben's name. So it is after a reissue to Ben, in the two cases that README.md gives.
9. **Should there be a way to close these?** An unpaid order that's unknown to the bank still needs action after the partner cancels it. One wrong `bank_ref`, or a placeholder such as `N/A`, joins remittances into one contradictory chain, under one family's name and with all their cash held back.
10. **Should a file have to end with a line break?** With `rate` as the last column, `56.10` cut to `56` makes a payout that's PHP 20.00 short delivered.
11. **Should a tie leave a reference open?** If the partner cancels P1 and receives it again at one moment, and the bank refunds it, it's "refunded", though P1 may still be payable. An earlier ticket settled this as it stands.

## 2027-01-08, a second look, at a9d4123

The code is the same as above, so those bugs and questions still stand. Tried on the built program:
- 167,000 histories of up to four events after the sending, with and without ties, under nine pairs of cutoffs. The report's words about cancellations, completions, reissues and waits were checked against the rows. Swapping the references' names changed no finding.
- What later records do to a closed case, and a changed recipient meeting completions, refunds and agreements.
- Columns that are ignored, ids that start again in each file, joined files, and mistaken options.
- 7,300 overlapping daily files, 300 extra columns, a 2.3 GB file, 17,576 currencies, and one remittance with reversals under 300,000 references. Each took under 3 seconds.

Nothing panicked, and both bugs are small. **Questions 12 to 14 matter more:** each follows the tickets, and lets a real loss pass with exit code 0.

The cases start as above, with B1 sent to Ana and received as P1.

### Bugs

**3. Taking in a cancelled order and cancelling it again excuses an overdue refund.** The bank has only its `sent` row. Its cutoff is 2027-01-10T00:00:00Z, and the partner's is a day later.

    id,at,event,ref,replaces,bank_ref,amount,currency
    1,2027-01-01T01:00:00Z,received,P1,,B1,,
    2,2027-01-02T00:00:00Z,cancelled,P1,,,,
    3,2027-01-10T01:00:00Z,received,P1,,B1,,
    4,2027-01-10T02:00:00Z,cancelled,P1,,,,

It should be under "Neither refunded nor collected", and exit with 1. The bank had eight days to refund it, and NOTES.md says that a cancellation after its cutoff "doesn't excuse a missing refund if the partner had already closed that reference by the cutoff".

The program says "Too early to tell" and exits with 0, even if rows 3 and 4 have the same time. It's right without row 3, or once the bank's cutoff has reached row 4.

**4. A missing column is blamed on the wrong line.** Put two empty lines before the partner's header, and misspell `amount`. It should name line 3, and says "line 1: there's no column named amount".

### For the owner to decide

Each of these was seen, and follows the rules as they're written.

12. **Should a refund reopen a closed case?** It doesn't, so a transfer can be refunded and collected and never be listed as that. P1 is paid in full on January 2, and the bank amends the rate to 56.20 on the 3rd. The firms close that contradiction with the agreement `1,P1,bank,1122000,PHP`. The bank cancels B1 on the 8th, and the report says "Don't refund it". It refunds USD 200.00 on the 9th, and the report goes back to "1 closed", listing nothing. Likewise, a case that was closed as refunded and collected stays closed after a second USD 200.00 is refunded.
13. **Should completing the old order vouch for the new recipient?** B1 is reissued as B2 to Ben, Ana's P1 is paid, and the bank marks *B1* completed. It's delivered under Ben's name. So it is if P1 is paid first, and B1's completion and the reissue have one midnight stamp.
14. **Should a small refund settle who collected?** After the same reissue and payout, the bank refunds USD 5.00, and the partner agrees to bear the whole payout. It's closed, and the bank owes nothing. If Ana collected, Ben has nothing and the bank keeps the sender's USD 195.00.
15. **Should an order that's ready for the former recipient need action?** B1 is cancelled and reissued to Ben, and nine days later the partner still has only Ana's P1. The report lists Ben as "waiting 10 days. Ready on P1", and exits with 0. The warning only comes after the payout.
16. **Should a history show who each order was for?** It says "the recipient has changed. Check who collected it", and names only Ben. Ana appears nowhere.
17. **Should a refund be final while the order may be on its way?** B1 is sent an hour before the partner's cutoff and refunded eight hours after it, with no partner rows. It's "refunded" and not "too early to tell", though orders reach the partner in batches.
18. **Should repeating a reissue's lower rate lower the promise?** B1 is reissued as B2 at 50, and an amendment of the name repeats B2's terms. A payout of PHP 10,000.00 for B2 is then delivered, PHP 1,220.00 short of the first promise.
19. **Should there be a way to close these too?** A payout of USD 200.00 in place of pesos, and one of half the promise with the other half refunded, still need action after the bank agrees to bear all the cash. No agreement fits a refund of USD 205.00 that includes the fee.
20. **Should these rows be dropped without a word?**
    - If an extra `note` column has a ditto mark (`"`) on two rows, CSV makes one cell of all that's between them. With one on P1's cancellation and one on its later payout, a refunded and collected transfer is just "refunded".
    - Two rows with one id count once if they differ only in an ignored column, such as `branch`. So do two equal wires, in daily files that each number their rows from 1.
