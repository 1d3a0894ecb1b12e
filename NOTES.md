# Notes

## Open questions
None.

## What must always hold
Here and below, a payout or a refund is what the reversals that count have left of it.

1. Nothing is called delivered without the partner's payout record, for the amount that the sender's rate promised.
2. A transfer that was both refunded and collected is always reported, whatever the cutoffs and the grace, until the firms close it. They can't close one that was refunded more than was sent.
3. No transfer drops out of sight: unless the family has all of its money or the sender has it all back, it's listed, whatever the firms have agreed. The one exception is a closed one that's unknown to the bank.
4. A reissued remittance is one obligation, however many references it has had.
5. Beyond what it has agreed to bear, the bank is never charged more than one promise for a remittance, or anything for one whose refund stands.
6. Amounts stay in whole smallest units, and two currencies are never netted without a recorded rate.
7. A remittance whose payout the partner has cancelled is never called delivered, or charged to the bank.
8. Reissuing the same amount in the same currencies never lowers what the family is owed.
9. From the moment that money first moves, no amendment or reissue changes the promise, even if that money is reversed.
10. In each currency, the cash paid, less the reversals that count, is exactly what's owed to the partner, written off and held back. None of those is below zero.
11. No agreement makes a remittance delivered.
12. Grace never makes a remittance delivered, refunded or closed, and changes no amount between the firms. Once both cutoffs have reached its end, the remittance is reported exactly as it is without `--grace`.
13. One paid on a replaced order, whose recipient has changed, is never delivered or closed, unless the bank has completed an unreplaced order or the sender has it all back.

## Other rules
These are the ones that SPEC.md and README.md don't give. A *chain* is all of one remittance's records.

### References
- Only references link records, and they're compared exactly, apart from spaces around them, including no-break ones. A like name, amount or date never does. It's no contradiction if the partner quotes a reference that the bank never issued, beside one that it did.
- A partner's reference can be collected on until the partner *stops* it, by paying, cancelling or replacing it, and again if the partner takes it in afresh. If it's opened and stopped at one moment, the stop comes last.
- The bank cancels a remittance only by cancelling the reference that no reissue has replaced, and only if its reissues run in one line from one `sent`. A reissue undoes an earlier completion or cancellation.

### The promise
- An amendment or a reissue that gives terms sets the promise, under whichever reference. The exception is a *repriced* reissue, which has the same amount and the same two currencies as the promise until then, but a lower rate. An amendment may lower the rate, even at that reissue's moment.
- Different terms at one moment leave the promise as it was if they're all repriced reissues. Otherwise it's unclear, and the next terms set it, even a reissue's at a lower rate than any before.
- A change of terms at the very moment of sending counts as after it.
- Waiting amounts, short payouts, the charge and "what the sender sent" all follow the promise, while a history shows each row's terms as recorded.
- If the exact promise falls between two smallest units, either one keeps it. The report shows the lower as promised. If too much was paid, the bank is charged the higher, and the excess is counted from that.

### Payouts and refunds
- Payouts add up, so a top-up cures a short payout. Cash in another currency is never called short, and on top of a full payout it's a double payment.
- Any refund beside any payout is reported, so a partial refund can't make up for a short payout. Money handed back because an amendment lowered the amount is part of that amendment, and not a `refunded` record.
- The bank marking a remittance completed doesn't keep it from "Neither refunded nor collected" if it has no payout.
- A payout is *on a replaced order* if the rows under its own partner reference, up to and including its moment, quote at least one bank reference, and the bank has replaced every one that they quote, before the payout or after. The recipient *has changed* if the chain's bank rows hold more than one name, compared exactly.
- A paid remittance is under "Collected, but cancelled or reissued by the bank" until the bank refunds it, or marks it completed after any cancellation and since the last reissue. The sentence is about the first of these that applies:
  1. The bank has cancelled it.
  2. The bank has reissued it at or after a payout, and any payout after the last reissue is on a replaced order.
  3. A payout is on a replaced order, and the recipient has changed. Then a completion under a replaced reference counts for nothing, even against a cancellation.

### Cutoffs
- A cutoff only explains a missing record. It never excuses a wrong payout, or one that's beside a refund. A payout after the bank's cutoff counts as delivered if the bank's records so far agree with it.
- A remittance that was issued after the partner's cutoff isn't called refunded yet. If nothing was collected or is left to collect, its refund is too early to tell.
- The partner is given time to answer the bank's completion, cancellation or refund only if the first of those that still stands is after the partner's cutoff.
- If the partner cancels an unpaid order after the bank's cutoff, a missing refund is too early to tell, even if the bank marked it completed. That's no excuse if the partner had stopped that reference by the cutoff, and hasn't opened it since. If its rows up to the cutoff show at least one reference, and all of them stopped, no later cancellation is an excuse, even under a new reference.

### Contradictions
- A chain that the bank has a record of contradicts itself if:
  - it hasn't exactly one `sent`, or it's paid before it's sent;
  - the bank uses a reference before issuing it;
  - the bank's reissues fork, loop, reuse a reference or follow a refund, which one at the very moment of the refund doesn't;
  - it has two sets of terms at one moment, even if they're repriced or later ones replace both;
  - it has terms that differ from the promise, at or after the very moment of the first payout or refund.
- Any chain does if the partner cancels a reference at or after a payout on it, or if too much was reversed. Those two reasons are given last, in that order. A cancelled payout counts as a payout for every other heading.

### Reversals, agreements and grace
- Earlier reversals come off first, and of the payouts or refunds at one moment they take the smallest first.
- A payout or refund with nothing left no longer counts as one, but its row still links and quotes references. A reversal doesn't reopen a reference that the partner has cancelled or replaced, and coming after the other firm's cutoff doesn't make it too early to tell.
- Where agreements don't fit, a cancelled payout is named first, or else the first currency alphabetically that has too much.
- Agreements don't extend a grace, and an end after the year 9999 is written as that year's last moment.

### Reading and printing
- A remittance is listed under the latest recipient on its newest reference that names one. If its reissues don't line up, the latest on any reference is used.
- A history shows the records of one moment with the bank's first, and then by reference, which may not be the order they happened in.
- The partner's amounts are read only on `paid` and `reversed` records.
- Two settlement rows with one id are a repeat only if their rates are the same too.
- A currency that ISO 4217 doesn't list has two decimal places.

### Between the firms
- The bank owes the partner when the cash is paid out, in the currency that it was paid in. Money wired ahead is a settlement, and counts in the bank's favor. Fees and commissions are left out.
- A rates file has one rate for a pair of currencies, which is used both ways and never through a third. Balances and settlements are converted to the nearest unit, with halves going to the even one.
