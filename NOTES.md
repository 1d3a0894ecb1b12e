# Notes

## Open questions
None.

## What must always hold
Here and below, a payout or a refund is what the reversals that count have left of it.

1. Nothing is called delivered without the partner's payout record, for the amount that the sender's rate promised.
2. A transfer that was both refunded and collected is always reported, whatever the cutoffs, until the firms close it. Grace never puts it off.
3. No transfer drops out of sight: unless the family has all of its money or the sender has it all back, it's listed. The one exception is a closed one that's unknown to the bank.
4. A reissued remittance is one obligation, however many references it has had.
5. Beyond what it has agreed to bear, the bank is never charged more than one promise for a remittance, or anything for one whose refund stands.
6. Amounts stay in whole smallest units, and two currencies are never netted without a recorded rate.
7. A remittance whose payout the partner has cancelled is never called delivered, or charged to the bank.
8. Reissuing the same amount in the same currencies never lowers what the family is owed.
9. From the moment that money first moves, no amendment or reissue changes the promise, even if that money is reversed.
10. In each currency, the cash paid, less the reversals that count, is exactly what's owed to the partner, written off and held back. None of those is below zero.
11. No agreement makes a remittance delivered, or hides one whose family and sender are both still short.
12. Grace never makes a remittance delivered, refunded or closed, and changes no amount between the firms.
13. Once both cutoffs have reached the end of its grace, a remittance is reported exactly as it is without `--grace`.
14. No agreement hides a transfer that was collected, and refunded more than was sent.
15. One paid on a replaced order, whose recipient has changed, is never delivered or closed, unless the bank has completed an unreplaced order or the sender has it all back.

## Other rules
- Only references link records, and they're compared exactly, apart from spaces around them, including no-break ones. A like name, amount or date never does.
- The partner may quote a reference that the bank never issued, beside one that it did. If P1 was received for B1 and paid for an unknown B999, then B1 is delivered.
- A record after its own file's cutoff stops the run. Skipping it could hide a payout.
- A cutoff only explains a missing record. It never excuses a wrong payout, or one that's beside a refund. There's no grace period before it without `--grace`.
- A cancellation after the bank's cutoff doesn't excuse a missing refund if the partner had closed that reference by the cutoff, and hasn't opened it since. If its rows up to the cutoff show at least one reference, and all of them closed, no later cancellation does, even under a new reference.
- If the bank marked it completed and the partner cancels it unpaid after the bank's cutoff, it's too early to tell, since the bank's next file may have the refund. The line above applies here too.
- The partner is given time to answer the bank's ending only if the first ending that still stands is after its cutoff. A reissue undoes an earlier completion or cancellation.
- A payout after the bank's cutoff counts as delivered if the bank's records so far agree with it.
- A remittance with no payout and no refund is "waiting" if the bank wants it paid and the partner has it ready, or if it was issued after the partner's cutoff. Otherwise it's "neither", even if the bank marked it completed. The wait is counted from the first sending.
- An amendment or a reissue that gives terms sets the promise, except that a reissue with the same amount and the same two currencies as the promise until then, but a lower rate, leaves it as it was. An amendment may lower the rate, even at that reissue's moment. Waiting amounts, short payouts and the charge follow the promise, while a history shows each row's terms as recorded.
- Different terms at one moment leave the promise as it was if they're all repriced reissues. Otherwise it's unclear, and the next terms set it, even a reissue's at a lower rate than any before. The chain is contradictory either way.
- An amendment under a replaced reference can change the terms too.
- If the exact promise falls between two smallest units, either one keeps it. The report shows the lower as promised. If too much was paid, the bank is charged the higher, and the excess is counted from that.
- Any refund beside any payout is reported, so a partial refund can't make up for a short payout. Money handed back because an amendment lowered the amount is part of that amendment, and not a `refunded` record.
- Payouts add up, so a top-up cures a short payout. Too much in one payout is "overpaid", and in several it's a double payment.
- A partner's reference can be collected on until the partner pays, cancels or replaces it. One that's left after money has moved, or a second one, is reported.
- If the partner opens and closes a reference at one moment, the closing comes last. So one that it cancels and takes in again at one moment, or reissues in a loop, isn't reported as payable after a refund.
- A payout on a remittance that the bank has cancelled, or has reissued at that moment or since, is reported until the bank marks it completed or refunds it. A payout after the last reissue also lifts the warning about a reissue, but only if it isn't on a replaced order.
- A payout on a replaced order is reported too, if the chain's bank rows hold more than one recipient name, compared exactly. It's on one if the rows under its own partner reference, up to and including its moment, quote at least one bank reference, and the bank has replaced every one that they quote, before the payout or after. A refund, or a completion that counts since the last reissue, takes it off that heading. The charge doesn't change.
- Where a payout was on a replaced order and the recipient has changed, a completion under a reference that a reissue has replaced doesn't count, even against a cancellation.
- Under "Collected, but cancelled or reissued by the bank", the sentence is about a cancellation if one stands, or else about a reissue since a payout, and only otherwise about who collected it.
- Cancelling a reference that a reissue has replaced doesn't cancel the remittance. Nor does any cancellation count in a chain whose reissues don't run in one line from one `sent`, which is reported as contradictory.
- A chain's records contradict each other if it hasn't exactly one `sent`, if the bank uses a reference before issuing it, if the bank's reissues fork, loop, reuse a reference or follow a refund, if it has two sets of terms at one moment (even if later ones replace both), or if it's paid before it's sent.
- They also contradict each other if the partner cancels a reference at or after a payout on it, even if the bank has no record of the chain, which is then also unknown to the bank or too early to tell. That reason is given after those above, and the payout still counts for every other finding.
- Terms that differ from the promise, at or after the very moment of the first payout or refund, are reported as a contradiction. Repeating the promise is no change.
- A reversal comes off its own firm's payouts or refunds under the same reference, in the same currency, at or before its moment: latest first, and smallest first within a moment. Earlier reversals go first.
- A payout or refund with nothing left no longer counts as one, but its row still links and quotes references. A reversal doesn't reopen a reference that the partner has cancelled or replaced, and coming after the other firm's cutoff doesn't make it too early to tell.
- If any reversal finds too little to take, neither firm's reversals count for that remittance, and its records contradict each other, even without a bank record. That reason is given last.
- A change of terms at the very moment of sending counts as after it. A reissue at the very moment of a refund doesn't count as following it, though any new terms on it are late.
- A remittance is listed under the latest recipient on its newest reference that names one. If its reissues don't line up, the latest on any reference is used.
- A history shows the records of one moment with the bank's first, and then by reference, which may not be the order they happened in.
- The bank owes the partner when the cash is paid out, in the currency that it was paid in. Money wired ahead is a settlement, and counts in the bank's favor. Fees and commissions are left out.
- Neither firm bears a transfer that was both refunded and collected, until they agree: its cash is held out of the net amount and shown beside it. So is cash paid beyond the promise, in the wrong currency, without a bank record, or on records that contradict each other.
- A remittance's agreements add up, under whichever of its partner references. One that the partner only names in `replaces` has no row, and stops the run.
- None of them counts if a cancelled payout stands, or if they come to more than would be held back in any currency. The remittance then needs action, even if it would have been delivered or refunded. The cancelled payout is named first, or else the first such currency alphabetically.
- A remittance is closed if it has agreements that count and nothing is still held back, the family has at least the promise in the promised currency or the sender has back at least what they sent (or it's unknown to the bank), and it isn't under "Could still be paid again" or "Collected, but cancelled or reissued by the bank". Any other keeps all its findings, so a later record can reopen one.
- A remittance whose promise is unclear isn't closed, unless it's unknown to the bank. One on which more was reversed than was paid or refunded is never closed, even then. Either's agreements still count if they fit.
- Where a payout was on a replaced order and the recipient has changed, the cash paid doesn't show that the family has the promise, unless the bank's last word, apart from refunds, is a completion that counts. Without one, it's closed only if the sender has it all back.
- One under "Refunded and collected" is never closed if it's also contradictory or paid in the wrong currency, if its refunds come to more than was sent, or if any of them is in another currency. Its agreements still count if they fit.
- For closing, what the sender sent is the promise's amount, in its currency. A chain with no bank record that's still too early to tell isn't closed, though its agreements count.
- A remittance's grace ends `--grace` hours after its latest record from either firm, even a reversal or one that changes nothing. Agreements have no time, so they don't extend it. An end after the year 9999 is written as that year's last moment.
- Until both cutoffs have reached that moment, one that would need action after its agreements is put off: it's pending, and listed only under "Still settling", even if it's also waiting or too early to tell. One under "Could still be paid again", "Collected, but cancelled or reissued by the bank" or "Refunded and collected" is never put off.
- The partner's amounts are read only on `paid` and `reversed` records.
- Two settlement rows with one id are a repeat only if their rates are the same too.
- A currency that ISO 4217 doesn't list has two decimal places.
- A rates file has one rate for a pair of currencies, which is used both ways and never through a third. Balances and settlements are converted to the nearest unit, with halves going to the even one.
