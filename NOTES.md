# Notes

## Open questions
The spec is a short brief, so these were decided here. Each is the owner's to change.

1. **Who bears a transfer that was both refunded and collected?** Neither firm, until they agree: its cash is held out of the net amount and shown beside it. So is cash paid beyond the promise, in the wrong currency, without a bank record, or on records that contradict each other.
2. **When does the bank owe the partner?** When the cash is paid out, in the currency that it was paid in. Money wired ahead is a settlement, and counts in the bank's favor. Fees and commissions are left out.
3. **May an amendment or a reissue change the promised rate?** Yes. The bank's latest terms are taken as what the sender agreed to. A change made after money has moved is reported, so it can't hide a short payout.
4. **How is a promise rounded?** If the exact amount falls between two smallest units, either one keeps the promise.
5. **Can a partial refund make up for a short payout?** No. Any refund beside any payout is reported. Money handed back because an amendment lowered the amount is part of that amendment, and not a `refunded` record.

## What must always hold
1. Nothing is called delivered without the partner's payout record, for the amount that the sender's rate promised.
2. A transfer that was both refunded and collected is always reported, whatever the cutoffs.
3. No transfer drops out of sight: unless the family has all of its money or the sender has it all back, it's listed.
4. A reissued remittance is one obligation, however many references it has had.
5. The bank is never charged twice for one remittance, and all the cash that the partner paid is either owed to it or shown as held back.
6. Amounts stay in whole smallest units, and two currencies are never netted without a recorded rate.
