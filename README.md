# Did the Money Arrive

`arrived` reconciles a bank's remittance records with its payout partner's report. It links both firms' amendments, cancellations and reissues into one chain for each remittance, and lists those that were both refunded and collected, or neither, along with short payouts, double payments, families still waiting and the net amount owed.

## Running it

Build it with `stet release -o out/arrived`, and try the files in sample/:

    out/arrived --bank sample/bank.csv --partner sample/partner.csv \
      --bank-cutoff 2027-01-07T17:00:00-05:00 --partner-cutoff 2027-01-07T20:00:00+08:00 \
      --settlements sample/settlements.csv --net-in USD --rates sample/rates.csv

That prints [sample/report.txt](sample/report.txt), which begins:

    Bank's records to 2027-01-07T22:00:00Z, partner's to 2027-01-07T12:00:00Z
    10 remittances: 2 delivered, 1 refunded, 3 pending, 4 to act on

    Refunded and collected (1)
      Liza Santos (bank B103; partner P503)
        The sender got USD 300.00 back, and the family collected PHP 16,830.00.

- The options on the command's last line can be left out. Each currency then has its own balance.
- Add `--history B104` to see one remittance's whole story, by any reference that it has had.
- Add `--agreements FILE` to share out cash that's held back, and [close cases](#closing-a-case).
- Add `--grace 72` to [give the firms time](#giving-the-firms-time) to catch up.
- Repeat `--bank`, `--partner`, `--settlements` or `--agreements` for daily files, which may overlap. Give the whole history every time, as nothing is saved between runs.
- A cutoff is the moment up to which that firm's files are complete. If one firm acted after the other's cutoff, the missing answer is "too early to tell" and not an error.

It exits with 0 if nothing needs action (a waiting family, or a case that's too early to tell or still settling, doesn't), 1 if something does, 2 if the input can't be used, and 3 if the report couldn't be written. A million remittances take 1.2 GB and 4 to 10 seconds, depending on the machine, or about twice that if each was paid twice and has a reversal and agreements.

## The files

All are UTF-8 CSV with a header. Columns may be in any order, and others are ignored, but no two may have the same name.

| File | Columns |
|-|-|
| bank | `id,at,event,ref,replaces,recipient,amount,currency,rate,pay_currency` |
| partner | `id,at,event,ref,replaces,bank_ref,amount,currency` |
| settlements | `id,payer,amount,currency,rate,pay_currency` |
| agreements | `id,partner_ref,bearer,amount,currency` |
| rates | `currency,rate,pay_currency` |

- `id` names one record across all the files of its kind. An exact repeat counts once.
- `at` is a time with its offset, like `2027-01-07T09:30:00-05:00`.
- `amount` is in the currency's smallest units: `20000` is USD 200.00, or VND 20,000.
- `rate` is as people quote it: `56.10` means that 1 of `currency` buys 56.10 of `pay_currency`.
- `bank_ref` is the bank's reference, which the partner has to quote at least once in a chain.
- `payer` and `bearer` are `bank` or `partner`. A settlement with a rate is credited in its `pay_currency`.
- `partner_ref` is any of the remittance's references that the partner has a row under.

| `event` | Recorded by | It needs |
|-|-|-|
| `sent` | the bank | the terms: `amount`, `currency`, `rate` and `pay_currency` |
| `received` | the partner | |
| `amended` | either | from the bank, all four terms if any of them changes |
| `reissued` | either | the new `ref`, the one that it `replaces`, and terms as for `amended` |
| `cancelled` | either | |
| `refunded` | the bank | the `amount` and `currency` that the sender got back |
| `paid` | the partner | the `amount` and `currency` that the family collected |
| `reversed` | either | the `amount` and `currency` of a payout that was voided or recovered, or of a refund that was taken back |
| `completed` | the bank | nothing. It's optional, and is never taken as proof of delivery |

## Closing a case

A **reversal** comes off its firm's payouts or refunds under the same reference and in the same currency, at or before its moment, latest first. Findings and the accounts use what's left. If one finds too little to take, none of that remittance's reversals counts, and its records contradict each other.

An **agreement** says that one firm bears some of a remittance's held-back cash. The bank's share is added to what it owes, and the partner's is written off. If the rows come to more than is held back, or a payout that the partner cancelled hasn't been reversed, none of them counts, and the remittance is listed under "Agreements that don't fit".

A remittance is **closed**, and under no heading, once all of these are true:
- It has agreements that count, and none of its cash is still held back.
- The family has at least the promise, or the sender has back at least what they sent, or it's "Unknown to the bank". The first two need a clear promise. If a payout was on a replaced order and the recipient has changed, the family only counts as having it if the bank's last word, apart from refunds, is that an unreplaced order is completed.
- It isn't under "Could still be paid again" or "Collected, but cancelled or reissued by the bank".
- No more was reversed than was paid or refunded.
- If it's under "Refunded and collected", it isn't also under "Records that contradict each other" or "Paid in the wrong currency", and its refunds are all in the currency that was sent, and come to no more than was sent.

A later record can reopen it. With `--agreements`, the summary counts closed remittances, the table shows what's written off, and a history gives each firm's share.

Agreements have no time, so a refund that came after one looks just like a refund that it was made for. A later refund goes unnoticed whenever the agreements cover all the cash that was paid, and the conditions above hold with it. So a case that was closed with USD 5.00 of USD 200.00 refunded stays closed when the other USD 195.00 is refunded. So does one whose refund is reversed and made again, and one that was closed as unknown to the bank, if the bank's rows then turn up with a refund among them. And an agreement that didn't fit can come to fit, and close the case, once a refund holds all the cash back.

## Giving the firms time

With `--grace HOURS`, from 1 to 720, a remittance's grace ends that many hours after its latest record from either firm. Until both cutoffs have reached that moment, one that would need action is **put off**. It counts as pending, and in place of its headings it's listed under a last one:

    Still settling (1)
      Ana Cruz (bank B1; partner none)
        Give it until 2027-01-07T13:00:00Z.

Its history still gives its findings, and then that time. One under "Could still be paid again" or "Collected, but cancelled or reissued by the bank" isn't put off, since acting today can prevent a loss. Nor is one under "Refunded and collected", which is always reported.

## How sure it is

The proofs start at the records that were read, and stop at the findings and amounts that are handed to the report. They hold for any records and any cutoffs. The words that they use, such as "promised" and "consistent", are defined in src/evidence.stet, apart from the code. Those for agreements are in src/closing.stet and src/accounts.stet, and those for grace in src/grace.stet.

A *chain* is all of one remittance's records, and a *finding* is a heading that applies to it. A chain is *consistent* if the bank has a record of it and none of its records contradict each other. *What the sender sent* is the amount after any amendments and reissues. So if USD 200.00 is reissued as USD 100.00, a refund of USD 100.00 counts as full, and nothing checks that the rest was handed back.

**Proved of linking:**
- Every record is in exactly one chain, and each chain is judged once.
- No reference is in two chains, whether a record was made under it, replaces it or quotes it. So a reissued remittance is one obligation. Records that no references link are never in one chain.

**Proved of reversals:**
- A chain's reversals count exactly when neither firm, at any moment, has reversed more under a reference, in a currency, than it had paid or refunded there. Otherwise the chain is judged as recorded, and found contradictory.
- If they count, just their amount comes off each firm's total in each currency, no payout or refund grows, and nothing else in any row changes. Which payout or refund they come off is only tested.
- Taking them off never changes the promise.

**Proved of each chain,** after its reversals and before any agreement or grace. A payout or refund that was wholly reversed no longer counts, except that it still fixes the promise:
- Its promise is the bank's latest terms from before the first payout or refund, passing over any reissue that only lowers the rate. The promise is unclear if there isn't exactly one `sent`, or if those latest terms clash with others at the same moment.
- From the very moment of the first payout or refund, no amendment or reissue changes the promise, and one with other terms makes the chain contradictory.
- If it has a promise, then a further reissue of the same amount in the same currencies never lowers what the family is owed. It can only make that unclear, by clashing with other terms at its own moment.
- It's found contradictory exactly when its reversals don't count, when the partner cancelled a reference at or after paying it, or when the bank has a record of it and either its records contradict each other as NOTES.md lists or its terms were changed once money had moved. Which reason is given is only tested.
- It's called delivered exactly when all of these are true:
  - It's consistent, it has no refund, and nothing is left to collect.
  - The partner has recorded payouts, all in the promised currency, whose sum is less than one smallest unit away from the promise.
  - The bank hasn't cancelled it, or reissued it at or after a payout, and it wasn't paid on a replaced order with a changed recipient. The bank clears any of these by then marking it completed, though in the last case completing a replaced order clears nothing. A payout after the last reissue clears that reissue too, unless it's on a replaced order.
- If the partner has cancelled its payout, it needs action, and is never called delivered or charged to the bank.
- If it was paid on a replaced order and the bank's rows name more than one recipient, it isn't called delivered unless the bank has marked an unreplaced order completed since its last reissue. Which sentence the report gives is only tested.
- If the bank reissued it at or after a payout, it stays under "Collected, but cancelled or reissued by the bank" until there's a refund, a completion since that reissue, or a later payout that isn't on a replaced order.
- It's called refunded exactly when it's consistent, the sender got back just what they sent, nothing was collected or is left to collect, and it wasn't issued after the partner's cutoff. Any other chain has a finding.
- It's found "refunded and collected" exactly when it has both a refund and a payout.
- With no payout and no refund, it's under just one of "waiting", "neither", "too early to tell" and "unknown to the bank", and the one that its records call for. With a payout or a refund, it's never "waiting" or "neither".
- If its payouts are all in the promised currency, they're found short, or too much, exactly when their sum is a whole unit or more away from the promise.
- Each of the other findings is made just when the records show it. All findings but "waiting" and "too early to tell" need action.
- If the bank has a record of it and the partner has paid, the cutoffs change none of its findings. If no record is after the other firm's cutoff, it isn't "too early to tell".
- If the partner had closed all its references by the bank's cutoff, an unpaid and unrefunded remittance stays under "neither" however often they're cancelled or amended later, unless the bank issued it after the partner's cutoff. If it had at least one by then, that holds whatever else the partner writes, under any reference, so long as nothing is left to collect.
- If a family was only waiting at the partner's cutoff, then the bank's next completion, cancellation or refund doesn't put it under "neither" or "could still be paid again".

**Proved of a remittance's agreements.** Finding the rows that belong to it is only tested:
- They're found not to fit exactly when a cancelled payout stands, or they come to more than is held back in some currency. Which sentence the report gives is only tested.
- It's closed exactly when the five conditions above hold. Otherwise it keeps all its findings.
- One that was refunded and collected keeps that finding if it isn't consistent, if any of its cash is in the wrong currency, or if more was refunded than was sent.
- One that was paid on a replaced order, and whose bank rows name more than one recipient, is never delivered or closed, unless the bank has completed an unreplaced order or the sender has back all that they sent.
- No agreement makes a remittance delivered or refunded, or takes a finding off one whose family and sender are both still short, unless it's unknown to the bank.

**Proved of grace.** The "Still settling" section and the summary's counts are only tested:
- A remittance is put off exactly when it would need action, is under none of the three headings above, and its grace ends after either cutoff. It's put off until that end, and nothing else about it changes.
- Any other is just as it would be without the option, including every one whose grace both cutoffs have reached.
- Grace never changes whether a remittance is delivered, refunded or closed, or what's paid out, owed, written off or wired in any currency.

**Proved of the money:**
- For one chain, apart from its agreed share, the bank is charged no more than one promise, no more than was paid, and nothing if it refunded the sender or the chain isn't consistent. Otherwise it's charged all that was paid in the promised currency, up to the promise.
- Of the agreements that are counted, the bank's shares are added to its charges, and just the partner's are written off. It's only tested that a remittance's agreements are all counted if they fit, and none if they don't.
- Not even an agreement charges the bank while a cancelled payout stands.
- In each currency, the cash in the partner's records, less the reversals that count, is exactly what's owed to it, written off and held back. None of those is ever below zero.
- A settlement is credited as what was wired or, if it has a rate, as what that buys.
- Each currency's balance is its charges less its settlements, with nothing from another currency.
- The netted balance is the target currency's own, plus each balance that has a recorded rate into it, once and at that rate. The others stay as they are. The rate from one currency to another is always the exact inverse of the rate back.
- Settlements and balances are converted to the nearest unit, with halves going to the even one.

**Only tested:** reading the files' rows and cells, including what a quoted rate means and each currency's decimal places; passing the right files, cutoffs, grace and rates from the command line; the printed report and history, including the recipient's name; and the exit code. Of reading, it's only proved that a later file never loses or changes a firm's earlier record, and adds none that's after the cutoff. The whole command is tested against a model that writes both firms' files from what really happened, and the net amount against a plain sum of generated settlements.

**Checked on every run:** each cell that's used, that no id has two meanings, and that no record is after its file's cutoff. It can't tell if whole rows are missing from a file, if a file was cut off inside its last cell (which could shorten an amount or a rate), or that two remittances are one if no record links them.

## What it can miss

The partner's files don't say who collected. So a payout to a former recipient is only noticed by the bank references that were quoted under the paying reference. If that reference quotes nothing, as when the partner reissues it without a `bank_ref`, the payout isn't reported. Nor is it if that reference has also quoted one that the bank never issued, or if the bank changed the recipient without a reissue.

A delivered remittance may still have a new order on its way to the partner. A reissue to the same recipient isn't reported if it came before every payout, or if a later payout's reference quotes nothing or has quoted one that the bank never issued.

These can pass with exit code 0 too:
- **Grace has no overall limit.** Every new row restarts it. If the partner writes an `amended` row each day, a family that was paid PHP 1.00 stays under "Still settling" for as long as that goes on.
- **A reissue can lower what's owed.** Only one with the same amount and currencies is held to the promised rate. USD 200.00 at 56.10 that's reissued as USD 199.99 at 28 is delivered for PHP 5,599.72, and a reissue into another currency and back can lower the rate too. Reissued as USD 100.00, it's refunded once the sender has half back.
- **An amendment can lower the rate,** even by just repeating a reissue's lower one. If B1 is reissued at 50, and an amendment of the name repeats those terms, PHP 10,000.00 is delivered in place of PHP 11,220.00.
- **An order that's ready for a former recipient needs no action.** After a reissue from Ana to Ben, Ben is listed as waiting even if the partner has only Ana's order. The warning comes after the payout.
- **A file needn't end with a line break,** so one that's cut off inside its last cell is read as it is. With `rate` as the last column, `56.10` cut to `56` makes a payout that's PHP 20.00 short delivered.
- **Rows can be dropped without a word.** If a column that's ignored has a ditto mark (`"`) on two rows, CSV makes one cell of all that's between them, which could hide a payout. And two rows with one id count once if they differ only in ignored columns, as do two equal wires in daily files that each number their rows from 1.
