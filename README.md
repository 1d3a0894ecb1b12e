# Did the Money Arrive

A bank's customers send money home through a partner, which pays it out in cash. Each firm keeps its own records, under its own references, and each can amend, cancel or reissue a remittance.

`arrived` is a command that reads both firms' records and checks that every remittance ended properly: either the family got what was promised, or the sender got their money back. It lists the ones that didn't, such as those that were both refunded and collected, and works out what one firm owes the other.

## Running it

From the top of the project, build it and run it on the files in sample/:

    stet release -o out/arrived
    out/arrived --bank sample/bank.csv --partner sample/partner.csv \
      --bank-cutoff 2027-01-07T17:00:00-05:00 --partner-cutoff 2027-01-07T20:00:00+08:00 \
      --settlements sample/settlements.csv --net-in USD --rates sample/rates.csv

That prints [sample/report.txt](sample/report.txt), which begins:

    Bank's records to 2027-01-07T22:00:00Z, partner's to 2027-01-07T12:00:00Z
    10 remittances: 2 delivered, 1 refunded, 3 pending, 4 to act on

    Refunded and collected (1)
      Liza Santos (bank B103; partner P503)
        The sender got USD 300.00 back, and the family collected PHP 16,830.00.

A firm's *cutoff* is the moment up to which its files are complete. A record that's after its own firm's cutoff stops the run.

- The options on the command's last line can be left out. `--settlements` gives the money that has already been wired, and `--net-in` with `--rates` turns the balances into one currency.
- Add `--history B104` to see one remittance's whole story, by any reference that it has had.
- Add `--agreements FILE` to share out cash that's held back, and [close cases](#closing-a-case).
- Add `--grace 72` to [give the firms time](#giving-the-firms-time) to catch up.
- Repeat `--bank`, `--partner`, `--settlements` or `--agreements` for daily files, which may overlap. Give the whole history every time, as nothing is saved between runs.

It exits with 0 if nothing needs action, 1 if something does (as in the sample), 2 if the input can't be used, and 3 if the report couldn't be written. A million remittances take 1.3 GB and 4 to 10 seconds, depending on the machine, or up to twice that if each was paid twice and has a reversal and agreements.

## Reading the report

Payouts are measured against the *promise*, which is the amount and rate that the bank last gave before any money was paid out or refunded. A reissue that only lowers the rate doesn't change it. The promise is unclear if there isn't exactly one `sent` record, or if those last terms clash with others at the same moment.

### The summary

The second line counts each remittance once.

| Count | What it means |
|-|-|
| delivered | The partner has recorded paying what was promised, and no heading applies. |
| refunded | The sender got back just what they sent, nothing was collected, and no heading applies. |
| closed | The firms have [agreed who bears the loss](#closing-a-case). This is only shown with `--agreements`. |
| pending | It isn't finished, but nobody has to act yet. It's only under the last three headings below. |
| to act on | It's under at least one of the other headings. |

### The headings

A remittance can be under several headings, and a heading with nothing under it is left out.

| Heading | What it means |
|-|-|
| Refunded and collected | The sender got money back, and the family collected cash too. |
| Neither refunded nor collected | The bank still has the sender's money, and it isn't on its way to anyone. |
| Double payments | Several payouts come to more than was promised. |
| Short payouts | The payouts come to less than was promised. |
| Overpaid | A single payout was more than was promised. |
| Paid in the wrong currency | Some of the cash wasn't in the promised currency. |
| Refunded the wrong amount | Nothing was collected, and the refunds don't come to just what was sent. |
| Could still be paid again | The partner would still pay on a reference although money has been paid out or refunded, or it would pay on two. |
| Collected, but cancelled or reissued by the bank | Cash was paid out, but the bank has cancelled the remittance or put out a new order, or a former recipient may have collected it. |
| Unknown to the bank | The partner has records that no reference links to any of the bank's. |
| Records that contradict each other | The records can't all be true, as when it was paid before it was sent. The entry says why. |
| Agreements that don't fit | The firms' agreements on it [can't be counted](#closing-a-case). |
| Families still waiting | The bank wants it paid, and the partner has it ready, or it was issued after the partner's cutoff. |
| Too early to tell | One firm acted after the other's cutoff, so the answer may be in the other's next file. |
| Still settling | It would need action, but `--grace` has [put it off](#giving-the-firms-time). |

### The table

"Between the firms" has a row for each currency.

| Column | What it means |
|-|-|
| Paid out | This is all the cash that the partner has paid, less what it has reversed. |
| Held back | The partner isn't repaid this part until the firms agree who bears it. It's the cash that was paid beyond the promise, in the wrong currency, beside a refund, without a bank record, or on records that contradict each other. |
| Written off | The partner has agreed to bear this part. It's only shown with `--agreements`. |
| Wired by bank | This is what the bank has wired to the partner, less what the partner has wired back. |
| Bank owes | This is what was paid out, less the other columns. If it's negative, the partner owes the bank. |

"Net amount owed" then says who owes what. With `--net-in`, each balance that has a recorded rate is converted into that currency, and any other stays apart.

## The files

All the files are UTF-8 CSV with a header. Columns may be in any order, and others are ignored, but no two may have the same name.

| File | Columns |
|-|-|
| bank | `id,at,event,ref,replaces,recipient,amount,currency,rate,pay_currency` |
| partner | `id,at,event,ref,replaces,bank_ref,amount,currency` |
| settlements | `id,payer,amount,currency,rate,pay_currency` |
| agreements | `id,partner_ref,bearer,amount,currency` |
| rates | `currency,rate,pay_currency` |

- `id` names one record across all the files of its kind. An exact repeat counts once.
- `at` is a time with its offset, like `2027-01-07T09:30:00-05:00`.
- `amount` is in the currency's smallest units: `20000` is USD 200.00, or VND 20,000.
- `rate` is as people quote it: `56.10` means that 1 of `currency` buys 56.10 of `pay_currency`.
- `bank_ref` is the bank's reference, which the partner has to quote at least once for each remittance.
- `payer` and `bearer` are `bank` or `partner`. A settlement with a rate is credited in its `pay_currency`.
- `partner_ref` is any of the remittance's references that the partner has a row under. Any other stops the run.

| `event` | Recorded by | It needs |
|-|-|-|
| `sent` | the bank | the terms: `amount`, `currency`, `rate` and `pay_currency` |
| `received` | the partner | |
| `amended` | either | from the bank, all four terms if any of them changes |
| `reissued` | either | the new `ref`, the one that it `replaces`, and terms as for `amended` |
| `cancelled` | either | |
| `refunded` | the bank | the `amount` and `currency` that the sender got back |
| `paid` | the partner | the `amount` and `currency` that the family collected |
| `reversed` | either | the `amount` and `currency` of a payout that was voided or recovered, or of a refund that was taken back |
| `completed` | the bank | nothing. It's optional, and is never taken as proof of delivery |

## Closing a case

A **reversal** comes off its firm's payouts or refunds under the same reference and in the same currency, at or before its moment, latest first. The headings and the table use what's left. If one finds too little to take, none of that remittance's reversals counts, and its records contradict each other.

An **agreement** says that one firm bears some of a remittance's held-back cash. The bank's share is added to what it owes, and the partner's is written off, whether or not that closes the case. A remittance's agreements add up across its references. If they come to more than is held back, or a payout that the partner cancelled hasn't been reversed, none of them counts, and the remittance is listed under "Agreements that don't fit", even if it would otherwise be delivered.

A remittance is **closed**, and under no heading, once all of these are true:
- It has agreements that count, and none of its cash is still held back.
- The family has at least the promise, or the sender has back at least what they sent, or it's "Unknown to the bank". The first two need a clear promise. If a payout was on a replaced order and the recipient has changed, the family only counts as having it if the bank's last word, apart from refunds, is that an unreplaced order is completed.
- It isn't under "Could still be paid again" or "Collected, but cancelled or reissued by the bank".
- No more was reversed than was paid or refunded.
- If it's under "Refunded and collected", it isn't also under "Records that contradict each other" or "Paid in the wrong currency", and its refunds are all in the currency that was sent, and come to no more than was sent.

A later record can reopen it. With `--agreements`, the summary counts closed remittances, the table shows what's written off, and a history gives each firm's share.

Agreements have no time, so a refund that came after one looks just like a refund that it was made for. A later refund goes unnoticed whenever the agreements cover all the cash that was paid, and the conditions above hold with it. So a case that was closed with USD 5.00 of USD 200.00 refunded stays closed when the other USD 195.00 is refunded. So does one whose refund is reversed and made again, and one that was closed as unknown to the bank, if the bank's rows then turn up with a refund among them. And an agreement that didn't fit can come to fit, and close the case, once a refund holds all the cash back.

## Giving the firms time

With `--grace HOURS`, from 1 to 720, a remittance's grace ends that many hours after its latest record of any kind, from either firm. Until both cutoffs have reached that moment, one that would still need action after any agreements is **put off**. It counts as pending, and in place of its headings it's listed under a last one:

    Still settling (1)
      Ana Cruz (bank B1; partner none)
        Give it until 2027-01-07T13:00:00Z.

Its history still gives its headings, and then that time. One under "Could still be paid again" or "Collected, but cancelled or reissued by the bank" isn't put off, since acting today can prevent a loss. Nor is one under "Refunded and collected", which is always reported.

## How sure it is

The compiler **proves** the following, for any records and any cutoffs, from the records that were read up to the headings and amounts that are handed to the report:
- Every record belongs to exactly one remittance. Records that references link are always in the same one, and no others are.
- Before any agreements or grace, a remittance is called delivered or refunded, or given a heading, exactly when its records call for that. So nothing is delivered without the partner's record of paying what was promised.
- One that was both refunded and collected is always reported, unless one of those was wholly reversed or agreements close it.
- Once money has moved, no amendment, reissue or reversal changes the promise.
- Reversals count exactly when there was enough to reverse, and then just their amount comes off.
- Agreements close a case exactly when the conditions above hold, and never make it delivered or refunded.
- Grace puts off just the remittances that are described above, and changes no amount.
- Beyond what it has agreed to bear, the bank is charged no more than one promise for a remittance, and nothing for one whose refund stands.
- In each currency, all the cash that was paid out is charged to the bank, held back or written off. The balance is those charges less the settlements, and it's only netted with another currency's at a recorded rate.

These are **only tested**:
- Reading the files and the command line is tested, including what a quoted rate means and each currency's decimal places.
- So are the printed report and history, with their counts, names and sentences, and the exit code.
- So are which payout or refund a reversal comes off, and finding the agreements that belong to a remittance.

The tests also run the whole command against a model, which writes both firms' files from what really happened. The exact rules are in [NOTES.md](NOTES.md), and the proofs' wording of them starts in src/evidence.stet and src/findings.stet.

## What it can miss

Every run checks each cell that it uses, and that no id has two meanings. But it can't tell if whole rows are missing from a file, or that two remittances are one if no record links them.

The partner's files don't say who collected. So a payout to a former recipient is only noticed by the bank references that were quoted under the paying reference. If that reference quotes nothing, as when the partner reissues it without a `bank_ref`, the payout isn't reported. Nor is it if that reference has also quoted one that the bank never issued, or if the bank changed the recipient without a reissue.

A delivered remittance may still have a new order on its way to the partner. A reissue to the same recipient isn't reported if it came before every payout, or if a later payout's reference quotes nothing or has quoted one that the bank never issued.

These can pass with exit code 0 too:
- **Grace has no overall limit.** Every new row restarts it. If the partner writes an `amended` row each day, a family that was paid PHP 1.00 stays under "Still settling" for as long as that goes on.
- **A reissue can lower what's owed.** Only one with the same amount and currencies is held to the promised rate. USD 200.00 at 56.10 that's reissued as USD 199.99 at 28 is delivered for PHP 5,599.72, and a reissue into another currency and back can lower the rate too. Reissued or amended to USD 100.00, it's refunded once the sender has half back, and nothing checks that the rest was handed over.
- **An amendment can lower the rate,** even by just repeating a reissue's lower one. If B1 is reissued at 50, and an amendment of the name repeats those terms, PHP 10,000.00 is delivered in place of PHP 11,220.00.
- **An order that's ready for a former recipient needs no action.** After a reissue from Ana to Ben, Ben is listed as waiting even if the partner has only Ana's order. The warning comes after the payout.
- **A file needn't end with a line break,** so one that's cut off inside its last cell is read as it is, which could shorten an amount or a rate. With `rate` as the last column, `56.10` cut to `56` makes a payout that's PHP 20.00 short delivered.
- **Rows can be dropped without a word.** If a column that's ignored has a ditto mark (`"`) on two rows, CSV makes one cell of all that's between them, which could hide a payout. And two rows with one id count once if they differ only in ignored columns, as do two equal wires in daily files that each number their rows from 1.

Two of its messages can mislead:
- **A family's wait is counted from the bank's first row.** A row that's dated before the sending lengthens the wait that's shown, and can make the report mention a reissue that never happened. That remittance is also listed under "Records that contradict each other".
- **A missing column is always blamed on line 1,** even if empty lines come before the header.
