# Did the Money Arrive

`arrived` reconciles a bank's remittance records with its payout partner's report. It links both firms' amendments, cancellations and reissues into one chain for each remittance, and lists those that were both refunded and collected, or neither, along with short payouts, double payments, families still waiting and the net amount owed.

## Running it

Build it with `stet release -o out/arrived`, and try the files in sample/:

    out/arrived --bank sample/bank.csv --partner sample/partner.csv \
      --bank-cutoff 2027-01-07T17:00:00-05:00 --partner-cutoff 2027-01-07T20:00:00+08:00 \
      --settlements sample/settlements.csv --net-in USD --rates sample/rates.csv

That prints [sample/report.txt](sample/report.txt), which begins:

    Bank's records to 2027-01-07T22:00:00Z, partner's to 2027-01-07T12:00:00Z
    10 remittances: 2 delivered, 1 refunded, 3 pending, 4 to act on

    Refunded and collected (1)
      Liza Santos (bank B103; partner P503)
        The sender got USD 300.00 back, and the family collected PHP 16,830.00.

- The options on the command's last line can be left out. Each currency then has its own balance.
- Add `--history B104` to see one remittance's whole story, by any reference that it has had.
- Repeat `--bank`, `--partner` or `--settlements` for daily files, which may overlap. Give the whole history every time, as nothing is saved between runs.
- A cutoff is the moment up to which that firm's files are complete. If one firm acted after the other's cutoff, the missing answer is "too early to tell" and not an error.

It exits with 0 if nothing needs action (a waiting family, or a case that's too early to tell, doesn't), 1 if something does, 2 if the input can't be used, and 3 if the report couldn't be written. A million remittances take about 4 seconds and 1.2 GB.

## The files

All are UTF-8 CSV with a header. Columns may be in any order, and others are ignored.

| File | Columns |
|-|-|
| bank | `id,at,event,ref,replaces,recipient,amount,currency,rate,pay_currency` |
| partner | `id,at,event,ref,replaces,bank_ref,amount,currency` |
| settlements | `id,payer,amount,currency,rate,pay_currency` |
| rates | `currency,rate,pay_currency` |

- `id` names one record across all the files of its kind. An exact repeat counts once.
- `at` is a time with its offset, like `2027-01-07T09:30:00-05:00`.
- `amount` is in the currency's smallest units: `20000` is USD 200.00, or VND 20,000.
- `rate` is as people quote it: `56.10` means that 1 of `currency` buys 56.10 of `pay_currency`.
- `bank_ref` is the bank's reference, which the partner has to quote at least once in a chain.
- `payer` is `bank` or `partner`. A settlement with a rate is credited in its `pay_currency`.

| `event` | Recorded by | It needs |
|-|-|-|
| `sent` | the bank | the terms: `amount`, `currency`, `rate` and `pay_currency` |
| `received` | the partner | |
| `amended` | either | from the bank, all four terms if any of them changes |
| `reissued` | either | the new `ref`, the one that it `replaces`, and terms as for `amended` |
| `cancelled` | either | |
| `refunded` | the bank | the `amount` and `currency` that the sender got back |
| `paid` | the partner | the `amount` and `currency` that the family collected |
| `completed` | the bank | nothing. It's optional, and is never taken as proof of delivery |

## How sure it is

**Proved,** for every chain of records and any cutoffs:
- A chain is called delivered only if it has no refund, and has the partner's payout records, all in the promised currency and adding up to less than a unit away from what the promised rate gives. The promise is one that the bank recorded.
- A chain is found "refunded and collected" exactly when it has both a refund and a payout.
- A chain with no finding was either delivered, or refunded in full and never collected.
- Payouts in the promised currency are found short, or too much, exactly when they're a whole unit or more away from the promise.
- No chain with a payout or a refund is found "waiting" or "neither".
- For one chain, the bank is charged no more than one promise, no more than was paid, and nothing if it refunded the sender. With no refund or contradiction, it's charged all that was paid up to the promise.
- Each currency's balance is its charges less its settlements, with nothing from another currency. Netting in one currency leaves another's balance as it is, unless a rate between them is recorded.

**Only tested:** reading the files and rates, linking records into chains (against a slow search), choosing which of the bank's terms are the promise, which references can still be collected on, the other findings and how cutoffs affect them, that a sound remittance gets no finding, converting balances and settlements, and the printed report. The whole command is also tested against a model that writes both firms' files from what really happened.

**Checked on every run:** each cell that's used, that no id has two meanings, and that no record is after its file's cutoff. It can't tell if whole rows are missing from a file.
