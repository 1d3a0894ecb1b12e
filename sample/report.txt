Bank's records to 2027-01-07T22:00:00Z, partner's to 2027-01-07T12:00:00Z
10 remittances: 2 delivered, 1 refunded, 3 pending, 4 to act on

Refunded and collected (1)
  Liza Santos (bank B103; partner P503)
    The sender got USD 300.00 back, and the family collected PHP 16,830.00.

Neither refunded nor collected (1)
  Rosa Bautista (bank B107; partner P507)
    USD 120.00 was sent, but the partner has cancelled it.

Double payments (1)
  Marco Dizon (bank B106, B108; partner P506, P508)
    Paid 2 times. Promised PHP 5,605.00 for USD 100.00, paid PHP 11,210.00: PHP 5,605.00 too much.

Short payouts (1)
  Nguyen Thi Lan (bank B105; partner P505)
    Promised VND 6,350,000 for USD 250.00, paid VND 6,300,000: VND 50,000 short.

Families still waiting (2)
  Tran Van Minh (bank B109; partner P509)
    VND 2,286,000, waiting 3 days. Ready on P509.
  Ana Cruz (bank B112; partner none)
    PHP 11,190.00, sent after the partner's cutoff.

Too early to tell (1)
  Elena Ramos (bank B111; partner P511)
    USD 75.00 was cancelled with no refund, after the partner's cutoff.

Between the firms
       Paid out      Held back  Wired by bank      Bank owes
  PHP 47,675.00  PHP 22,435.00  PHP 16,860.00   PHP 8,380.00
       USD 0.00       USD 0.00     USD 100.00    USD -100.00
  VND 6,300,000          VND 0          VND 0  VND 6,300,000

Net amount owed
  PHP 8,380.00 is USD 149.64 at the recorded rate.
  VND 6,300,000 is USD 247.54 at the recorded rate.
  The bank owes the partner USD 297.18.
