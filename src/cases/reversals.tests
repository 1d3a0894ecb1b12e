// Payouts and refunds that were reversed.
import server/scenarios
import /src/main { Command }

test "findings and the accounts use what reversals leave" with scenarios {
  bank = """
    1,2027-01-02T01:00:00Z,sent,B1,,Ana Cruz,10000,USD,56,PHP
    2,2027-01-02T02:00:00Z,sent,B2,,Ben Reyes,10000,USD,56,PHP
    3,2027-01-02T03:00:00Z,sent,B3,,Cora Lim,10000,USD,56,PHP
    4,2027-01-02T04:00:00Z,sent,B4,,Dan Uy,10000,USD,56,PHP
    5,2027-01-05T09:00:00Z,refunded,B4,,,10000,USD,,
    """
  partner = """
    1,2027-01-02T09:00:00Z,received,P1,,B1,,
    2,2027-01-02T10:00:00Z,received,P2,,B2,,
    3,2027-01-02T11:00:00Z,received,P3,,B3,,
    4,2027-01-02T12:00:00Z,received,P4,,B4,,
    5,2027-01-03T09:00:00Z,paid,P1,,,560000,PHP
    6,2027-01-03T09:00:00Z,paid,P1,,,560000,PHP
    7,2027-01-03T09:00:00Z,reversed,P1,,,560000,PHP
    8,2027-01-03T09:00:00Z,paid,P2,,,600000,PHP
    9,2027-01-03T10:00:00Z,paid,P2,,,10000,PHP
    10,2027-01-04T09:00:00Z,reversed,P2,,,40000,PHP
    11,2027-01-03T09:00:00Z,paid,P3,,,560000,PHP
    12,2027-01-03T10:00:00Z,reversed,P3,,,560000,PHP
    13,2027-01-03T09:00:00Z,paid,P4,,,560000,PHP
    14,2027-01-03T10:00:00Z,cancelled,P4,,,,
    15,2027-01-04T09:00:00Z,reversed,P4,,,560000,PHP
    """
  report = """
    4 remittances: 1 delivered, 1 refunded, 1 pending, 1 to act on

    Overpaid (1)
      Ben Reyes (bank B2; partner P2)
        Promised PHP 5,600.00 for USD 100.00, paid PHP 5,700.00: PHP 100.00 too much.

    Families still waiting (1)
      Cora Lim (bank B3; partner P3)
        PHP 5,600.00, waiting 5 days. Ready on P3.

    Between the firms
           Paid out   Held back  Wired by bank      Bank owes
      PHP 11,300.00  PHP 100.00       PHP 0.00  PHP 11,200.00

    Net amount owed
      The bank owes the partner PHP 11,200.00.
    """
  Command.on(bank, partner).expect_report(report, exit_code: 1)
}

test "a refund can be taken back, and a reversed payout still fixes the promise" with scenarios {
  bank = """
    1,2027-01-02T01:00:00Z,sent,B1,,Ana Cruz,10000,USD,56,PHP
    2,2027-01-02T02:00:00Z,sent,B2,,Ben Reyes,10000,USD,56,PHP
    3,2027-01-02T03:00:00Z,sent,B3,,Cora Lim,10000,USD,56,PHP
    4,2027-01-03T12:00:00Z,refunded,B1,,,10000,USD,,
    5,2027-01-05T09:00:00Z,reversed,B1,,,10000,USD,,
    6,2027-01-03T12:00:00Z,refunded,B2,,,10000,USD,,
    7,2027-01-05T09:00:00Z,reversed,B2,,,6000,USD,,
    8,2027-01-04T09:00:00Z,amended,B3,,,10000,USD,50,PHP
    """
  partner = """
    1,2027-01-02T09:00:00Z,received,P1,,B1,,
    2,2027-01-02T10:00:00Z,received,P2,,B2,,
    3,2027-01-02T11:00:00Z,received,P3,,B3,,
    4,2027-01-03T09:00:00Z,paid,P1,,,560000,PHP
    5,2027-01-03T09:00:00Z,paid,P2,,,560000,PHP
    6,2027-01-03T09:00:00Z,paid,P3,,,500000,PHP
    7,2027-01-03T10:00:00Z,reversed,P3,,,500000,PHP
    8,2027-01-05T09:00:00Z,paid,P3,,,500000,PHP
    """
  report = """
    3 remittances: 1 delivered, 0 refunded, 0 pending, 2 to act on

    Refunded and collected (1)
      Ben Reyes (bank B2; partner P2)
        The sender got USD 40.00 back, and the family collected PHP 5,600.00.

    Short payouts (1)
      Cora Lim (bank B3; partner P3)
        Promised PHP 5,600.00 for USD 100.00, paid PHP 5,000.00: PHP 600.00 short.

    Records that contradict each other (1)
      Cora Lim (bank B3; partner P3)
        PHP 5,000.00 was collected, and its terms were changed after money had moved.

    Between the firms
           Paid out      Held back  Wired by bank     Bank owes
      PHP 16,200.00  PHP 10,600.00       PHP 0.00  PHP 5,600.00

    Net amount owed
      The bank owes the partner PHP 5,600.00.
    """
  Command.on(bank, partner).expect_report(report, exit_code: 1)
}

test "no reversal counts if one finds too little to take" with scenarios {
  bank = """
    1,2027-01-02T01:00:00Z,sent,B1,,Ana Cruz,10000,USD,56,PHP
    2,2027-01-02T02:00:00Z,sent,B2,,Ben Reyes,10000,USD,56,PHP
    3,2027-01-02T03:00:00Z,sent,B3,,Cora Lim,10000,USD,56,PHP
    """
  partner = """
    1,2027-01-02T09:00:00Z,received,P1,,B1,,
    2,2027-01-02T10:00:00Z,received,P2,,B2,,
    3,2027-01-02T11:00:00Z,received,P3,,B3,,
    4,2027-01-03T09:00:00Z,paid,P1,,,560000,PHP
    5,2027-01-04T09:00:00Z,reversed,P1,,,100000,PHP
    6,2027-01-05T09:00:00Z,reversed,P1,,,460001,PHP
    7,2027-01-03T08:00:00Z,reversed,P2,,,560000,PHP
    8,2027-01-03T09:00:00Z,paid,P2,,,560000,PHP
    9,2027-01-03T09:00:00Z,paid,P3,,,560000,PHP
    10,2027-01-04T09:00:00Z,reversed,P3,,,10000,USD
    """
  report = """
    3 remittances: 0 delivered, 0 refunded, 0 pending, 3 to act on

    Records that contradict each other (3)
      Ana Cruz (bank B1; partner P1)
        PHP 5,600.00 was collected, and more was reversed than was paid or refunded.
      Ben Reyes (bank B2; partner P2)
        PHP 5,600.00 was collected, and more was reversed than was paid or refunded.
      Cora Lim (bank B3; partner P3)
        PHP 5,600.00 was collected, and more was reversed than was paid or refunded.

    Between the firms
           Paid out      Held back  Wired by bank  Bank owes
      PHP 16,800.00  PHP 16,800.00       PHP 0.00   PHP 0.00

    Net amount owed
      Neither firm owes the other anything.
    """
  Command.on(bank, partner).expect_report(report, exit_code: 1)
}
