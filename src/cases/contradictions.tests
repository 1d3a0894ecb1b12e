// Records that contradict each other.
import server/scenarios
import /src/main { Command, january_11 }

test "a payout that the partner cancels is held back" with scenarios {
  bank = """
    1,2027-01-02T01:00:00Z,sent,B1,,Ana Cruz,10000,USD,56,PHP
    """
  partner = """
    1,2027-01-02T09:00:00Z,received,P1,,B1,,
    2,2027-01-03T09:00:00Z,paid,P1,,,560000,PHP
    3,2027-01-03T10:00:00Z,cancelled,P1,,,,
    """
  report = """
    1 remittance: 0 delivered, 0 refunded, 0 pending, 1 to act on

    Records that contradict each other (1)
      Ana Cruz (bank B1; partner P1)
        PHP 5,600.00 was collected, and the partner cancelled a reference that it had paid.

    Between the firms
          Paid out     Held back  Wired by bank  Bank owes
      PHP 5,600.00  PHP 5,600.00       PHP 0.00   PHP 0.00

    Net amount owed
      Neither firm owes the other anything.
    """
  Command.on(bank, partner).expect_report(report, exit_code: 1)
}

test "only a cancellation of the paid reference, at or after its payout, contradicts"
    with scenarios {
  bank = """
    1,2027-01-02T01:00:00Z,sent,B1,,Ana Cruz,10000,USD,56,PHP
    2,2027-01-02T02:00:00Z,sent,B2,,Ben Reyes,10000,USD,56,PHP
    3,2027-01-02T03:00:00Z,sent,B3,,Cora Lim,10000,USD,56,PHP
    4,2027-01-02T04:00:00Z,sent,B4,,Dan Uy,10000,USD,56,PHP
    5,2027-01-04T09:00:00Z,refunded,B4,,,10000,USD,,
    """
  partner = """
    1,2027-01-02T09:00:00Z,received,P1,,B1,,
    2,2027-01-03T09:00:00Z,cancelled,P1,,,,
    3,2027-01-03T09:00:00Z,paid,P1,,,560000,PHP
    4,2027-01-02T10:00:00Z,received,P2,,B2,,
    5,2027-01-03T09:00:00Z,cancelled,P2,,,,
    6,2027-01-03T10:00:00Z,received,P2,,B2,,
    7,2027-01-03T11:00:00Z,paid,P2,,,560000,PHP
    8,2027-01-02T11:00:00Z,received,P3,,B3,,
    9,2027-01-02T12:00:00Z,received,P3X,,B3,,
    10,2027-01-03T09:00:00Z,paid,P3,,,560000,PHP
    11,2027-01-03T10:00:00Z,cancelled,P3X,,,,
    12,2027-01-02T13:00:00Z,received,P4,,B4,,
    13,2027-01-03T09:00:00Z,paid,P4,,,560000,PHP
    14,2027-01-03T10:00:00Z,cancelled,P4,,,,
    """
  report = """
    4 remittances: 2 delivered, 0 refunded, 0 pending, 2 to act on

    Refunded and collected (1)
      Dan Uy (bank B4; partner P4)
        The sender got USD 100.00 back, and the family collected PHP 5,600.00.

    Records that contradict each other (2)
      Ana Cruz (bank B1; partner P1)
        PHP 5,600.00 was collected, and the partner cancelled a reference that it had paid.
      Dan Uy (bank B4; partner P4)
        PHP 5,600.00 was collected, and the partner cancelled a reference that it had paid.

    Between the firms
           Paid out      Held back  Wired by bank      Bank owes
      PHP 22,400.00  PHP 11,200.00       PHP 0.00  PHP 11,200.00

    Net amount owed
      The bank owes the partner PHP 11,200.00.
    """
  Command.on(bank, partner).expect_report(report, exit_code: 1)
}

test "each contradiction in the bank's records has its own reason" with scenarios {
  bank = """
    1,2027-01-01T00:00:00Z,sent,B1,,Ana Cruz,20000,USD,56.10,PHP
    2,2027-01-01T01:00:00Z,sent,B2,,Ben Reyes,20000,USD,56.10,PHP
    3,2027-01-02T00:00:00Z,sent,B3,,Cora Lim,20000,USD,56.10,PHP
    4,2027-01-03T00:00:00Z,amended,B3,,,20000,USD,56.20,PHP
    5,2027-01-03T00:00:00Z,amended,B3,,,20000,USD,56.30,PHP
    6,2027-01-03T00:00:00Z,sent,B4,,Dan Uy,20000,USD,56.10,PHP
    7,2027-01-04T00:00:00Z,refunded,B4,,,20000,USD,,
    8,2027-01-05T00:00:00Z,reissued,B4R,B4,,,,,
    9,2027-01-04T00:00:00Z,sent,B5,,Elena Ramos,20000,USD,56.10,PHP
    10,2027-01-05T00:00:00Z,reissued,B5R,B5,,,,,
    11,2027-01-05T01:00:00Z,reissued,B5S,B5,,,,,
    12,2027-01-06T00:00:00Z,sent,B6,,Fe Santos,20000,USD,56.10,PHP
    """
  partner = """
    1,2027-01-01T02:00:00Z,received,P1,,B1,,
    2,2027-01-02T00:00:00Z,paid,P1,,B2,1122000,PHP
    3,2027-01-02T01:00:00Z,received,P3,,B3,,
    4,2027-01-06T00:00:00Z,paid,P5,,B5R,1122000,PHP
    5,2027-01-05T00:00:00Z,paid,P6,,B6,1122000,PHP
    """
  report = """
    5 remittances: 0 delivered, 0 refunded, 0 pending, 5 to act on

    Records that contradict each other (5)
      Ben Reyes (bank B1, B2; partner P1)
        PHP 11,220.00 was collected, and it links more than one sent record.
      Cora Lim (bank B3; partner P3)
        Nothing was collected, and the bank gave it different terms at the same moment.
      Dan Uy (bank B4, B4R; partner none)
        USD 200.00 was refunded, and the bank reissued it after refunding it.
      Elena Ramos (bank B5, B5R, B5S; partner P5)
        PHP 11,220.00 was collected, and the bank's reissues fork, loop or reuse a reference.
      Fe Santos (bank B6; partner P6)
        PHP 11,220.00 was collected, and it was paid out before it was sent.

    Families still waiting (1)
      Cora Lim (bank B3; partner P3)
        An unclear amount, waiting 9 days. Ready on P3.

    Between the firms
           Paid out      Held back  Wired by bank  Bank owes
      PHP 33,660.00  PHP 33,660.00       PHP 0.00   PHP 0.00

    Net amount owed
      Neither firm owes the other anything.
    """
  Command.on(bank, partner, january_11).expect_report(report, exit_code: 1)
}
