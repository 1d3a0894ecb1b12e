// Which terms a payout is held to.
import server/scenarios
import /src/main { Command, january_11 }

test "a repriced reissue doesn't make a short payout right" with scenarios {
  bank = """
    1,2027-01-02T01:00:00Z,sent,B1,,Ana Cruz,10000,USD,56,PHP
    2,2027-01-03T09:00:00Z,reissued,B1R,B1,,10000,USD,50,PHP
    """
  partner = """
    1,2027-01-02T09:00:00Z,received,P1,,B1,,
    2,2027-01-03T10:00:00Z,reissued,P1R,P1,B1R,,
    3,2027-01-04T09:00:00Z,paid,P1R,,,500000,PHP
    """
  report = """
    1 remittance: 0 delivered, 0 refunded, 0 pending, 1 to act on

    Short payouts (1)
      Ana Cruz (bank B1, B1R; partner P1, P1R)
        Promised PHP 5,600.00 for USD 100.00, paid PHP 5,000.00: PHP 600.00 short.

    Between the firms
          Paid out  Held back  Wired by bank     Bank owes
      PHP 5,000.00   PHP 0.00       PHP 0.00  PHP 5,000.00

    Net amount owed
      The bank owes the partner PHP 5,000.00.
    """
  Command.on(bank, partner).expect_report(report, exit_code: 1)
}

test "a top-up, an amendment, a new amount or a higher rate follows a reissue" with scenarios {
  bank = """
    1,2027-01-02T01:00:00Z,sent,B1,,Ana Cruz,10000,USD,56,PHP
    2,2027-01-03T09:00:00Z,reissued,B1R,B1,,10000,USD,50,PHP
    3,2027-01-02T02:00:00Z,sent,B2,,Ben Reyes,10000,USD,56,PHP
    4,2027-01-03T09:00:00Z,reissued,B2R,B2,,10000,USD,50,PHP
    5,2027-01-03T10:00:00Z,amended,B2R,,,10000,USD,50,PHP
    6,2027-01-02T03:00:00Z,sent,B3,,Cora Lim,10000,USD,56,PHP
    7,2027-01-03T09:00:00Z,reissued,B3R,B3,,20000,USD,50,PHP
    8,2027-01-02T04:00:00Z,sent,B4,,Dan Uy,10000,USD,56,PHP
    9,2027-01-03T09:00:00Z,reissued,B4R,B4,,10000,USD,58,PHP
    10,2027-01-03T10:00:00Z,reissued,B4S,B4R,,10000,USD,57,PHP
    """
  partner = """
    1,2027-01-02T09:00:00Z,received,P1,,B1,,
    2,2027-01-04T09:00:00Z,paid,P1,,,500000,PHP
    3,2027-01-05T09:00:00Z,paid,P1,,,60000,PHP
    4,2027-01-02T10:00:00Z,received,P2,,B2,,
    5,2027-01-04T09:00:00Z,paid,P2,,,500000,PHP
    6,2027-01-02T11:00:00Z,received,P3,,B3,,
    7,2027-01-04T09:00:00Z,paid,P3,,,1000000,PHP
    8,2027-01-02T12:00:00Z,received,P4,,B4,,
    """
  report = """
    4 remittances: 3 delivered, 0 refunded, 1 pending, 0 to act on

    Families still waiting (1)
      Dan Uy (bank B4, B4R, B4S; partner P4)
        PHP 5,800.00, waiting 5 days. Ready on P4.

    Between the firms
           Paid out  Held back  Wired by bank      Bank owes
      PHP 20,600.00   PHP 0.00       PHP 0.00  PHP 20,600.00

    Net amount owed
      The bank owes the partner PHP 20,600.00.
    """
  Command.on(bank, partner).expect_report(report, exit_code: 0)
}

test "an amendment at the moment of a short payout or refund doesn't hide it" with scenarios {
  bank = """
    1,2027-01-02T01:00:00Z,sent,B1,,Ana Cruz,10000,USD,56,PHP
    2,2027-01-04T00:00:00Z,amended,B1,,,10000,USD,50,PHP
    3,2027-01-02T02:00:00Z,sent,B2,,Ben Reyes,10000,USD,56,PHP
    4,2027-01-04T00:00:00Z,amended,B2,,,8000,USD,56,PHP
    5,2027-01-04T00:00:00Z,refunded,B2,,,8000,USD,,
    6,2027-01-02T03:00:00Z,sent,B3,,Cora Lim,10000,USD,56,PHP
    7,2027-01-03T23:59:59Z,amended,B3,,,10000,USD,50,PHP
    8,2027-01-02T04:00:00Z,sent,B4,,Dan Uy,10000,USD,56,PHP
    9,2027-01-04T00:00:00Z,amended,B4,,,10000,USD,56,PHP
    """
  partner = """
    1,2027-01-02T09:00:00Z,received,P1,,B1,,
    2,2027-01-04T00:00:00Z,paid,P1,,,500000,PHP
    3,2027-01-02T10:00:00Z,received,P2,,B2,,
    4,2027-01-03T09:00:00Z,cancelled,P2,,,,
    5,2027-01-02T11:00:00Z,received,P3,,B3,,
    6,2027-01-04T00:00:00Z,paid,P3,,,500000,PHP
    7,2027-01-02T12:00:00Z,received,P4,,B4,,
    8,2027-01-04T00:00:00Z,paid,P4,,,560000,PHP
    """
  report = """
    4 remittances: 2 delivered, 0 refunded, 0 pending, 2 to act on

    Short payouts (1)
      Ana Cruz (bank B1; partner P1)
        Promised PHP 5,600.00 for USD 100.00, paid PHP 5,000.00: PHP 600.00 short.

    Refunded the wrong amount (1)
      Ben Reyes (bank B2; partner P2)
        USD 100.00 was sent, but USD 80.00 was refunded.

    Records that contradict each other (2)
      Ana Cruz (bank B1; partner P1)
        PHP 5,000.00 was collected, and its terms were changed after money had moved.
      Ben Reyes (bank B2; partner P2)
        USD 80.00 was refunded, and its terms were changed after money had moved.

    Between the firms
           Paid out     Held back  Wired by bank      Bank owes
      PHP 15,600.00  PHP 5,000.00       PHP 0.00  PHP 10,600.00

    Net amount owed
      The bank owes the partner PHP 10,600.00.
    """
  Command.on(bank, partner).expect_report(report, exit_code: 1)
}

test "an amendment under a replaced reference still sets the promise" with scenarios {
  bank = """
    1,2027-01-02T02:00:00Z,sent,B2,,Ben Reyes,10000,USD,56,PHP
    2,2027-01-03T09:00:00Z,reissued,B2R,B2,,,,,
    3,2027-01-03T10:00:00Z,amended,B2,,,10000,USD,55,PHP
    """
  partner = """
    1,2027-01-02T10:00:00Z,received,P2,,B2,,
    2,2027-01-04T09:00:00Z,paid,P2,,,550000,PHP
    """
  report = """
    1 remittance: 1 delivered, 0 refunded, 0 pending, 0 to act on

    Between the firms
          Paid out  Held back  Wired by bank     Bank owes
      PHP 5,500.00   PHP 0.00       PHP 0.00  PHP 5,500.00

    Net amount owed
      The bank owes the partner PHP 5,500.00.
    """
  Command.on(bank, partner).expect_report(report, exit_code: 0)
}

test "a promise between two smallest units is kept by either, and by no other" with scenarios {
  bank = """
    1,2027-01-01T00:00:00Z,sent,B1,,Ana Cruz,3333,USD,56.105,PHP
    2,2027-01-02T00:00:00Z,sent,B2,,Ben Reyes,3333,USD,56.105,PHP
    3,2027-01-03T00:00:00Z,sent,B3,,Cora Lim,3333,USD,56.105,PHP
    4,2027-01-04T00:00:00Z,sent,B4,,Dan Uy,3333,USD,56.105,PHP
    """
  partner = """
    1,2027-01-05T00:00:00Z,paid,P1,,B1,186996,PHP
    2,2027-01-05T00:00:00Z,paid,P2,,B2,186997,PHP
    3,2027-01-05T00:00:00Z,paid,P3,,B3,186998,PHP
    4,2027-01-05T00:00:00Z,paid,P4,,B4,186999,PHP
    """
  report = """
    4 remittances: 2 delivered, 0 refunded, 0 pending, 2 to act on

    Short payouts (1)
      Ana Cruz (bank B1; partner P1)
        Promised PHP 1,869.97 for USD 33.33, paid PHP 1,869.96: PHP 0.01 short.

    Overpaid (1)
      Dan Uy (bank B4; partner P4)
        Promised PHP 1,869.97 for USD 33.33, paid PHP 1,869.99: PHP 0.01 too much.

    Between the firms
          Paid out  Held back  Wired by bank     Bank owes
      PHP 7,479.90   PHP 0.01       PHP 0.00  PHP 7,479.89

    Net amount owed
      The bank owes the partner PHP 7,479.89.
    """
  Command.on(bank, partner, january_11).expect_report(report, exit_code: 1)
}
