// Payouts on orders that the bank has replaced.
import server/scenarios
import /src/main { Command, january_11 }

test "a payout on a replaced order is listed if the recipient has changed" with scenarios {
  bank = """
    1,2027-01-02T01:00:00Z,sent,B1,,Ana Cruz,10000,USD,56,PHP
    2,2027-01-03T09:00:00Z,reissued,B1R,B1,Ben Reyes,,,,
    """
  partner = """
    1,2027-01-02T09:00:00Z,received,P1,,B1,,
    2,2027-01-04T09:00:00Z,paid,P1,,,560000,PHP
    """
  report = """
    1 remittance: 0 delivered, 0 refunded, 0 pending, 1 to act on

    Collected, but cancelled or reissued by the bank (1)
      Ben Reyes (bank B1, B1R; partner P1)
        PHP 5,600.00 was collected on a replaced order, and the recipient has changed. Check who collected it.

    Between the firms
          Paid out  Held back  Wired by bank     Bank owes
      PHP 5,600.00   PHP 0.00       PHP 0.00  PHP 5,600.00

    Net amount owed
      The bank owes the partner PHP 5,600.00.
    """
  Command.on(bank, partner).expect_report(report, exit_code: 1)
}

test "an order is judged by what its own reference had quoted when it was paid" with scenarios {
  bank = """
    1,2027-01-02T01:00:00Z,sent,B1,,Ana Cruz,10000,USD,56,PHP
    2,2027-01-03T09:00:00Z,reissued,B1R,B1,Ben Reyes,,,,
    3,2027-01-02T02:00:00Z,sent,B2,,Cora Lim,10000,USD,56,PHP
    4,2027-01-03T09:00:00Z,reissued,B2R,B2,Cora Lim,,,,
    5,2027-01-02T03:00:00Z,sent,B3,,Jose Ryes,10000,USD,56,PHP
    6,2027-01-03T09:00:00Z,reissued,B3R,B3,Jose Reyes,,,,
    7,2027-01-05T09:00:00Z,completed,B3R,,,,,,
    8,2027-01-02T04:00:00Z,sent,B4,,Dan Uy,10000,USD,56,PHP
    9,2027-01-03T09:00:00Z,reissued,B4R,B4,Eva Tan,,,,
    10,2027-01-02T05:00:00Z,sent,B5,,Fe Go,10000,USD,56,PHP
    11,2027-01-03T09:00:00Z,reissued,B5R,B5,Gil Sy,,,,
    12,2027-01-02T06:00:00Z,sent,B6,,Hana Ong,10000,USD,56,PHP
    13,2027-01-03T09:00:00Z,reissued,B6R,B6,Ian Yap,,,,
    """
  partner = """
    1,2027-01-02T09:00:00Z,received,P1,,B1,,
    2,2027-01-03T10:00:00Z,amended,P1,,B1R,,
    3,2027-01-04T09:00:00Z,paid,P1,,,560000,PHP
    4,2027-01-02T10:00:00Z,received,P2,,B2,,
    5,2027-01-04T09:00:00Z,paid,P2,,,560000,PHP
    6,2027-01-02T11:00:00Z,received,P3,,B3,,
    7,2027-01-04T09:00:00Z,paid,P3,,,560000,PHP
    8,2027-01-02T12:00:00Z,received,P4,,B4,,
    9,2027-01-03T10:00:00Z,received,P4R,,B4R,,
    10,2027-01-04T09:00:00Z,paid,P4,,,560000,PHP
    11,2027-01-04T10:00:00Z,cancelled,P4R,,,,
    12,2027-01-02T13:00:00Z,received,P5,,B5,,
    13,2027-01-04T09:00:00Z,paid,P5,,,560000,PHP
    14,2027-01-04T10:00:00Z,amended,P5,,B5R,,
    15,2027-01-02T14:00:00Z,received,P6,,B6,,
    16,2027-01-03T10:00:00Z,reissued,P6R,P6,,,
    17,2027-01-04T09:00:00Z,paid,P6R,,,560000,PHP
    """
  report = """
    6 remittances: 4 delivered, 0 refunded, 0 pending, 2 to act on

    Collected, but cancelled or reissued by the bank (2)
      Eva Tan (bank B4, B4R; partner P4, P4R)
        PHP 5,600.00 was collected on a replaced order, and the recipient has changed. Check who collected it.
      Gil Sy (bank B5, B5R; partner P5)
        PHP 5,600.00 was collected on a replaced order, and the recipient has changed. Check who collected it.

    Between the firms
           Paid out  Held back  Wired by bank      Bank owes
      PHP 33,600.00   PHP 0.00       PHP 0.00  PHP 33,600.00

    Net amount owed
      The bank owes the partner PHP 33,600.00.
    """
  Command.on(bank, partner).expect_report(report, exit_code: 1)
}

test "completing a replaced order doesn't vouch for a new recipient" with scenarios {
  bank = """
    1,2027-01-01T00:00:00Z,sent,B1,,Ana Cruz,20000,USD,56.10,PHP
    2,2027-01-02T00:00:00Z,reissued,B1R,B1,Ben Reyes,,,,
    3,2027-01-04T00:00:00Z,completed,B1,,,,,,
    4,2027-01-01T00:00:00Z,sent,B2,,Cora Lim,20000,USD,56.10,PHP
    5,2027-01-02T00:00:00Z,reissued,B2R,B2,Dan Uy,,,,
    6,2027-01-04T00:00:00Z,completed,B2R,,,,,,
    7,2027-01-01T00:00:00Z,sent,B3,,Elena Ramos,20000,USD,56.10,PHP
    8,2027-01-03T12:00:00Z,reissued,B3R,B3,,,,,
    9,2027-01-04T00:00:00Z,completed,B3,,,,,,
    """
  partner = """
    1,2027-01-01T01:00:00Z,received,P1,,B1,,
    2,2027-01-03T00:00:00Z,paid,P1,,,1122000,PHP
    3,2027-01-01T01:00:00Z,received,P2,,B2,,
    4,2027-01-03T00:00:00Z,paid,P2,,,1122000,PHP
    5,2027-01-01T01:00:00Z,received,P3,,B3,,
    6,2027-01-03T00:00:00Z,paid,P3,,,1122000,PHP
    """
  report = """
    3 remittances: 2 delivered, 0 refunded, 0 pending, 1 to act on

    Collected, but cancelled or reissued by the bank (1)
      Ben Reyes (bank B1, B1R; partner P1)
        PHP 11,220.00 was collected on a replaced order, and the recipient has changed. Check who collected it.

    Between the firms
           Paid out  Held back  Wired by bank      Bank owes
      PHP 33,660.00   PHP 0.00       PHP 0.00  PHP 33,660.00

    Net amount owed
      The bank owes the partner PHP 33,660.00.
    """
  Command.on(bank, partner, january_11).expect_report(report, exit_code: 1)
}

test "completing an order as it's reissued to someone else doesn't deliver it" with scenarios {
  bank = """
    1,2027-01-01T00:00:00Z,sent,B1,,Ana Cruz,20000,USD,56.10,PHP
    2,2027-01-02T00:00:00Z,completed,B1,,,,,,
    3,2027-01-02T00:00:00Z,reissued,B1R,B1,Ben Reyes,,,,
    """
  partner = """
    1,2027-01-01T01:00:00Z,received,P1,,B1,,
    2,2027-01-01T03:00:00Z,paid,P1,,,1122000,PHP
    """
  story = """
    Ben Reyes (bank B1, B1R; partner P1)
      2027-01-01T00:00:00Z  bank     B1   sent: USD 200.00 to pay PHP 11,220.00
      2027-01-01T01:00:00Z  partner  P1   received, for B1
      2027-01-01T03:00:00Z  partner  P1   paid PHP 11,220.00
      2027-01-02T00:00:00Z  bank     B1   marked completed
      2027-01-02T00:00:00Z  bank     B1R  reissued in place of B1
      Collected, but cancelled or reissued by the bank: PHP 11,220.00 was collected, but the bank has reissued it since.
    """
  Command.on(bank, partner, january_11)
    .with_options("--history B1")
    .expect_output(story, exit_code: 1)
}

test "a top-up on the old order doesn't lift the warning about a reissue" with scenarios {
  bank = """
    1,2027-01-01T00:00:00Z,sent,B1,,Ana Cruz,20000,USD,56.10,PHP
    2,2027-01-03T00:00:00Z,reissued,B1R,B1,,,,,
    3,2027-01-01T00:00:00Z,sent,B2,,Cora Lim,20000,USD,56.10,PHP
    4,2027-01-03T00:00:00Z,reissued,B2R,B2,,,,,
    5,2027-01-01T00:00:00Z,sent,B3,,Elena Ramos,20000,USD,56.10,PHP
    6,2027-01-03T00:00:00Z,reissued,B3R,B3,,,,,
    7,2027-01-05T00:00:00Z,completed,B3R,,,,,,
    """
  partner = """
    1,2027-01-01T01:00:00Z,received,P1,,B1,,
    2,2027-01-02T00:00:00Z,paid,P1,,,1100000,PHP
    3,2027-01-04T00:00:00Z,paid,P1,,,22000,PHP
    4,2027-01-01T01:00:00Z,received,P2,,B2,,
    5,2027-01-02T00:00:00Z,paid,P2,,,1100000,PHP
    6,2027-01-04T00:00:00Z,paid,P2,,B2R,22000,PHP
    7,2027-01-01T01:00:00Z,received,P3,,B3,,
    8,2027-01-02T00:00:00Z,paid,P3,,,1100000,PHP
    9,2027-01-04T00:00:00Z,paid,P3,,,22000,PHP
    """
  report = """
    3 remittances: 2 delivered, 0 refunded, 0 pending, 1 to act on

    Collected, but cancelled or reissued by the bank (1)
      Ana Cruz (bank B1, B1R; partner P1)
        PHP 11,220.00 was collected, but the bank has reissued it since.

    Between the firms
           Paid out  Held back  Wired by bank      Bank owes
      PHP 33,660.00   PHP 0.00       PHP 0.00  PHP 33,660.00

    Net amount owed
      The bank owes the partner PHP 33,660.00.
    """
  Command.on(bank, partner, january_11).expect_report(report, exit_code: 1)
}
