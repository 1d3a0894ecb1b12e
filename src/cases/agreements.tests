// Agreements, and the cases that they close.
import server/scenarios
import /src/main { Command, agreements_header, january_11, rates_header, settlements_header }

test "an agreement needs a row of the partner's under its reference" with scenarios {
  bank = """
    1,2027-01-02T01:00:00Z,sent,B1,,Ana Cruz,10000,USD,56,PHP
    """
  partner = """
    1,2027-01-02T09:00:00Z,received,P1,,B1,,
    2,2027-01-03T09:00:00Z,paid,P1,,,560000,PHP
    3,2027-01-04T09:00:00Z,paid,P1,,,560000,PHP
    """
  (more_rows, ref) = each(("", "B1"), ("\n4,2027-01-02T09:00:00Z,reissued,P1,P0,,,", "P0"))
  agreed = "1,P1,bank,280000,PHP\n2,{ref},partner,280000,PHP"
  Command.on(bank, partner + more_rows)
    .with_agreements(agreed)
    .with_options(each("", "--history B1"))
    .expect_refusal("agreed.csv, line 3: the partner has no record under {ref}")
}

test "an agreements file with no rows still adds the count and the column" with scenarios {
  command = Command.sample().with_file("agreed.csv", agreements_header)
  printed = command.with_options("--agreements agreed.csv").run().stdout
  expect printed.contains("1 refunded, 0 closed, 3 pending") and printed.contains("Written off")
}

test "agreements in overlapping files close cases, and reach the net amount" with scenarios {
  bank = """
    1,2027-01-02T01:00:00Z,sent,B1,,Ana Cruz,10000,USD,56,PHP
    2,2027-01-02T02:00:00Z,sent,B2,,Ben Reyes,10000,USD,56,PHP
    3,2027-01-02T03:00:00Z,sent,B3,,Cora Lim,10000,USD,56,PHP
    4,2027-01-03T12:00:00Z,refunded,B2,,,10000,USD,,
    """
  partner = """
    1,2027-01-02T09:00:00Z,received,P1,,B1,,
    2,2027-01-02T10:00:00Z,received,P2,,B2,,
    3,2027-01-02T11:00:00Z,received,P3,,B3,,
    4,2027-01-03T09:00:00Z,paid,P1,,,560000,PHP
    5,2027-01-04T09:00:00Z,paid,P1,,,560000,PHP
    6,2027-01-03T09:00:00Z,paid,P2,,,560000,PHP
    7,2027-01-03T09:00:00Z,paid,P3,,,560000,PHP
    8,2027-01-03T09:00:00Z,paid,P9,,,100000,PHP
    """
  agreed = """
    1,P1,bank,280000,PHP
    2,P1,partner,280000,PHP
    """
  more = """
    2,P1,partner,280000,PHP
    3,P2,bank,560000,PHP
    4,P9,partner,100000,PHP
    """
  report = """
    4 remittances: 1 delivered, 0 refunded, 3 closed, 0 pending, 0 to act on

    Between the firms
           Paid out  Held back   Written off  Wired by bank      Bank owes
      PHP 23,400.00   PHP 0.00  PHP 3,800.00   PHP 5,600.00  PHP 14,000.00

    Net amount owed
      PHP 14,000.00 is USD 250.00 at the recorded rate.
      The bank owes the partner USD 250.00.
    """
  Command.on(bank, partner)
    .with_agreements(agreed)
    .with_file("more.csv", "{agreements_header}\n{more}\n")
    .with_file("wires.csv", "{settlements_header}\n1,bank,560000,PHP,,\n")
    .with_file("rates.csv", "{rates_header}\nUSD,56,PHP\n")
    .with_options("--agreements more.csv --settlements wires.csv --net-in USD --rates rates.csv")
    .expect_report(report, exit_code: 0)
}

test "agreements that don't fit count for nothing, and need action" with scenarios {
  bank = """
    1,2027-01-02T01:00:00Z,sent,B1,,Ana Cruz,10000,USD,56,PHP
    2,2027-01-02T02:00:00Z,sent,B2,,Ben Reyes,10000,USD,56,PHP
    3,2027-01-02T03:00:00Z,sent,B3,,Cora Lim,10000,USD,56,PHP
    """
  partner = """
    1,2027-01-02T09:00:00Z,received,P1,,B1,,
    2,2027-01-02T10:00:00Z,received,P2,,B2,,
    3,2027-01-02T11:00:00Z,received,P3,,B3,,
    4,2027-01-03T09:00:00Z,paid,P1,,,560000,PHP
    5,2027-01-04T09:00:00Z,paid,P1,,,560000,PHP
    6,2027-01-06T09:00:00Z,reversed,P1,,,400000,PHP
    7,2027-01-03T09:00:00Z,paid,P2,,,560000,PHP
    8,2027-01-03T10:00:00Z,cancelled,P2,,,,
    9,2027-01-03T09:00:00Z,paid,P3,,,560000,PHP
    """
  agreed = """
    1,P1,bank,100000,PHP
    2,P1,partner,460000,PHP
    3,P2,bank,560000,PHP
    4,P3,bank,100,USD
    """
  report = """
    3 remittances: 0 delivered, 0 refunded, 0 closed, 0 pending, 3 to act on

    Double payments (1)
      Ana Cruz (bank B1; partner P1)
        Paid 2 times. Promised PHP 5,600.00 for USD 100.00, paid PHP 7,200.00: PHP 1,600.00 too much.

    Records that contradict each other (1)
      Ben Reyes (bank B2; partner P2)
        PHP 5,600.00 was collected, and the partner cancelled a reference that it had paid.

    Agreements that don't fit (3)
      Ana Cruz (bank B1; partner P1)
        The firms agreed on PHP 5,600.00, but PHP 1,600.00 is held back.
      Ben Reyes (bank B2; partner P2)
        The partner has cancelled a payout, and must reverse it first.
      Cora Lim (bank B3; partner P3)
        The firms agreed on USD 1.00, but USD 0.00 is held back.

    Between the firms
           Paid out     Held back  Written off  Wired by bank      Bank owes
      PHP 18,400.00  PHP 7,200.00     PHP 0.00       PHP 0.00  PHP 11,200.00

    Net amount owed
      The bank owes the partner PHP 11,200.00.
    """
  Command.on(bank, partner).with_agreements(agreed).expect_report(report, exit_code: 1)
}

test "cash held back, a shortfall or a spare reference keeps a case open" with scenarios {
  bank = """
    1,2027-01-02T01:00:00Z,sent,B1,,Ana Cruz,10000,USD,56,PHP
    2,2027-01-02T02:00:00Z,sent,B2,,Ben Reyes,10000,USD,56,PHP
    3,2027-01-02T03:00:00Z,sent,B3,,Cora Lim,10000,USD,56,PHP
    4,2027-01-03T12:00:00Z,refunded,B2,,,2000,USD,,
    5,2027-01-03T12:00:00Z,refunded,B3,,,10000,USD,,
    """
  partner = """
    1,2027-01-02T09:00:00Z,received,P1,,B1,,
    2,2027-01-02T10:00:00Z,received,P2,,B2,,
    3,2027-01-02T11:00:00Z,received,P3,,B3,,
    4,2027-01-03T09:00:00Z,paid,P1,,,560000,PHP
    5,2027-01-04T09:00:00Z,paid,P1,,,560000,PHP
    6,2027-01-06T09:00:00Z,paid,P1,,,560000,PHP
    7,2027-01-03T09:00:00Z,paid,P2,,,300000,PHP
    8,2027-01-03T09:00:00Z,paid,P3,,,560000,PHP
    9,2027-01-03T10:00:00Z,received,P3X,,B3,,
    """
  agreed = """
    1,P1,partner,560000,PHP
    2,P2,bank,300000,PHP
    3,P3X,partner,560000,PHP
    """
  report = """
    3 remittances: 0 delivered, 0 refunded, 0 closed, 0 pending, 3 to act on

    Refunded and collected (2)
      Ben Reyes (bank B2; partner P2)
        The sender got USD 20.00 back, and the family collected PHP 3,000.00.
      Cora Lim (bank B3; partner P3, P3X)
        The sender got USD 100.00 back, and the family collected PHP 5,600.00.

    Double payments (1)
      Ana Cruz (bank B1; partner P1)
        Paid 3 times. Promised PHP 5,600.00 for USD 100.00, paid PHP 16,800.00: PHP 11,200.00 too much.

    Short payouts (1)
      Ben Reyes (bank B2; partner P2)
        Promised PHP 5,600.00 for USD 100.00, paid PHP 3,000.00: PHP 2,600.00 short.

    Could still be paid again (1)
      Cora Lim (bank B3; partner P3, P3X)
        PHP 5,600.00 was collected, and the partner would still pay on P3X.

    Between the firms
           Paid out     Held back    Written off  Wired by bank     Bank owes
      PHP 25,400.00  PHP 5,600.00  PHP 11,200.00       PHP 0.00  PHP 8,600.00

    Net amount owed
      The bank owes the partner PHP 8,600.00.
    """
  Command.on(bank, partner).with_agreements(agreed).expect_report(report, exit_code: 1)
}

test "a mistyped void keeps a case open, with all its cash agreed on" with scenarios {
  bank = """
    1,2027-01-02T09:00:00Z,sent,B1,,Ana Cruz,10000,USD,56,PHP
    """
  partner = """
    1,2027-01-02T10:00:00Z,paid,P1,,B1,560000,PHP
    2,2027-01-02T11:00:00Z,reversed,P1,,,5600000,PHP
    """
  agreed = """
    1,P1,partner,560000,PHP
    """
  report = """
    1 remittance: 0 delivered, 0 refunded, 0 closed, 0 pending, 1 to act on

    Records that contradict each other (1)
      Ana Cruz (bank B1; partner P1)
        PHP 5,600.00 was collected, and more was reversed than was paid or refunded.

    Between the firms
          Paid out  Held back   Written off  Wired by bank  Bank owes
      PHP 5,600.00   PHP 0.00  PHP 5,600.00       PHP 0.00   PHP 0.00

    Net amount owed
      Neither firm owes the other anything.
    """
  Command.on(bank, partner).with_agreements(agreed).expect_report(report, exit_code: 1)
}

test "a refund reopens a case that's contradictory or paid in the wrong currency" with scenarios {
  bank = """
    1,2027-01-01T00:00:00Z,sent,B1,,Ana Cruz,20000,USD,56.10,PHP
    2,2027-01-03T00:00:00Z,amended,B1,,,20000,USD,56.20,PHP
    3,2027-01-08T00:00:00Z,cancelled,B1,,,,,,
    4,2027-01-09T00:00:00Z,refunded,B1,,,20000,USD,,
    5,2027-01-01T00:00:00Z,sent,B2,,Cora Lim,20000,USD,56.10,PHP
    6,2027-01-09T00:00:00Z,refunded,B2,,,20000,USD,,
    7,2027-01-01T00:00:00Z,sent,B3,,Elena Ramos,20000,USD,56.10,PHP
    8,2027-01-03T00:00:00Z,amended,B3,,,20000,USD,56.20,PHP
    """
  partner = """
    1,2027-01-01T01:00:00Z,received,P1,,B1,,
    2,2027-01-02T00:00:00Z,paid,P1,,,1122000,PHP
    3,2027-01-01T01:00:00Z,received,P2,,B2,,
    4,2027-01-02T00:00:00Z,paid,P2,,,20000,USD
    5,2027-01-01T01:00:00Z,received,P3,,B3,,
    6,2027-01-02T00:00:00Z,paid,P3,,,1122000,PHP
    """
  agreed = """
    1,P1,bank,1122000,PHP
    2,P2,bank,20000,USD
    3,P3,bank,1122000,PHP
    """
  report = """
    3 remittances: 0 delivered, 0 refunded, 1 closed, 0 pending, 2 to act on

    Refunded and collected (2)
      Ana Cruz (bank B1; partner P1)
        The sender got USD 200.00 back, and the family collected PHP 11,220.00.
      Cora Lim (bank B2; partner P2)
        The sender got USD 200.00 back, and the family collected USD 200.00.

    Paid in the wrong currency (1)
      Cora Lim (bank B2; partner P2)
        Promised PHP 11,220.00 for USD 200.00, paid USD 200.00.

    Records that contradict each other (1)
      Ana Cruz (bank B1; partner P1)
        PHP 11,220.00 was collected, and its terms were changed after money had moved.

    Between the firms
           Paid out  Held back  Written off  Wired by bank      Bank owes
      PHP 22,440.00   PHP 0.00     PHP 0.00       PHP 0.00  PHP 22,440.00
         USD 200.00   USD 0.00     USD 0.00       USD 0.00     USD 200.00

    Net amount owed
      The bank owes the partner PHP 22,440.00.
      The bank owes the partner USD 200.00.
    """
  Command.on(bank, partner, january_11).with_agreements(agreed).expect_report(report, exit_code: 1)
}

test "a case stays open if more was refunded than was sent, or in another currency" with scenarios {
  bank = """
    1,2027-01-01T00:00:00Z,sent,B1,,Ana Cruz,20000,USD,56.10,PHP
    2,2027-01-03T00:00:00Z,refunded,B1,,,20000,USD,,
    3,2027-01-09T00:00:00Z,refunded,B1,,,20000,USD,,
    4,2027-01-01T00:00:00Z,sent,B2,,Cora Lim,20000,USD,56.10,PHP
    5,2027-01-03T00:00:00Z,refunded,B2,,,20000,USD,,
    6,2027-01-08T00:00:00Z,refunded,B2,,,20000,USD,,
    7,2027-01-09T00:00:00Z,reversed,B2,,,20000,USD,,
    8,2027-01-01T00:00:00Z,sent,B3,,Elena Ramos,20000,USD,56.10,PHP
    9,2027-01-03T00:00:00Z,refunded,B3,,,20000,USD,,
    10,2027-01-09T00:00:00Z,refunded,B3,,,18000,EUR,,
    """
  partner = """
    1,2027-01-01T01:00:00Z,received,P1,,B1,,
    2,2027-01-02T00:00:00Z,paid,P1,,,1122000,PHP
    3,2027-01-01T01:00:00Z,received,P2,,B2,,
    4,2027-01-02T00:00:00Z,paid,P2,,,1122000,PHP
    5,2027-01-01T01:00:00Z,received,P3,,B3,,
    6,2027-01-02T00:00:00Z,paid,P3,,,1122000,PHP
    """
  agreed = """
    1,P1,bank,1122000,PHP
    2,P2,bank,1122000,PHP
    3,P3,partner,1122000,PHP
    """
  report = """
    3 remittances: 0 delivered, 0 refunded, 1 closed, 0 pending, 2 to act on

    Refunded and collected (2)
      Ana Cruz (bank B1; partner P1)
        The sender got USD 400.00 back, and the family collected PHP 11,220.00.
      Elena Ramos (bank B3; partner P3)
        The sender got EUR 180.00 and USD 200.00 back, and the family collected PHP 11,220.00.

    Between the firms
           Paid out  Held back    Written off  Wired by bank      Bank owes
      PHP 33,660.00   PHP 0.00  PHP 11,220.00       PHP 0.00  PHP 22,440.00

    Net amount owed
      The bank owes the partner PHP 22,440.00.
    """
  Command.on(bank, partner, january_11).with_agreements(agreed).expect_report(report, exit_code: 1)
}

test "a small refund doesn't settle who collected" with scenarios {
  bank = """
    1,2027-01-01T00:00:00Z,sent,B1,,Ana Cruz,20000,USD,56.10,PHP
    2,2027-01-02T00:00:00Z,reissued,B1R,B1,Ben Reyes,,,,
    3,2027-01-05T00:00:00Z,refunded,B1R,,,500,USD,,
    4,2027-01-01T00:00:00Z,sent,B2,,Cora Lim,20000,USD,56.10,PHP
    5,2027-01-02T00:00:00Z,reissued,B2R,B2,Dan Uy,,,,
    6,2027-01-05T00:00:00Z,refunded,B2R,,,20000,USD,,
    7,2027-01-01T00:00:00Z,sent,B3,,Elena Ramos,20000,USD,56.10,PHP
    8,2027-01-02T00:00:00Z,reissued,B3R,B3,Fe Santos,,,,
    9,2027-01-04T00:00:00Z,completed,B3R,,,,,,
    10,2027-01-05T00:00:00Z,refunded,B3R,,,500,USD,,
    11,2027-01-01T00:00:00Z,sent,B4,,Gina Tan,20000,USD,56.10,PHP
    12,2027-01-02T00:00:00Z,reissued,B4R,B4,Hugo Diaz,,,,
    13,2027-01-04T00:00:00Z,completed,B4,,,,,,
    14,2027-01-05T00:00:00Z,refunded,B4R,,,500,USD,,
    """
  partner = """
    1,2027-01-01T01:00:00Z,received,P1,,B1,,
    2,2027-01-03T00:00:00Z,paid,P1,,,1122000,PHP
    3,2027-01-01T01:00:00Z,received,P2,,B2,,
    4,2027-01-03T00:00:00Z,paid,P2,,,1122000,PHP
    5,2027-01-01T01:00:00Z,received,P3,,B3,,
    6,2027-01-03T00:00:00Z,paid,P3,,,1122000,PHP
    7,2027-01-01T01:00:00Z,received,P4,,B4,,
    8,2027-01-03T00:00:00Z,paid,P4,,,1122000,PHP
    """
  agreed = """
    1,P1,partner,1122000,PHP
    2,P2,partner,1122000,PHP
    3,P3,bank,1122000,PHP
    4,P4,partner,1122000,PHP
    """
  report = """
    4 remittances: 0 delivered, 0 refunded, 2 closed, 0 pending, 2 to act on

    Refunded and collected (2)
      Ben Reyes (bank B1, B1R; partner P1)
        The sender got USD 5.00 back, and the family collected PHP 11,220.00.
      Hugo Diaz (bank B4, B4R; partner P4)
        The sender got USD 5.00 back, and the family collected PHP 11,220.00.

    Between the firms
           Paid out  Held back    Written off  Wired by bank      Bank owes
      PHP 44,880.00   PHP 0.00  PHP 33,660.00       PHP 0.00  PHP 11,220.00

    Net amount owed
      The bank owes the partner PHP 11,220.00.
    """
  Command.on(bank, partner, january_11).with_agreements(agreed).expect_report(report, exit_code: 1)
}
