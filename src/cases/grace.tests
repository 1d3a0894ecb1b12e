// Remittances that --grace puts off.
import server/scenarios
import /src/main { Command, CutoffTimes, january_11, sample_cutoffs }

test "grace is a whole number of hours from 1 to 720" with scenarios {
  hours =
    each("0", "721", "-1", "1.5", "2h", "1e2", "0x10", "1_0", "99999999999999999999", "''", "")
  bank = "1,2027-01-07T11:00:00Z,sent,B1,,Ana Cruz,10000,USD,56,PHP"
  refused = Command.on(bank, "").with_options("--grace {hours}").run()
  expect refused.exit_code == 2 and refused.stdout.is_empty()
  expect refused.stderr.contains("--grace")
}

test "a remittance is put off until the very second that its grace ends" with scenarios {
  bank = """
    1,2027-01-07T10:00:00Z,sent,B1,,Ana Cruz,10000,USD,56,PHP
    2,2027-01-07T10:00:01Z,sent,B2,,Ben Reyes,10000,USD,56,PHP
    3,2027-01-07T11:00:00Z,sent,B3,,Cora Lim,10000,USD,56,PHP
    """
  report = """
    3 remittances: 0 delivered, 0 refunded, 2 pending, 1 to act on

    Neither refunded nor collected (1)
      Ana Cruz (bank B1; partner none)
        USD 100.00 was sent, but the partner has no record of it.

    Still settling (2)
      Ben Reyes (bank B2; partner none)
        Give it until 2027-01-07T12:00:01Z.
      Cora Lim (bank B3; partner none)
        Give it until 2027-01-07T13:00:00Z.

    Between the firms
      Nothing has been paid out or wired.

    Net amount owed
      Neither firm owes the other anything.
    """
  Command.on(bank, "").with_options("--grace 2").expect_report(report, exit_code: 1)
}

test "grace runs from either firm's latest record, and leaves what needs no action" with scenarios {
  bank = """
    1,2027-01-02T09:00:00Z,sent,B1,,Ana Cruz,10000,USD,56,PHP
    2,2027-01-04T09:00:00Z,cancelled,B1,,,,,,
    3,2027-01-06T09:00:00Z,sent,B2,,Ben Reyes,10000,USD,56,PHP
    4,2027-01-06T10:00:00Z,sent,B3,,Cora Lim,10000,USD,56,PHP
    5,2027-01-06T11:00:00Z,sent,B4,,Dan Uy,10000,USD,56,PHP
    """
  partner = """
    1,2027-01-02T10:00:00Z,received,P1,,B1,,
    2,2027-01-05T08:30:00Z,cancelled,P1,,,,
    3,2027-01-06T12:00:00Z,received,P2,,B2,,
    4,2027-01-06T12:00:00Z,received,P3,,B3,,
    5,2027-01-07T15:00:00Z,cancelled,P3,,,,
    6,2027-01-07T09:00:00Z,paid,P4,,B4,560000,PHP
    """
  report = """
    4 remittances: 1 delivered, 0 refunded, 3 pending, 0 to act on

    Families still waiting (1)
      Ben Reyes (bank B2; partner P2)
        PHP 5,600.00, waiting 1 day. Ready on P2.

    Too early to tell (1)
      Cora Lim (bank B3; partner P3)
        USD 100.00 isn't refunded yet, but the partner cancelled it after the bank's cutoff.

    Still settling (1)
      Ana Cruz (bank B1; partner P1)
        Give it until 2027-01-08T08:30:00Z.

    Between the firms
          Paid out  Held back  Wired by bank     Bank owes
      PHP 5,600.00   PHP 0.00       PHP 0.00  PHP 5,600.00

    Net amount owed
      The bank owes the partner PHP 5,600.00.
    """
  Command.on(bank, partner).with_options("--grace 72").expect_report(report, exit_code: 0)
}

test "one that's put off is listed once, and its cash is still held back" with scenarios {
  bank = """
    1,2027-01-02T09:00:00Z,sent,B1,,Ana Cruz,10000,USD,56,PHP
    2,2027-01-03T09:00:00Z,sent,B2,,Ben Reyes,10000,USD,56,PHP
    3,2027-01-04T09:00:00Z,sent,B3,,Cora Lim,10000,USD,56,PHP
    """
  partner = """
    1,2027-01-03T10:00:00Z,paid,P1,,B1,550000,PHP
    2,2027-01-07T08:00:00Z,paid,P2,,B2,550000,PHP
    3,2027-01-07T09:00:00Z,paid,P3,,B3,560000,PHP
    4,2027-01-07T09:01:00Z,paid,P3,,B3,560000,PHP
    5,2027-01-07T09:05:00Z,cancelled,P3,,,,
    """
  report = """
    3 remittances: 0 delivered, 0 refunded, 2 pending, 1 to act on

    Short payouts (1)
      Ana Cruz (bank B1; partner P1)
        Promised PHP 5,600.00 for USD 100.00, paid PHP 5,500.00: PHP 100.00 short.

    Still settling (2)
      Ben Reyes (bank B2; partner P2)
        Give it until 2027-01-08T08:00:00Z.
      Cora Lim (bank B3; partner P3)
        Give it until 2027-01-08T09:05:00Z.

    Between the firms
           Paid out      Held back  Wired by bank      Bank owes
      PHP 22,200.00  PHP 11,200.00       PHP 0.00  PHP 11,000.00

    Net amount owed
      The bank owes the partner PHP 11,000.00.
    """
  Command.on(bank, partner).with_options("--grace 24").expect_report(report, exit_code: 1)
}

test "one where acting today can prevent a loss keeps all its headings" with scenarios {
  bank = """
    1,2027-01-06T09:00:00Z,sent,B1,,Ana Cruz,10000,USD,56,PHP
    2,2027-01-07T09:00:00Z,refunded,B1,,,10000,USD,,
    3,2027-01-06T10:00:00Z,sent,B2,,Ben Reyes,10000,USD,56,PHP
    4,2027-01-07T09:00:00Z,cancelled,B2,,,,,,
    """
  partner = """
    1,2027-01-06T11:00:00Z,received,P1,,B1,,
    2,2027-01-07T10:00:00Z,paid,P2,,B2,550000,PHP
    """
  report = """
    2 remittances: 0 delivered, 0 refunded, 0 pending, 2 to act on

    Short payouts (1)
      Ben Reyes (bank B2; partner P2)
        Promised PHP 5,600.00 for USD 100.00, paid PHP 5,500.00: PHP 100.00 short.

    Could still be paid again (1)
      Ana Cruz (bank B1; partner P1)
        USD 100.00 was refunded, and the partner would still pay on P1.

    Collected, but cancelled or reissued by the bank (1)
      Ben Reyes (bank B2; partner P2)
        PHP 5,500.00 was collected, but the bank has cancelled it. Don't refund it.

    Between the firms
          Paid out  Held back  Wired by bank     Bank owes
      PHP 5,500.00   PHP 0.00       PHP 0.00  PHP 5,500.00

    Net amount owed
      The bank owes the partner PHP 5,500.00.
    """
  Command.on(bank, partner).with_options("--grace 720").expect_report(report, exit_code: 1)
}

test "a top-up on the old order doesn't let grace put off a reissue" with scenarios {
  bank = """
    1,2027-01-01T00:00:00Z,sent,B1,,Ana Cruz,20000,USD,56.10,PHP
    2,2027-01-03T00:00:00Z,reissued,B1R,B1,,,,,
    """
  partner = """
    1,2027-01-01T01:00:00Z,received,P1,,B1,,
    2,2027-01-02T00:00:00Z,paid,P1,,,1100000,PHP
    3,2027-01-04T00:00:00Z,paid,P1,,,1000,PHP
    """
  report = """
    1 remittance: 0 delivered, 0 refunded, 0 pending, 1 to act on

    Short payouts (1)
      Ana Cruz (bank B1, B1R; partner P1)
        Promised PHP 11,220.00 for USD 200.00, paid PHP 11,010.00: PHP 210.00 short.

    Collected, but cancelled or reissued by the bank (1)
      Ana Cruz (bank B1, B1R; partner P1)
        PHP 11,010.00 was collected, but the bank has reissued it since.

    Between the firms
           Paid out  Held back  Wired by bank      Bank owes
      PHP 11,010.00   PHP 0.00       PHP 0.00  PHP 11,010.00

    Net amount owed
      The bank owes the partner PHP 11,010.00.
    """
  Command.on(bank, partner, january_11)
    .with_options("--grace 720")
    .expect_report(report, exit_code: 1)
}

test "grace comes after agreements, and waits for the partner's cutoff too" with scenarios {
  bank = """
    1,2027-01-05T09:00:00Z,sent,B1,,Ana Cruz,10000,USD,56,PHP
    2,2027-01-05T10:00:00Z,sent,B2,,Ben Reyes,10000,USD,56,PHP
    """
  partner = """
    1,2027-01-07T11:00:00+08:00,paid,P1,,B1,570000,PHP
    2,2027-01-07T11:30:00+08:00,paid,P2,,B2,570000,PHP
    """
  agreed = """
    1,P1,partner,10000,PHP
    2,P2,bank,4000,PHP
    """
  report = """
    Bank's records to 2027-01-07T22:00:00Z, partner's to 2027-01-07T04:00:00Z
    2 remittances: 0 delivered, 0 refunded, 1 closed, 1 pending, 0 to act on

    Still settling (1)
      Ben Reyes (bank B2; partner P2)
        Give it until 2027-01-07T06:30:00Z.

    Between the firms
           Paid out  Held back  Written off  Wired by bank      Bank owes
      PHP 11,400.00  PHP 60.00   PHP 100.00       PHP 0.00  PHP 11,240.00

    Net amount owed
      The bank owes the partner PHP 11,240.00.
    """
  cutoffs = CutoffTimes { ..sample_cutoffs, partner: "2027-01-07T12:00:00+08:00" }
  Command.on(bank, partner, cutoffs)
    .with_agreements(agreed)
    .with_options("--grace 3")
    .expect_output(report, exit_code: 0)
}

test "the history of one that's put off ends with the end of its grace" with scenarios {
  bank = """
    1,2027-01-06T09:00:00Z,sent,B1,,Ana Cruz,10000,USD,56,PHP
    """
  partner = """
    1,2027-01-07T08:00:00Z,paid,P1,,B1,560000,PHP
    2,2027-01-07T14:00:00Z,reversed,P1,,,10000,PHP
    """
  story = """
    Ana Cruz (bank B1; partner P1)
      2027-01-06T09:00:00Z  bank     B1  sent: USD 100.00 to pay PHP 5,600.00
      2027-01-07T08:00:00Z  partner  P1  paid PHP 5,600.00, for B1
      2027-01-07T14:00:00Z  partner  P1  reversed PHP 100.00
      Short payouts: Promised PHP 5,600.00 for USD 100.00, paid PHP 5,500.00: PHP 100.00 short.
      Still settling: Give it until 2027-01-07T15:00:00Z.
    """
  Command.on(bank, partner)
    .with_options("--grace 1 --history B1")
    .expect_output(story, exit_code: 0)
}
