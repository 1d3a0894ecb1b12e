// What a cutoff does and doesn't excuse.
import server/scenarios
import /src/main { Command, CutoffTimes, bank_header, january_11, partner_header }

test "each firm's records are held to its own cutoff, to the second" with scenarios {
  (option, header, row) = each(
    ("--bank", bank_header, "2027-01-07T22:00:0S,cancelled,B1,,,,,,"),
    ("--partner", partner_header, "2027-01-07T12:00:0S,cancelled,P1,,,,"),
  )
  command = Command.sample().with_options("{option} last.csv")
  expect command.with_file("last.csv", "{header}\nlast,{row.replace("S", "0Z")}").run().exit_code
    == 1

  refused = command.with_file("last.csv", "{header}\nlast,{row.replace("S", "1Z")}").run()
  expect refused.exit_code == 2 and refused.stdout.is_empty()
  expect refused.stderr.contains("is after this file's cutoff")
}

test "taking an order in and cancelling it again doesn't excuse a refund" with scenarios {
  bank = """
    1,2027-01-01T00:00:00Z,sent,B1,,Ana Cruz,20000,USD,56.10,PHP
    2,2027-01-01T00:00:00Z,sent,B2,,Cora Lim,20000,USD,56.10,PHP
    3,2027-01-01T00:00:00Z,sent,B3,,Elena Ramos,20000,USD,56.10,PHP
    """
  partner = """
    1,2027-01-01T01:00:00Z,received,P1,,B1,,
    2,2027-01-02T00:00:00Z,cancelled,P1,,,,
    3,2027-01-10T01:00:00Z,received,P1,,B1,,
    4,2027-01-10T02:00:00Z,cancelled,P1,,,,
    5,2027-01-01T01:00:00Z,received,P2,,B2,,
    6,2027-01-02T00:00:00Z,cancelled,P2,,,,
    7,2027-01-10T01:00:00Z,received,P2R,,B2,,
    8,2027-01-10T02:00:00Z,cancelled,P2R,,,,
    9,2027-01-01T01:00:00Z,received,P3,,B3,,
    10,2027-01-02T00:00:00Z,cancelled,P3,,,,
    11,2027-01-10T00:00:00Z,received,P3,,B3,,
    12,2027-01-10T02:00:00Z,cancelled,P3,,,,
    """
  report = """
    3 remittances: 0 delivered, 0 refunded, 1 pending, 2 to act on

    Neither refunded nor collected (2)
      Ana Cruz (bank B1; partner P1)
        USD 200.00 was sent, but the partner has cancelled it.
      Cora Lim (bank B2; partner P2, P2R)
        USD 200.00 was sent, but the partner has cancelled it.

    Too early to tell (1)
      Elena Ramos (bank B3; partner P3)
        USD 200.00 isn't refunded yet, but the partner cancelled it after the bank's cutoff.

    Between the firms
      Nothing has been paid out or wired.

    Net amount owed
      Neither firm owes the other anything.
    """
  cutoffs = CutoffTimes { ..january_11, bank: "2027-01-10T00:00:00Z" }
  Command.on(bank, partner, cutoffs).expect_report(report, exit_code: 1)
}

test "a late cancellation is too early to tell, even after a completion" with scenarios {
  bank = """
    1,2027-01-02T03:00:00Z,sent,B3,,Cora Lim,10000,USD,56,PHP
    2,2027-01-05T09:00:00Z,completed,B3,,,,,,
    """
  partner = """
    1,2027-01-02T11:00:00Z,received,P3,,B3,,
    2,2027-01-07T15:00:00Z,cancelled,P3,,,,
    """
  report = """
    1 remittance: 0 delivered, 0 refunded, 1 pending, 0 to act on

    Too early to tell (1)
      Cora Lim (bank B3; partner P3)
        USD 100.00 isn't refunded yet, but the partner cancelled it after the bank's cutoff.

    Between the firms
      Nothing has been paid out or wired.

    Net amount owed
      Neither firm owes the other anything.
    """
  Command.on(bank, partner).expect_report(report, exit_code: 0)
}

test "the partner is only given time to answer what the bank did after its cutoff" with scenarios {
  bank = """
    1,2027-01-01T00:00:00Z,sent,B1,,Ana Cruz,20000,USD,56.10,PHP
    2,2027-01-05T00:00:00Z,cancelled,B1,,,,,,
    3,2027-01-02T00:00:00Z,sent,B2,,Ben Reyes,20000,USD,56.10,PHP
    4,2027-01-05T00:00:00Z,completed,B2,,,,,,
    5,2027-01-03T00:00:00Z,sent,B3,,Cora Lim,20000,USD,56.10,PHP
    6,2027-01-10T06:00:00Z,cancelled,B3,,,,,,
    7,2027-01-04T00:00:00Z,sent,B4,,Dan Uy,20000,USD,56.10,PHP
    8,2027-01-10T06:00:00Z,refunded,B4,,,20000,USD,,
    9,2027-01-05T00:00:00Z,sent,B5,,Elena Ramos,20000,USD,56.10,PHP
    10,2027-01-10T06:00:00Z,reissued,B5R,B5,,,,,
    11,2027-01-10T06:00:00Z,sent,B6,,Fe Santos,20000,USD,56.10,PHP
    """
  partner = """
    1,2027-01-01T01:00:00Z,received,P1,,B1,,
    2,2027-01-02T01:00:00Z,received,P2,,B2,,
    3,2027-01-03T01:00:00Z,received,P3,,B3,,
    4,2027-01-04T01:00:00Z,received,P4,,B4,,
    5,2027-01-05T01:00:00Z,received,P5,,B5,,
    6,2027-01-08T00:00:00Z,cancelled,P5,,,,
    """
  report = """
    6 remittances: 0 delivered, 0 refunded, 4 pending, 2 to act on

    Neither refunded nor collected (2)
      Ana Cruz (bank B1; partner P1)
        USD 200.00 was cancelled with no refund, but the partner would still pay on P1.
      Ben Reyes (bank B2; partner P2)
        USD 200.00 was marked completed with no payout record, but the partner would still pay on P2.

    Families still waiting (2)
      Elena Ramos (bank B5, B5R; partner P5)
        PHP 11,220.00, waiting 6 days. Reissued after the partner's cutoff.
      Fe Santos (bank B6; partner none)
        PHP 11,220.00, sent after the partner's cutoff.

    Too early to tell (2)
      Cora Lim (bank B3; partner P3)
        USD 200.00 was cancelled with no refund, after the partner's cutoff.
      Dan Uy (bank B4; partner P4)
        USD 200.00 was refunded, and the partner's next report must show it stopped.

    Between the firms
      Nothing has been paid out or wired.

    Net amount owed
      Neither firm owes the other anything.
    """
  cutoffs = CutoffTimes { ..january_11, partner: "2027-01-10T00:00:00Z" }
  Command.on(bank, partner, cutoffs).expect_report(report, exit_code: 1)
}

test "a payout after the partner's own cutoff stops the run, and isn't skipped" with scenarios {
  bank = """
    1,2027-01-01T00:00:00Z,sent,B1,,Ana Cruz,20000,USD,56.10,PHP
    2,2027-01-05T00:00:00Z,refunded,B1,,,20000,USD,,
    """
  partner = """
    1,2027-01-01T01:00:00Z,received,P1,,B1,,
    2,2027-01-10T00:00:01Z,paid,P1,,,1122000,PHP
    """
  cutoffs = CutoffTimes { ..january_11, partner: "2027-01-10T00:00:00Z" }
  Command.on(bank, partner, cutoffs).expect_refusal(
    "partner.csv, line 3: 2027-01-10T00:00:01.000Z is after this file's cutoff, "
      + "2027-01-10T00:00:00.000Z"
  )
}
