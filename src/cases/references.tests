// How references link records, and when the partner would still pay on one.
import server/scenarios
import /src/main { Command, CutoffTimes, january_11 }

test "the partner may also quote a reference that the bank never issued" with scenarios {
  bank = """
    1,2027-01-02T01:00:00Z,sent,B1,,Ana Cruz,10000,USD,56,PHP
    """
  partner = """
    1,2027-01-02T09:00:00Z,received,P1,,B1,,
    2,2027-01-04T09:00:00Z,paid,P1,,B999,560000,PHP
    """
  report = """
    1 remittance: 1 delivered, 0 refunded, 0 pending, 0 to act on

    Between the firms
          Paid out  Held back  Wired by bank     Bank owes
      PHP 5,600.00   PHP 0.00       PHP 0.00  PHP 5,600.00

    Net amount owed
      The bank owes the partner PHP 5,600.00.
    """
  Command.on(bank, partner).expect_report(report, exit_code: 0)
}

test "a reference that's taken in and cancelled at one moment is stopped" with scenarios {
  bank = """
    1,2027-01-02T04:00:00Z,sent,B4,,Dan Uy,10000,USD,56,PHP
    2,2027-01-04T09:00:00Z,refunded,B4,,,10000,USD,,
    """
  partner = """
    1,2027-01-02T12:00:00Z,received,P4,,B4,,
    2,2027-01-03T09:00:00Z,cancelled,P4,,,,
    3,2027-01-03T09:00:00Z,received,P4,,B4,,
    """
  report = """
    1 remittance: 0 delivered, 1 refunded, 0 pending, 0 to act on

    Between the firms
      Nothing has been paid out or wired.

    Net amount owed
      Neither firm owes the other anything.
    """
  Command.on(bank, partner).expect_report(report, exit_code: 0)
}

test "a remittance that the bank has no record of is listed, once the bank could have one"
    with scenarios {
  bank = """
    1,2027-01-01T00:00:00Z,sent,B1,,Ana Cruz,20000,USD,56.10,PHP
    """
  partner = """
    1,2027-01-01T01:00:00Z,paid,P1,,B1,1122000,PHP
    2,2027-01-02T00:00:00Z,paid,P7,,B7,500000,PHP
    3,2027-01-03T00:00:00Z,received,P8,,,,
    4,2027-01-10T00:00:01Z,paid,P9,,B9,100000,PHP
    """
  report = """
    4 remittances: 1 delivered, 0 refunded, 1 pending, 2 to act on

    Unknown to the bank (2)
      Unnamed recipient (bank none; partner P7)
        PHP 5,000.00 was collected, and the bank has no record of B7.
      Unnamed recipient (bank none; partner P8)
        Nothing was collected, and the partner quotes no bank reference.

    Too early to tell (1)
      Unnamed recipient (bank none; partner P9)
        PHP 1,000.00 was collected, and the partner first recorded it after the bank's cutoff.

    Between the firms
           Paid out     Held back  Wired by bank      Bank owes
      PHP 17,220.00  PHP 6,000.00       PHP 0.00  PHP 11,220.00

    Net amount owed
      The bank owes the partner PHP 11,220.00.
    """
  cutoffs = CutoffTimes { ..january_11, bank: "2027-01-10T00:00:00Z" }
  Command.on(bank, partner, cutoffs).expect_report(report, exit_code: 1)
}
