// How references link records, and when the partner would still pay on one.
import server/scenarios
import /src/main { Command }

test "the partner may also quote a reference that the bank never issued" with scenarios {
  bank = """
    1,2027-01-02T01:00:00Z,sent,B1,,Ana Cruz,10000,USD,56,PHP
    """
  partner = """
    1,2027-01-02T09:00:00Z,received,P1,,B1,,
    2,2027-01-04T09:00:00Z,paid,P1,,B999,560000,PHP
    """
  report = """
    1 remittance: 1 delivered, 0 refunded, 0 pending, 0 to act on

    Between the firms
          Paid out  Held back  Wired by bank     Bank owes
      PHP 5,600.00   PHP 0.00       PHP 0.00  PHP 5,600.00

    Net amount owed
      The bank owes the partner PHP 5,600.00.
    """
  Command.on(bank, partner).expect_report(report, exit_code: 0)
}

test "a reference that's taken in and cancelled at one moment is stopped" with scenarios {
  bank = """
    1,2027-01-02T04:00:00Z,sent,B4,,Dan Uy,10000,USD,56,PHP
    2,2027-01-04T09:00:00Z,refunded,B4,,,10000,USD,,
    """
  partner = """
    1,2027-01-02T12:00:00Z,received,P4,,B4,,
    2,2027-01-03T09:00:00Z,cancelled,P4,,,,
    3,2027-01-03T09:00:00Z,received,P4,,B4,,
    """
  report = """
    1 remittance: 0 delivered, 1 refunded, 0 pending, 0 to act on

    Between the firms
      Nothing has been paid out or wired.

    Net amount owed
      Neither firm owes the other anything.
    """
  Command.on(bank, partner).expect_report(report, exit_code: 0)
}
