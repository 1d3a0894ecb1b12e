// A remittance's history, as --history prints it.
import server/scenarios
import /src/main { Command, january_11, partner_header }

fn sample_history(ref: Str) -> Command { Command.sample().with_options("--history {ref}") }

test "any of a remittance's references finds its whole history" with scenarios {
  story = """
    Jose Reyes (bank B102, B104; partner P502, P504)
      2027-01-02T16:30:00Z  bank     B102  sent: USD 150.00 to pay PHP 8,415.00
      2027-01-02T16:35:00Z  partner  P502  received, for B102
      2027-01-03T14:15:00Z  bank     B102  cancelled
      2027-01-03T14:20:00Z  bank     B104  reissued in place of B102
      2027-01-03T14:30:00Z  partner  P504  reissued in place of P502, for B104
      2027-01-04T01:30:00Z  partner  P504  paid PHP 8,415.00
      Delivered.
    """
  sample_history(each("B102", "B104", "P502", "P504")).expect_output(story, exit_code: 0)
}

test "a history ends with its verdict" with scenarios {
  expect sample_history("B110").run().stdout.ends_with("  Refunded.\n")
  both = sample_history("B103").run()
  expect both.exit_code == 1 and both.stdout.contains("\n  Refunded and collected: The sender")
  sample_history("B1").expect_refusal("neither firm has a record of B1")
}

test "a reference that's only quoted, or that both firms used, finds every history" with scenarios {
  command = Command.sample()
    .with_file("more.csv", "{partner_header}\nmore,2027-01-05T00:00:00Z,paid,B102,,B9,500,PHP")
    .with_options("--partner more.csv")
  stray = """
    Unnamed recipient (bank none; partner B102)
      2027-01-05T00:00:00Z  partner  B102  paid PHP 5.00, for B9
      Unknown to the bank: PHP 5.00 was collected, and the bank has no record of B9.
    """
  command.with_options("--history B9").expect_output(stray, exit_code: 1)

  banks = sample_history("B102").run().stdout
  command.with_options("--history B102").expect_output("{banks}\n{stray}", exit_code: 1)
}

test "a history has the rows as recorded, and then each firm's share" with scenarios {
  bank = """
    1,2027-01-02T01:00:00Z,sent,B1,,Ana Cruz,10000,USD,56,PHP
    """
  partner = """
    1,2027-01-02T09:00:00Z,received,P1,,B1,,
    2,2027-01-03T09:00:00Z,paid,P1,,,560000,PHP
    3,2027-01-04T09:00:00Z,paid,P1,,,560000,PHP
    4,2027-01-05T09:00:00Z,reversed,P1,,,60000,PHP
    """
  agreed = """
    1,P1,partner,300000,PHP
    2,P1,bank,150000,PHP
    3,P1,bank,50000,PHP
    """
  story = """
    Ana Cruz (bank B1; partner P1)
      2027-01-02T01:00:00Z  bank     B1  sent: USD 100.00 to pay PHP 5,600.00
      2027-01-02T09:00:00Z  partner  P1  received, for B1
      2027-01-03T09:00:00Z  partner  P1  paid PHP 5,600.00
      2027-01-04T09:00:00Z  partner  P1  paid PHP 5,600.00
      2027-01-05T09:00:00Z  partner  P1  reversed PHP 600.00
      The bank bears PHP 2,000.00.
      The partner bears PHP 3,000.00.
      Closed by agreement.
    """
  Command.on(bank, partner)
    .with_agreements(agreed)
    .with_options("--history B1")
    .expect_output(story, exit_code: 0)
}

test "each firm's remittance under one reference is shown, with its rows as recorded"
    with scenarios {
  bank = """
    1,2027-01-01T00:00:00Z,sent,77,,Ana Cruz,20000,USD,56.10,PHP
    2,2027-01-02T00:00:00Z,amended,77,,,10000,USD,56.10,PHP
    3,2027-01-03T00:00:00Z,cancelled,77,,,,,,
    4,2027-01-04T00:00:00Z,refunded,77,,,10000,USD,,
    5,2027-01-04T01:00:00Z,refunded,77,,,10000,USD,,
    6,2027-01-05T00:00:00Z,reversed,77,,,10000,USD,,
    7,2027-01-02T00:00:00Z,sent,B2,,Ben Reyes,20000,USD,56.10,PHP
    """
  partner = """
    1,2027-01-01T01:00:00Z,received,P1,,77,,
    2,2027-01-03T00:00:00Z,cancelled,P1,,,,
    3,2027-01-02T01:00:00Z,received,77,,B2,,
    4,2027-01-03T00:00:00Z,reissued,78,77,,,
    5,2027-01-04T00:00:00Z,paid,78,,,1122000,PHP
    """
  story = """
    Ana Cruz (bank 77; partner P1)
      2027-01-01T00:00:00Z  bank     77  sent: USD 200.00 to pay PHP 11,220.00
      2027-01-01T01:00:00Z  partner  P1  received, for 77
      2027-01-02T00:00:00Z  bank     77  amended: USD 100.00 to pay PHP 5,610.00
      2027-01-03T00:00:00Z  bank     77  cancelled
      2027-01-03T00:00:00Z  partner  P1  cancelled
      2027-01-04T00:00:00Z  bank     77  refunded USD 100.00
      2027-01-04T01:00:00Z  bank     77  refunded USD 100.00
      2027-01-05T00:00:00Z  bank     77  reversed USD 100.00
      Refunded.

    Ben Reyes (bank B2; partner 77, 78)
      2027-01-02T00:00:00Z  bank     B2  sent: USD 200.00 to pay PHP 11,220.00
      2027-01-02T01:00:00Z  partner  77  received, for B2
      2027-01-03T00:00:00Z  partner  78  reissued in place of 77
      2027-01-04T00:00:00Z  partner  78  paid PHP 11,220.00
      Delivered.
    """
  Command.on(bank, partner, january_11)
    .with_options("--history 77")
    .expect_output(story, exit_code: 0)
}
