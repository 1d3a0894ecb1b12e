// Runs the real main on a simulated machine. The tests here are about its files and options, and
// those in cases/ about what it reports.
import server/scenarios { CommandResult, run_command, write_file }

const bank_sample: [u8] = embed "../sample/bank.csv"
const partner_sample: [u8] = embed "../sample/partner.csv"
const settlements_sample: [u8] = embed "../sample/settlements.csv"
const rates_sample: [u8] = embed "../sample/rates.csv"
const sample_report: [u8] = embed "../sample/report.txt"

pub const bank_header = "id,at,event,ref,replaces,recipient,amount,currency,rate,pay_currency"
pub const partner_header = "id,at,event,ref,replaces,bank_ref,amount,currency"
pub const agreements_header = "id,partner_ref,bearer,amount,currency"
pub const settlements_header = "id,payer,amount,currency,rate,pay_currency"
pub const rates_header = "currency,rate,pay_currency"

pub data CutoffTimes { bank: Text, partner: Text }

pub const january_7 = CutoffTimes { bank: "2027-01-07T12:00:00Z", partner: "2027-01-07T18:00:00Z" }
pub const january_11 = CutoffTimes { bank: "2027-01-11T00:00:00Z", partner: "2027-01-11T00:00:00Z" }

pub const sample_cutoffs = CutoffTimes {
  bank: "2027-01-07T17:00:00-05:00",
  partner: "2027-01-07T20:00:00+08:00",
}

// A command line, and the files that are on the machine when it's run.
pub data Command { options: Text, cutoffs: CutoffTimes, files: Map<Text, Text> = Map() }

// Here and in `with_agreements`, the rows have no header.
pub fn Command.on(bank: Str, partner: Str, cutoffs: CutoffTimes = january_7) -> Command {
  Command { options: "--bank bank.csv --partner partner.csv", cutoffs }
    .with_file("bank.csv", "{bank_header}\n{bank}\n")
    .with_file("partner.csv", "{partner_header}\n{partner}\n")
}

// The example in README.md.
pub fn Command.sample() -> Command {
  files = "--bank bank.csv --partner partner.csv --settlements settlements.csv"
  Command { options: "{files} --net-in USD --rates rates.csv", cutoffs: sample_cutoffs }
    .with_file("bank.csv", bank_sample.utf8_lossy())
    .with_file("partner.csv", partner_sample.utf8_lossy())
    .with_file("settlements.csv", settlements_sample.utf8_lossy())
    .with_file("rates.csv", rates_sample.utf8_lossy())
}

pub fn Command.with_options(self, more: Str) -> Command {
  Command { ..self, options: "{@options} {more}" }
}

// Adds a file, or replaces the one with this name.
pub fn Command.with_file(self, name: Str, text: Str) -> Command {
  var command = copy self
  command.files[name] = text
  command
}

pub fn Command.with_agreements(self, rows: Str) -> Command {
  @with_file("agreed.csv", "{agreements_header}\n{rows}\n").with_options("--agreements agreed.csv")
}

pub fn Command.run(self) -> CommandResult {
  line = "--bank-cutoff {@cutoffs.bank} --partner-cutoff {@cutoffs.partner} {@options}"
  var ran = CommandResult {}
  scenarios.run(main, autostart: false, () => {
    for name, text in @files { write_file(name, text) }
    ran = run_command(line)
  })

  ran
}

pub fn Command.expect_output(self, text: Str, exit_code: u8) {
  expect @run() == CommandResult { exit_code, stdout: "{text}\n" }
}

// `report` starts after the line that gives the cutoffs, so those have to be in UTC.
pub fn Command.expect_report(self, report: Str, exit_code: u8) {
  @expect_output(
    "Bank's records to {@cutoffs.bank}, partner's to {@cutoffs.partner}\n{report}",
    exit_code,
  )
}

pub fn Command.expect_refusal(self, message: Str) {
  expect @run() == CommandResult { exit_code: 2, stderr: "arrived: {message}\n" }
}

test "the sample gives the sample report" with scenarios {
  expect Command.sample().run()
    == CommandResult { exit_code: 1, stdout: sample_report.utf8_lossy() }
}

test "overlapping files, in any order, give the same report" with scenarios {
  rows = partner_sample.utf8_lossy().lines()[1..].map(row => "{row}")
  command = Command.sample()
    .with_file("partner.csv", "{partner_header}\n{rows[8..].reversed().join("\n")}")
    .with_file("earlier.csv", "{partner_header}\r\n{rows[..12].join("\r\n")}\r\n")
    .with_options("--partner earlier.csv --bank bank.csv")
  expect command.run().stdout.bytes == sample_report
}

test "no kind of space around a cell or a reference changes the report" with scenarios {
  space = each(" ", "\u{a0}", "\u{3000}")
  rows = partner_sample.utf8_lossy().lines()[1..].map(row => row.replace(",", "{space},{space}"))
  command = Command.sample().with_file("partner.csv", "{partner_header}\n{rows.join("\n")}")
  expect command.run() == CommandResult { exit_code: 1, stdout: sample_report.utf8_lossy() }
  expect command.with_options("--history '{space}B103{space}'").run()
    == command.with_options("--history B103").run()
}

test "a waiting family alone exits with 0, and a name can't forge a line" with scenarios {
  ran = Command.sample()
    .with_file("bank.csv", "{bank_header}\n1,2027-01-07T20:00:00Z,sent,B1,,\"A\nB\",1,USD,56,PHP")
    .with_file("partner.csv", partner_header)
    .run()
  expect ran.exit_code == 0
  expect ran.stdout.contains("\n  A\u{fffd}B (bank B1; partner none)\n")
}

test "input that can't be used exits with 2, and prints no report" with scenarios {
  Command.sample()
    .with_file("bad.csv", "{partner_header}\n77,2027-01-05T00:00:00Z,paid,P1,,B1,56.10,PHP")
    .with_options("--partner bad.csv")
    .expect_refusal(
      "bad.csv, line 2: amount must be a count of smallest units above zero, "
        + "like 20000 for 200.00, not \"56.10\""
    )
  Command.sample().with_options("--bank x").expect_refusal("x: no such file or folder")
  Command { ..Command.sample(), options: "--bank bank.csv" }.expect_refusal(
    "--partner: name at least one file (see --help)"
  )
}

test "a later file may order its columns differently, and only its repeated id counts once"
    with scenarios {
  bank = """
    1,2027-01-01T00:00:00Z,sent,B1,,Ana Cruz,20000,USD,56.10,PHP
    2,2027-01-02T00:00:00Z,sent,B2,,"Reyes, Ben",20000,USD,56.10,PHP
    """
  partner = """
    1,2027-01-03T00:00:00Z,paid,P1,,B1,1122000,PHP
    2,2027-01-03T00:00:00Z,paid,P2,,B2,1122000,PHP
    """
  later = """
    ref,bank_ref,branch,event,currency,amount,at,replaces,id
    P2,B2,Cebu,paid,PHP,1122000,2027-01-03T08:00:00+08:00,,3
     P1 ,B1,Cebu,paid,PHP,1122000,2027-01-03T08:00:00+08:00,,1
    """
  report = """
    2 remittances: 1 delivered, 0 refunded, 0 pending, 1 to act on

    Double payments (1)
      Reyes, Ben (bank B2; partner P2)
        Paid 2 times. Promised PHP 11,220.00 for USD 200.00, paid PHP 22,440.00: PHP 11,220.00 too much.

    Between the firms
           Paid out      Held back  Wired by bank      Bank owes
      PHP 33,660.00  PHP 11,220.00       PHP 0.00  PHP 22,440.00

    Net amount owed
      The bank owes the partner PHP 22,440.00.
    """
  Command.on(bank, partner, january_11)
    .with_file("later.csv", "{later}\n")
    .with_options("--partner later.csv")
    .expect_report(report, exit_code: 1)
}
