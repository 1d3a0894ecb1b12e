// These tests run the real main on a simulated machine.
import server/scenarios { CommandResult, run_command, write_file }
import ./world { Deal, Fate, Plan, World }

const bank_sample: [u8] = embed "../sample/bank.csv"
const partner_sample: [u8] = embed "../sample/partner.csv"
const settlements_sample: [u8] = embed "../sample/settlements.csv"
const rates_sample: [u8] = embed "../sample/rates.csv"
const sample_report: [u8] = embed "../sample/report.txt"

pub const bank_header = "id,at,event,ref,replaces,recipient,amount,currency,rate,pay_currency"
pub const partner_header = "id,at,event,ref,replaces,bank_ref,amount,currency"
pub const agreements_header = "id,partner_ref,bearer,amount,currency"
pub const settlements_header = "id,payer,amount,currency,rate,pay_currency"
pub const rates_header = "currency,rate,pay_currency"

pub data CutoffTimes { bank: Text, partner: Text }

pub const january_7 = CutoffTimes { bank: "2027-01-07T12:00:00Z", partner: "2027-01-07T18:00:00Z" }
pub const january_11 = CutoffTimes { bank: "2027-01-11T00:00:00Z", partner: "2027-01-11T00:00:00Z" }

pub const sample_cutoffs = CutoffTimes {
  bank: "2027-01-07T17:00:00-05:00",
  partner: "2027-01-07T20:00:00+08:00",
}

// A command line, and the files that are on the machine when it's run.
pub data Command { options: Text, cutoffs: CutoffTimes, files: Map<Text, Text> = Map() }

// Here and in `with_agreements`, the rows have no header.
pub fn Command.on(bank: Str, partner: Str, cutoffs: CutoffTimes = january_7) -> Command {
  Command { options: "--bank bank.csv --partner partner.csv", cutoffs }
    .with_file("bank.csv", "{bank_header}\n{bank}\n")
    .with_file("partner.csv", "{partner_header}\n{partner}\n")
}

// The example in README.md.
pub fn Command.sample() -> Command {
  Command {
    options: "--bank bank.csv --partner partner.csv",
    cutoffs: sample_cutoffs,
  }.with_options("--settlements settlements.csv --net-in USD --rates rates.csv")
    .with_file("bank.csv", bank_sample.utf8_lossy())
    .with_file("partner.csv", partner_sample.utf8_lossy())
    .with_file("settlements.csv", settlements_sample.utf8_lossy())
    .with_file("rates.csv", rates_sample.utf8_lossy())
}

pub fn Command.with_options(self, more: Str) -> Command {
  Command { ..self, options: "{@options} {more}" }
}

// Adds a file, or replaces the one with this name.
pub fn Command.with_file(self, name: Str, text: Str) -> Command {
  var command = copy self
  command.files[name] = text
  command
}

pub fn Command.with_agreements(self, rows: Str) -> Command {
  @with_file("agreed.csv", "{agreements_header}\n{rows}\n").with_options("--agreements agreed.csv")
}

pub fn Command.run(self) -> CommandResult {
  line = "--bank-cutoff {@cutoffs.bank} --partner-cutoff {@cutoffs.partner} {@options}"
  var ran = CommandResult {}
  scenarios.run(main, autostart: false, () => {
    for name, text in @files { write_file(name, text) }
    ran = run_command(line)
  })

  ran
}

pub fn Command.expect_output(self, text: Str, exit_code: u8) {
  expect @run() == CommandResult { exit_code, stdout: "{text}\n" }
}

// `report` starts after the line that gives the cutoffs, so those have to be in UTC.
pub fn Command.expect_report(self, report: Str, exit_code: u8) {
  @expect_output(
    "Bank's records to {@cutoffs.bank}, partner's to {@cutoffs.partner}\n{report}",
    exit_code,
  )
}

pub fn Command.expect_refusal(self, message: Str) {
  expect @run() == CommandResult { exit_code: 2, stderr: "arrived: {message}\n" }
}

test "the sample gives the sample report" with scenarios {
  expect Command.sample().run()
    == CommandResult { exit_code: 1, stdout: sample_report.utf8_lossy() }
}

test "overlapping files, in any order, give the same report" with scenarios {
  rows = partner_sample.utf8_lossy().lines()[1..].map(row => "{row}")
  command = Command.sample()
    .with_file("partner.csv", "{partner_header}\n{rows[8..].reversed().join("\n")}")
    .with_file("earlier.csv", "{partner_header}\r\n{rows[..12].join("\r\n")}\r\n")
    .with_options("--partner earlier.csv --bank bank.csv")
  expect command.run().stdout.bytes == sample_report
}

test "no kind of space around a cell or a reference changes the report" with scenarios {
  space = each(" ", "\u{a0}", "\u{3000}")
  rows = partner_sample.utf8_lossy().lines()[1..].map(row => row.replace(",", "{space},{space}"))
  command = Command.sample().with_file("partner.csv", "{partner_header}\n{rows.join("\n")}")
  expect command.run() == CommandResult { exit_code: 1, stdout: sample_report.utf8_lossy() }
  expect command.with_options("--history '{space}B103{space}'").run()
    == command.with_options("--history B103").run()
}

test "a waiting family alone exits with 0, and a name can't forge a line" with scenarios {
  ran = Command.sample()
    .with_file("bank.csv", "{bank_header}\n1,2027-01-07T20:00:00Z,sent,B1,,\"A\nB\",1,USD,56,PHP")
    .with_file("partner.csv", partner_header)
    .run()
  expect ran.exit_code == 0
  expect ran.stdout.contains("\n  A\u{fffd}B (bank B1; partner none)\n")
}

test "input that can't be used exits with 2, and prints no report" with scenarios {
  Command.sample()
    .with_file("bad.csv", "{partner_header}\n77,2027-01-05T00:00:00Z,paid,P1,,B1,56.10,PHP")
    .with_options("--partner bad.csv")
    .expect_refusal(
      "bad.csv, line 2: amount must be a count of smallest units above zero, "
        + "like 20000 for 200.00, not \"56.10\""
    )
  Command.sample().with_options("--bank x").expect_refusal("x: no such file or folder")
  Command { ..Command.sample(), options: "--bank bank.csv" }.expect_refusal(
    "--partner: name at least one file (see --help)"
  )
}

test "each firm's records are held to its own cutoff, to the second" with scenarios {
  (option, header, row) = each(
    ("--bank", bank_header, "2027-01-07T22:00:0S,cancelled,B1,,,,,,"),
    ("--partner", partner_header, "2027-01-07T12:00:0S,cancelled,P1,,,,"),
  )
  command = Command.sample().with_options("{option} last.csv")
  expect command.with_file("last.csv", "{header}\nlast,{row.replace("S", "0Z")}").run().exit_code
    == 1

  refused = command.with_file("last.csv", "{header}\nlast,{row.replace("S", "1Z")}").run()
  expect refused.exit_code == 2 and refused.stdout.is_empty()
  expect refused.stderr.contains("is after this file's cutoff")
}

test "netting needs rates, and a balance that fits" with scenarios {
  Command.on("", "")
    .with_options("--net-in USD")
    .expect_refusal("--net-in and --rates go together (see --help)")
  Command.sample()
    .with_file("rates.csv", "{rates_header}\nPHP,999999999999999,USD")
    .expect_refusal("the PHP balance is too large to convert at its rate")
}

fn sample_history(ref: Str) -> Command { Command.sample().with_options("--history {ref}") }

test "any of a remittance's references finds its whole history" with scenarios {
  story = """
    Jose Reyes (bank B102, B104; partner P502, P504)
      2027-01-02T16:30:00Z  bank     B102  sent: USD 150.00 to pay PHP 8,415.00
      2027-01-02T16:35:00Z  partner  P502  received, for B102
      2027-01-03T14:15:00Z  bank     B102  cancelled
      2027-01-03T14:20:00Z  bank     B104  reissued in place of B102
      2027-01-03T14:30:00Z  partner  P504  reissued in place of P502, for B104
      2027-01-04T01:30:00Z  partner  P504  paid PHP 8,415.00
      Delivered.
    """
  sample_history(each("B102", "B104", "P502", "P504")).expect_output(story, exit_code: 0)
}

test "a history ends with its verdict" with scenarios {
  expect sample_history("B110").run().stdout.ends_with("  Refunded.\n")
  both = sample_history("B103").run()
  expect both.exit_code == 1 and both.stdout.contains("\n  Refunded and collected: The sender")
  sample_history("B1").expect_refusal("neither firm has a record of B1")
}

test "a reference that's only quoted, or that both firms used, finds every history" with scenarios {
  command = Command.sample()
    .with_file("more.csv", "{partner_header}\nmore,2027-01-05T00:00:00Z,paid,B102,,B9,500,PHP")
    .with_options("--partner more.csv")
  stray = """
    Unnamed recipient (bank none; partner B102)
      2027-01-05T00:00:00Z  partner  B102  paid PHP 5.00, for B9
      Unknown to the bank: PHP 5.00 was collected, and the bank has no record of B9.
    """
  command.with_options("--history B9").expect_output(stray, exit_code: 1)

  banks = sample_history("B102").run().stdout
  command.with_options("--history B102").expect_output("{banks}\n{stray}", exit_code: 1)
}

// Dollars are wired as they are, or credited in dong at 24,000, which is 240 for a cent.
type Credit = dong | dollars | dollars_as_dong
type Units = Int where 1 <= it <= 400
data Wire { is_from_bank: Bool, units: Units, credit: Credit }

fn in_dollars(cents: Int) -> Text {
  "USD {(cents / 100).with_commas()}.{(cents % 100).zero_pad(2)}"
}

// The bank owes VND 25,000 for a payout, and balances are netted at 250 dong for a cent.
fn expect_true_net_amount(wires: [Wire]) {
  var rows = List<Text>(), dong = 25_000, cents = 0
  for id, wire in wires {
    start = "{id},{if wire.is_from_bank { "bank" } else { "partner" }},{wire.units}"
    change = if wire.is_from_bank { -wire.units } else { wire.units }
    match wire.credit {
      :dong => {
        rows.push("{start},VND,,")
        dong += change
      }
      :dollars => {
        rows.push("{start},USD,,")
        cents += change
      }
      :dollars_as_dong => {
        rows.push("{start},USD,24000,VND")
        dong += change * 240
      }
    }
  }

  is_up = dong.floor_mod(250) > 125 or dong.floor_mod(500) == 375
  cents += dong.floor_div(250) + if is_up { 1 } else { 0 }
  amount = in_dollars(cents.abs())
  debt: Text = match cents.sign() {
    0 => "Neither firm owes the other anything"
    1 => "The bank owes the partner {amount}"
    else => "The partner owes the bank {amount}"
  }

  truth = World.of([Plan { dollars: 1, fate: :delivered, reissues: [], amended_to: none }])

  // The two files of settlements overlap.
  command = Command.on(truth.bank.join("\n"), truth.partner.join("\n"), sample_cutoffs)
    .with_file("earlier.csv", "{settlements_header}\n{rows[..rows.size * 2 / 3].join("\n")}")
    .with_file("later.csv", "{settlements_header}\n{rows[rows.size / 3..].join("\n")}")
    .with_file("rates.csv", "{rates_header}\nUSD,25000,VND")
    .with_options(
      "--settlements earlier.csv --settlements later.csv --net-in USD --rates rates.csv"
    )
  expect command.run().stdout.ends_with("\n  {debt}.\n")
}

test "the net amount counts every wire once, at its recorded rate" (wires: List<Wire>)
    with scenarios {
  expect_true_net_amount(wires)
}

test "a single cent is owed in either direction" with scenarios {
  wire = Wire { is_from_bank: true, units: 33, credit: :dollars }
  expect_true_net_amount([wire, wire, Wire { ..wire, units: each(33, 34, 35) }])
}

fn expect_true_report(plans: [Plan], is_reversed: Bool, hours: Int? = none) {
  truth = World.of(plans, hours)
  bank = if is_reversed { truth.bank.reversed() } else { truth.bank }
  partner = if is_reversed { truth.partner.reversed() } else { truth.partner }
  var debts = ""
  owes = "  The bank owes the partner"
  if truth.cents_owed > 0 { debts.add("{owes} {in_dollars(truth.cents_owed)}.\n") }
  if truth.dong_owed > 0 { debts.add("{owes} VND {truth.dong_owed.with_commas()}.\n") }
  if debts.is_empty() { debts = "  Neither firm owes the other anything.\n" }

  has_agreements = not truth.agreements.is_empty()
  var command = Command.on(bank.join("\n"), partner.join("\n"), sample_cutoffs)
  if has_agreements {
    command = command.with_agreements(truth.agreements.join("\n"))
  }

  if hours is some(count) { command = command.with_options("--grace {count}") }
  counts = ["delivered", "refunded", "closed", "pending", "to act on"]
    .filter(verdict => verdict != "closed" or has_agreements)
    .map(verdict => "{truth.verdicts.count(each => each == verdict)} {verdict}")
  ran = command.run()
  expect ran.exit_code == if truth.verdicts.has("to act on") { 1 } else { 0 }
  expect ran.stdout.contains(": {counts.join(", ")}\n")
  expect world.listed_in(ran.stdout).sorted() == truth.listed.sorted()
  expect ran.stdout.ends_with("Net amount owed\n{debts}")
}

test "the report shows what really happened" (plans: List<Plan>, is_reversed: Bool) with scenarios {
  expect_true_report(plans, is_reversed)
}

test "each fate alone has its heading, count, exit code and charge" with scenarios {
  plan = Plan { dollars: 2, fate: each(Fate.all), reissues: [:replaces, :quotes], amended_to: 3 }
  expect_true_report([plan], is_reversed: false)
}

test "each fate is the same after a reversed mistake, and follows each deal" with scenarios {
  deal: Deal? = each(none, Deal.part, Deal.whole, Deal.too_much)
  plan = Plan { dollars: 2, fate: each(Fate.all), reissues: [:replaces], amended_to: 3 }
  expect_true_report([Plan { ..plan, is_miskeyed: true, deal }], is_reversed: false)
}

test "grace puts off what it should, and changes no debt" (plans: List<Plan>, hours: grace.Hours)
    with scenarios {
  expect_true_report(plans, is_reversed: false, hours: hours)
}

test "each fate and deal is put off until the hour that its grace ends" with scenarios {
  deal: Deal? = each(none, Deal.part, Deal.whole, Deal.too_much)
  plans =
    Fate.all.map(fate => Plan { dollars: 2, fate, reissues: [:replaces], amended_to: 3, deal })
  expect_true_report(plans, is_reversed: true, hours: each(1, 32, 33, 34, 57, 58, 720))
}

test "a payout that the partner cancels is held back" with scenarios {
  bank = """
    1,2027-01-02T01:00:00Z,sent,B1,,Ana Cruz,10000,USD,56,PHP
    """
  partner = """
    1,2027-01-02T09:00:00Z,received,P1,,B1,,
    2,2027-01-03T09:00:00Z,paid,P1,,,560000,PHP
    3,2027-01-03T10:00:00Z,cancelled,P1,,,,
    """
  report = """
    1 remittance: 0 delivered, 0 refunded, 0 pending, 1 to act on

    Records that contradict each other (1)
      Ana Cruz (bank B1; partner P1)
        PHP 5,600.00 was collected, and the partner cancelled a reference that it had paid.

    Between the firms
          Paid out     Held back  Wired by bank  Bank owes
      PHP 5,600.00  PHP 5,600.00       PHP 0.00   PHP 0.00

    Net amount owed
      Neither firm owes the other anything.
    """
  Command.on(bank, partner).expect_report(report, exit_code: 1)
}

test "only a cancellation of the paid reference, at or after its payout, contradicts"
    with scenarios {
  bank = """
    1,2027-01-02T01:00:00Z,sent,B1,,Ana Cruz,10000,USD,56,PHP
    2,2027-01-02T02:00:00Z,sent,B2,,Ben Reyes,10000,USD,56,PHP
    3,2027-01-02T03:00:00Z,sent,B3,,Cora Lim,10000,USD,56,PHP
    4,2027-01-02T04:00:00Z,sent,B4,,Dan Uy,10000,USD,56,PHP
    5,2027-01-04T09:00:00Z,refunded,B4,,,10000,USD,,
    """
  partner = """
    1,2027-01-02T09:00:00Z,received,P1,,B1,,
    2,2027-01-03T09:00:00Z,cancelled,P1,,,,
    3,2027-01-03T09:00:00Z,paid,P1,,,560000,PHP
    4,2027-01-02T10:00:00Z,received,P2,,B2,,
    5,2027-01-03T09:00:00Z,cancelled,P2,,,,
    6,2027-01-03T10:00:00Z,received,P2,,B2,,
    7,2027-01-03T11:00:00Z,paid,P2,,,560000,PHP
    8,2027-01-02T11:00:00Z,received,P3,,B3,,
    9,2027-01-02T12:00:00Z,received,P3X,,B3,,
    10,2027-01-03T09:00:00Z,paid,P3,,,560000,PHP
    11,2027-01-03T10:00:00Z,cancelled,P3X,,,,
    12,2027-01-02T13:00:00Z,received,P4,,B4,,
    13,2027-01-03T09:00:00Z,paid,P4,,,560000,PHP
    14,2027-01-03T10:00:00Z,cancelled,P4,,,,
    """
  report = """
    4 remittances: 2 delivered, 0 refunded, 0 pending, 2 to act on

    Refunded and collected (1)
      Dan Uy (bank B4; partner P4)
        The sender got USD 100.00 back, and the family collected PHP 5,600.00.

    Records that contradict each other (2)
      Ana Cruz (bank B1; partner P1)
        PHP 5,600.00 was collected, and the partner cancelled a reference that it had paid.
      Dan Uy (bank B4; partner P4)
        PHP 5,600.00 was collected, and the partner cancelled a reference that it had paid.

    Between the firms
           Paid out      Held back  Wired by bank      Bank owes
      PHP 22,400.00  PHP 11,200.00       PHP 0.00  PHP 11,200.00

    Net amount owed
      The bank owes the partner PHP 11,200.00.
    """
  Command.on(bank, partner).expect_report(report, exit_code: 1)
}

test "a payout on a replaced order is listed if the recipient has changed" with scenarios {
  bank = """
    1,2027-01-02T01:00:00Z,sent,B1,,Ana Cruz,10000,USD,56,PHP
    2,2027-01-03T09:00:00Z,reissued,B1R,B1,Ben Reyes,,,,
    """
  partner = """
    1,2027-01-02T09:00:00Z,received,P1,,B1,,
    2,2027-01-04T09:00:00Z,paid,P1,,,560000,PHP
    """
  report = """
    1 remittance: 0 delivered, 0 refunded, 0 pending, 1 to act on

    Collected, but cancelled or reissued by the bank (1)
      Ben Reyes (bank B1, B1R; partner P1)
        PHP 5,600.00 was collected on a replaced order, and the recipient has changed. Check who collected it.

    Between the firms
          Paid out  Held back  Wired by bank     Bank owes
      PHP 5,600.00   PHP 0.00       PHP 0.00  PHP 5,600.00

    Net amount owed
      The bank owes the partner PHP 5,600.00.
    """
  Command.on(bank, partner).expect_report(report, exit_code: 1)
}

test "an order is judged by what its own reference had quoted when it was paid" with scenarios {
  bank = """
    1,2027-01-02T01:00:00Z,sent,B1,,Ana Cruz,10000,USD,56,PHP
    2,2027-01-03T09:00:00Z,reissued,B1R,B1,Ben Reyes,,,,
    3,2027-01-02T02:00:00Z,sent,B2,,Cora Lim,10000,USD,56,PHP
    4,2027-01-03T09:00:00Z,reissued,B2R,B2,Cora Lim,,,,
    5,2027-01-02T03:00:00Z,sent,B3,,Jose Ryes,10000,USD,56,PHP
    6,2027-01-03T09:00:00Z,reissued,B3R,B3,Jose Reyes,,,,
    7,2027-01-05T09:00:00Z,completed,B3R,,,,,,
    8,2027-01-02T04:00:00Z,sent,B4,,Dan Uy,10000,USD,56,PHP
    9,2027-01-03T09:00:00Z,reissued,B4R,B4,Eva Tan,,,,
    10,2027-01-02T05:00:00Z,sent,B5,,Fe Go,10000,USD,56,PHP
    11,2027-01-03T09:00:00Z,reissued,B5R,B5,Gil Sy,,,,
    12,2027-01-02T06:00:00Z,sent,B6,,Hana Ong,10000,USD,56,PHP
    13,2027-01-03T09:00:00Z,reissued,B6R,B6,Ian Yap,,,,
    """
  partner = """
    1,2027-01-02T09:00:00Z,received,P1,,B1,,
    2,2027-01-03T10:00:00Z,amended,P1,,B1R,,
    3,2027-01-04T09:00:00Z,paid,P1,,,560000,PHP
    4,2027-01-02T10:00:00Z,received,P2,,B2,,
    5,2027-01-04T09:00:00Z,paid,P2,,,560000,PHP
    6,2027-01-02T11:00:00Z,received,P3,,B3,,
    7,2027-01-04T09:00:00Z,paid,P3,,,560000,PHP
    8,2027-01-02T12:00:00Z,received,P4,,B4,,
    9,2027-01-03T10:00:00Z,received,P4R,,B4R,,
    10,2027-01-04T09:00:00Z,paid,P4,,,560000,PHP
    11,2027-01-04T10:00:00Z,cancelled,P4R,,,,
    12,2027-01-02T13:00:00Z,received,P5,,B5,,
    13,2027-01-04T09:00:00Z,paid,P5,,,560000,PHP
    14,2027-01-04T10:00:00Z,amended,P5,,B5R,,
    15,2027-01-02T14:00:00Z,received,P6,,B6,,
    16,2027-01-03T10:00:00Z,reissued,P6R,P6,,,
    17,2027-01-04T09:00:00Z,paid,P6R,,,560000,PHP
    """
  report = """
    6 remittances: 4 delivered, 0 refunded, 0 pending, 2 to act on

    Collected, but cancelled or reissued by the bank (2)
      Eva Tan (bank B4, B4R; partner P4, P4R)
        PHP 5,600.00 was collected on a replaced order, and the recipient has changed. Check who collected it.
      Gil Sy (bank B5, B5R; partner P5)
        PHP 5,600.00 was collected on a replaced order, and the recipient has changed. Check who collected it.

    Between the firms
           Paid out  Held back  Wired by bank      Bank owes
      PHP 33,600.00   PHP 0.00       PHP 0.00  PHP 33,600.00

    Net amount owed
      The bank owes the partner PHP 33,600.00.
    """
  Command.on(bank, partner).expect_report(report, exit_code: 1)
}

test "a repriced reissue doesn't make a short payout right" with scenarios {
  bank = """
    1,2027-01-02T01:00:00Z,sent,B1,,Ana Cruz,10000,USD,56,PHP
    2,2027-01-03T09:00:00Z,reissued,B1R,B1,,10000,USD,50,PHP
    """
  partner = """
    1,2027-01-02T09:00:00Z,received,P1,,B1,,
    2,2027-01-03T10:00:00Z,reissued,P1R,P1,B1R,,
    3,2027-01-04T09:00:00Z,paid,P1R,,,500000,PHP
    """
  report = """
    1 remittance: 0 delivered, 0 refunded, 0 pending, 1 to act on

    Short payouts (1)
      Ana Cruz (bank B1, B1R; partner P1, P1R)
        Promised PHP 5,600.00 for USD 100.00, paid PHP 5,000.00: PHP 600.00 short.

    Between the firms
          Paid out  Held back  Wired by bank     Bank owes
      PHP 5,000.00   PHP 0.00       PHP 0.00  PHP 5,000.00

    Net amount owed
      The bank owes the partner PHP 5,000.00.
    """
  Command.on(bank, partner).expect_report(report, exit_code: 1)
}

test "a top-up, an amendment, a new amount or a higher rate follows a reissue" with scenarios {
  bank = """
    1,2027-01-02T01:00:00Z,sent,B1,,Ana Cruz,10000,USD,56,PHP
    2,2027-01-03T09:00:00Z,reissued,B1R,B1,,10000,USD,50,PHP
    3,2027-01-02T02:00:00Z,sent,B2,,Ben Reyes,10000,USD,56,PHP
    4,2027-01-03T09:00:00Z,reissued,B2R,B2,,10000,USD,50,PHP
    5,2027-01-03T10:00:00Z,amended,B2R,,,10000,USD,50,PHP
    6,2027-01-02T03:00:00Z,sent,B3,,Cora Lim,10000,USD,56,PHP
    7,2027-01-03T09:00:00Z,reissued,B3R,B3,,20000,USD,50,PHP
    8,2027-01-02T04:00:00Z,sent,B4,,Dan Uy,10000,USD,56,PHP
    9,2027-01-03T09:00:00Z,reissued,B4R,B4,,10000,USD,58,PHP
    10,2027-01-03T10:00:00Z,reissued,B4S,B4R,,10000,USD,57,PHP
    """
  partner = """
    1,2027-01-02T09:00:00Z,received,P1,,B1,,
    2,2027-01-04T09:00:00Z,paid,P1,,,500000,PHP
    3,2027-01-05T09:00:00Z,paid,P1,,,60000,PHP
    4,2027-01-02T10:00:00Z,received,P2,,B2,,
    5,2027-01-04T09:00:00Z,paid,P2,,,500000,PHP
    6,2027-01-02T11:00:00Z,received,P3,,B3,,
    7,2027-01-04T09:00:00Z,paid,P3,,,1000000,PHP
    8,2027-01-02T12:00:00Z,received,P4,,B4,,
    """
  report = """
    4 remittances: 3 delivered, 0 refunded, 1 pending, 0 to act on

    Families still waiting (1)
      Dan Uy (bank B4, B4R, B4S; partner P4)
        PHP 5,800.00, waiting 5 days. Ready on P4.

    Between the firms
           Paid out  Held back  Wired by bank      Bank owes
      PHP 20,600.00   PHP 0.00       PHP 0.00  PHP 20,600.00

    Net amount owed
      The bank owes the partner PHP 20,600.00.
    """
  Command.on(bank, partner).expect_report(report, exit_code: 0)
}

test "an amendment at the moment of a short payout or refund doesn't hide it" with scenarios {
  bank = """
    1,2027-01-02T01:00:00Z,sent,B1,,Ana Cruz,10000,USD,56,PHP
    2,2027-01-04T00:00:00Z,amended,B1,,,10000,USD,50,PHP
    3,2027-01-02T02:00:00Z,sent,B2,,Ben Reyes,10000,USD,56,PHP
    4,2027-01-04T00:00:00Z,amended,B2,,,8000,USD,56,PHP
    5,2027-01-04T00:00:00Z,refunded,B2,,,8000,USD,,
    6,2027-01-02T03:00:00Z,sent,B3,,Cora Lim,10000,USD,56,PHP
    7,2027-01-03T23:59:59Z,amended,B3,,,10000,USD,50,PHP
    8,2027-01-02T04:00:00Z,sent,B4,,Dan Uy,10000,USD,56,PHP
    9,2027-01-04T00:00:00Z,amended,B4,,,10000,USD,56,PHP
    """
  partner = """
    1,2027-01-02T09:00:00Z,received,P1,,B1,,
    2,2027-01-04T00:00:00Z,paid,P1,,,500000,PHP
    3,2027-01-02T10:00:00Z,received,P2,,B2,,
    4,2027-01-03T09:00:00Z,cancelled,P2,,,,
    5,2027-01-02T11:00:00Z,received,P3,,B3,,
    6,2027-01-04T00:00:00Z,paid,P3,,,500000,PHP
    7,2027-01-02T12:00:00Z,received,P4,,B4,,
    8,2027-01-04T00:00:00Z,paid,P4,,,560000,PHP
    """
  report = """
    4 remittances: 2 delivered, 0 refunded, 0 pending, 2 to act on

    Short payouts (1)
      Ana Cruz (bank B1; partner P1)
        Promised PHP 5,600.00 for USD 100.00, paid PHP 5,000.00: PHP 600.00 short.

    Refunded the wrong amount (1)
      Ben Reyes (bank B2; partner P2)
        USD 100.00 was sent, but USD 80.00 was refunded.

    Records that contradict each other (2)
      Ana Cruz (bank B1; partner P1)
        PHP 5,000.00 was collected, and its terms were changed after money had moved.
      Ben Reyes (bank B2; partner P2)
        USD 80.00 was refunded, and its terms were changed after money had moved.

    Between the firms
           Paid out     Held back  Wired by bank      Bank owes
      PHP 15,600.00  PHP 5,000.00       PHP 0.00  PHP 10,600.00

    Net amount owed
      The bank owes the partner PHP 10,600.00.
    """
  Command.on(bank, partner).expect_report(report, exit_code: 1)
}

test "a stray quote, an old reference's amendment, a late cancellation and a tie pass"
    with scenarios {
  bank = """
    1,2027-01-02T01:00:00Z,sent,B1,,Ana Cruz,10000,USD,56,PHP
    2,2027-01-02T02:00:00Z,sent,B2,,Ben Reyes,10000,USD,56,PHP
    3,2027-01-03T09:00:00Z,reissued,B2R,B2,,,,,
    4,2027-01-03T10:00:00Z,amended,B2,,,10000,USD,55,PHP
    5,2027-01-02T03:00:00Z,sent,B3,,Cora Lim,10000,USD,56,PHP
    6,2027-01-05T09:00:00Z,completed,B3,,,,,,
    7,2027-01-02T04:00:00Z,sent,B4,,Dan Uy,10000,USD,56,PHP
    8,2027-01-04T09:00:00Z,refunded,B4,,,10000,USD,,
    """
  partner = """
    1,2027-01-02T09:00:00Z,received,P1,,B1,,
    2,2027-01-04T09:00:00Z,paid,P1,,B999,560000,PHP
    3,2027-01-02T10:00:00Z,received,P2,,B2,,
    4,2027-01-04T09:00:00Z,paid,P2,,,550000,PHP
    5,2027-01-02T11:00:00Z,received,P3,,B3,,
    6,2027-01-07T15:00:00Z,cancelled,P3,,,,
    7,2027-01-02T12:00:00Z,received,P4,,B4,,
    8,2027-01-03T09:00:00Z,cancelled,P4,,,,
    9,2027-01-03T09:00:00Z,received,P4,,B4,,
    """
  report = """
    4 remittances: 2 delivered, 1 refunded, 1 pending, 0 to act on

    Too early to tell (1)
      Cora Lim (bank B3; partner P3)
        USD 100.00 isn't refunded yet, but the partner cancelled it after the bank's cutoff.

    Between the firms
           Paid out  Held back  Wired by bank      Bank owes
      PHP 11,100.00   PHP 0.00       PHP 0.00  PHP 11,100.00

    Net amount owed
      The bank owes the partner PHP 11,100.00.
    """
  Command.on(bank, partner).expect_report(report, exit_code: 0)
}

test "findings and the accounts use what reversals leave" with scenarios {
  bank = """
    1,2027-01-02T01:00:00Z,sent,B1,,Ana Cruz,10000,USD,56,PHP
    2,2027-01-02T02:00:00Z,sent,B2,,Ben Reyes,10000,USD,56,PHP
    3,2027-01-02T03:00:00Z,sent,B3,,Cora Lim,10000,USD,56,PHP
    4,2027-01-02T04:00:00Z,sent,B4,,Dan Uy,10000,USD,56,PHP
    5,2027-01-05T09:00:00Z,refunded,B4,,,10000,USD,,
    """
  partner = """
    1,2027-01-02T09:00:00Z,received,P1,,B1,,
    2,2027-01-02T10:00:00Z,received,P2,,B2,,
    3,2027-01-02T11:00:00Z,received,P3,,B3,,
    4,2027-01-02T12:00:00Z,received,P4,,B4,,
    5,2027-01-03T09:00:00Z,paid,P1,,,560000,PHP
    6,2027-01-03T09:00:00Z,paid,P1,,,560000,PHP
    7,2027-01-03T09:00:00Z,reversed,P1,,,560000,PHP
    8,2027-01-03T09:00:00Z,paid,P2,,,600000,PHP
    9,2027-01-03T10:00:00Z,paid,P2,,,10000,PHP
    10,2027-01-04T09:00:00Z,reversed,P2,,,40000,PHP
    11,2027-01-03T09:00:00Z,paid,P3,,,560000,PHP
    12,2027-01-03T10:00:00Z,reversed,P3,,,560000,PHP
    13,2027-01-03T09:00:00Z,paid,P4,,,560000,PHP
    14,2027-01-03T10:00:00Z,cancelled,P4,,,,
    15,2027-01-04T09:00:00Z,reversed,P4,,,560000,PHP
    """
  report = """
    4 remittances: 1 delivered, 1 refunded, 1 pending, 1 to act on

    Overpaid (1)
      Ben Reyes (bank B2; partner P2)
        Promised PHP 5,600.00 for USD 100.00, paid PHP 5,700.00: PHP 100.00 too much.

    Families still waiting (1)
      Cora Lim (bank B3; partner P3)
        PHP 5,600.00, waiting 5 days. Ready on P3.

    Between the firms
           Paid out   Held back  Wired by bank      Bank owes
      PHP 11,300.00  PHP 100.00       PHP 0.00  PHP 11,200.00

    Net amount owed
      The bank owes the partner PHP 11,200.00.
    """
  Command.on(bank, partner).expect_report(report, exit_code: 1)
}

test "a refund can be taken back, and a reversed payout still fixes the promise" with scenarios {
  bank = """
    1,2027-01-02T01:00:00Z,sent,B1,,Ana Cruz,10000,USD,56,PHP
    2,2027-01-02T02:00:00Z,sent,B2,,Ben Reyes,10000,USD,56,PHP
    3,2027-01-02T03:00:00Z,sent,B3,,Cora Lim,10000,USD,56,PHP
    4,2027-01-03T12:00:00Z,refunded,B1,,,10000,USD,,
    5,2027-01-05T09:00:00Z,reversed,B1,,,10000,USD,,
    6,2027-01-03T12:00:00Z,refunded,B2,,,10000,USD,,
    7,2027-01-05T09:00:00Z,reversed,B2,,,6000,USD,,
    8,2027-01-04T09:00:00Z,amended,B3,,,10000,USD,50,PHP
    """
  partner = """
    1,2027-01-02T09:00:00Z,received,P1,,B1,,
    2,2027-01-02T10:00:00Z,received,P2,,B2,,
    3,2027-01-02T11:00:00Z,received,P3,,B3,,
    4,2027-01-03T09:00:00Z,paid,P1,,,560000,PHP
    5,2027-01-03T09:00:00Z,paid,P2,,,560000,PHP
    6,2027-01-03T09:00:00Z,paid,P3,,,500000,PHP
    7,2027-01-03T10:00:00Z,reversed,P3,,,500000,PHP
    8,2027-01-05T09:00:00Z,paid,P3,,,500000,PHP
    """
  report = """
    3 remittances: 1 delivered, 0 refunded, 0 pending, 2 to act on

    Refunded and collected (1)
      Ben Reyes (bank B2; partner P2)
        The sender got USD 40.00 back, and the family collected PHP 5,600.00.

    Short payouts (1)
      Cora Lim (bank B3; partner P3)
        Promised PHP 5,600.00 for USD 100.00, paid PHP 5,000.00: PHP 600.00 short.

    Records that contradict each other (1)
      Cora Lim (bank B3; partner P3)
        PHP 5,000.00 was collected, and its terms were changed after money had moved.

    Between the firms
           Paid out      Held back  Wired by bank     Bank owes
      PHP 16,200.00  PHP 10,600.00       PHP 0.00  PHP 5,600.00

    Net amount owed
      The bank owes the partner PHP 5,600.00.
    """
  Command.on(bank, partner).expect_report(report, exit_code: 1)
}

test "no reversal counts if one finds too little to take" with scenarios {
  bank = """
    1,2027-01-02T01:00:00Z,sent,B1,,Ana Cruz,10000,USD,56,PHP
    2,2027-01-02T02:00:00Z,sent,B2,,Ben Reyes,10000,USD,56,PHP
    3,2027-01-02T03:00:00Z,sent,B3,,Cora Lim,10000,USD,56,PHP
    """
  partner = """
    1,2027-01-02T09:00:00Z,received,P1,,B1,,
    2,2027-01-02T10:00:00Z,received,P2,,B2,,
    3,2027-01-02T11:00:00Z,received,P3,,B3,,
    4,2027-01-03T09:00:00Z,paid,P1,,,560000,PHP
    5,2027-01-04T09:00:00Z,reversed,P1,,,100000,PHP
    6,2027-01-05T09:00:00Z,reversed,P1,,,460001,PHP
    7,2027-01-03T08:00:00Z,reversed,P2,,,560000,PHP
    8,2027-01-03T09:00:00Z,paid,P2,,,560000,PHP
    9,2027-01-03T09:00:00Z,paid,P3,,,560000,PHP
    10,2027-01-04T09:00:00Z,reversed,P3,,,10000,USD
    """
  report = """
    3 remittances: 0 delivered, 0 refunded, 0 pending, 3 to act on

    Records that contradict each other (3)
      Ana Cruz (bank B1; partner P1)
        PHP 5,600.00 was collected, and more was reversed than was paid or refunded.
      Ben Reyes (bank B2; partner P2)
        PHP 5,600.00 was collected, and more was reversed than was paid or refunded.
      Cora Lim (bank B3; partner P3)
        PHP 5,600.00 was collected, and more was reversed than was paid or refunded.

    Between the firms
           Paid out      Held back  Wired by bank  Bank owes
      PHP 16,800.00  PHP 16,800.00       PHP 0.00   PHP 0.00

    Net amount owed
      Neither firm owes the other anything.
    """
  Command.on(bank, partner).expect_report(report, exit_code: 1)
}

test "an agreement needs a row of the partner's under its reference" with scenarios {
  bank = """
    1,2027-01-02T01:00:00Z,sent,B1,,Ana Cruz,10000,USD,56,PHP
    """
  partner = """
    1,2027-01-02T09:00:00Z,received,P1,,B1,,
    2,2027-01-03T09:00:00Z,paid,P1,,,560000,PHP
    3,2027-01-04T09:00:00Z,paid,P1,,,560000,PHP
    """
  (more_rows, ref) = each(("", "B1"), ("\n4,2027-01-02T09:00:00Z,reissued,P1,P0,,,", "P0"))
  agreed = "1,P1,bank,280000,PHP\n2,{ref},partner,280000,PHP"
  Command.on(bank, partner + more_rows)
    .with_agreements(agreed)
    .with_options(each("", "--history B1"))
    .expect_refusal("agreed.csv, line 3: the partner has no record under {ref}")
}

test "agreements in overlapping files close cases, and reach the net amount" with scenarios {
  bank = """
    1,2027-01-02T01:00:00Z,sent,B1,,Ana Cruz,10000,USD,56,PHP
    2,2027-01-02T02:00:00Z,sent,B2,,Ben Reyes,10000,USD,56,PHP
    3,2027-01-02T03:00:00Z,sent,B3,,Cora Lim,10000,USD,56,PHP
    4,2027-01-03T12:00:00Z,refunded,B2,,,10000,USD,,
    """
  partner = """
    1,2027-01-02T09:00:00Z,received,P1,,B1,,
    2,2027-01-02T10:00:00Z,received,P2,,B2,,
    3,2027-01-02T11:00:00Z,received,P3,,B3,,
    4,2027-01-03T09:00:00Z,paid,P1,,,560000,PHP
    5,2027-01-04T09:00:00Z,paid,P1,,,560000,PHP
    6,2027-01-03T09:00:00Z,paid,P2,,,560000,PHP
    7,2027-01-03T09:00:00Z,paid,P3,,,560000,PHP
    8,2027-01-03T09:00:00Z,paid,P9,,,100000,PHP
    """
  agreed = """
    1,P1,bank,280000,PHP
    2,P1,partner,280000,PHP
    """
  more = """
    2,P1,partner,280000,PHP
    3,P2,bank,560000,PHP
    4,P9,partner,100000,PHP
    """
  report = """
    4 remittances: 1 delivered, 0 refunded, 3 closed, 0 pending, 0 to act on

    Between the firms
           Paid out  Held back   Written off  Wired by bank      Bank owes
      PHP 23,400.00   PHP 0.00  PHP 3,800.00   PHP 5,600.00  PHP 14,000.00

    Net amount owed
      PHP 14,000.00 is USD 250.00 at the recorded rate.
      The bank owes the partner USD 250.00.
    """
  Command.on(bank, partner)
    .with_agreements(agreed)
    .with_file("more.csv", "{agreements_header}\n{more}\n")
    .with_file("wires.csv", "{settlements_header}\n1,bank,560000,PHP,,\n")
    .with_file("rates.csv", "{rates_header}\nUSD,56,PHP\n")
    .with_options("--agreements more.csv --settlements wires.csv --net-in USD --rates rates.csv")
    .expect_report(report, exit_code: 0)
}

test "cash held back, a shortfall or a spare reference keeps a case open" with scenarios {
  bank = """
    1,2027-01-02T01:00:00Z,sent,B1,,Ana Cruz,10000,USD,56,PHP
    2,2027-01-02T02:00:00Z,sent,B2,,Ben Reyes,10000,USD,56,PHP
    3,2027-01-02T03:00:00Z,sent,B3,,Cora Lim,10000,USD,56,PHP
    4,2027-01-03T12:00:00Z,refunded,B2,,,2000,USD,,
    5,2027-01-03T12:00:00Z,refunded,B3,,,10000,USD,,
    """
  partner = """
    1,2027-01-02T09:00:00Z,received,P1,,B1,,
    2,2027-01-02T10:00:00Z,received,P2,,B2,,
    3,2027-01-02T11:00:00Z,received,P3,,B3,,
    4,2027-01-03T09:00:00Z,paid,P1,,,560000,PHP
    5,2027-01-04T09:00:00Z,paid,P1,,,560000,PHP
    6,2027-01-06T09:00:00Z,paid,P1,,,560000,PHP
    7,2027-01-03T09:00:00Z,paid,P2,,,300000,PHP
    8,2027-01-03T09:00:00Z,paid,P3,,,560000,PHP
    9,2027-01-03T10:00:00Z,received,P3X,,B3,,
    """
  agreed = """
    1,P1,partner,560000,PHP
    2,P2,bank,300000,PHP
    3,P3X,partner,560000,PHP
    """
  report = """
    3 remittances: 0 delivered, 0 refunded, 0 closed, 0 pending, 3 to act on

    Refunded and collected (2)
      Ben Reyes (bank B2; partner P2)
        The sender got USD 20.00 back, and the family collected PHP 3,000.00.
      Cora Lim (bank B3; partner P3, P3X)
        The sender got USD 100.00 back, and the family collected PHP 5,600.00.

    Double payments (1)
      Ana Cruz (bank B1; partner P1)
        Paid 3 times. Promised PHP 5,600.00 for USD 100.00, paid PHP 16,800.00: PHP 11,200.00 too much.

    Short payouts (1)
      Ben Reyes (bank B2; partner P2)
        Promised PHP 5,600.00 for USD 100.00, paid PHP 3,000.00: PHP 2,600.00 short.

    Could still be paid again (1)
      Cora Lim (bank B3; partner P3, P3X)
        PHP 5,600.00 was collected, and the partner would still pay on P3X.

    Between the firms
           Paid out     Held back    Written off  Wired by bank     Bank owes
      PHP 25,400.00  PHP 5,600.00  PHP 11,200.00       PHP 0.00  PHP 8,600.00

    Net amount owed
      The bank owes the partner PHP 8,600.00.
    """
  Command.on(bank, partner).with_agreements(agreed).expect_report(report, exit_code: 1)
}

test "agreements that don't fit count for nothing, and need action" with scenarios {
  bank = """
    1,2027-01-02T01:00:00Z,sent,B1,,Ana Cruz,10000,USD,56,PHP
    2,2027-01-02T02:00:00Z,sent,B2,,Ben Reyes,10000,USD,56,PHP
    3,2027-01-02T03:00:00Z,sent,B3,,Cora Lim,10000,USD,56,PHP
    """
  partner = """
    1,2027-01-02T09:00:00Z,received,P1,,B1,,
    2,2027-01-02T10:00:00Z,received,P2,,B2,,
    3,2027-01-02T11:00:00Z,received,P3,,B3,,
    4,2027-01-03T09:00:00Z,paid,P1,,,560000,PHP
    5,2027-01-04T09:00:00Z,paid,P1,,,560000,PHP
    6,2027-01-06T09:00:00Z,reversed,P1,,,400000,PHP
    7,2027-01-03T09:00:00Z,paid,P2,,,560000,PHP
    8,2027-01-03T10:00:00Z,cancelled,P2,,,,
    9,2027-01-03T09:00:00Z,paid,P3,,,560000,PHP
    """
  agreed = """
    1,P1,bank,100000,PHP
    2,P1,partner,460000,PHP
    3,P2,bank,560000,PHP
    4,P3,bank,100,USD
    """
  report = """
    3 remittances: 0 delivered, 0 refunded, 0 closed, 0 pending, 3 to act on

    Double payments (1)
      Ana Cruz (bank B1; partner P1)
        Paid 2 times. Promised PHP 5,600.00 for USD 100.00, paid PHP 7,200.00: PHP 1,600.00 too much.

    Records that contradict each other (1)
      Ben Reyes (bank B2; partner P2)
        PHP 5,600.00 was collected, and the partner cancelled a reference that it had paid.

    Agreements that don't fit (3)
      Ana Cruz (bank B1; partner P1)
        The firms agreed on PHP 5,600.00, but PHP 1,600.00 is held back.
      Ben Reyes (bank B2; partner P2)
        The partner has cancelled a payout, and must reverse it first.
      Cora Lim (bank B3; partner P3)
        The firms agreed on USD 1.00, but USD 0.00 is held back.

    Between the firms
           Paid out     Held back  Written off  Wired by bank      Bank owes
      PHP 18,400.00  PHP 7,200.00     PHP 0.00       PHP 0.00  PHP 11,200.00

    Net amount owed
      The bank owes the partner PHP 11,200.00.
    """
  Command.on(bank, partner).with_agreements(agreed).expect_report(report, exit_code: 1)
}

test "a history has the rows as recorded, and then each firm's share" with scenarios {
  bank = """
    1,2027-01-02T01:00:00Z,sent,B1,,Ana Cruz,10000,USD,56,PHP
    """
  partner = """
    1,2027-01-02T09:00:00Z,received,P1,,B1,,
    2,2027-01-03T09:00:00Z,paid,P1,,,560000,PHP
    3,2027-01-04T09:00:00Z,paid,P1,,,560000,PHP
    4,2027-01-05T09:00:00Z,reversed,P1,,,60000,PHP
    """
  agreed = """
    1,P1,partner,300000,PHP
    2,P1,bank,150000,PHP
    3,P1,bank,50000,PHP
    """
  story = """
    Ana Cruz (bank B1; partner P1)
      2027-01-02T01:00:00Z  bank     B1  sent: USD 100.00 to pay PHP 5,600.00
      2027-01-02T09:00:00Z  partner  P1  received, for B1
      2027-01-03T09:00:00Z  partner  P1  paid PHP 5,600.00
      2027-01-04T09:00:00Z  partner  P1  paid PHP 5,600.00
      2027-01-05T09:00:00Z  partner  P1  reversed PHP 600.00
      The bank bears PHP 2,000.00.
      The partner bears PHP 3,000.00.
      Closed by agreement.
    """
  Command.on(bank, partner)
    .with_agreements(agreed)
    .with_options("--history B1")
    .expect_output(story, exit_code: 0)
}

test "an agreements file with no rows still adds the count and the column" with scenarios {
  command = Command.sample().with_file("agreed.csv", agreements_header)
  printed = command.with_options("--agreements agreed.csv").run().stdout
  expect printed.contains("1 refunded, 0 closed, 3 pending") and printed.contains("Written off")
}

test "a mistyped void keeps a case open, with all its cash agreed on" with scenarios {
  bank = """
    1,2027-01-02T09:00:00Z,sent,B1,,Ana Cruz,10000,USD,56,PHP
    """
  partner = """
    1,2027-01-02T10:00:00Z,paid,P1,,B1,560000,PHP
    2,2027-01-02T11:00:00Z,reversed,P1,,,5600000,PHP
    """
  agreed = """
    1,P1,partner,560000,PHP
    """
  report = """
    1 remittance: 0 delivered, 0 refunded, 0 closed, 0 pending, 1 to act on

    Records that contradict each other (1)
      Ana Cruz (bank B1; partner P1)
        PHP 5,600.00 was collected, and more was reversed than was paid or refunded.

    Between the firms
          Paid out  Held back   Written off  Wired by bank  Bank owes
      PHP 5,600.00   PHP 0.00  PHP 5,600.00       PHP 0.00   PHP 0.00

    Net amount owed
      Neither firm owes the other anything.
    """
  Command.on(bank, partner).with_agreements(agreed).expect_report(report, exit_code: 1)
}

test "a remittance is put off until the very second that its grace ends" with scenarios {
  bank = """
    1,2027-01-07T10:00:00Z,sent,B1,,Ana Cruz,10000,USD,56,PHP
    2,2027-01-07T10:00:01Z,sent,B2,,Ben Reyes,10000,USD,56,PHP
    3,2027-01-07T11:00:00Z,sent,B3,,Cora Lim,10000,USD,56,PHP
    """
  report = """
    3 remittances: 0 delivered, 0 refunded, 2 pending, 1 to act on

    Neither refunded nor collected (1)
      Ana Cruz (bank B1; partner none)
        USD 100.00 was sent, but the partner has no record of it.

    Still settling (2)
      Ben Reyes (bank B2; partner none)
        Give it until 2027-01-07T12:00:01Z.
      Cora Lim (bank B3; partner none)
        Give it until 2027-01-07T13:00:00Z.

    Between the firms
      Nothing has been paid out or wired.

    Net amount owed
      Neither firm owes the other anything.
    """
  Command.on(bank, "").with_options("--grace 2").expect_report(report, exit_code: 1)
}

test "grace runs from either firm's latest record, and leaves what needs no action" with scenarios {
  bank = """
    1,2027-01-02T09:00:00Z,sent,B1,,Ana Cruz,10000,USD,56,PHP
    2,2027-01-04T09:00:00Z,cancelled,B1,,,,,,
    3,2027-01-06T09:00:00Z,sent,B2,,Ben Reyes,10000,USD,56,PHP
    4,2027-01-06T10:00:00Z,sent,B3,,Cora Lim,10000,USD,56,PHP
    5,2027-01-06T11:00:00Z,sent,B4,,Dan Uy,10000,USD,56,PHP
    """
  partner = """
    1,2027-01-02T10:00:00Z,received,P1,,B1,,
    2,2027-01-05T08:30:00Z,cancelled,P1,,,,
    3,2027-01-06T12:00:00Z,received,P2,,B2,,
    4,2027-01-06T12:00:00Z,received,P3,,B3,,
    5,2027-01-07T15:00:00Z,cancelled,P3,,,,
    6,2027-01-07T09:00:00Z,paid,P4,,B4,560000,PHP
    """
  report = """
    4 remittances: 1 delivered, 0 refunded, 3 pending, 0 to act on

    Families still waiting (1)
      Ben Reyes (bank B2; partner P2)
        PHP 5,600.00, waiting 1 day. Ready on P2.

    Too early to tell (1)
      Cora Lim (bank B3; partner P3)
        USD 100.00 isn't refunded yet, but the partner cancelled it after the bank's cutoff.

    Still settling (1)
      Ana Cruz (bank B1; partner P1)
        Give it until 2027-01-08T08:30:00Z.

    Between the firms
          Paid out  Held back  Wired by bank     Bank owes
      PHP 5,600.00   PHP 0.00       PHP 0.00  PHP 5,600.00

    Net amount owed
      The bank owes the partner PHP 5,600.00.
    """
  Command.on(bank, partner).with_options("--grace 72").expect_report(report, exit_code: 0)
}

test "one that's put off is listed once, and its cash is still held back" with scenarios {
  bank = """
    1,2027-01-02T09:00:00Z,sent,B1,,Ana Cruz,10000,USD,56,PHP
    2,2027-01-03T09:00:00Z,sent,B2,,Ben Reyes,10000,USD,56,PHP
    3,2027-01-04T09:00:00Z,sent,B3,,Cora Lim,10000,USD,56,PHP
    """
  partner = """
    1,2027-01-03T10:00:00Z,paid,P1,,B1,550000,PHP
    2,2027-01-07T08:00:00Z,paid,P2,,B2,550000,PHP
    3,2027-01-07T09:00:00Z,paid,P3,,B3,560000,PHP
    4,2027-01-07T09:01:00Z,paid,P3,,B3,560000,PHP
    5,2027-01-07T09:05:00Z,cancelled,P3,,,,
    """
  report = """
    3 remittances: 0 delivered, 0 refunded, 2 pending, 1 to act on

    Short payouts (1)
      Ana Cruz (bank B1; partner P1)
        Promised PHP 5,600.00 for USD 100.00, paid PHP 5,500.00: PHP 100.00 short.

    Still settling (2)
      Ben Reyes (bank B2; partner P2)
        Give it until 2027-01-08T08:00:00Z.
      Cora Lim (bank B3; partner P3)
        Give it until 2027-01-08T09:05:00Z.

    Between the firms
           Paid out      Held back  Wired by bank      Bank owes
      PHP 22,200.00  PHP 11,200.00       PHP 0.00  PHP 11,000.00

    Net amount owed
      The bank owes the partner PHP 11,000.00.
    """
  Command.on(bank, partner).with_options("--grace 24").expect_report(report, exit_code: 1)
}

test "one where acting today can prevent a loss keeps all its headings" with scenarios {
  bank = """
    1,2027-01-06T09:00:00Z,sent,B1,,Ana Cruz,10000,USD,56,PHP
    2,2027-01-07T09:00:00Z,refunded,B1,,,10000,USD,,
    3,2027-01-06T10:00:00Z,sent,B2,,Ben Reyes,10000,USD,56,PHP
    4,2027-01-07T09:00:00Z,cancelled,B2,,,,,,
    """
  partner = """
    1,2027-01-06T11:00:00Z,received,P1,,B1,,
    2,2027-01-07T10:00:00Z,paid,P2,,B2,550000,PHP
    """
  report = """
    2 remittances: 0 delivered, 0 refunded, 0 pending, 2 to act on

    Short payouts (1)
      Ben Reyes (bank B2; partner P2)
        Promised PHP 5,600.00 for USD 100.00, paid PHP 5,500.00: PHP 100.00 short.

    Could still be paid again (1)
      Ana Cruz (bank B1; partner P1)
        USD 100.00 was refunded, and the partner would still pay on P1.

    Collected, but cancelled or reissued by the bank (1)
      Ben Reyes (bank B2; partner P2)
        PHP 5,500.00 was collected, but the bank has cancelled it. Don't refund it.

    Between the firms
          Paid out  Held back  Wired by bank     Bank owes
      PHP 5,500.00   PHP 0.00       PHP 0.00  PHP 5,500.00

    Net amount owed
      The bank owes the partner PHP 5,500.00.
    """
  Command.on(bank, partner).with_options("--grace 720").expect_report(report, exit_code: 1)
}

test "grace comes after agreements, and waits for the partner's cutoff too" with scenarios {
  bank = """
    1,2027-01-05T09:00:00Z,sent,B1,,Ana Cruz,10000,USD,56,PHP
    2,2027-01-05T10:00:00Z,sent,B2,,Ben Reyes,10000,USD,56,PHP
    """
  partner = """
    1,2027-01-07T11:00:00+08:00,paid,P1,,B1,570000,PHP
    2,2027-01-07T11:30:00+08:00,paid,P2,,B2,570000,PHP
    """
  agreed = """
    1,P1,partner,10000,PHP
    2,P2,bank,4000,PHP
    """
  report = """
    Bank's records to 2027-01-07T22:00:00Z, partner's to 2027-01-07T04:00:00Z
    2 remittances: 0 delivered, 0 refunded, 1 closed, 1 pending, 0 to act on

    Still settling (1)
      Ben Reyes (bank B2; partner P2)
        Give it until 2027-01-07T06:30:00Z.

    Between the firms
           Paid out  Held back  Written off  Wired by bank      Bank owes
      PHP 11,400.00  PHP 60.00   PHP 100.00       PHP 0.00  PHP 11,240.00

    Net amount owed
      The bank owes the partner PHP 11,240.00.
    """
  cutoffs = CutoffTimes { ..sample_cutoffs, partner: "2027-01-07T12:00:00+08:00" }
  Command.on(bank, partner, cutoffs)
    .with_agreements(agreed)
    .with_options("--grace 3")
    .expect_output(report, exit_code: 0)
}

test "the history of one that's put off ends with the end of its grace" with scenarios {
  bank = """
    1,2027-01-06T09:00:00Z,sent,B1,,Ana Cruz,10000,USD,56,PHP
    """
  partner = """
    1,2027-01-07T08:00:00Z,paid,P1,,B1,560000,PHP
    2,2027-01-07T14:00:00Z,reversed,P1,,,10000,PHP
    """
  story = """
    Ana Cruz (bank B1; partner P1)
      2027-01-06T09:00:00Z  bank     B1  sent: USD 100.00 to pay PHP 5,600.00
      2027-01-07T08:00:00Z  partner  P1  paid PHP 5,600.00, for B1
      2027-01-07T14:00:00Z  partner  P1  reversed PHP 100.00
      Short payouts: Promised PHP 5,600.00 for USD 100.00, paid PHP 5,500.00: PHP 100.00 short.
      Still settling: Give it until 2027-01-07T15:00:00Z.
    """
  Command.on(bank, partner)
    .with_options("--grace 1 --history B1")
    .expect_output(story, exit_code: 0)
}

test "grace is a whole number of hours from 1 to 720" with scenarios {
  hours =
    each("0", "721", "-1", "1.5", "2h", "1e2", "0x10", "1_0", "99999999999999999999", "''", "")
  bank = "1,2027-01-07T11:00:00Z,sent,B1,,Ana Cruz,10000,USD,56,PHP"
  refused = Command.on(bank, "").with_options("--grace {hours}").run()
  expect refused.exit_code == 2 and refused.stdout.is_empty()
  expect refused.stderr.contains("--grace")
}

test "a refund reopens a case that's contradictory or paid in the wrong currency" with scenarios {
  bank = """
    1,2027-01-01T00:00:00Z,sent,B1,,Ana Cruz,20000,USD,56.10,PHP
    2,2027-01-03T00:00:00Z,amended,B1,,,20000,USD,56.20,PHP
    3,2027-01-08T00:00:00Z,cancelled,B1,,,,,,
    4,2027-01-09T00:00:00Z,refunded,B1,,,20000,USD,,
    5,2027-01-01T00:00:00Z,sent,B2,,Cora Lim,20000,USD,56.10,PHP
    6,2027-01-09T00:00:00Z,refunded,B2,,,20000,USD,,
    7,2027-01-01T00:00:00Z,sent,B3,,Elena Ramos,20000,USD,56.10,PHP
    8,2027-01-03T00:00:00Z,amended,B3,,,20000,USD,56.20,PHP
    """
  partner = """
    1,2027-01-01T01:00:00Z,received,P1,,B1,,
    2,2027-01-02T00:00:00Z,paid,P1,,,1122000,PHP
    3,2027-01-01T01:00:00Z,received,P2,,B2,,
    4,2027-01-02T00:00:00Z,paid,P2,,,20000,USD
    5,2027-01-01T01:00:00Z,received,P3,,B3,,
    6,2027-01-02T00:00:00Z,paid,P3,,,1122000,PHP
    """
  agreed = """
    1,P1,bank,1122000,PHP
    2,P2,bank,20000,USD
    3,P3,bank,1122000,PHP
    """
  report = """
    3 remittances: 0 delivered, 0 refunded, 1 closed, 0 pending, 2 to act on

    Refunded and collected (2)
      Ana Cruz (bank B1; partner P1)
        The sender got USD 200.00 back, and the family collected PHP 11,220.00.
      Cora Lim (bank B2; partner P2)
        The sender got USD 200.00 back, and the family collected USD 200.00.

    Paid in the wrong currency (1)
      Cora Lim (bank B2; partner P2)
        Promised PHP 11,220.00 for USD 200.00, paid USD 200.00.

    Records that contradict each other (1)
      Ana Cruz (bank B1; partner P1)
        PHP 11,220.00 was collected, and its terms were changed after money had moved.

    Between the firms
           Paid out  Held back  Written off  Wired by bank      Bank owes
      PHP 22,440.00   PHP 0.00     PHP 0.00       PHP 0.00  PHP 22,440.00
         USD 200.00   USD 0.00     USD 0.00       USD 0.00     USD 200.00

    Net amount owed
      The bank owes the partner PHP 22,440.00.
      The bank owes the partner USD 200.00.
    """
  Command.on(bank, partner, january_11).with_agreements(agreed).expect_report(report, exit_code: 1)
}

test "a case stays open if more was refunded than was sent, or in another currency" with scenarios {
  bank = """
    1,2027-01-01T00:00:00Z,sent,B1,,Ana Cruz,20000,USD,56.10,PHP
    2,2027-01-03T00:00:00Z,refunded,B1,,,20000,USD,,
    3,2027-01-09T00:00:00Z,refunded,B1,,,20000,USD,,
    4,2027-01-01T00:00:00Z,sent,B2,,Cora Lim,20000,USD,56.10,PHP
    5,2027-01-03T00:00:00Z,refunded,B2,,,20000,USD,,
    6,2027-01-08T00:00:00Z,refunded,B2,,,20000,USD,,
    7,2027-01-09T00:00:00Z,reversed,B2,,,20000,USD,,
    8,2027-01-01T00:00:00Z,sent,B3,,Elena Ramos,20000,USD,56.10,PHP
    9,2027-01-03T00:00:00Z,refunded,B3,,,20000,USD,,
    10,2027-01-09T00:00:00Z,refunded,B3,,,18000,EUR,,
    """
  partner = """
    1,2027-01-01T01:00:00Z,received,P1,,B1,,
    2,2027-01-02T00:00:00Z,paid,P1,,,1122000,PHP
    3,2027-01-01T01:00:00Z,received,P2,,B2,,
    4,2027-01-02T00:00:00Z,paid,P2,,,1122000,PHP
    5,2027-01-01T01:00:00Z,received,P3,,B3,,
    6,2027-01-02T00:00:00Z,paid,P3,,,1122000,PHP
    """
  agreed = """
    1,P1,bank,1122000,PHP
    2,P2,bank,1122000,PHP
    3,P3,partner,1122000,PHP
    """
  report = """
    3 remittances: 0 delivered, 0 refunded, 1 closed, 0 pending, 2 to act on

    Refunded and collected (2)
      Ana Cruz (bank B1; partner P1)
        The sender got USD 400.00 back, and the family collected PHP 11,220.00.
      Elena Ramos (bank B3; partner P3)
        The sender got EUR 180.00 and USD 200.00 back, and the family collected PHP 11,220.00.

    Between the firms
           Paid out  Held back    Written off  Wired by bank      Bank owes
      PHP 33,660.00   PHP 0.00  PHP 11,220.00       PHP 0.00  PHP 22,440.00

    Net amount owed
      The bank owes the partner PHP 22,440.00.
    """
  Command.on(bank, partner, january_11).with_agreements(agreed).expect_report(report, exit_code: 1)
}

test "completing a replaced order doesn't vouch for a new recipient" with scenarios {
  bank = """
    1,2027-01-01T00:00:00Z,sent,B1,,Ana Cruz,20000,USD,56.10,PHP
    2,2027-01-02T00:00:00Z,reissued,B1R,B1,Ben Reyes,,,,
    3,2027-01-04T00:00:00Z,completed,B1,,,,,,
    4,2027-01-01T00:00:00Z,sent,B2,,Cora Lim,20000,USD,56.10,PHP
    5,2027-01-02T00:00:00Z,reissued,B2R,B2,Dan Uy,,,,
    6,2027-01-04T00:00:00Z,completed,B2R,,,,,,
    7,2027-01-01T00:00:00Z,sent,B3,,Elena Ramos,20000,USD,56.10,PHP
    8,2027-01-03T12:00:00Z,reissued,B3R,B3,,,,,
    9,2027-01-04T00:00:00Z,completed,B3,,,,,,
    """
  partner = """
    1,2027-01-01T01:00:00Z,received,P1,,B1,,
    2,2027-01-03T00:00:00Z,paid,P1,,,1122000,PHP
    3,2027-01-01T01:00:00Z,received,P2,,B2,,
    4,2027-01-03T00:00:00Z,paid,P2,,,1122000,PHP
    5,2027-01-01T01:00:00Z,received,P3,,B3,,
    6,2027-01-03T00:00:00Z,paid,P3,,,1122000,PHP
    """
  report = """
    3 remittances: 2 delivered, 0 refunded, 0 pending, 1 to act on

    Collected, but cancelled or reissued by the bank (1)
      Ben Reyes (bank B1, B1R; partner P1)
        PHP 11,220.00 was collected on a replaced order, and the recipient has changed. Check who collected it.

    Between the firms
           Paid out  Held back  Wired by bank      Bank owes
      PHP 33,660.00   PHP 0.00       PHP 0.00  PHP 33,660.00

    Net amount owed
      The bank owes the partner PHP 33,660.00.
    """
  Command.on(bank, partner, january_11).expect_report(report, exit_code: 1)
}

test "completing an order as it's reissued to someone else doesn't deliver it" with scenarios {
  bank = """
    1,2027-01-01T00:00:00Z,sent,B1,,Ana Cruz,20000,USD,56.10,PHP
    2,2027-01-02T00:00:00Z,completed,B1,,,,,,
    3,2027-01-02T00:00:00Z,reissued,B1R,B1,Ben Reyes,,,,
    """
  partner = """
    1,2027-01-01T01:00:00Z,received,P1,,B1,,
    2,2027-01-01T03:00:00Z,paid,P1,,,1122000,PHP
    """
  story = """
    Ben Reyes (bank B1, B1R; partner P1)
      2027-01-01T00:00:00Z  bank     B1   sent: USD 200.00 to pay PHP 11,220.00
      2027-01-01T01:00:00Z  partner  P1   received, for B1
      2027-01-01T03:00:00Z  partner  P1   paid PHP 11,220.00
      2027-01-02T00:00:00Z  bank     B1   marked completed
      2027-01-02T00:00:00Z  bank     B1R  reissued in place of B1
      Collected, but cancelled or reissued by the bank: PHP 11,220.00 was collected, but the bank has reissued it since.
    """
  Command.on(bank, partner, january_11)
    .with_options("--history B1")
    .expect_output(story, exit_code: 1)
}

test "a small refund doesn't settle who collected" with scenarios {
  bank = """
    1,2027-01-01T00:00:00Z,sent,B1,,Ana Cruz,20000,USD,56.10,PHP
    2,2027-01-02T00:00:00Z,reissued,B1R,B1,Ben Reyes,,,,
    3,2027-01-05T00:00:00Z,refunded,B1R,,,500,USD,,
    4,2027-01-01T00:00:00Z,sent,B2,,Cora Lim,20000,USD,56.10,PHP
    5,2027-01-02T00:00:00Z,reissued,B2R,B2,Dan Uy,,,,
    6,2027-01-05T00:00:00Z,refunded,B2R,,,20000,USD,,
    7,2027-01-01T00:00:00Z,sent,B3,,Elena Ramos,20000,USD,56.10,PHP
    8,2027-01-02T00:00:00Z,reissued,B3R,B3,Fe Santos,,,,
    9,2027-01-04T00:00:00Z,completed,B3R,,,,,,
    10,2027-01-05T00:00:00Z,refunded,B3R,,,500,USD,,
    11,2027-01-01T00:00:00Z,sent,B4,,Gina Tan,20000,USD,56.10,PHP
    12,2027-01-02T00:00:00Z,reissued,B4R,B4,Hugo Diaz,,,,
    13,2027-01-04T00:00:00Z,completed,B4,,,,,,
    14,2027-01-05T00:00:00Z,refunded,B4R,,,500,USD,,
    """
  partner = """
    1,2027-01-01T01:00:00Z,received,P1,,B1,,
    2,2027-01-03T00:00:00Z,paid,P1,,,1122000,PHP
    3,2027-01-01T01:00:00Z,received,P2,,B2,,
    4,2027-01-03T00:00:00Z,paid,P2,,,1122000,PHP
    5,2027-01-01T01:00:00Z,received,P3,,B3,,
    6,2027-01-03T00:00:00Z,paid,P3,,,1122000,PHP
    7,2027-01-01T01:00:00Z,received,P4,,B4,,
    8,2027-01-03T00:00:00Z,paid,P4,,,1122000,PHP
    """
  agreed = """
    1,P1,partner,1122000,PHP
    2,P2,partner,1122000,PHP
    3,P3,bank,1122000,PHP
    4,P4,partner,1122000,PHP
    """
  report = """
    4 remittances: 0 delivered, 0 refunded, 2 closed, 0 pending, 2 to act on

    Refunded and collected (2)
      Ben Reyes (bank B1, B1R; partner P1)
        The sender got USD 5.00 back, and the family collected PHP 11,220.00.
      Hugo Diaz (bank B4, B4R; partner P4)
        The sender got USD 5.00 back, and the family collected PHP 11,220.00.

    Between the firms
           Paid out  Held back    Written off  Wired by bank      Bank owes
      PHP 44,880.00   PHP 0.00  PHP 33,660.00       PHP 0.00  PHP 11,220.00

    Net amount owed
      The bank owes the partner PHP 11,220.00.
    """
  Command.on(bank, partner, january_11).with_agreements(agreed).expect_report(report, exit_code: 1)
}

test "a top-up on the old order doesn't lift the warning about a reissue" with scenarios {
  bank = """
    1,2027-01-01T00:00:00Z,sent,B1,,Ana Cruz,20000,USD,56.10,PHP
    2,2027-01-03T00:00:00Z,reissued,B1R,B1,,,,,
    3,2027-01-01T00:00:00Z,sent,B2,,Cora Lim,20000,USD,56.10,PHP
    4,2027-01-03T00:00:00Z,reissued,B2R,B2,,,,,
    5,2027-01-01T00:00:00Z,sent,B3,,Elena Ramos,20000,USD,56.10,PHP
    6,2027-01-03T00:00:00Z,reissued,B3R,B3,,,,,
    7,2027-01-05T00:00:00Z,completed,B3R,,,,,,
    """
  partner = """
    1,2027-01-01T01:00:00Z,received,P1,,B1,,
    2,2027-01-02T00:00:00Z,paid,P1,,,1100000,PHP
    3,2027-01-04T00:00:00Z,paid,P1,,,22000,PHP
    4,2027-01-01T01:00:00Z,received,P2,,B2,,
    5,2027-01-02T00:00:00Z,paid,P2,,,1100000,PHP
    6,2027-01-04T00:00:00Z,paid,P2,,B2R,22000,PHP
    7,2027-01-01T01:00:00Z,received,P3,,B3,,
    8,2027-01-02T00:00:00Z,paid,P3,,,1100000,PHP
    9,2027-01-04T00:00:00Z,paid,P3,,,22000,PHP
    """
  report = """
    3 remittances: 2 delivered, 0 refunded, 0 pending, 1 to act on

    Collected, but cancelled or reissued by the bank (1)
      Ana Cruz (bank B1, B1R; partner P1)
        PHP 11,220.00 was collected, but the bank has reissued it since.

    Between the firms
           Paid out  Held back  Wired by bank      Bank owes
      PHP 33,660.00   PHP 0.00       PHP 0.00  PHP 33,660.00

    Net amount owed
      The bank owes the partner PHP 33,660.00.
    """
  Command.on(bank, partner, january_11).expect_report(report, exit_code: 1)
}

test "a top-up on the old order doesn't let grace put off a reissue" with scenarios {
  bank = """
    1,2027-01-01T00:00:00Z,sent,B1,,Ana Cruz,20000,USD,56.10,PHP
    2,2027-01-03T00:00:00Z,reissued,B1R,B1,,,,,
    """
  partner = """
    1,2027-01-01T01:00:00Z,received,P1,,B1,,
    2,2027-01-02T00:00:00Z,paid,P1,,,1100000,PHP
    3,2027-01-04T00:00:00Z,paid,P1,,,1000,PHP
    """
  report = """
    1 remittance: 0 delivered, 0 refunded, 0 pending, 1 to act on

    Short payouts (1)
      Ana Cruz (bank B1, B1R; partner P1)
        Promised PHP 11,220.00 for USD 200.00, paid PHP 11,010.00: PHP 210.00 short.

    Collected, but cancelled or reissued by the bank (1)
      Ana Cruz (bank B1, B1R; partner P1)
        PHP 11,010.00 was collected, but the bank has reissued it since.

    Between the firms
           Paid out  Held back  Wired by bank      Bank owes
      PHP 11,010.00   PHP 0.00       PHP 0.00  PHP 11,010.00

    Net amount owed
      The bank owes the partner PHP 11,010.00.
    """
  Command.on(bank, partner, january_11)
    .with_options("--grace 720")
    .expect_report(report, exit_code: 1)
}

test "taking an order in and cancelling it again doesn't excuse a refund" with scenarios {
  bank = """
    1,2027-01-01T00:00:00Z,sent,B1,,Ana Cruz,20000,USD,56.10,PHP
    2,2027-01-01T00:00:00Z,sent,B2,,Cora Lim,20000,USD,56.10,PHP
    3,2027-01-01T00:00:00Z,sent,B3,,Elena Ramos,20000,USD,56.10,PHP
    """
  partner = """
    1,2027-01-01T01:00:00Z,received,P1,,B1,,
    2,2027-01-02T00:00:00Z,cancelled,P1,,,,
    3,2027-01-10T01:00:00Z,received,P1,,B1,,
    4,2027-01-10T02:00:00Z,cancelled,P1,,,,
    5,2027-01-01T01:00:00Z,received,P2,,B2,,
    6,2027-01-02T00:00:00Z,cancelled,P2,,,,
    7,2027-01-10T01:00:00Z,received,P2R,,B2,,
    8,2027-01-10T02:00:00Z,cancelled,P2R,,,,
    9,2027-01-01T01:00:00Z,received,P3,,B3,,
    10,2027-01-02T00:00:00Z,cancelled,P3,,,,
    11,2027-01-10T00:00:00Z,received,P3,,B3,,
    12,2027-01-10T02:00:00Z,cancelled,P3,,,,
    """
  report = """
    3 remittances: 0 delivered, 0 refunded, 1 pending, 2 to act on

    Neither refunded nor collected (2)
      Ana Cruz (bank B1; partner P1)
        USD 200.00 was sent, but the partner has cancelled it.
      Cora Lim (bank B2; partner P2, P2R)
        USD 200.00 was sent, but the partner has cancelled it.

    Too early to tell (1)
      Elena Ramos (bank B3; partner P3)
        USD 200.00 isn't refunded yet, but the partner cancelled it after the bank's cutoff.

    Between the firms
      Nothing has been paid out or wired.

    Net amount owed
      Neither firm owes the other anything.
    """
  cutoffs = CutoffTimes { ..january_11, bank: "2027-01-10T00:00:00Z" }
  Command.on(bank, partner, cutoffs).expect_report(report, exit_code: 1)
}
