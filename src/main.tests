// These tests run the real main on a simulated machine.
import server/scenarios { CommandResult, run_command, write_file }
import ./world { Fate, Plan, World }

const bank_sample: [u8] = embed "../sample/bank.csv"
const partner_sample: [u8] = embed "../sample/partner.csv"
const settlements_sample: [u8] = embed "../sample/settlements.csv"
const rates_sample: [u8] = embed "../sample/rates.csv"
const sample_report: [u8] = embed "../sample/report.txt"

const bank_header = "id,at,event,ref,replaces,recipient,amount,currency,rate,pay_currency"
const partner_header = "id,at,event,ref,replaces,bank_ref,amount,currency"

const cutoff_options =
  "--bank-cutoff 2027-01-07T17:00:00-05:00 --partner-cutoff 2027-01-07T20:00:00+08:00"

fn with_samples(scene: fn()) {
  files = [
    ("bank.csv", bank_sample),
    ("partner.csv", partner_sample),
    ("settlements.csv", settlements_sample),
    ("rates.csv", rates_sample),
  ]
  scenarios.run(main, autostart: false, files: files, scene)
}

fn run(more_options: Str = "") -> CommandResult {
  files = "--bank bank.csv --partner partner.csv --settlements settlements.csv"
  run_command("{files} {cutoff_options} --net-in USD --rates rates.csv {more_options}")
}

test "the sample gives the sample report" with scenarios {
  with_samples(() => {
    expect run() == CommandResult { exit_code: 1, stdout: sample_report.utf8_lossy() }
  })
}

test "overlapping files, in any order, give the same report" with scenarios {
  with_samples(() => {
    rows = partner_sample.utf8_lossy().lines()[1..].map(row => "{row}")
    write_file("partner.csv", "{partner_header}\n{rows[8..].reversed().join("\n")}")
    write_file("earlier.csv", "{partner_header}\r\n{rows[..12].join("\r\n")}\r\n")
    expect run("--partner earlier.csv --bank bank.csv").stdout.bytes == sample_report
  })
}

test "a waiting family alone exits with 0, and a name can't forge a line" with scenarios {
  with_samples(() => {
    write_file("bank.csv", "{bank_header}\n1,2027-01-07T20:00:00Z,sent,B1,,\"A\nB\",1,USD,56,PHP")
    write_file("partner.csv", partner_header)
    outcome = run()
    expect outcome.exit_code == 0
    expect outcome.stdout.contains("\n  A\u{fffd}B (bank B1; partner none)\n")
  })
}

test "input that can't be used exits with 2, and prints no report" with scenarios {
  with_samples(() => {
    write_file("bad.csv", "{partner_header}\n77,2027-01-05T00:00:00Z,paid,P1,,B1,56.10,PHP")
    expect run("--partner bad.csv") == CommandResult {
      exit_code: 2,
      stderr: "arrived: bad.csv, line 2: amount must be a count of smallest units above zero, "
        + "like 20000 for 200.00, not \"56.10\"\n",
    }

    expect run("--bank x")
      == CommandResult { exit_code: 2, stderr: "arrived: x: no such file or folder\n" }
    expect run_command("--bank bank.csv {cutoff_options}") == CommandResult {
      exit_code: 2,
      stderr: "arrived: --partner: name at least one file (see --help)\n",
    }
  })
}

test "netting needs rates, and a balance that fits" with scenarios {
  with_samples(() => {
    expect run_command("--bank bank.csv --partner partner.csv {cutoff_options} --net-in USD")
      == CommandResult {
        exit_code: 2,
        stderr: "arrived: --net-in and --rates go together (see --help)\n",
      }

    write_file("rates.csv", "currency,rate,pay_currency\nPHP,999999999999999,USD")
    expect run() == CommandResult {
      exit_code: 2,
      stderr: "arrived: the PHP balance is too large to convert at its rate\n",
    }
  })
}

test "any of a remittance's references finds its whole history" with scenarios {
  ref = each("B102", "B104", "P502", "P504")
  with_samples(() => {
    expect run("--history {ref}") == CommandResult {
      stdout: """
        Jose Reyes (bank B102, B104; partner P502, P504)
          2027-01-02T16:30:00Z  bank     B102  sent: USD 150.00 to pay PHP 8,415.00
          2027-01-02T16:35:00Z  partner  P502  received, for B102
          2027-01-03T14:15:00Z  bank     B102  cancelled
          2027-01-03T14:20:00Z  bank     B104  reissued in place of B102
          2027-01-03T14:30:00Z  partner  P504  reissued in place of P502, for B104
          2027-01-04T01:30:00Z  partner  P504  paid PHP 8,415.00
          Delivered.

        """,
    }
  })
}

test "a history ends with its verdict" with scenarios {
  with_samples(() => {
    expect run("--history B110").stdout.ends_with("  Refunded.\n")
    both = run("--history B103")
    expect both.exit_code == 1 and both.stdout.contains("\n  Refunded and collected: The sender")
    expect run("--history B1")
      == CommandResult { exit_code: 2, stderr: "arrived: neither firm has a record of B1\n" }
  })
}

fn expect_true_report(plans: [Plan], is_reversed: Bool) {
  truth = World.of(plans)
  bank = if is_reversed { truth.bank.reversed() } else { truth.bank }
  partner = if is_reversed { truth.partner.reversed() } else { truth.partner }
  delivered = plans.count(plan => plan.fate is :delivered)
  refunded = plans.count(plan => plan.fate is :refunded)
  pending = plans.count(plan => plan.fate is :waiting | :just_cancelled)
  troubled = plans.size - delivered - refunded - pending
  with_samples(() => {
    write_file("bank.csv", "{bank_header}\n{bank.join("\n")}")
    write_file("partner.csv", "{partner_header}\n{partner.join("\n")}")
    outcome = run_command("--bank bank.csv --partner partner.csv {cutoff_options}")
    expect outcome.exit_code == if troubled > 0 { 1 } else { 0 }
    expect outcome.stdout.contains(
      ": {delivered} delivered, {refunded} refunded, {pending} pending, {troubled} to act on"
    )
    expect world.listed_in(outcome.stdout).sorted() == truth.listed.sorted()
    expect outcome.stdout.ends_with(
      if truth.dong_owed == 0 {
        "Net amount owed\n  Neither firm owes the other anything.\n"
      } else {
        "Net amount owed\n  The bank owes the partner VND {truth.dong_owed.with_commas()}.\n"
      }
    )
  })
}

test "the report shows what really happened" (plans: List<Plan>, is_reversed: Bool) with scenarios {
  expect_true_report(plans, is_reversed)
}

test "each fate alone has its heading, count, exit code and charge" with scenarios {
  plan = Plan { dollars: 2, fate: each(Fate.all), reissues: [:replaces, :quotes], amended_to: 3 }
  expect_true_report([plan], is_reversed: false)
}
