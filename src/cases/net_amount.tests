// The net amount that one firm owes the other.
import server/scenarios
import /src/main { Command, january_11, rates_header, sample_cutoffs, settlements_header }
import /src/world { Plan, World, in_dollars }

test "netting needs rates, and a balance that fits" with scenarios {
  Command.on("", "")
    .with_options("--net-in USD")
    .expect_refusal("--net-in and --rates go together (see --help)")
  Command.sample()
    .with_file("rates.csv", "{rates_header}\nPHP,999999999999999,USD")
    .expect_refusal("the PHP balance is too large to convert at its rate")
}

// Dollars are wired as they are, or credited in dong at 24,000, which is 240 for a cent.
type Credit = dong | dollars | dollars_as_dong
type Units = Int where 1 <= it <= 400
data Wire { is_from_bank: Bool, units: Units, credit: Credit }

// The bank owes VND 25,000 for a payout, and balances are netted at 250 dong for a cent.
fn expect_true_net_amount(wires: [Wire]) {
  var rows = List<Text>(), dong = 25_000, cents = 0
  for id, wire in wires {
    start = "{id},{if wire.is_from_bank { "bank" } else { "partner" }},{wire.units}"
    change = if wire.is_from_bank { -wire.units } else { wire.units }
    match wire.credit {
      :dong => {
        rows.push("{start},VND,,")
        dong += change
      }
      :dollars => {
        rows.push("{start},USD,,")
        cents += change
      }
      :dollars_as_dong => {
        rows.push("{start},USD,24000,VND")
        dong += change * 240
      }
    }
  }

  is_up = dong.floor_mod(250) > 125 or dong.floor_mod(500) == 375
  cents += dong.floor_div(250) + if is_up { 1 } else { 0 }
  amount = in_dollars(cents.abs())
  debt: Text = match cents.sign() {
    0 => "Neither firm owes the other anything"
    1 => "The bank owes the partner {amount}"
    else => "The partner owes the bank {amount}"
  }

  truth = World.of([Plan { dollars: 1, fate: :delivered, reissues: [], amended_to: none }])

  // The two files of settlements overlap.
  command = Command.on(truth.bank.join("\n"), truth.partner.join("\n"), sample_cutoffs)
    .with_file("earlier.csv", "{settlements_header}\n{rows[..rows.size * 2 / 3].join("\n")}")
    .with_file("later.csv", "{settlements_header}\n{rows[rows.size / 3..].join("\n")}")
    .with_file("rates.csv", "{rates_header}\nUSD,25000,VND")
    .with_options(
      "--settlements earlier.csv --settlements later.csv --net-in USD --rates rates.csv"
    )
  expect command.run().stdout.ends_with("\n  {debt}.\n")
}

test "the net amount counts every wire once, at its recorded rate" (wires: List<Wire>)
    with scenarios {
  expect_true_net_amount(wires)
}

test "a single cent is owed in either direction" with scenarios {
  wire = Wire { is_from_bank: true, units: 33, credit: :dollars }
  expect_true_net_amount([wire, wire, Wire { ..wire, units: each(33, 34, 35) }])
}

test "a balance is only netted at a rate that's recorded for the target currency" with scenarios {
  bank = """
    1,2027-01-01T00:00:00Z,sent,B1,,Ana Cruz,20000,USD,56.10,PHP
    2,2027-01-02T00:00:00Z,sent,B2,,Tran Van Minh,10000,USD,25000,VND
    3,2027-01-03T00:00:00Z,sent,B3,,Cora Lim,10000,USD,0.307,KWD
    """
  partner = """
    1,2027-01-04T00:00:00Z,paid,P1,,B1,1122000,PHP
    2,2027-01-04T00:00:00Z,paid,P2,,B2,2500000,VND
    3,2027-01-04T00:00:00Z,paid,P3,,B3,30700,KWD
    """
  wires = """
    1,bank,10000,USD,56.10,PHP
    2,partner,500,USD,,
    3,bank,375,VND,,
    """
  rates = """
    USD,56.10,PHP
    USD,25000,VND
    KWD,182,PHP
    """
  report = """
    3 remittances: 3 delivered, 0 refunded, 0 pending, 0 to act on

    Between the firms
           Paid out  Held back  Wired by bank      Bank owes
         KWD 30.700  KWD 0.000      KWD 0.000     KWD 30.700
      PHP 11,220.00   PHP 0.00   PHP 5,610.00   PHP 5,610.00
           USD 0.00   USD 0.00      USD -5.00       USD 5.00
      VND 2,500,000      VND 0        VND 375  VND 2,499,625

    Net amount owed
      KWD 30.700 stays apart, as no rate to USD is recorded.
      PHP 5,610.00 is USD 100.00 at the recorded rate.
      VND 2,499,625 is USD 99.98 at the recorded rate.
      The bank owes the partner KWD 30.700.
      The bank owes the partner USD 204.98.
    """
  Command.on(bank, partner, january_11)
    .with_file("wires.csv", "{settlements_header}\n{wires}\n")
    .with_file("rates.csv", "{rates_header}\n{rates}\n")
    .with_options("--settlements wires.csv --net-in USD --rates rates.csv")
    .expect_report(report, exit_code: 0)
}
