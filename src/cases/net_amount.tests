// The net amount that one firm owes the other.
import server/scenarios
import /src/main { Command, rates_header, sample_cutoffs, settlements_header }
import /src/world { Plan, World, in_dollars }

test "netting needs rates, and a balance that fits" with scenarios {
  Command.on("", "")
    .with_options("--net-in USD")
    .expect_refusal("--net-in and --rates go together (see --help)")
  Command.sample()
    .with_file("rates.csv", "{rates_header}\nPHP,999999999999999,USD")
    .expect_refusal("the PHP balance is too large to convert at its rate")
}

// Dollars are wired as they are, or credited in dong at 24,000, which is 240 for a cent.
type Credit = dong | dollars | dollars_as_dong
type Units = Int where 1 <= it <= 400
data Wire { is_from_bank: Bool, units: Units, credit: Credit }

// The bank owes VND 25,000 for a payout, and balances are netted at 250 dong for a cent.
fn expect_true_net_amount(wires: [Wire]) {
  var rows = List<Text>(), dong = 25_000, cents = 0
  for id, wire in wires {
    start = "{id},{if wire.is_from_bank { "bank" } else { "partner" }},{wire.units}"
    change = if wire.is_from_bank { -wire.units } else { wire.units }
    match wire.credit {
      :dong => {
        rows.push("{start},VND,,")
        dong += change
      }
      :dollars => {
        rows.push("{start},USD,,")
        cents += change
      }
      :dollars_as_dong => {
        rows.push("{start},USD,24000,VND")
        dong += change * 240
      }
    }
  }

  is_up = dong.floor_mod(250) > 125 or dong.floor_mod(500) == 375
  cents += dong.floor_div(250) + if is_up { 1 } else { 0 }
  amount = in_dollars(cents.abs())
  debt: Text = match cents.sign() {
    0 => "Neither firm owes the other anything"
    1 => "The bank owes the partner {amount}"
    else => "The partner owes the bank {amount}"
  }

  truth = World.of([Plan { dollars: 1, fate: :delivered, reissues: [], amended_to: none }])

  // The two files of settlements overlap.
  command = Command.on(truth.bank.join("\n"), truth.partner.join("\n"), sample_cutoffs)
    .with_file("earlier.csv", "{settlements_header}\n{rows[..rows.size * 2 / 3].join("\n")}")
    .with_file("later.csv", "{settlements_header}\n{rows[rows.size / 3..].join("\n")}")
    .with_file("rates.csv", "{rates_header}\nUSD,25000,VND")
    .with_options(
      "--settlements earlier.csv --settlements later.csv --net-in USD --rates rates.csv"
    )
  expect command.run().stdout.ends_with("\n  {debt}.\n")
}

test "the net amount counts every wire once, at its recorded rate" (wires: List<Wire>)
    with scenarios {
  expect_true_net_amount(wires)
}

test "a single cent is owed in either direction" with scenarios {
  wire = Wire { is_from_bank: true, units: 33, credit: :dollars }
  expect_true_net_amount([wire, wire, Wire { ..wire, units: each(33, 34, 35) }])
}
