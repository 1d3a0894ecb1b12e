// The whole report, against the model in world.tests.
import server/scenarios
import /src/grace
import /src/main { Command, sample_cutoffs }
import /src/world { Deal, Fate, Plan, Stage, World, in_dollars }

fn expect_true_report(plans: [Plan], is_reversed: Bool, hours: Int? = none) {
  truth = World.of(plans, hours)
  bank = if is_reversed { truth.bank.reversed() } else { truth.bank }
  partner = if is_reversed { truth.partner.reversed() } else { truth.partner }
  var debts = ""
  owes = "  The bank owes the partner"
  if truth.cents_owed > 0 { debts.add("{owes} {in_dollars(truth.cents_owed)}.\n") }
  if truth.dong_owed > 0 { debts.add("{owes} VND {truth.dong_owed.with_commas()}.\n") }
  if debts.is_empty() { debts = "  Neither firm owes the other anything.\n" }

  has_agreements = not truth.agreements.is_empty()
  var command = Command.on(bank.join("\n"), partner.join("\n"), sample_cutoffs)
  if has_agreements {
    command = command.with_agreements(truth.agreements.join("\n"))
  }

  if hours is some(count) { command = command.with_options("--grace {count}") }
  counts = ["delivered", "refunded", "closed", "pending", "to act on"]
    .filter(verdict => verdict != "closed" or has_agreements)
    .map(verdict => "{truth.verdicts.count(each => each == verdict)} {verdict}")
  ran = command.run()
  expect ran.exit_code == if truth.verdicts.has("to act on") { 1 } else { 0 }
  expect ran.stdout.contains(": {counts.join(", ")}\n")
  expect world.listed_in(ran.stdout).sorted() == truth.listed.sorted()
  expect ran.stdout.ends_with("Net amount owed\n{debts}")
}

test "the report shows what really happened" (plans: List<Plan>, is_reversed: Bool) with scenarios {
  expect_true_report(plans, is_reversed)
}

test "each fate alone has its heading, count, exit code and charge" with scenarios {
  plan = Plan { dollars: 2, fate: each(Fate.all), reissues: [:replaces, :quotes], amended_to: 3 }
  expect_true_report([plan], is_reversed: false)
}

test "each fate is the same after a reversed mistake, and follows each deal" with scenarios {
  deal: Deal? = each(none, Deal.part, Deal.whole, Deal.too_much)
  plan = Plan { dollars: 2, fate: each(Fate.all), reissues: [:replaces], amended_to: 3 }
  expect_true_report([Plan { ..plan, is_miskeyed: true, deal }], is_reversed: false)
}

test "grace puts off what it should, and changes no debt" (plans: List<Plan>, hours: grace.Hours)
    with scenarios {
  expect_true_report(plans, is_reversed: false, hours: hours)
}

fn every_fate(deal: Deal?) -> List<Plan> {
  Fate.all.map(fate => Plan { dollars: 2, fate, reissues: [:replaces], amended_to: 3, deal })
}

test "each fate and deal is put off until the hour that its grace ends" with scenarios {
  plans = every_fate(each(none, Deal.part, Deal.whole, Deal.too_much))
  quiet = each(Stage.all).quiet_hours()
  expect_true_report(plans, is_reversed: true, hours: max(quiet + each(0, 1), 1))
}

test "the longest grace puts off each fate and deal that it can" with scenarios {
  plans = every_fate(each(none, Deal.part, Deal.whole, Deal.too_much))
  expect_true_report(plans, is_reversed: true, hours: 720)
}
