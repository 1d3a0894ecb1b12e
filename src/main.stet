// The command: reads both firms' files, and prints what doesn't agree.
import cli
import io
import system
import time
import unicode
import ./accounts { Accounts }
import ./agreements { Agreement }
import ./closing
import ./grace
import ./history
import ./money { Currency }
import ./netting
import ./obligations { Obligation }
import ./records { BankRecord, Cutoffs, PartnerRecord }
import ./report
import ./settlements { Settlement }
import ./sheets { Invalid }
import ./statement { Netting }
import ./verdicts

// Reconciles a bank's remittance records with its payout partner's report. Exits with 1 if anything
// needs action, and with 2 if the input can't be used.
data Options {
  bank: Files,  // the bank's records, as CSV
  partner: Files,  // the partner's report, as CSV
  bank_cutoff: time.Timestamp,  // when the bank's records end, like 2027-01-07T17:00:00-05:00
  partner_cutoff: time.Timestamp,  // when the partner's report ends
  settlements: List<cli.File>,  // money already wired between the firms, as CSV
  agreements: List<cli.File>,  // who bears the cash that's held back, as CSV
  grace: grace.Hours?,  // give a remittance this long after its latest record to settle
  net_in: Currency?,  // net the balances in this currency
  rates: cli.File?,  // the rates to net them at, as CSV
  history: Text?,  // in place of the report, show the remittance that has had this reference
} where (net_in is none) == (rates is none), "--net-in and --rates go together"

Options is cli.Cli {
  bank_cutoff as "--bank-cutoff TIME",
  partner_cutoff as "--partner-cutoff TIME",
  grace as "--grace HOURS",
  net_in as "--net-in CURRENCY",
  history as "--history REF"
}

type Files = List<cli.File> where not it.is_empty(), "name at least one file"

data BadInput { message: Text }

fn read_sheet(file: cli.File, parse: fn(Str) fails Invalid) {
  text = io.read_text(file.path()) catch e { fail BadInput { message: "{e.unquoted()}" } }
  parse(text) catch e {
    fail BadInput { message: "{file.text()}, line {e.line}: {e.message}" }
  }
}

fn read_obligations(options: Options, cutoffs: Cutoffs) -> List<Obligation> {
  var bank = Map<Text, BankRecord>(), partner = Map<Text, PartnerRecord>()
  for file in options.bank {
    read_sheet(file, text => records.read_bank(text, cutoffs.bank, edit bank))
  }

  for file in options.partner {
    read_sheet(file, text => records.read_partner(text, cutoffs.partner, edit partner))
  }

  verdicts.judge_all(bank.values(), partner.values(), cutoffs)
}

fn apply_agreements(files: [cli.File], edit obligations: List<Obligation>) {
  refs = Set.of(obligations.flat_map(obligation => obligation.chain.partner_refs()))
  var rows = Map<Text, Agreement>()
  for file in files {
    read_sheet(file, text => agreements.read_agreements(text, refs, edit rows))
  }

  closing.apply(edit obligations, rows.values())
}

fn read_accounts(options: Options, obligations: [Obligation]) -> Accounts {
  var wires = Map<Text, Settlement>()
  for file in options.settlements {
    read_sheet(file, text => settlements.read_settlements(text, edit wires))
  }

  Accounts.of(obligations, wires.values())
}

fn read_netting(options: Options) -> Netting? {
  var request = Netting { target: try options.net_in, rates: [] }
  read_sheet(try options.rates, text => request.rates = netting.read_rates(text))
  request
}

data Printout { text: Text, needs_action: Bool }

// Each firm may have used the reference for a different remittance, and then both are shown.
fn look_up(ref: Str, obligations: [Obligation], cutoffs: Cutoffs) -> Printout {
  found = obligations.filter(obligation => history.mentions(obligation.chain, ref))
  if found.is_empty() {
    fail BadInput { message: "neither firm has a record of {ref}" }
  }

  Printout {
    text: found.map(obligation => history.history(obligation, cutoffs)).join("\n"),
    needs_action: found.any(obligation => obligation.needs_action()),
  }
}

fn reconcile(options: Options) -> Printout {
  cutoffs = Cutoffs { bank: options.bank_cutoff.moment(), partner: options.partner_cutoff.moment() }
  var obligations = read_obligations(options, cutoffs)
  has_agreements = not options.agreements.is_empty()
  if has_agreements { apply_agreements(options.agreements, edit obligations) }
  if options.grace is some(hours) { grace.apply(edit obligations, hours, cutoffs) }
  if options.history is some(ref) { return look_up(unicode.trim(ref), obligations, cutoffs) }

  owed = statement.statement(
    read_accounts(options, obligations),
    read_netting(options),
    has_agreements,
  ) catch netting.TooLarge(e) {
    fail BadInput { message: "the {e.currency} balance is too large to convert at its rate" }
  }

  Printout {
    text: report.summary(obligations, cutoffs, has_agreements)
      + report.sections(obligations, cutoffs)
      + owed,
    needs_action: obligations.any(obligation => obligation.needs_action()),
  }
}

fn main() -> u8 {
  options = cli.read<Options>("arrived", reject_repeats: true) catch e { return cli.report(e) }
  printout = reconcile(options) catch e {
    return io.report(2, "arrived: {system.unquoted_line(e.message)}")
  }

  io.with_stdout(add => add(printout.text)) catch e {
    return io.report(3, "arrived: the report is incomplete: {e}")
  }

  if printout.needs_action { 1 } else { 0 }
}
