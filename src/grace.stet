// Puts off remittances that may right themselves once the firms have caught up.
import ./chains { Chain }
import ./obligations { Obligation }
import ./records { Cutoffs }

pub type Hours = Int where 1 <= it <= 720

// This comes after any agreements, since they change what needs action.
pub fn apply(edit obligations: List<Obligation>, hours: Hours, cutoffs: Cutoffs) {
  require obligations.all(obligation => obligation.put_off_until is none)
  claim are_at_most_put_off(obligations, old obligations)
  claim every at, eased in obligations {
    follows_rule(eased, (old obligations)[at], hours, cutoffs)
  }

  // Once its grace has ended, it's as if there had been none.
  claim every at, eased in obligations {
    if has_ended(eased.chain, hours, cutoffs) { eased == (old obligations)[at] }
  }

  for done, edit obligation in obligations {
    invariant every at, each in obligations {
      if at < done {
        follows_rule(each, (old obligations)[at], hours, cutoffs)
      } else {
        each == (old obligations)[at]
      }
    }

    if not obligation.needs_action() or obligation.is_urgent() { continue }
    end = end_of(obligation.chain, hours)
    if min(cutoffs.bank, cutoffs.partner) < end { obligation.put_off(end) }
  }
}

fn end_of(chain: Chain, hours: Hours) -> Moment {
  claim is_end(result, chain, hours)

  times = chain.bank.map(record => record.at) + chain.partner.map(record => record.at)
  latest = times.max() else panic("a chain has a record")
  latest + hours * 1h
}

// Every record is at least this many hours old by then.
spec fn is_quiet_by(moment: Moment, chain: Chain, hours: Hours) -> Bool {
  chain.bank.all(record => record.at + hours * 1h <= moment)
    and chain.partner.all(record => record.at + hours * 1h <= moment)
}

spec fn is_end(moment: Moment, chain: Chain, hours: Hours) -> Bool {
  is_quiet_by(moment, chain, hours)
    and (chain.bank.any(record => record.at + hours * 1h == moment)
      or chain.partner.any(record => record.at + hours * 1h == moment))
}

spec fn has_ended(chain: Chain, hours: Hours, cutoffs: Cutoffs) -> Bool {
  is_quiet_by(cutoffs.bank, chain, hours) and is_quiet_by(cutoffs.partner, chain, hours)
}

pub spec fn are_at_most_put_off(eased: [Obligation], plain: [Obligation]) -> Bool {
  eased.size == plain.size and every at, each in eased { each.is_at_most_put_off(plain[at]) }
}

pub spec fn follows_rule(
  eased: Obligation,
  plain: Obligation,
  hours: Hours,
  cutoffs: Cutoffs,
) -> Bool {
  can_wait = plain.findings.all(finding => {
    finding is not :still_collectable | :payout_overlooked | :refunded_and_collected
  })

  if plain.needs_action() and can_wait and not has_ended(plain.chain, hours, cutoffs) {
    eased.is_at_most_put_off(plain)
      and eased.put_off_until is some(end)
      and is_end(end, plain.chain, hours)
  } else {
    eased == plain
  }
}

// Waiting doesn't settle anything, or take anyone out of the report.
pub proof fn grace_hides_nothing(
  eased: Obligation,
  plain: Obligation,
  hours: Hours,
  cutoffs: Cutoffs,
) {
  require plain.put_off_until is none, follows_rule(eased, plain, hours, cutoffs)
  claim (eased.outcome is :delivered) == (plain.outcome is :delivered)
  claim (eased.outcome is :refunded) == (plain.outcome is :refunded)
  claim (eased.outcome is :closed) == (plain.outcome is :closed)

  // It only leaves a heading for a time that one firm's files have yet to reach.
  claim every finding in plain.findings {
    eased.is_under(finding)
      or (eased.put_off_until is some(end) and (end > cutoffs.bank or end > cutoffs.partner))
  }

  claim if plain.findings.has(:refunded_and_collected) {
    eased.is_under(:refunded_and_collected) and eased.needs_action()
  }
}
