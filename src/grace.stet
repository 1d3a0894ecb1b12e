// Puts off remittances that may right themselves once the firms have caught up.
import ./chains { Chain }
import ./records { Cutoffs }
import ./verdicts { Obligation }

pub type Hours = Int where 1 <= it <= 720

// This comes after any agreements, since they change what needs action.
pub fn apply(edit obligations: List<Obligation>, hours: Hours, cutoffs: Cutoffs) {
  for edit obligation in obligations {
    if not obligation.needs_action() or obligation.is_urgent() { continue }
    end = latest_time(obligation.recorded()) + hours * 1h
    if min(cutoffs.bank, cutoffs.partner) < end { obligation.put_off(end) }
  }
}

fn latest_time(chain: Chain) -> Moment {
  times = chain.bank.map(record => record.at) + chain.partner.map(record => record.at)
  times.max() else panic("a chain has a record")
}
