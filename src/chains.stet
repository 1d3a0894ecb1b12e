// Links the two firms' records into one chain for each obligation.
import ./groups { Groups, Reference }
import ./records { BankRecord, PartnerRecord }

part proofs/chains

// Every record that's connected by a shared, replaced or quoted reference, oldest first. One of
// the lists may be empty, but not both.
pub data Chain {
  bank: List<BankRecord>,
  partner: List<PartnerRecord>,
  has_excess_reversal: Bool = false,  // `reversals.take_off` found one too large, and took none off
}

// Whether a record was made under the reference, replaces it or quotes it.
spec fn bank_names(record: BankRecord, reference: Reference) -> Bool {
  reference is :bank(ref)
    and (record.ref == ref or (record.event is :reissued(replaced, _) and replaced == ref))
}

spec fn partner_names(record: PartnerRecord, reference: Reference) -> Bool {
  match reference {
    :bank(ref) => record.bank_ref == ref
    :partner(ref) => record.ref == ref or (record.event is :reissued(replaced) and replaced == ref)
  }
}

pub spec fn Chain.names(self, reference: Reference) -> Bool {
  @bank.any(record => bank_names(record, reference))
    or @partner.any(record => partner_names(record, reference))
}

// No record names both a reference that's in `side` and one that isn't.
spec fn stands_apart(side: Set<Reference>, bank: [BankRecord], partner: [PartnerRecord]) -> Bool {
  every named: Reference {
    bank.all(
      record => not bank_names(record, named) or side.has(named) == side.has(:bank(record.ref))
    )
      and partner.all(
        record => not partner_names(record, named)
          or side.has(named) == side.has(:partner(record.ref))
      )
  }
}

// Every record is in exactly one of the chains.
pub spec fn share_out(chains: [Chain], bank: [BankRecord], partner: [PartnerRecord]) -> Bool {
  is_permutation(chains.flat_map(chain => chain.bank), bank)
    and is_permutation(chains.flat_map(chain => chain.partner), partner)
}

pub spec fn is_oldest_first(records: [BankRecord]) -> Bool {
  every later in 0..records.size {
    every earlier in 0..later { records[earlier].at <= records[later].at }
  }
}

// Only references make a link. A like name, amount or date never does, since a family often gets
// the same sum twice.
pub fn link(take bank: List<BankRecord>, take partner: List<PartnerRecord>) -> List<Chain> {
  claim share_out(result, old bank, old partner)
  claim every chain in result { not chain.bank.is_empty() or not chain.partner.is_empty() }

  // The report counts a family's wait from the first of the bank's records.
  claim every chain in result { is_oldest_first(chain.bank) }

  // No reference is in two chains. A reissue names both its old reference and its new one, so a
  // remittance is one chain however many it has had.
  claim every reference: Reference {
    every i, one in result {
      every j, other in result {
        if one.names(reference) and other.names(reference) { i == j }
      }
    }
  }

  // Remittances that no record links are never in one chain.
  claim every side: Set<Reference> {
    if stands_apart(side, old bank, old partner) {
      every chain in result {
        every a: Reference {
          every b: Reference {
            if chain.names(a) and chain.names(b) { side.has(a) == side.has(b) }
          }
        }
      }
    }
  }

  var groups = group_references(bank, partner)
  bank.sort_by(record => (record.at, record.ref[..]))
  partner.sort_by(record => (record.at, record.ref[..]))
  chains = gather(bank, partner, edit groups).values()
  proof counts_share_out(chains, old bank, old partner)
  chains
}

// Joins the references that the records say are the same obligation, and no others.
fn group_references(bank: [BankRecord], partner: [PartnerRecord]) -> Groups {
  claim joins_all(result, bank, partner)
  claim joins_no_more(result, bank, partner)

  var groups = Groups()
  for at, record in bank {
    invariant joins_all(groups, bank[..at], []) and joins_no_more(groups, bank, partner)

    if record.event is :reissued(replaced, _) { groups.join(:bank(record.ref), :bank(replaced)) }
  }

  for at, record in partner {
    invariant joins_all(groups, bank, partner[..at]) and joins_no_more(groups, bank, partner)

    if record.event is :reissued(replaced) { groups.join(:partner(record.ref), :partner(replaced)) }
    if record.bank_ref is some(quoted) { groups.join(:partner(record.ref), :bank(quoted)) }
  }

  groups
}

// Makes a chain of each group's records.
fn gather(
  take bank: List<BankRecord>,
  take partner: List<PartnerRecord>,
  edit groups: Groups,
) -> Map<Size, Chain> {
  proved require joins_all(groups, bank, partner) and is_oldest_first(bank)
  claim every _, chain in result { is_oldest_first(chain.bank) }
  claim hold_each_once(result.values(), old bank, old partner)
  claim are_by_group(result, groups)
  claim groups.joins_same_as(old groups)

  var chains = Map<Size, Chain>()
  for at, record in take bank {
    invariant hold_each_once(chains.values(), (old bank)[..at], [])
    invariant every _, chain in chains {
      is_oldest_first(chain.bank)
        and chain.bank.all(kept => at > 0 and kept.at <= (old bank)[at - 1].at)
    }

    invariant are_by_group(chains, groups) and groups.joins_same_as(old groups)

    group = groups.find(:bank(record.ref))
    chains.get_or_insert(group, Chain { bank: [], partner: [] }).bank.push(record)
  }

  for at, record in take partner {
    invariant hold_each_once(chains.values(), old bank, (old partner)[..at])
    invariant every _, chain in chains { is_oldest_first(chain.bank) }
    invariant are_by_group(chains, groups) and groups.joins_same_as(old groups)

    group = groups.find(:partner(record.ref))
    chains.get_or_insert(group, Chain { bank: [], partner: [] }).partner.push(record)
  }

  chains
}

// The references that each firm has recorded something under, oldest first.
pub fn Chain.bank_refs(self) -> List<Text> { Set.of(@bank.map(record => record.ref)).keys() }

pub fn Chain.partner_refs(self) -> List<Text> { Set.of(@partner.map(record => record.ref)).keys() }
