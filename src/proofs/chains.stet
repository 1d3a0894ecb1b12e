// What holds between the steps of linking.
part of chains

spec fn joins_all(groups: Groups, bank: [BankRecord], partner: [PartnerRecord]) -> Bool {
  every named: Reference {
    bank.all(record => not bank_names(record, named) or groups.are_joined(:bank(record.ref), named))
      and partner.all(
        record => not partner_names(record, named) or groups.are_joined(:partner(record.ref), named)
      )
  }
}

spec fn joins_no_more(groups: Groups, bank: [BankRecord], partner: [PartnerRecord]) -> Bool {
  every side: Set<Reference> {
    if stands_apart(side, bank, partner) {
      every a: Reference {
        every b: Reference {
          if groups.are_joined(a, b) { side.has(a) == side.has(b) }
        }
      }
    }
  }
}

// Each chain has a record, and names only references that are in the group that it's kept under.
spec fn are_by_group(chains: Map<Size, Chain>, groups: Groups) -> Bool {
  every group, chain in chains {
    (not chain.bank.is_empty() or not chain.partner.is_empty()) and every named: Reference {
      if chain.names(named) { groups.group(named) == group }
    }
  }
}

spec fn hold_each_once(chains: [Chain], bank: [BankRecord], partner: [PartnerRecord]) -> Bool {
  (every record: BankRecord {
    chains.sum(chain => chain.bank.count_of(record)) == bank.count_of(record)
  })
    and every record: PartnerRecord {
      chains.sum(chain => chain.partner.count_of(record)) == partner.count_of(record)
    }
}

proof fn counts_share_out(chains: [Chain], bank: [BankRecord], partner: [PartnerRecord]) {
  require hold_each_once(chains, bank, partner)
  claim share_out(chains, bank, partner)

  counts_add_up(chains)
}

proof fn counts_add_up(chains: [Chain]) {
  claim hold_each_once(
    chains,
    chains.flat_map(chain => chain.bank),
    chains.flat_map(chain => chain.partner),
  )

  if chains.size > 0 { counts_add_up(chains[..chains.size - 1]) }
}
