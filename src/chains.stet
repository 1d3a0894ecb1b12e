// Links the two firms' records into one chain for each obligation.
import graph
import ./records { BankRecord, PartnerRecord }

// Every record that's connected by a shared, replaced or quoted reference, oldest first. One of
// the lists may be empty, but not both.
pub data Chain { bank: List<BankRecord>, partner: List<PartnerRecord> }

// The firms choose their references separately, so the same text may mean two different things.
type Reference = bank(Text) | partner(Text)

// The pairs of references that the records say are the same obligation.
fn links(bank: [BankRecord], partner: [PartnerRecord]) -> List<(Reference, Reference)> {
  var pairs = List<(Reference, Reference)>()
  for record in bank {
    if record.event is :reissued(replaced, _) { pairs.push((:bank(record.ref), :bank(replaced))) }
  }

  for record in partner {
    if record.event is :reissued(replaced) {
      pairs.push((:partner(record.ref), :partner(replaced)))
    }

    if record.bank_ref is some(quoted) { pairs.push((:partner(record.ref), :bank(quoted))) }
  }

  pairs
}

// Sorts references into groups of those that are the same obligation.
type Groups { numbers: Map<Reference, Size> = Map(), sets: graph.UnionFind = graph.UnionFind.new() }

fn Groups.number(edit self, reference: Reference) -> Size {
  unused = @numbers.size
  @numbers.get_or_insert(reference, unused)
}

fn Groups.join(edit self, one: Reference, other: Reference) {
  first = @number(one)
  second = @number(other)
  _ = @sets.union(first, second)
}

fn Groups.find(edit self, reference: Reference) -> Size {
  number = @number(reference)
  @sets.find(number)
}

// Only references make a link. A like name, amount or date never does, since a family often gets
// the same sum twice.
pub fn link(take bank: List<BankRecord>, take partner: List<PartnerRecord>) -> List<Chain> {
  var groups = Groups {}
  for (one, other) in links(bank, partner) { groups.join(one, other) }

  bank.sort_by(record => (record.at, record.ref[..]))
  partner.sort_by(record => (record.at, record.ref[..]))
  var chains = Map<Size, Chain>()
  for record in take bank {
    group = groups.find(:bank(record.ref))
    chains.get_or_insert(group, Chain { bank: [], partner: [] }).bank.push(record)
  }

  for record in take partner {
    group = groups.find(:partner(record.ref))
    chains.get_or_insert(group, Chain { bank: [], partner: [] }).partner.push(record)
  }

  chains.values()
}

// The references that each firm has recorded something under, oldest first.
pub fn Chain.bank_refs(self) -> List<Text> { Set.of(@bank.map(record => record.ref)).keys() }

pub fn Chain.partner_refs(self) -> List<Text> { Set.of(@partner.map(record => record.ref)).keys() }
