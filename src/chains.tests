import ./samples { by_bank, by_partner, php, sent, terms }

fn names(chains: [Chain]) -> List<Text> {
  chains.map(chain => "{chain.bank_refs().join(" ")} / {chain.partner_refs().join(" ")}")
}

test "reissues on both sides make one chain, in whatever order the rows come" {
  bank: List<BankRecord> = [
    by_bank(5, "B3", :reissued("B2", none)),
    sent(),
    by_bank(3, "B2", :reissued("B1", none)),
  ]
  partner: List<PartnerRecord> = [
    by_partner(8, "P3", :paid(php(5000))),
    by_partner(2, "P1", :received, "B1"),
    by_partner(7, "P3", :reissued("P2")),
    by_partner(6, "P2", :received, "B3"),
  ]
  expect names(link(bank, partner)) == ["B1 B2 B3 / P1 P2 P3"]
}

test "the same text, amount and time don't link the two firms' records" {
  chains = link([by_bank(1, "7", :sent(terms(100)))], [by_partner(1, "7", :paid(php(5000)))])
  expect names(chains) == ["7 / ", " / 7"]
}

test "two payouts that quote one unknown reference are one chain" {
  chains = link(
    [],
    [by_partner(1, "P1", :paid(php(5000)), "B9"), by_partner(2, "P2", :paid(php(5000)), "B9")],
  )
  expect names(chains) == [" / P1 P2"]
}

// With few references, generated records often share them, and form forks and loops.
type Name = a | b | c | d | e

type Row = bank(Name, replaces: Name?) | partner(Name, replaces: Name?, quotes: Name?)

fn mentions(row: Row) -> List<Text> {
  all: List<Text?> = match row {
    :bank(ref, replaces) => ["B{ref}", replaces.map(name => "B{name}")]
    :partner(ref, replaces, quotes) => [
      "P{ref}",
      replaces.map(name => "P{name}"),
      quotes.map(name => "B{name}"),
    ]
  }

  all.filter_map(mention => mention)
}

// The positions of the rows that can be reached from one, by steps between rows that mention the
// same reference.
fn reachable(rows: [Row], start: Size) -> List<Int> {
  var found: List<Int> = [start], seen = Set.of(mentions(rows[start]))
  for _ in rows {
    for at, row in rows {
      if not found.has(at) and mentions(row).any(mention => seen.has(mention)) {
        found.push(at)
        seen.extend(mentions(row))
      }
    }
  }

  found.sorted()
}

test "each record is in one chain, with just the records that a slow search reaches" (
  rows: List<Row>,
) {
  // A record's hour is its row's position, which tells it from the others.
  var bank = List<BankRecord>(), partner = List<PartnerRecord>()
  for at, row in rows {
    match row {
      :bank(ref, replaces) => bank.push(
        by_bank(
          at,
          ref.name,
          if replaces is some(name) { :reissued(name.name, none) } else { :cancelled },
        )
      )
      :partner(ref, replaces, quotes) => partner.push(
        by_partner(
          at,
          ref.name,
          if replaces is some(name) { :reissued(name.name) } else { :received },
          quotes.map(name => name.name),
        )
      )
    }
  }

  var placed = 0
  for chain in link(bank, partner) {
    times = chain.bank.map(record => record.at) + chain.partner.map(record => record.at)
    positions = times.map(at => (at - Moment.epoch()) / 1h).sorted()
    expect positions == reachable(rows, Size(positions[0]))
    placed += positions.size
  }

  expect placed == rows.size
}
