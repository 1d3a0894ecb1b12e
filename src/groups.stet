// Sorts references into groups of those that are the same obligation.
import graph

// The firms choose their references separately, so the same text may mean two different things.
pub type Reference = bank(Text) | partner(Text)

pub type Groups { numbers: Map<Reference, Size>, sets: graph.UnionFind }
  // Each reference has its own number, and a number that isn't in use is alone in its set.
  claim every at, entry in @numbers.entry_list() { entry.value == at }
  claim every number: Size {
    if number < @numbers.size {
      0 <= @sets.smallest_in_set(number) < @numbers.size
    } else {
      @sets.smallest_in_set(number) == number
    }
  }

pub fn Groups.new() -> Groups {
  claim every reference: Reference { result.group(reference) is none }

  Groups { numbers: Map(), sets: graph.UnionFind.new() }
}

// A reference has no group until it's joined or looked up.
pub spec fn Groups.group(self, reference: Reference) -> Int? {
  if @numbers.get(reference) is some(number) { @sets.smallest_in_set(number) } else { none }
}

pub spec fn Groups.are_joined(self, one: Reference, other: Reference) -> Bool {
  one == other or (@group(one) is not none and @group(one) == @group(other))
}

pub spec fn Groups.joins_same_as(self, before: Groups) -> Bool {
  every a: Reference {
    every b: Reference { @are_joined(a, b) == before.are_joined(a, b) }
  }
}

fn Groups.number(edit self, reference: Reference) -> Size {
  claim @numbers.get(reference) == result
  claim every other: Reference {
    if (old @numbers).has(other) or other != reference {
      @numbers.get(other) == (old @numbers).get(other)
    }
  }

  claim identical(@sets, old @sets)
  claim @joins_same_as(old self)

  unused = @numbers.size
  @numbers.get_or_insert(reference, unused)
}

pub fn Groups.join(edit self, one: Reference, other: Reference) {
  spec before = old self

  // The two groups become one, and no others change.
  claim every a: Reference {
    every b: Reference {
      @are_joined(a, b)
        == (before.are_joined(a, b)
          or (before.are_joined(a, one) and before.are_joined(b, other))
          or (before.are_joined(a, other) and before.are_joined(b, one)))
    }
  }

  first = @number(one)
  second = @number(other)
  _ = @sets.union(first, second)
}

pub fn Groups.find(edit self, reference: Reference) -> Size {
  claim @group(reference) == result
  claim every other: Reference {
    if (old self).group(other) is some(group) { @group(other) == group }
  }

  claim @joins_same_as(old self)

  number = @number(reference)
  @sets.find(number)
}
