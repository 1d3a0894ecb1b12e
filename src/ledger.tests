import ./samples { hour }

fn entry(at: Int, units: Int, ref: Str = "P1", currency: Currency = "PHP") -> Entry {
  Entry { at: hour(at), account: Account { ref, currency }, units }
}

fn units_left(entries: [Entry]) -> List<Int>? {
  offset(entries).map(left => left.map(each => each.units))
}

test "a reversal takes the latest payment first, and the smallest within a moment" {
  expect units_left([entry(1, 5), entry(2, 9), entry(3, -10)]) == [4, 0, 0]
  expect units_left([entry(1, -6), entry(1, 5), entry(1, 9)]) == [0, 0, 8]
}

test "a reversal leaves later payments alone" {
  expect units_left([entry(1, 5), entry(2, -3), entry(3, 5), entry(4, -6)]) == [1, 0, 0, 0]
  expect units_left([entry(1, 5), entry(2, -6), entry(3, 5)]) is none
}

test "a reversal takes nothing under another reference, or in another currency" {
  expect units_left([each(entry(1, 5, "P2"), entry(1, 5, "P1", "USD")), entry(2, -1)]) is none
}

test "reversals may add up to more than the largest amount" {
  most = Int.max_value()
  expect units_left([entry(1, most), entry(1, most), entry(2, -most), entry(2, -most)])
    == [0, 0, 0, 0]
}

// The rule as NOTES.md gives it, a reversal and a unit at a time.
fn slow_offset(entries: [Entry]) -> List<Entry>? {
  var left = entries.map(each => Entry { ..each, units: max(each.units, 0) })
  for reversal in entries.filter(each => each.units < 0).sorted_by(each => each.at) {
    for _ in 0..-reversal.units {
      payments = left.filter(each => {
        each.units > 0 and each.account == reversal.account and each.at <= reversal.at
      })

      next = try payments.max_by(each => (each.at, -each.units))
      left[try left.find_last_where(each => each == next)].units -= 1
    }
  }

  left
}

type Hour = Int where 0 <= it <= 3
type Units = Int where -3 <= it <= 6

test "one pass leaves the same as each reversal in turn" (
  rows: List<(Hour, Units, Bool)>,
  is_funded: Bool,
) {
  var entries = rows.map(((at, units, is_other)) => entry(at, units, "{is_other}"))
  if is_funded { entries += [entry(0, 999, "true"), entry(0, 999, "false")] }
  expect offset(entries) == slow_offset(entries)
}
