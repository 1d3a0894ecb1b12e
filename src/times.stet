// When something first or last happened under each reference.

pub type Which = first | last

// `event` gives a record's reference and time, or none for a record that doesn't count.
pub fn by_reference<T>(
  which: Which,
  records: [T],
  event: fn(T) -> (Text, Moment)?,
) -> Map<Text, Moment> {
  claim are_times(result, which, records, event)

  var times = Map<Text, Moment>()
  for done, record in records {
    invariant are_times(times, which, records[..done], event)

    (ref, at) = event(record) else continue
    edit kept = times.get_or_insert(ref, at)
    kept = if which is :first { min(kept, at) } else { max(kept, at) }
  }

  times
}

spec fn are_times<T>(
  times: Map<Text, Moment>,
  which: Which,
  records: [T],
  event: fn(T) -> (Text, Moment)?,
) -> Bool {
  (every ref, at in times { records.any(record => event(record) == (ref, at)) })
    and every record in records {
      if event(record) is some((ref, at)) {
        times.get(ref) is some(kept) and if which is :first { kept <= at } else { kept >= at }
      }
    }
}

test "each reference has its own time, in whatever order the records come" {
  (early, late) = (Moment.epoch(), Moment.epoch() + 1h)
  records: List<(Text, Moment)?> = [("a", late), none, ("b", late), ("a", early)]
  ordered = each(records, records.reversed())
  expect by_reference(:first, ordered, record => record)
    == Map.of_pairs([("a", early), ("b", late)])
  expect by_reference(:last, ordered, record => record) == Map.of_pairs([("a", late), ("b", late)])
}
