// What holds between the steps of working out a chain's endings.
part of endings

spec fn tells_cancellations(current: Text?, records: [BankRecord]) -> Bool {
  every record in records { is_cancellation(record, current) == cancels(record, records) }
}

// The first time that each reference was stopped for good.
spec fn are_first_stops(stopped: Map<Text, Moment>, records: [PartnerRecord]) -> Bool {
  (every ref, at in stopped {
    records.any(record => stops_for_good(record, ref, records) and record.at == at)
  })
    and every record in records {
      every ref: Text {
        if stops_for_good(record, ref, records) { stopped.get(ref) is some(at) and at <= record.at }
      }
    }
}

proof fn count_collectable(refs: [Text], records: [PartnerRecord]) {
  require refs.all_distinct(ref => ref)
  require every ref: Text { refs.has(ref) == is_collectable(records, ref) }
  claim lists_collectable(refs, records)

  // The first in the list is the reference that "ready" asks for.
  if refs.size > 0 { prove is_collectable(records, refs[0]) }
  if refs.size > 1 {
    // The second is the other one that "ready twice" asks for.
    prove is_collectable(records, refs[1]) and refs[0] != refs[1]
  }
}
