// The steps behind the claims on the line of references.
part of reissues

// The map has fewer entries than there are reissues only if a reference was replaced twice.
spec fn are_replacements(found: Map<Text, Text>, records: [BankRecord]) -> Bool {
  reissues = records.count(record => record.event is :reissued(_, _))
  found.size <= reissues
    and (every replaced, ref in found {
      records.any(record => replaces(record, replaced) and record.ref == ref)
    })
    and every record in records {
      if record.event is :reissued(replaced, _) {
        found.has(replaced) and (found.size < reissues or found.get(replaced) == record.ref)
      }
    }
}

spec fn lists_once(path: [Text], refs: Map<Text, Int>) -> Bool {
  path.size == refs.size
    and path.all_distinct(ref => ref)
    and every ref: Text { refs.has(ref) == path.has(ref) }
}

// Each step of the path is one of `all` the replacements, and the others are `unfollowed`.
spec fn has_followed(path: [Text], all: Map<Text, Text>, unfollowed: Map<Text, Text>) -> Bool {
  path.size + unfollowed.size == all.size + 1
    and (every at in 1..path.size { all.get(path[at - 1]) == path[at] })
    and every ref: Text {
      unfollowed.get(ref) == if path.has(ref) and path.last() != ref { none } else { all.get(ref) }
    }
}

spec fn starts_any_line(path: [Text], records: [BankRecord]) -> Bool {
  every line: List<Text> {
    if was_sent_once(records) and is_line(records, line) {
      path.size <= line.size and every at in 0..path.size { path[at] == line[at] }
    }
  }
}

proof fn issues_add_up(records: [BankRecord]) {
  claim records.count(record => is_issue(record))
    == records.count(record => record.event is :sent(_))
      + records.count(record => record.event is :reissued(_, _))
}

// A path with a place for every issue leaves no room for a second sending, or for another reissue.
proof fn full_path_is_a_line(
  records: [BankRecord],
  path: List<Text>,
  all: Map<Text, Text>,
  unfollowed: Map<Text, Text>,
) {
  require are_replacements(all, records), has_followed(path, all, unfollowed)
  require path.all_distinct(ref => ref), path.size == records.count(record => is_issue(record))
  require records.any(record => record.event is :sent(_) and path.first() == record.ref)
  claim was_sent_once(records) and is_line(records, path)

  issues_add_up(records)

  // The path used up every replacement.
  prove was_sent_once(records) and unfollowed.size == 0

  // And no reference had two.
  prove every record in records {
    if record.event is :reissued(replaced, _) {
      all.get(replaced) == record.ref and path.has(replaced) and path.last() != replaced
    }
  }
}

proof fn line_ends_at_current(records: [BankRecord], line: List<Text>) {
  require was_sent_once(records), is_line(records, line)
  claim reissues_line_up(records)
  claim every ref: Text { is_current(records, ref) == (line.last() == ref) }
}
