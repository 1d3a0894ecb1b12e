// The line of references that the bank has issued for one remittance.
import ./evidence { is_current, is_issue, is_line, reissues_line_up, replaces, was_sent_once }
import ./records { BankRecord }

part proofs/reissues

pub data Line {
  current: Text,           // the reference that nothing has replaced
  places: Map<Text, Int>,  // how many reissues led to each reference
}

// Follows the reissues from the sent record. Returns none unless they all lie on that one line.
// Times aren't used, since several may be the same.
pub fn Line.of(records: [BankRecord]) -> Line? {
  claim (result is not none) == reissues_line_up(records)
  claim if result is some(line) {
    every ref: Text { is_current(records, ref) == (ref == line.current) }
  }

  send = try records.first_where(record => record.event is :sent(_))
  var unfollowed = replacements(records)
  var current = send.ref, places = Map<Text, Int>()
  places[current] = 0
  spec all = unfollowed
  spec var path: List<Text> = [send.ref]
  while unfollowed.swap_remove(current) is some(next) {
    invariant path.first() == send.ref and path.last() == current and lists_once(path, places)
    invariant has_followed(path, all, unfollowed) and starts_any_line(path, records)

    if places.has(next) { return none }
    places[next] = places.size
    current = next
    spec path = path + [current]
  }

  proof issues_add_up(records)
  if places.size != records.count(record => record.is_issue()) { return none }
  proof full_path_is_a_line(records, path, all, unfollowed)
  proof line_ends_at_current(records, path)
  Line { current, places }
}

// Each reference that was reissued, and the one that took its place.
pub fn replacements(records: [BankRecord]) -> Map<Text, Text> {
  claim are_replacements(result, records)

  var found = Map<Text, Text>()
  for record in records {
    if record.event is :reissued(replaced, _) { found[replaced] = record.ref }
  }

  found
}
