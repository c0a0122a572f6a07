part of picking

proof fn clear_records_join(
  conflicts: Conflicts,
  records: [Int],
  clear: [Int],
  contested: [Int],
  kept: [Int],
) {
  require clear == records.filter(record => not clashes(conflicts, record, records))
  require contested == records.filter(record => clashes(conflicts, record, records))
  require are_survivors(conflicts, contested, kept)
  claim are_survivors(conflicts, records, clear + kept)
}
