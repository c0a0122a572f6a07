part of picking

proof fn halves_join(
  conflicts: Conflicts,
  records: [Int],
  half: Size,
  early_kept: [Int],
  still_open: [Int],
  late_kept: [Int],
) {
  require are_positions(records, conflicts.record_count), half <= records.size
  require are_survivors(conflicts, records[..half], early_kept)
  require still_open == records[half..].filter(record => not clashes(conflicts, record, early_kept))
  require are_survivors(conflicts, still_open, late_kept)
  claim are_survivors(conflicts, records, early_kept + late_kept)

  prove every record in late_kept {
    records[half..].has(record) and not clashes(conflicts, record, early_kept)
  }
}

proof fn clear_records_join(
  conflicts: Conflicts,
  records: [Int],
  clear: [Int],
  contested: [Int],
  kept: [Int],
) {
  require clear == records.filter(record => not clashes(conflicts, record, records))
  require contested == records.filter(record => clashes(conflicts, record, records))
  require are_survivors(conflicts, contested, kept)
  claim are_survivors(conflicts, records, clear + kept)
}
