part of reshape

// What holds of the calls that users make, taken together. The terms are in meaning.stet.

// Rows that came from going long are never refused on the way back.
pub proof fn long_rows_are_accepted(layout: Layout, records: [Record]) {
  claim if layout.to_long(records) returns long {
    if layout.to_wide(long.records) fails _ { false }
  }

  if layout.to_long(records) returns long { layout.long_rows_go_wide(records, long.records) }
}

// Going long and then wide gives back the same records, in the same order, with no conflicts. That
// needs the layout to have a record number, or no two records to have the same keys.
pub proof fn round_trip_restores_records(layout: Layout, records: [Record]) {
  require layout.tells_apart(records)
  claim if layout.to_long(records) returns long and layout.to_wide(long.records) returns wide {
    wide.records == records and wide.conflicts.is_empty()
  }

  if layout.to_long(records) returns long and layout.to_wide(long.records) returns wide {
    layout.forms_are_inverse(records, long.records, wide)
  }
}
