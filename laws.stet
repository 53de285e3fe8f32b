part of reshape

// What holds of the calls that users make, taken together. The terms are in meaning.stet.

// Rows that came from going long are never refused on the way back.
pub proof fn long_rows_are_accepted(layout: Layout, records: [Record]) {
  claim if layout.to_long(records) returns long {
    if layout.to_wide(long.records) fails _ { false }
  }

  if layout.to_long(records) returns long {
    layout.long_rows_go_wide(records, long.records)
    layout.long_rows_have_the_keys(records, long.records)
  }
}

// Going long and then wide gives back the same records, in the same order, with no conflicts. That
// needs the layout to have a record number, or no two records to have the same keys.
pub proof fn round_trip_restores_records(layout: Layout, records: [Record]) {
  require layout.tells_apart(records)
  claim if layout.to_long(records) returns long and layout.to_wide(long.records) returns wide {
    wide.records == records and wide.conflicts.is_empty()
  }

  if layout.to_long(records) returns long and layout.to_wide(long.records) returns wide {
    layout.going_wide_undoes_going_long(records, long.records, wide)
  }
}

// Even if records share their keys, each value comes back under its name and keys, or is reported.
pub proof fn round_trip_loses_no_value(layout: Layout, records: [Record]) {
  claim if layout.to_long(records) returns long and layout.to_wide(long.records) returns wide {
    every record in records {
      every field, value in record { layout.is_back_or_reported(wide, record, field, value) }
    }
  }

  if layout.to_long(records) returns long and layout.to_wide(long.records) returns wide {
    layout.values_land(long.records, wide)
    layout.values_come_back(records, long.records, wide)
  }
}

// Going wide keeps or reports each value, apart from the dimensions and the record number.
pub proof fn going_wide_loses_no_value(layout: Layout, rows: [Record]) {
  claim if layout.to_wide(rows) returns wide {
    every i, row in rows {
      every name, value in row { layout.adds(name) or is_kept_or_reported(wide, i, value) }
    }
  }

  if layout.to_wide(rows) returns wide { layout.values_land(rows, wide) }
}

// Records never merge for want of a key that none of them has: each key is in some record that
// going wide makes.
pub proof fn going_wide_uses_every_key(layout: Layout, rows: [Record]) {
  claim if layout.to_wide(rows) returns wide and wide.records.size > 0 {
    every key in layout.keys {
      any record in wide.records { record.has(key) }
    }
  }

  if layout.to_wide(rows) returns wide { layout.keys_land(rows, wide) }
}

// A measurement has the same dimensions in its row as in its wide name, with the same values. The
// claims of both directions tie each measurement to its wide name by `measures`.
pub proof fn a_measurement_keeps_its_dimensions(
  layout: Layout,
  row: Record,
  measure: Str,
  field: Str,
) {
  require layout.measures(row, measure, field)
  claim any form in layout.forms {
    any texts: List<Text> {
      reads_as(form.wide.parts, field, texts) and layout.has_dimensions_from(row, form, texts)
    }
  }

  prove every form in layout.forms {
    if layout.has_dimensions_of(form, row) and form.spells(row, measure, field) {
      any texts: List<Text> {
        reads_as(form.wide.parts, field, texts) and layout.has_dimensions_from(row, form, texts)
      }
    }
  } by {
    layout.a_spelled_name_reads_back(form, row, measure, field)
  }
}

// Whether a dimension holds the total label or is left out changes neither the records that going
// wide makes, nor whether it's refused.
pub proof fn a_label_counts_as_absent(layout: Layout, a: [Record], b: [Record]) {
  require layout.differ_only_in_labels(a, b)
  claim if layout.to_wide(a) returns _ {
    if layout.to_wide(b) fails _ { false }
  }

  claim if layout.to_wide(a) returns from_a and layout.to_wide(b) returns from_b {
    from_a.records == from_b.records
  }

  layout.alike_rows_arrive_alike(a, b)
  if layout.to_wide(a) returns from_a and layout.to_wide(b) returns from_b {
    layout.wide_tables_agree(a, b, from_a, from_b)
  }
}
