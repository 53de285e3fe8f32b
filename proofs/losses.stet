part of reshape

// Why no value is lost, even where rows compete.

proof fn Layout.a_record_has_its_keys(
  self,
  rows: [Record],
  at: Int,
  record: Record,
  conflicts: [Conflict],
  key: Str,
) {
  require 0 <= at < rows.size, @keys.has(key), every row in rows { @can_go_wide(row) }
  require @is_gathered(rows, rows[at], record, conflicts, never_combine)
  claim record.get(key) == rows[at].get(key)
}

// Whether the value is in this field of a record with the row's keys, or is reported.
spec fn Layout.has_landed(
  self,
  wide: Reshaped,
  at: Int,
  row: Record,
  field: Str,
  value: Str,
) -> Bool {
  is_reported(wide.conflicts, field, at, value) or any record in wide.records {
    record.get(field) == value and every key in @keys { record.get(key) == row.get(key) }
  }
}

spec fn Layout.have_landed(self, rows: [Record], wide: Reshaped) -> Bool {
  every at, row in rows {
    every name, value in row {
      every field: Text {
        if @lands_in(row, name, field) { @has_landed(wide, at, row, field, value) }
      }
    }
  }
}

proof fn Layout.a_value_lands(
  self,
  rows: [Record],
  firsts: Marks,
  wide: Reshaped,
  at: Int,
  name: Str,
  field: Str,
) {
  require @is_wide_table(rows, firsts.at, wide, never_combine),
    every row in rows { @can_go_wide(row) }
  require 0 <= at < rows.size, @lands_in(rows[at], name, field)
  claim @has_landed(wide, at, rows[at], field, rows[at][name])

  prove every g, first in firsts.at {
    if @have_same_keys(rows[first], rows[at]) {
      @has_landed(wide, at, rows[at], field, rows[at][name])
    }
  } by {
    record = wide.records[g]
    prove @is_settled(rows, rows[first], field, record.get(field), wide.conflicts, never_combine)
    prove every key in @keys { record.get(key) == rows[at].get(key) } by {
      @a_record_has_its_keys(rows, first, record, wide.conflicts, key)
    }
  }
}

proof fn Layout.values_land(self, rows: [Record], wide: Reshaped) {
  require any firsts: Marks { @is_wide_table(rows, firsts.at, wide, never_combine) }
  require every row in rows { @can_go_wide(row) }
  claim @have_landed(rows, wide)

  prove every firsts: Marks {
    if @is_wide_table(rows, firsts.at, wide, never_combine) { @have_landed(rows, wide) }
  } by {
    prove every at, row in rows {
      every name, value in row {
        every field: Text {
          if @lands_in(row, name, field) { @has_landed(wide, at, row, field, value) }
        }
      }
    } by {
      @a_value_lands(rows, firsts, wide, at, name, field)
    }
  }
}

proof fn Layout.keys_land(self, rows: [Record], wide: Reshaped) {
  require any firsts: Marks { @is_wide_table(rows, firsts.at, wide, never_combine) }
  require not @misses_a_key(rows), every row in rows { @can_go_wide(row) }
  claim every key in @keys { not is_missing(wide.records, key) }

  prove every firsts: Marks {
    if @is_wide_table(rows, firsts.at, wide, never_combine) {
      every key in @keys { not is_missing(wide.records, key) }
    }
  } by {
    prove every g, first in firsts.at {
      every key in @keys { wide.records[g].get(key) == rows[first].get(key) }
    } by {
      @a_record_has_its_keys(rows, first, wide.records[g], wide.conflicts, key)
    }
  }
}

proof fn Layout.a_value_comes_back(
  self,
  records: [Record],
  rows: [Record],
  starts: Marks,
  wide: Reshaped,
  i: Int,
  field: Str,
) {
  require @is_long_table(records, rows, starts.at), @all_go_long(records), @have_landed(rows, wide)
  require 0 <= i < records.size, records[i].has(field)
  claim @is_back_or_reported(wide, records[i], field, records[i][field])

  record = records[i]
  start = starts.at[i]
  block = rows[start..starts.at[i + 1]]
  prove every at, row in block {
    every name, _ in row {
      if @lands_in(row, name, field) { @is_back_or_reported(wide, record, field, record[field]) }
    }
  } by {
    @a_row_leads_back(i, record, row)
    prove @has_landed(wide, start + at, rows[start + at], field, record[field])
  }
}

proof fn Layout.values_come_back(self, records: [Record], rows: [Record], wide: Reshaped) {
  require any starts: Marks { @is_long_table(records, rows, starts.at) }
  require @all_go_long(records), @have_landed(rows, wide)
  claim every record in records {
    every field, value in record { @is_back_or_reported(wide, record, field, value) }
  }

  prove every starts: Marks {
    every i, record in records {
      every field, value in record {
        if @is_long_table(records, rows, starts.at) {
          @is_back_or_reported(wide, record, field, value)
        }
      }
    }
  } by {
    @a_value_comes_back(records, rows, starts, wide, i, field)
  }
}
