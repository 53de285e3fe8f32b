part of reshape

// Why a long table goes wide as the records that it came from.

spec fn Layout.all_go_long(self, records: [Record]) -> Bool {
  every record in records {
    every name, _ in record { @can_go_long(name) }
  }
}

// What going wide will see in a row of this record.
spec fn Layout.leads_back(self, index: Int, record: Record, row: Record) -> Bool {
  @can_go_wide(row)
    and (every key in @keys { row.get(key) == record.get(key) })
    and (if @record_number is some(name) {
      row.get(name) is some(number) and number.bytes == signed_decimal(index + 1)
    })
    and (every field, _ in record { @splits(field) or @lands_in(row, field, field) })
    and every name, value in row {
      every field: Text {
        if @lands_in(row, name, field) {
          record.get(field) == value and @splits(field) == @is_measure(name)
        }
      }
    }
}

proof fn Layout.a_row_leads_back(self, index: Int, record: Record, row: Record) {
  require @is_row_of(index, record, row), every name, _ in record { @can_go_long(name) }
  claim @leads_back(index, record, row)
}

// The record that a row came from.
spec fn owner(starts: [Int], at: Int) -> Int {
  claim if starts.size > 0 and starts[0] <= at < starts[starts.size - 1] {
    0 <= result < starts.size - 1 and starts[result] <= at < starts[result + 1]
  }

  if starts.size <= 2 { return 0 }
  if at >= starts[starts.size - 2] { starts.size - 2 } else { owner(starts[..starts.size - 1], at) }
}

proof fn Layout.starts_increase(self, records: [Record], rows: [Record], starts: [Int]) {
  require @is_long_table(records, rows, starts)
  claim is_increasing(starts)
}

proof fn Layout.row_has_its_owner(self, records: [Record], rows: [Record], starts: [Int], at: Int) {
  require @is_long_table(records, rows, starts), @all_go_long(records), 0 <= at < rows.size
  claim 0 <= owner(starts, at) < records.size
  claim @leads_back(owner(starts, at), records[owner(starts, at)], rows[at])

  i = owner(starts, at)
  @a_row_leads_back(i, records[i], rows[at])
}

proof fn Layout.long_rows_go_wide(self, records: [Record], rows: [Record]) {
  require @all_go_long(records), any starts: Marks { @is_long_table(records, rows, starts.at) }
  claim every row in rows { @can_go_wide(row) }

  prove every starts: Marks {
    if @is_long_table(records, rows, starts.at) {
      every at in 0..rows.size { @can_go_wide(rows[at]) }
    }
  } by {
    prove every at in 0..rows.size { @can_go_wide(rows[at]) } by {
      @row_has_its_owner(records, rows, starts.at, at)
    }
  }
}

// A record's first row has its keys and its number.
proof fn Layout.long_rows_have_the_keys(self, records: [Record], rows: [Record]) {
  require @all_go_long(records), any starts: Marks { @is_long_table(records, rows, starts.at) }
  require not @misses_a_key(records)
  claim not @misses_a_key_or_number(rows)

  prove every starts: Marks {
    if @is_long_table(records, rows, starts.at) { not @misses_a_key_or_number(rows) }
  } by {
    prove every i, record in records { @leads_back(i, record, rows[starts.at[i]]) } by {
      @a_row_leads_back(i, record, rows[starts.at[i]])
    }
  }
}

spec fn Layout.is_apart(self, records: [Record], rows: [Record], starts: [Int]) -> Bool {
  @is_long_table(records, rows, starts) and @all_go_long(records) and @tells_apart(records)
}

proof fn Layout.keys_find_the_owner(
  self,
  records: [Record],
  rows: [Record],
  starts: [Int],
  a: Int,
  b: Int,
) {
  require @is_apart(records, rows, starts), 0 <= a < rows.size, 0 <= b < rows.size
  claim @have_same_keys(rows[a], rows[b]) == (owner(starts, a) == owner(starts, b))

  @row_has_its_owner(records, rows, starts, a)
  @row_has_its_owner(records, rows, starts, b)
  (i, j) = (owner(starts, a), owner(starts, b))

  // If there's a record number, that's what tells two records apart.
  distinct_ints_print_differently(i + 1, j + 1)
  if @record_number is none and @have_same_keys(rows[a], rows[b]) {
    prove @have_same_keys(records[i], records[j]) and @have_same_keys(records[j], records[i])
  }
}

proof fn Layout.keys_find_the_block(
  self,
  records: [Record],
  rows: [Record],
  starts: [Int],
  i: Int,
  at: Int,
) {
  require @is_apart(records, rows, starts), 0 <= i < records.size, 0 <= at < rows.size
  claim 0 <= starts[i] < starts[i + 1] <= rows.size
  claim @have_same_keys(rows[starts[i]], rows[at]) == (owner(starts, at) == i)
  claim (owner(starts, at) == i) == (starts[i] <= at < starts[i + 1])

  @starts_increase(records, rows, starts)
  @keys_find_the_owner(records, rows, starts, starts[i], at)
}

proof fn Layout.firsts_are_starts(
  self,
  records: [Record],
  rows: [Record],
  starts: [Int],
  firsts: [Int],
) {
  require @is_apart(records, rows, starts), @are_firsts(rows, firsts)
  claim firsts == starts[..records.size]

  prove every first in firsts { first == starts[owner(starts, first)] } by {
    i = owner(starts, first)
    @keys_find_the_block(records, rows, starts, i, first)
  }

  prove every i in 0..records.size { firsts.has(starts[i]) } by {
    prove every first in firsts {
      if @have_same_keys(rows[first], rows[starts[i]]) { first == starts[i] }
    } by {
      @keys_find_the_block(records, rows, starts, i, first)
    }
  }

  same_members_sorted(firsts, starts[..records.size], (a, b) => a < b)
}

// Just the record's own value arrives in each of its fields, and nothing competes with it.
proof fn Layout.a_field_comes_back(
  self,
  records: [Record],
  rows: [Record],
  starts: Marks,
  i: Int,
  field: Str,
) {
  require @is_apart(records, rows, starts.at), 0 <= i < records.size
  claim 0 <= starts.at[i] < rows.size
  claim not @is_contested(rows, rows[starts.at[i]], field)
  claim @is_filled(rows, rows[starts.at[i]], field) == records[i].has(field)
  claim every at, row in rows {
    every name, value in row {
      if @arrives(rows, at, name, rows[starts.at[i]], field) { records[i].get(field) == value }
    }
  }

  record = records[i]
  keys = rows[starts.at[i]]
  block = rows[starts.at[i]..starts.at[i + 1]]
  prove every at, row in rows {
    @have_same_keys(keys, row) == (starts.at[i] <= at < starts.at[i + 1])
      and if @have_same_keys(keys, row) { @leads_back(i, record, row) }
  } by {
    @keys_find_the_block(records, rows, starts.at, i, at)
    @row_has_its_owner(records, rows, starts.at, at)
  }

  prove every at, row in rows {
    every name, value in row {
      if @arrives(rows, at, name, keys, field) {
        record.get(field) == value
          and @splits(field) == @is_measure(name)
          and if @is_measure(name) { @measures(block[at - starts.at[i]], name, field) }
      }
    }
  }

  // A field that was split has just one place in the rows, and any other has only equal copies.
  if record.has(field) and @splits(field) { unfold @are_rows_of(i, record, block) }
}

proof fn Layout.same_keys_same_contest(self, rows: [Record], a: Record, b: Record, field: Str) {
  require @have_same_keys(a, b), @is_contested(rows, b, field)
  claim @is_contested(rows, a, field)
}

proof fn Layout.records_come_back(
  self,
  records: [Record],
  rows: [Record],
  starts: Marks,
  firsts: Marks,
  wide: Reshaped,
) {
  require @is_apart(records, rows, starts.at), @is_wide_table(rows, firsts.at, wide, never_combine)
  require @are_real_conflicts(rows, wide.conflicts)
  claim have_same_cells(wide.records, records) and wide.conflicts.is_empty()

  @firsts_are_starts(records, rows, starts.at, firsts.at)
  prove every i in 0..records.size {
    every field: Text { wide.records[i].get(field) == records[i].get(field) }
  } by {
    @a_field_comes_back(records, rows, starts, i, field)
  }

  prove every at, row in rows {
    every field: Text { not @is_contested(rows, row, field) }
  } by {
    i = owner(starts.at, at)
    @a_field_comes_back(records, rows, starts, i, field)
    @same_keys_same_contest(rows, rows[starts.at[i]], row, field)
  }
}

proof fn Layout.going_wide_undoes_going_long(
  self,
  records: [Record],
  rows: [Record],
  wide: Reshaped,
) {
  require @all_go_long(records), @tells_apart(records), @are_real_conflicts(rows, wide.conflicts)
  require any starts: Marks { @is_long_table(records, rows, starts.at) }
  require any firsts: Marks { @is_wide_table(rows, firsts.at, wide, never_combine) }
  claim wide.records == records and wide.conflicts.is_empty()

  prove every starts: Marks {
    every firsts: Marks {
      if @is_long_table(records, rows, starts.at)
          and @is_wide_table(rows, firsts.at, wide, never_combine) {
        have_same_cells(wide.records, records) and wide.conflicts.is_empty()
      }
    }
  } by {
    @records_come_back(records, rows, starts, firsts, wide)
  }
}

spec fn have_same_cells(a: [Record], b: [Record]) -> Bool {
  a.size == b.size and every i in 0..a.size {
    every field: Text { a[i].get(field) == b[i].get(field) }
  }
}
