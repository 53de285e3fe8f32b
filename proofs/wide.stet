part of reshape

// What `Names` remembers is right, and each value reaches its cell exactly once.

spec fn Names.are_right(self, layout: Layout) -> Bool {
  (every name, role in @fields {
    layout.is_long_role(name, role) and if layout.is_unclear_in_row(name) { @ambiguous.has(name) }
  })
    and (every (point_number, field_number), name in @measurements {
      0 <= point_number < @points.size
        and 0 <= field_number < @fields.size
        and layout.is_wide_name_at(@points.key_at(point_number), @fields.key_at(field_number), name)
        and not layout.keys.has(name)
        and if layout.has_two_readings(name) { @ambiguous.has(name) }
    })
    and every name, found in @ambiguous {
      found.name == name and (layout.is_real_as_wide(found) or layout.is_real_as_measure(found))
    }
}

spec fn Names.still_report(self, earlier: Names) -> Bool {
  every name, _ in earlier.ambiguous { @ambiguous.has(name) }
}

// Whether this field of the row has a place to go, and whatever is ambiguous about it was reported.
spec fn Layout.is_checked(self, row: Record, name: Str, reported: Map<Text, Ambiguity>) -> Bool {
  (if @is_unclear_in_row(name) { reported.has(name) })
    and if @is_measure(name) {
      @has_one_fit(row, name)
        and (any field: Text { @measures(row, name, field) })
        and every field: Text {
          if @measures(row, name, field) {
            not @keys.has(field) and if @has_two_readings(field) { reported.has(field) }
          }
        }
    }
}

spec fn Layout.is_row_checked(self, row: Record, reported: Map<Text, Ambiguity>) -> Bool {
  not @lacks_its_measure(row) and every name, _ in row { @is_checked(row, name, reported) }
}

spec fn Layout.are_contents(self, row: Record, contents: RowContents) -> Bool {
  contents.has_measure == @has_measure(row)
    and contents.has_plain_column == any name, _ in row { @is_plain_column(name) }
}

spec fn Names.has_point(self, layout: Layout, row: Record, number: Int) -> Bool {
  0 <= number < @points.size and @points.key_at(number) == layout.point_of(row)
}

spec fn Layout.is_entry(self, rows: [Record], field: Str, entry: Entry) -> Bool {
  rows.get(entry.index) is some(row)
    and @lands_in(row, entry.name, field)
    and row.get(entry.name) == entry.value
    and (entry.origin is :measured(_)) == @is_measure(entry.name)
}

// Whether each entry really lands in this cell, and none is there twice.
spec fn Layout.are_entries(self, rows: [Record], field: Str, entries: [Entry]) -> Bool {
  entries.size > 0
    and (every entry in entries { @is_entry(rows, field, entry) })
    and every j in 0..entries.size {
      every i in 0..j {
        entries[i].index != entries[j].index or entries[i].name != entries[j].name
      }
    }
}

spec fn Layout.is_entered(self, cells: Cells, index: Int, row: Record, name: Str) -> Bool {
  every field: Text {
    if @lands_in(row, name, field) {
      cells.by_name.get(field) is some(entries)
        and any entry in entries { entry.index == index and entry.name == name }
    }
  }
}

// Whether the cells have each value of these rows, once, and no others.
spec fn Layout.are_cells(self, rows: [Record], indexes: [Int], cells: Cells) -> Bool {
  (every field, entries in cells.by_name {
    @are_entries(rows, field, entries) and every entry in entries { indexes.has(entry.index) }
  })
    and every i in indexes {
      rows.get(i) is some(row) and every name, _ in row { @is_entered(cells, i, row, name) }
    }
}

proof fn Layout.checked_names_are_reported(
  self,
  rows: [Record],
  names: Names,
  report: [Ambiguity],
) {
  require names.are_right(self), report == names.ambiguous.entry_list().map(entry => entry.value)
  require every row in rows { @is_row_checked(row, names.ambiguous) }
  claim @reports_names(rows, report)
  claim every row in rows { @can_go_wide(row) }
  claim @have_cells(rows)
  claim @keeps_dimensions(rows, report)

  prove every name, _ in names.ambiguous {
    any found in report { found.name == name }
  }
}
