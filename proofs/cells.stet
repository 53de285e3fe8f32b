part of reshape

// How a cell's entries decide what the rows say about that cell.

// Whether the entries are just the values that arrive in this cell.
spec fn Layout.are_arrivals(
  self,
  rows: [Record],
  keys: Record,
  field: Str,
  entries: [Entry],
) -> Bool {
  @are_entries(rows, field, entries)
    and (every entry in entries { @arrives(rows, entry.index, entry.name, keys, field) })
    and every i, row in rows {
      every name, value in row {
        if @arrives(rows, i, name, keys, field) {
          any entry in entries {
            entry.index == i and entry.name == name and entry.value == value
          }
        }
      }
    }
}

proof fn Layout.cells_have_the_arrivals(self, rows: [Record], indexes: [Int], cells: Cells) {
  require @is_group(rows, indexes), @are_cells(rows, indexes, cells)
  claim every field, entries in cells.by_name {
    @are_arrivals(rows, rows[indexes[0]], field, entries)
  }

  claim every field: Text {
    cells.by_name.has(field) == @is_filled(rows, rows[indexes[0]], field)
  }
}

proof fn Layout.disagreeing_is_a_contest(
  self,
  rows: [Record],
  keys: Record,
  field: Str,
  entries: [Entry],
) {
  require @are_arrivals(rows, keys, field, entries)
  claim @is_contested(rows, keys, field)
    == (entries.size > 1 and any entry in entries {
      entry.origin is not :copied or entry.value != entries[0].value
    })

  first = entries[0]
  if entries.size > 1 {
    prove every k, entry in entries {
      if entry.origin is not :copied or entry.value != first.value {
        @is_contested(rows, keys, field)
      }
    } by {
      other = if k == 0 { entries[1] } else { first }
      prove @is_entry(rows, field, entry) and @is_entry(rows, field, other)
    }
  }
}

proof fn Layout.arrivals_make_a_report(
  self,
  rows: [Record],
  keys: Record,
  entries: [Entry],
  conflict: Conflict,
) {
  require @are_arrivals(rows, keys, conflict.field, entries)
  require @have_same_keys(rows[entries[0].index], conflict.keys)
  require every rival in conflict.contenders {
    any entry in entries { rival.index == entry.index and rival.value == entry.value }
  }

  claim @is_about(rows, keys, conflict)
}
