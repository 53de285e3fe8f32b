part of reshape

// Gives each record a row for each combination of :value parts in its field names, in the order
// that they first appear. A value's row has just the dimensions of its name's form, and the total
// label, if there is one, in the others. A field that isn't split is copied to each of those rows.
// A record with nothing to split becomes one row, with no dimensions or labels.
//
// Every value is in the rows. The conflicts are those that going wide will meet, because several
// records have the same keys.
pub fn Layout.to_long(self, records: [Record]) -> Reshaped fails Refusal {
  // Only a key that no record has, or a name that a long row can't express, is refused.
  claim succeeds
    == (not @misses_a_key(records) and every record in records {
      every name, _ in record { @can_go_long(name) }
    })

  // The rows have every value, unchanged, and add only dimensions, labels and the record number.
  claim if succeeds {
    any starts: Marks { @is_long_table(records, result.records, starts.at) }
  }

  // Each name with two readings is reported, unless it's listed, and the readings are real.
  claim if succeeds {
    every record in records {
      every name, _ in record {
        if @is_unclear_in_record(name) {
          any found in result.ambiguous { found.name == name }
        }
      }
    }
  }

  claim if succeeds {
    every found in result.ambiguous { @is_real_as_wide(found) }
  }

  check_keys(@keys, records)

  var roles = Map<Text, WideRole>(), rows = List<Record>()
  spec var starts = Marks { at: [0] }
  for index, record in records {
    invariant @are_wide_roles(roles) and @is_long_table(records[..index], rows, starts.at)
    invariant every i in 0..index {
      every name, _ in records[i] { roles.has(name) }
    }

    for name, _ in record {
      if not roles.has(name) { roles[name] = @wide_role(name) }
    }

    rows.append(@rows_of(index, record, roles))
    spec starts = Marks { at: starts.at + [rows.size] }
  }

  ambiguous =
    roles.filter_map((_, role) => if role is :whole(ambiguity) { ambiguity } else { none })
  conflicts = if @record_number is none { @conflicts_among(records, roles) } else { [] }
  Reshaped { records: rows, ambiguous, conflicts }
}

fn Layout.rows_of(self, index: Int, record: Record, roles: Map<Text, WideRole>) -> List<Record> {
  proved require @are_wide_roles(roles) and every name, _ in record { roles.has(name) }
  claim result.size > 0 and @are_rows_of(index, record, result)

  shared_fields = @shared_fields(index, record, roles)
  var rows = Map<Point, Record>()
  for name, value in record {
    invariant every point, row in rows { @is_row_at(record, roles, shared_fields, point, row) }
    invariant every field, held in record {
      _rest.has(field) or is_placed(roles, rows, field, held)
    }

    :measurement(to) = roles[name] else continue
    prove every field, _ in record {
      if goes_to(roles, field, to.point, to.name) { field == name }
    } by {
      @a_wide_name_is_unique(to.dimensions, to.name, field, name)
    }

    edit row = rows.get_or_insert_by(to.point, () => new_row(shared_fields, to.dimensions))
    row[to.name] = value
  }

  if rows.is_empty() { return [shared_fields] }

  spec by_point = rows
  in_order = rows.into_list().map(((_, row)) => row)
  proof @rows_are_finished(index, record, roles, shared_fields, by_point, in_order)
  in_order
}

fn Layout.shared_fields(self, index: Int, record: Record, roles: Map<Text, WideRole>) -> Record {
  proved require @are_wide_roles(roles) and every name, _ in record { roles.has(name) }
  claim @are_shared(index, record, result)

  var fields = Record()
  if @record_number is some(name) { fields[name] = "{index + 1}" }
  for name, value in record {
    invariant if @record_number is some(field) {
      fields.get(field) is some(number) and number.bytes == signed_decimal(index + 1)
    }

    invariant every field, held in fields {
      @record_number == field or (record.get(field) == held and roles.get(field) is some(:whole(_)))
    }

    if roles[name] is :whole(_) { fields[name] = value }
  }

  fields
}

fn new_row(shared_fields: Record, dimensions: Record) -> Record {
  claim every name: Text {
    result.get(name) == (dimensions.get(name) else shared_fields.get(name))
  }

  var row = copy shared_fields
  for name, value in dimensions { row[name] = value }
  row
}

fn Layout.conflicts_among(self, records: [Record], roles: Map<Text, WideRole>) -> List<Conflict> {
  var conflicts = List<Conflict>()
  for indexes in @group(records) {
    if indexes.size == 1 { continue }

    var cells = Cells {}
    for index in indexes {
      for name, value in records[index] {
        role_number = roles.position(name) else panic("every name has a role")
        origin: Origin = if roles[name] is :whole(_) { :copied } else { :measured(role_number) }
        cells.add(name, Entry { index, name: proof_only(name), origin, value })
      }
    }

    for name, entries in cells.by_name {
      if cell.judge(entries) is not :agreed { conflicts.push(@conflict(records, name, entries)) }
    }
  }

  conflicts
}
