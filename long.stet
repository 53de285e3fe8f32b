part of reshape

// Gives each record a row for each combination of :value parts in its field names, in the order
// that they first appear. A field that isn't split is copied to each of those rows. A record with
// nothing to split becomes one row, with no dimensions.
//
// Every value is in the rows. The conflicts are those that going wide will meet, because several
// records have the same keys.
pub fn Layout.to_long(self, records: [Record]) -> Reshaped fails Refusal {
  var roles = Map<Text, WideRole>(), rows = List<Record>()
  for index, record in records {
    for name, _ in record {
      if not roles.has(name) { roles[name] = @wide_role(name) }
    }

    rows.append(@rows_of(index, record, roles))
  }

  ambiguous =
    roles.filter_map((_, role) => if role is :whole(ambiguity) { ambiguity } else { none })
  conflicts = if @record_number is none { @conflicts_among(records, roles) } else { [] }
  Reshaped { records: rows, ambiguous, conflicts }
}

fn Layout.rows_of(self, index: Int, record: Record, roles: Map<Text, WideRole>) -> List<Record> {
  var shared_fields = Record()
  if @record_number is some(name) { shared_fields[name] = "{index + 1}" }
  for name, value in record {
    if roles[name] is :whole(_) { shared_fields[name] = value }
  }

  var rows = Map<List<Text>, Record>()
  for name, value in record {
    :measurement(to) = roles[name] else continue
    edit row = rows.get_or_insert_by(to.dimensions, () => @new_row(shared_fields, to.dimensions))
    row[to.name] = value
  }

  if rows.is_empty() { [shared_fields] } else { rows.into_list().map(((_, row)) => row) }
}

fn Layout.new_row(self, shared_fields: Record, dimensions: [Text]) -> Record {
  var row = copy shared_fields
  for i, name in @dimensions { row[name] = dimensions[i] }
  row
}

fn Layout.conflicts_among(self, records: [Record], roles: Map<Text, WideRole>) -> List<Conflict> {
  var conflicts = List<Conflict>()
  for indexes in @group(records) {
    if indexes.size == 1 { continue }

    var cells = Cells {}
    for index in indexes {
      for name, value in records[index] {
        role_number = roles.position(name) else panic("every name has a role")
        origin: Origin = if roles[name] is :whole(_) { :copied } else { :measured(role_number) }
        cells.add(name, Entry { index, origin, value })
      }
    }

    for name, entries in cells.by_name {
      if cell.judge(entries) is not :agreed { conflicts.push(@conflict(records, name, entries)) }
    }
  }

  conflicts
}
