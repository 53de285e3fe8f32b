part of reshape

// Gives each record a row for each combination of :value parts in its field names, in the order
// that they first appear. A field that isn't split is copied to each of those rows. A record with
// nothing to split becomes one row, with no dimensions.
pub fn Layout.to_long(self, records: [Record]) -> Reshaped fails Refusal {
  var roles = Map<Text, WideRole>(), rows = List<Record>()
  for record in records {
    for name, _ in record {
      if not roles.has(name) { roles[name] = @wide_role(name) }
    }

    rows.append(@rows_of(record, roles))
  }

  ambiguous =
    roles.filter_map((_, role) => if role is :whole(ambiguity) { ambiguity } else { none })
  Reshaped { records: rows, ambiguous, conflicts: [] }
}

fn Layout.rows_of(self, record: Record, roles: Map<Text, WideRole>) -> List<Record> {
  shared_fields = record.filter((name, _) => roles[name] is :whole(_))

  var rows = Map<List<Text>, Record>()
  for name, value in record {
    :measurement(to) = roles[name] else continue
    edit row = rows.get_or_insert_by(to.dimensions, () => @new_row(shared_fields, to.dimensions))
    row[to.name] = value
  }

  if rows.is_empty() { [shared_fields] } else { rows.into_list().map(((_, row)) => row) }
}

fn Layout.new_row(self, shared_fields: Record, dimensions: [Text]) -> Record {
  var row = copy shared_fields
  for i, name in @dimensions { row[name] = dimensions[i] }
  row
}
