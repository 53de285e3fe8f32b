part of reshape

// How the rows of one record are built up.

spec fn Layout.are_wide_roles(self, roles: Map<Text, WideRole>) -> Bool {
  every name, role in roles { @can_go_long(name) and @is_wide_role(name, role) }
}

proof fn Layout.measures_are_apart(self, name: Str) {
  about @is_measure(name)
  claim if @is_measure(name) { not @adds(name) and not @lists(name) }
}

// Whether these are the fields that each of the record's rows starts from.
spec fn Layout.are_shared(self, index: Int, record: Record, fields: Record) -> Bool {
  (if @record_number is some(name) {
    fields.get(name) is some(number) and number.bytes == signed_decimal(index + 1)
  })
    and (every field, value in record {
      if not @splits(field) { fields.get(field) == value }
    })
    and every name, value in fields {
      not @is_measure(name)
        and not @dimensions.has(name)
        and (@adds(name) or (not @splits(name) and record.get(name) == value))
    }
}

spec fn goes_to(roles: Map<Text, WideRole>, field: Str, point: [Text?], name: Str) -> Bool {
  roles.get(field) is some(:measurement(to)) and to.point == point and to.name == name
}

// Whether the row has the shared fields, its point, and some of the record's measurements there.
spec fn Layout.is_row_at(
  self,
  record: Record,
  roles: Map<Text, WideRole>,
  shared_fields: Record,
  point: [Text?],
  row: Record,
) -> Bool {
  @point_of(row) == point
    and @is_labeled(row)
    and (every name, value in shared_fields { row.get(name) == value })
    and @has_measure(row)
    and every name, value in row {
      shared_fields.has(name)
        or @dimensions.has(name)
        or any field, held in record { held == value and goes_to(roles, field, point, name) }
    }
}

proof fn Layout.row_is_finished(
  self,
  index: Int,
  record: Record,
  roles: Map<Text, WideRole>,
  shared_fields: Record,
  point: [Text?],
  row: Record,
) {
  require @are_wide_roles(roles), @are_shared(index, record, shared_fields)
  require @is_row_at(record, roles, shared_fields, point, row)
  claim @is_row_of(index, record, row) and @point_of(row) == point
  claim every name, _ in row {
    every field: Text {
      if @measures(row, name, field) { goes_to(roles, field, point, name) }
    }
  }

  prove @point_of(row) == point
  prove every name, _ in row {
    every field: Text {
      if @measures(row, name, field) { goes_to(roles, field, point, name) }
    }
  } by {
    prove every source, _ in record {
      if goes_to(roles, source, point, name) and @is_wide_name(row, name, field) { field == source }
    } by {
      @a_wide_name_is_unique(row, name, field, source)
    }
  }
}

proof fn Layout.rows_are_finished(
  self,
  index: Int,
  record: Record,
  roles: Map<Text, WideRole>,
  shared_fields: Record,
  by_point: Map<Point, Record>,
  rows: [Record],
) {
  require @are_wide_roles(roles), @are_shared(index, record, shared_fields)
  require every field, _ in record { roles.has(field) }
  require every point, row in by_point { @is_row_at(record, roles, shared_fields, point, row) }
  require every field, value in record { is_placed(roles, by_point, field, value) }
  require rows.size > 0, rows.size == by_point.size
  require every i, entry in by_point.entry_list() { identical(rows[i], entry.value) }
  claim @are_rows_of(index, record, rows)

  entries = by_point.entry_list()
  prove every i, row in rows {
    @is_row_of(index, record, row) and @point_of(row) == entries[i].key and every name, _ in row {
      every field: Text {
        if @measures(row, name, field) { goes_to(roles, field, entries[i].key, name) }
      }
    }
  } by {
    @row_is_finished(index, record, roles, shared_fields, entries[i].key, row)
  }

  prove every field, value in record {
    if @splits(field) {
      any at, row in rows {
        any name, held in row { held == value and @is_only_place(rows, at, name, field) }
      }
    }
  } by {
    if roles[field] is :measurement(to) and by_point.position(to.point) is some(at) {
      prove @is_only_place(rows, at, to.name, field)
    }
  }
}

spec fn is_placed(
  roles: Map<Text, WideRole>,
  rows: Map<Point, Record>,
  field: Str,
  value: Str,
) -> Bool {
  if roles.get(field) is some(:measurement(to)) {
    rows.get(to.point) is some(row) and row.get(to.name) == value
  }
}
