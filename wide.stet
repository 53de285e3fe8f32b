part of reshape

// Gathers the rows that have the same keys into one record, in the order that they first appear.
// A cell that several rows compete for is left absent, and is reported. A dimension that holds the
// total label counts as absent.
pub fn Layout.to_wide(self, rows: [Record]) -> Reshaped fails Refusal {
  claim succeeds == (not @misses_a_key_or_number(rows) and every row in rows { @can_go_wide(row) })
  claim if succeeds { @reports_names(rows, result.ambiguous) }
  claim if succeeds { @keeps_dimensions(rows, result.ambiguous) }
  claim if succeeds {
    any firsts: Marks { @is_wide_table(rows, firsts.at, result, never_combine) }
  }

  claim if succeeds {
    @have_cells(rows) and @are_real_conflicts(rows, result.conflicts)
  }

  @to_wide_combining(rows, never_combine)
}

fn never_combine(_measure: Str, _values: [Text]) -> Text? {
  claim result is none

  none
}

// Like `to_wide`, but asks `combine` about each cell that has several values for one measurement.
// It gets the long field's name and the values in row order, and returns the cell's value, or none
// to have the conflict reported. reshape/combine has some to choose from.
pub fn Layout.to_wide_combining(self, rows: [Record], combine: fn(Str, [Text]) -> Text?) -> Reshaped
    fails Refusal {
  claim succeeds == (not @misses_a_key_or_number(rows) and every row in rows { @can_go_wide(row) })
  claim if succeeds { @reports_names(rows, result.ambiguous) }
  claim if succeeds { @keeps_dimensions(rows, result.ambiguous) }
  claim if succeeds {
    any firsts: Marks { @is_wide_table(rows, firsts.at, result, combine) }
  }

  claim if succeeds {
    @have_cells(rows) and @are_real_conflicts(rows, result.conflicts)
  }

  check_keys(@identifying_fields(), rows)

  var names = Names {}, records = List<Record>(), conflicts = List<Conflict>()
  groups = @group(rows)
  for done, indexes in groups {
    invariant records.size == done and @are_real_conflicts(rows, conflicts)
    invariant every g in 0..done {
      @is_gathered(rows, rows[groups[g][0]], records[g], conflicts, combine)
    }

    invariant every g in 0..done {
      every i in groups[g] { @is_row_checked(rows[i], names.ambiguous) }
    }

    cells = @cells_of(rows, indexes, edit names)
    records.push(@settle(rows, proof_only(indexes), cells, names, combine, edit conflicts))
  }

  spec firsts = Marks { at: groups.map(indexes => indexes[0]) }
  prove @are_firsts(rows, firsts.at)
  ambiguous = names.ambiguous.values()
  proof @checked_names_are_reported(rows, names, ambiguous)
  Reshaped { records, ambiguous, conflicts }
}

// Returns the record that these cells make, and reports each cell that's left without a value.
fn Layout.settle(
  self,
  rows: [Record],
  indexes: ProofOnly<List<Int>>,
  cells: Cells,
  names: Names,
  combine: fn(Str, [Text]) -> Text?,
  edit conflicts: List<Conflict>,
) -> Record {
  proved require @is_group(rows, indexes) and @are_cells(rows, indexes, cells)
  proved require @are_real_conflicts(rows, conflicts)
  claim @is_gathered(rows, rows[indexes[0]], result, conflicts, combine)
  claim @are_real_conflicts(rows, conflicts)
  claim conflicts.size >= old conflicts.size
    and every i, conflict in old conflicts { identical(conflicts[i], conflict) }

  spec keys = rows[indexes[0]]
  proof @cells_have_the_arrivals(rows, indexes, cells)
  var record = Record()
  for name, entries in cells.by_name {
    invariant @are_real_conflicts(rows, conflicts)
    invariant conflicts.size >= old conflicts.size
      and every i, conflict in old conflicts { identical(conflicts[i], conflict) }
    invariant every field, _ in record { cells.by_name.has(field) and not _rest.has(field) }
    invariant every field, _ in cells.by_name {
      _rest.has(field) or @is_settled(rows, keys, field, record.get(field), conflicts, combine)
    }

    proof @disagreeing_is_a_contest(rows, keys, name, entries)
    settled: Text? = match cell.judge(entries) {
      :agreed => entries[0].value
      :repeated(number) => combine(names.measure_of(number), entries.map(entry => copy entry.value))
      :contested => none
    }

    match take settled {
      some(value) => record[name] = value
      none => {
        report = @conflict(rows, name, entries)
        proof @arrivals_make_a_report(rows, keys, entries, report)
        conflicts.push(report)
      }
    }

    prove @is_settled(rows, keys, name, record.get(name), conflicts, combine)
  }

  record
}

// Puts each value of these rows in the cell that it lands in.
fn Layout.cells_of(self, rows: [Record], indexes: [Int], edit names: Names) -> Cells fails Refusal {
  from rows
  proved require names.are_right(self) and @is_group(rows, indexes)
  claim if fails {
    any i in indexes { not @can_go_wide(rows[i]) }
  }

  claim if succeeds { names.are_right(self) and names.still_report(old names) }
  claim if succeeds { @are_cells(rows, indexes, result) }
  claim if succeeds {
    every i in indexes { @is_row_checked(rows[i], names.ambiguous) }
  }

  var cells = Cells {}
  for done, index in indexes {
    invariant every i in indexes[..done] { @is_row_checked(rows[i], names.ambiguous) }

    contents = @place(
      proof_only(rows),
      proof_only(indexes[..done]),
      index,
      rows[index],
      edit names,
      edit cells,
    )

    @check_for_measure(index, rows[index], contents, names)
  }

  cells
}

// Adds each of a row's values to the cell that it lands in, and says what kinds of field it has.
// The row is `rows[index]`, and the cells already have the values of the `earlier` rows.
fn Layout.place(
  self,
  rows: ProofOnly<List<Record>>,
  earlier: ProofOnly<List<Int>>,
  index: Int,
  row: Record,
  edit names: Names,
  edit cells: Cells,
) -> RowContents fails Refusal {
  from row
  proved require names.are_right(self) and @are_cells(rows, earlier, cells)
  proved require 0 <= index < rows.size and identical(rows[index], row) and not earlier.has(index)
  claim if fails { not @can_go_wide(row) }
  claim if succeeds { names.are_right(self) and names.still_report(old names) }
  claim if succeeds { @are_cells(rows, earlier + [index], cells) }
  claim if succeeds { @are_contents(row, result) }
  claim if succeeds {
    every name, _ in row { @is_checked(row, name, names.ambiguous) }
  }

  var contents = RowContents {}
  var known_point_number: Int? = none  // All of the row's measures share it.
  for name, value in row {
    invariant names.are_right(self) and names.still_report(old names)
    invariant if known_point_number is some(number) { names.has_point(self, row, number) }
    invariant contents.has_measure
      == any done, _ in row { not _rest.has(done) and @is_measure(done) }
    invariant contents.has_plain_column
      == any done, _ in row { not _rest.has(done) and @is_plain_column(done) }
    invariant every done, _ in row { _rest.has(done) or @is_checked(row, done, names.ambiguous) }
    invariant every done, _ in row { _rest.has(done) or @is_entered(cells, index, row, done) }
    invariant every i in earlier {
      every done, _ in rows[i] { @is_entered(cells, i, rows[i], done) }
    }

    invariant every field, entries in cells.by_name { @are_entries(rows, field, entries) }
    invariant every _, entries in cells.by_name {
      every entry in entries {
        earlier.has(entry.index) or (entry.index == index and not _rest.has(entry.name))
      }
    }

    field_number = names.field_number(self, name)
    contents.add(names.fields.value_at(field_number))
    match names.fields.value_at(field_number) {
      :dimension | :record_number => {}
      :listed | :whole(_) =>
        cells.add(name, Entry { index, name: proof_only(name), origin: :copied, value })
      :measure(_) => {
        point_number = known_point_number else names.point_number(self, row)
        known_point_number = point_number
        number = names.measurement_number(self, index, row, point_number, field_number)
        prove every other: Text {
          if @measures(row, name, other) { other == names.measurements.value_at(number) }
        } by {
          @a_wide_name_is_unique(row, name, other, names.measurements.value_at(number))
        }

        entry = Entry { index, name: proof_only(name), origin: :measured(number), value }
        cells.add(names.measurements.value_at(number), entry)
      }
    }
  }

  contents
}

// The kinds of field that a row has, so that checking it needn't look up each name a second time.
type RowContents { has_measure: Bool = false, has_plain_column: Bool = false }

fn RowContents.add(edit self, role: LongRole) {
  if role is :measure(_) { @has_measure = true }
  if role is :whole(none) { @has_plain_column = true }
}

// Refuses a row that has a dimension and a plain column, but no measure. That column may be a
// misspelled measure, whose value would lose the row's dimensions.
fn Layout.check_for_measure(self, index: Int, row: Record, contents: RowContents, names: Names)
    fails Refusal {
  proved require @are_contents(row, contents)
  claim fails == @lacks_its_measure(row)

  if contents.has_measure or not contents.has_plain_column { return }
  if not @dimensions.any(name => @is_present(row, name)) { return }

  plain_columns = row.keys().filter(name => names.fields[name] is :whole(none))
  fail :not_a_measure(index, plain_columns[0])
}

// Spells a measurement's name in the one form that fits it.
fn Layout.wide_name(self, index: Int, row: Record, measure: Str, by_form: TextsByForm) -> Text
    fails Refusal {
  proved require @are_texts_of(measure, by_form)
  claim succeeds == @has_one_fit(row, measure)
  claim if succeeds { @is_wide_name(row, measure, result) }

  match @fitting_forms(row, by_form) {
    [] => fail @no_fit_refusal(index, row, measure)
    [only] => {
      field_texts = by_form[only] else panic("a form that fits has the measure")
      form = @forms[only]
      form.wide.spell(form.dimensions.map(name => copy row[name]), field_texts)
    }
    [first, second, ..] => fail :several_forms_fit(index, measure, first, second)
  }
}

fn Layout.no_fit_refusal(self, index: Int, row: Record, measure: Str) -> Refusal {
  // If there's only one form that the row could be meant for, it's clear which dimension is wrong.
  if @forms is [form] {
    if form.dimensions.first_where(dimension => not @is_present(row, dimension)) is some(name) {
      return :missing_dimension(index, name)
    }

    if form.wide.first_misfit(row) is some(name) { return :misfit(index, name, row[name]) }
  }

  dimensions = row.filter((name, _) => @dimensions.has(name) and @is_present(row, name))
  :no_form_fits(index, measure, dimensions.into_list())
}

// What has been learned about the names so far, so that each is read and spelled only once. An
// entry's number is its position in its map.
type Names {
  fields: Map<Text, LongRole> = Map(),
  points: Set<Point> = Set(),
  // The wide name for each point and measure, by their numbers.
  measurements: Map<(Int, Int), Text> = Map(),
  ambiguous: Map<Text, Ambiguity> = Map(),
}

fn Names.field_number(edit self, layout: Layout, name: Str) -> Int {
  proved require @are_right(layout)
  claim @are_right(layout) and @still_report(old self) and identical(@points, old @points)
  claim 0 <= result < @fields.size and @fields.key_at(result) == name

  if @fields.position(name) is some(number) { return number }

  role = layout.long_role(name)
  if role is :whole(some(ambiguity)) { @ambiguous[name] = ambiguity }
  @fields.position_or_insert(name, role)
}

fn Names.point_number(edit self, layout: Layout, row: Record) -> Int {
  proved require @are_right(layout)
  claim @are_right(layout) and @has_point(layout, row, result)
  claim identical(@fields, old @fields) and identical(@ambiguous, old @ambiguous)

  point = layout.point(row)
  if @points.position(point) is some(number) { return number }

  @points.put(point)
  @points.size - 1
}

fn Names.measurement_number(
  edit self,
  layout: Layout,
  index: Int,
  row: Record,
  point_number: Int,
  field_number: Int,
) -> Int fails Refusal {
  proved require @are_right(layout) and @has_point(layout, row, point_number)
  proved require 0 <= field_number < @fields.size
  claim if fails {
    not layout.has_one_fit(row, @fields.key_at(field_number))
      or any key in layout.keys { layout.is_wide_name(row, @fields.key_at(field_number), key) }
  }

  claim if succeeds {
    @are_right(layout)
      and @still_report(old self)
      and 0 <= result < @measurements.size
      and @measurements.key_at(result) == (point_number, field_number)
  }

  claim identical(@fields, old @fields) and identical(@points, old @points)

  if @measurements.position((point_number, field_number)) is some(number) { return number }

  :measure(by_form) = @fields.value_at(field_number) else panic("the field is a measure")
  name = layout.wide_name(index, row, @fields.key_at(field_number), by_form)
  proof layout.a_point_decides_the_name(row, @fields.key_at(field_number), name)
  if layout.keys.has(name) { fail :overwrites_key(index, name) }
  if layout.parse(name) is :ambiguous(ambiguity) { @ambiguous[name] = ambiguity }
  @measurements.position_or_insert((point_number, field_number), name)
}

// Returns the name of the long field that a measurement came from.
fn Names.measure_of(self, measurement: Int) -> Str {
  (_, field_number) = @measurements.key_at(measurement)
  @fields.key_at(field_number)
}
