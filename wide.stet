part of reshape

// Gathers the rows that have the same keys into one record, in the order that they first appear.
// A cell that several rows compete for is left absent, and is reported.
pub fn Layout.to_wide(self, rows: [Record]) -> Reshaped fails Refusal {
  @to_wide_combining(rows, (_, _) => none)
}

// Like `to_wide`, but asks `combine` about each cell that has several values for one measurement.
// It gets the long field's name and the values in row order, and returns the cell's value, or none
// to have the conflict reported. reshape/combine has some to choose from.
pub fn Layout.to_wide_combining(self, rows: [Record], combine: fn(Str, [Text]) -> Text?) -> Reshaped
    fails Refusal {
  var names = Names {}, records = List<Record>(), conflicts = List<Conflict>()
  for indexes in @group(rows) {
    var cells = Cells {}, record = Record()
    for index in indexes { @place(index, rows[index], edit names, edit cells) }

    for name, entries in cells.by_name {
      settled: Text? = match cell.judge(entries) {
        :agreed => entries[0].value
        :repeated(number) =>
          combine(names.measure_of(number), entries.map(entry => copy entry.value))
        :contested => none
      }

      match take settled {
        some(value) => record[name] = value
        none => conflicts.push(@conflict(rows, name, entries))
      }
    }

    records.push(record)
  }

  Reshaped { records, ambiguous: names.ambiguous.values(), conflicts }
}

// Adds each of a row's values to the cell that it lands in.
fn Layout.place(self, index: Int, row: Record, edit names: Names, edit cells: Cells) fails Refusal {
  from row

  var known_point: Int? = none
  for name, value in row {
    field = names.field_number(self, name)
    match names.fields.value_at(field) {
      :dimension | :record_number => {}
      :whole(_) => cells.add(name, Entry { index, origin: :copied, value })
      :measure(_) => {
        point = known_point else names.point_number(self, index, row)
        known_point = point
        number = names.measurement_number(self, index, point, field)
        entry = Entry { index, origin: :measured(number), value }
        cells.add(names.measurements.value_at(number), entry)
      }
    }
  }
}

// What has been learned about the names so far, so that each is read and spelled only once. An
// entry's number is its position in its map.
type Names {
  fields: Map<Text, LongRole> = Map(),
  // A point is a value for each dimension.
  points: Set<List<Text>> = Set(),
  // The wide name for each point and measure, by their numbers.
  measurements: Map<(Int, Int), Text> = Map(),
  ambiguous: Map<Text, Ambiguity> = Map(),
}

fn Names.field_number(edit self, layout: Layout, name: Str) -> Int {
  if @fields.position(name) is some(number) { return number }

  role = layout.long_role(name)
  if role is :whole(some(ambiguity)) { @ambiguous[name] = ambiguity }
  @fields.position_or_insert(name, role)
}

// A row without measures needn't have dimensions, so this is only called for a row that has one.
fn Names.point_number(edit self, layout: Layout, index: Int, row: Record) -> Int fails Refusal {
  point: List<Text> = layout.dimensions.map(name => {
    row.get(name) else fail Refusal.missing_dimension(index, name)
  })

  if @points.position(point) is some(number) { return number }

  // A name that was built from such a value couldn't be split again.
  if layout.wide.first_misfit(row) is some(name) { fail :misfit(index, name, row[name]) }
  @points.put(point)
  @points.size - 1
}

fn Names.measurement_number(edit self, layout: Layout, index: Int, point: Int, field: Int) -> Int
    fails Refusal {
  if @measurements.position((point, field)) is some(number) { return number }

  :measure(field_texts) = @fields.value_at(field) else panic("the field is a measure")
  name = layout.wide.spell(@points.key_at(point), field_texts)
  if layout.keys.has(name) { fail :overwrites_key(index, name) }
  if layout.wide.parse(name) is :ambiguous(ambiguity) { @ambiguous[name] = ambiguity }
  @measurements.position_or_insert((point, field), name)
}

// Returns the name of the long field that a measurement came from.
fn Names.measure_of(self, measurement: Int) -> Str {
  (_, field) = @measurements.key_at(measurement)
  @fields.key_at(field)
}
