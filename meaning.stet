part of reshape

// The terms that the claims are written in. None of this runs, and none of it calls the package's
// code, so keep it that way: a slip in a shared helper would change both sides of a claim.

// ## Names

spec fn chars_of(text: Str) -> [Char] {
  opaque

  utf8_chars(text.bytes).map(code => Char.of(u32.wrap(code)) else '?')
}

spec fn has_shape(text: Str, shape: Shape) -> Bool {
  chars = chars_of(text)
  chars.size > 0 and match shape {
    :text => true
    :digits => every c in chars { '0' <= c <= '9' }
    :exact_digits(count) => chars.size == count and every c in chars { '0' <= c <= '9' }
    :without(banned) => every c in chars { not chars_of(banned).has(c) }
    :one_of(words) => words.has(text)
  }
}

spec fn fits_part(text: Str, part: Part) -> Bool {
  match part {
    :literal(literal) => text == literal
    :value(_, shape) | :field(shape) => has_shape(text, shape)
  }
}

// How many of the first `count` parts aren't literals.
spec fn holes(parts: [Part], count: Int) -> Int {
  claim 0 <= result <= max(count, 0)

  if not (0 < count <= parts.size) { return 0 }
  holes(parts, count - 1) + if parts[count - 1] is :literal(_) { 0 } else { 1 }
}

// What part i says, in a reading that has a text for each part that isn't a literal.
spec fn text_at(parts: [Part], texts: [Text], i: Int) -> Text {
  if parts.get(i) is some(:literal(text)) { text } else { texts.get(holes(parts, i)) else "" }
}

// What the first `count` parts say, end to end.
spec fn joined(parts: [Part], texts: [Text], count: Int) -> [u8] {
  if count <= 0 { return [] }
  joined(parts, texts, count - 1) + text_at(parts, texts, count - 1).bytes
}

// A reading of a name is a text for each part, of the right shape, that together spell the name.
spec fn reads_as(parts: [Part], name: Str, texts: [Text]) -> Bool {
  opaque

  texts.size == holes(parts, parts.size)
    and (every i, part in parts { fits_part(text_at(parts, texts, i), part) })
    and joined(parts, texts, parts.size) == name.bytes
}

spec fn reads_only_as(parts: [Part], name: Str, texts: [Text]) -> Bool {
  reads_as(parts, name, texts) and every other: List<Text> {
    if reads_as(parts, name, other) { other == texts }
  }
}

spec fn is_real(ambiguity: Ambiguity, parts: [Part]) -> Bool {
  ambiguity.first != ambiguity.second
    and reads_as(parts, ambiguity.name, ambiguity.first)
    and reads_as(parts, ambiguity.name, ambiguity.second)
}

spec fn is_right_reading(reading: Reading, parts: [Part], name: Str) -> Bool {
  match reading {
    :unmatched => every texts: List<Text> { not reads_as(parts, name, texts) }
    :one(texts) => reads_only_as(parts, name, texts)
    :ambiguous(ambiguity) => ambiguity.name == name and is_real(ambiguity, parts)
  }
}

spec fn is_ambiguous(parts: [Part], name: Str) -> Bool {
  opaque

  any first: List<Text> {
    any second: List<Text> {
      first != second and reads_as(parts, name, first) and reads_as(parts, name, second)
    }
  }
}

// ## Names in all the forms together

spec fn Layout.has_reading(self, name: Str, form: Int, texts: [Text]) -> Bool {
  0 <= form < @forms.size and reads_as(@forms[form].wide.parts, name, texts)
}

spec fn Layout.has_no_reading(self, name: Str) -> Bool {
  every form in 0..@forms.size {
    every texts: List<Text> { not @has_reading(name, form, texts) }
  }
}

spec fn Layout.has_only_reading(self, name: Str, form: Int, texts: [Text]) -> Bool {
  @has_reading(name, form, texts) and every other_form in 0..@forms.size {
    every other: List<Text> {
      if @has_reading(name, other_form, other) { other_form == form and other == texts }
    }
  }
}

// Readings from two forms are two readings, even if their texts are the same.
spec fn Layout.has_two_readings(self, name: Str) -> Bool {
  opaque

  any a in 0..@forms.size {
    any first: List<Text> {
      @has_reading(name, a, first) and any b in 0..@forms.size {
        any second: List<Text> {
          @has_reading(name, b, second) and (a != b or first != second)
        }
      }
    }
  }
}

// Whether these are two readings of a wide name. Their forms are given just if there are several.
spec fn Layout.is_real_as_wide(self, ambiguity: Ambiguity) -> Bool {
  opaque

  (a, b) = ambiguity.forms else (0, 0)
  (ambiguity.forms is none) == (@forms.size == 1)
    and (a < b or (a == b and ambiguity.first != ambiguity.second))
    and @has_reading(ambiguity.name, a, ambiguity.first)
    and @has_reading(ambiguity.name, b, ambiguity.second)
}

// Whether these are two ways in which a single form reads a name as a measure.
spec fn Layout.is_real_as_measure(self, ambiguity: Ambiguity) -> Bool {
  opaque

  (a, b) = ambiguity.forms else (0, 0)
  (ambiguity.forms is none) == (@forms.size == 1)
    and a == b
    and 0 <= a < @forms.size
    and is_real(ambiguity, @forms[a].long.parts)
}

// ## Dimensions and measures

spec fn dimension_names(parts: [Part]) -> [Text] {
  part = parts.last() else return []
  dimension_names(parts[..parts.size - 1]) + if part is :value(name, _) { [name] } else { [] }
}

spec fn field_parts(parts: [Part]) -> [Part] { parts.filter(part => part is :field(_)) }

// Whether the parts are these fields, in order, with the joiner between every two and nothing else.
spec fn is_joined(parts: [Part], fields: [Part], joiner: Str) -> Bool {
  if joiner == "" or fields.is_empty() { return parts == fields }
  parts.size == 2 * fields.size - 1 and every i, part in parts {
    if i % 2 == 0 { part == fields[i / 2] } else { part is :literal(text) and text == joiner }
  }
}

// A form has the parts that it was given. Its measure's name is the :field parts, with the joiner
// between every two, or `value_field` if there are none.
spec fn Form.is_made_from(self, parts: [Part], value_field: Str, joiner: Str) -> Bool {
  opaque

  @wide.parts == parts.filter(part => part != :literal(""))
    and if parts.any(part => part is :field(_)) {
      is_joined(@long.parts, field_parts(parts), joiner)
    } else {
      reads_only_as(@long.parts, value_field, [])
    }
}

spec fn values_before(parts: [Part], i: Int) -> Int {
  claim 0 <= result <= max(i, 0)

  if not (0 < i <= parts.size) { return 0 }
  values_before(parts, i - 1) + if parts[i - 1] is :value(_, _) { 1 } else { 0 }
}

// The texts that a reading gives to the :field parts among the first `count`.
spec fn field_texts_of(parts: [Part], texts: [Text], count: Int) -> [Text] {
  if not (0 < count <= parts.size) { return [] }
  before = field_texts_of(parts, texts, count - 1)
  if parts[count - 1] is :field(_) { before + [text_at(parts, texts, count - 1)] } else { before }
}

// What part i says, given a text for each :value part and a text for each :field part.
spec fn text_from(parts: [Part], value_texts: [Text], field_texts: [Text], i: Int) -> Text {
  part = parts.get(i) else return ""
  match part {
    :literal(text) => text
    :value(_, _) => value_texts.get(values_before(parts, i)) else ""
    :field(_) => field_texts.get(holes(parts, i) - values_before(parts, i)) else ""
  }
}

spec fn spelled(parts: [Part], value_texts: [Text], field_texts: [Text], count: Int) -> [u8] {
  if count <= 0 { return [] }
  spelled(parts, value_texts, field_texts, count - 1)
    + text_from(parts, value_texts, field_texts, count - 1).bytes
}

spec fn Layout.lists(self, name: Str) -> Bool { @keys.has(name) or @keep.has(name) }

// Whether the long rows have a field of their own with this name.
spec fn Layout.adds(self, name: Str) -> Bool { @dimensions.has(name) or @record_number == name }

// Only a wide name that has exactly one reading is split.
spec fn Layout.splits(self, name: Str) -> Bool {
  opaque

  not @lists(name) and any form in 0..@forms.size {
    any texts: List<Text> { @has_only_reading(name, form, texts) }
  }
}

// Whether going long may leave a field of this name in the rows because it has two readings.
spec fn Layout.is_left_whole(self, name: Str) -> Bool {
  @value_field != name and @has_two_readings(name)
}

spec fn Form.has_measure(self, name: Str) -> Bool {
  opaque

  any texts: List<Text> { reads_as(@long.parts, name, texts) }
}

// Whether there's a :field part, and each is a list of words.
spec fn has_word_fields(parts: [Part]) -> Bool {
  (any part in parts { part is :field(_) }) and every part in parts {
    if part is :field(shape) { shape is :one_of(_) }
  }
}

// A measure is named if a form spells it from lists of words, in one way or in several.
spec fn Form.names(self, measure: Str) -> Bool {
  opaque

  has_word_fields(@wide.parts) and @has_measure(measure)
}

// Whether the name is a key, is kept or is the record number, so that no form may give it a job.
spec fn is_reserved(name: Str, keys: [Text], keep: Set<Text>, record_number: Str?) -> Bool {
  keys.has(name) or keep.has(name) or record_number == name
}

spec fn Form.names_nothing_reserved(
  self,
  keys: [Text],
  keep: Set<Text>,
  record_number: Str?,
) -> Bool {
  every name: Text {
    if @names(name) { not is_reserved(name, keys, keep, record_number) }
  }
}

// A long name is only a measure if some form reads it as one, and none does in two ways.
spec fn Layout.is_measure(self, name: Str) -> Bool {
  opaque

  not @lists(name)
    and not @adds(name)
    and not @is_unclear_in_row(name)
    and any form in @forms { form.has_measure(name) }
}

spec fn has_values_from(row: Record, parts: [Part], texts: [Text]) -> Bool {
  every i, part in parts {
    if part is :value(name, _) { row.get(name) == text_at(parts, texts, i) }
  }
}

// A row has a dimension if it holds anything there but the total label, even an empty text.
spec fn Layout.row_has(self, row: Record, dimension: Str) -> Bool {
  row.has(dimension) and row.get(dimension) != @total_label
}

// Whether this reading has the total label as a dimension's value.
spec fn Layout.has_label_in(self, form: Form, texts: [Text]) -> Bool {
  any i, part in form.wide.parts {
    part is :value(_, _) and @total_label == text_at(form.wide.parts, texts, i)
  }
}

// Whether the row has each dimension of this reading, with the reading's value, and no others.
spec fn Layout.has_dimensions_from(self, row: Record, form: Form, texts: [Text]) -> Bool {
  opaque

  has_values_from(row, form.wide.parts, texts)
    and (every name in form.dimensions { @row_has(row, name) })
    and every name in @dimensions {
      if @row_has(row, name) { form.dimensions.has(name) }
    }
}

// Whether the measure says what this reading's :field parts do, and no other form would fit it
// beside the reading's dimensions, none of which may be the total label.
spec fn Layout.comes_back_as(self, form: Int, texts: [Text], measure: Str) -> Bool {
  opaque

  own = @forms.get(form) else return false
  @is_measure(measure)
    and not @has_label_in(own, texts)
    and reads_only_as(
      own.long.parts,
      measure,
      field_texts_of(own.wide.parts, texts, own.wide.parts.size),
    )
    and every row: Record {
      every other in 0..@forms.size {
        if @has_dimensions_from(row, own, texts) and @fits(other, row, measure) { other == form }
      }
    }
}

// Whether a long row has a way to say what this wide name does.
spec fn Layout.can_go_long(self, name: Str) -> Bool {
  opaque

  if not @splits(name) { return not @adds(name) and not @is_measure(name) }
  every form in 0..@forms.size {
    every texts: List<Text> {
      if @has_reading(name, form, texts) {
        any measure: Text { @comes_back_as(form, texts, measure) }
      }
    }
  }
}

spec fn Layout.is_unclear_in_record(self, name: Str) -> Bool {
  not @lists(name) and @has_two_readings(name)
}

spec fn Layout.is_unclear_in_row(self, name: Str) -> Bool {
  not @lists(name)
    and not @adds(name)
    and (@is_left_whole(name) or any form in @forms { is_ambiguous(form.long.parts, name) })
}

// A plain column is a field of a long row that has no job in the layout, and isn't ambiguous.
spec fn Layout.is_plain_column(self, name: Str) -> Bool {
  not @lists(name) and not @adds(name) and not @is_measure(name) and not @is_unclear_in_row(name)
}

// ## Long rows

spec fn Form.values_in(self, row: Record) -> [Text] {
  claim result.size == @dimensions.size
  claim every i, name in @dimensions { result[i] == (row.get(name) else "") }

  @dimensions.map(name => row.get(name) else "")
}

spec fn Layout.has_dimension(self, row: Record) -> Bool {
  any name in @dimensions { @row_has(row, name) }
}

// Whether the total label is in each dimension that the row doesn't have. With no label, those are
// absent.
spec fn Layout.is_labeled(self, row: Record) -> Bool {
  every name in @dimensions { @row_has(row, name) or row.get(name) == @total_label }
}

spec fn Layout.has_measure(self, row: Record) -> Bool {
  any name, _ in row { @is_measure(name) }
}

// Whether the row has dimensions and a plain column, but no measure.
spec fn Layout.lacks_its_measure(self, row: Record) -> Bool {
  opaque

  @has_dimension(row) and not @has_measure(row) and any name, _ in row { @is_plain_column(name) }
}

// Whether the form's dimensions are exactly those that the row has, each with its shape.
spec fn Layout.has_dimensions_of(self, form: Form, row: Record) -> Bool {
  opaque

  (every name in form.dimensions { @row_has(row, name) })
    and (every name in @dimensions {
      if @row_has(row, name) { form.dimensions.has(name) }
    })
    and has_shapes(form.wide.parts, row)
}

spec fn has_shapes(parts: [Part], row: Record) -> Bool {
  every part in parts {
    if part is :value(name, shape) and row.get(name) is some(value) { has_shape(value, shape) }
  }
}

spec fn Layout.fits(self, form: Int, row: Record, measure: Str) -> Bool {
  0 <= form < @forms.size
    and @forms[form].has_measure(measure)
    and @has_dimensions_of(@forms[form], row)
}

spec fn Layout.is_only_fit(self, form: Int, row: Record, measure: Str) -> Bool {
  @fits(form, row, measure) and every other in 0..@forms.size {
    if @fits(other, row, measure) { other == form }
  }
}

spec fn Layout.has_one_fit(self, row: Record, measure: Str) -> Bool {
  opaque

  any form in 0..@forms.size { @is_only_fit(form, row, measure) }
}

// Whether the form spells this measure, with the row's dimensions, as `field`.
spec fn Form.spells(self, row: Record, measure: Str, field: Str) -> Bool {
  opaque

  any texts: List<Text> {
    reads_only_as(@long.parts, measure, texts)
      and field.bytes == spelled(@wide.parts, @values_in(row), texts, @wide.parts.size)
  }
}

// The one form that fits a measurement spells its wide name.
spec fn Layout.is_wide_name(self, row: Record, measure: Str, field: Str) -> Bool {
  opaque

  claim if result { @has_one_fit(row, measure) }

  any index, form in @forms {
    @is_only_fit(index, row, measure) and form.spells(row, measure, field)
  }
}

// Whether the row has this measure, and `field` is its wide name there.
spec fn Layout.measures(self, row: Record, name: Str, field: Str) -> Bool {
  row.has(name) and @is_measure(name) and @is_wide_name(row, name, field)
}

// A row has its record's number and all of its unsplit fields, and says nothing that the record
// doesn't. It's labeled if it has a measure, and otherwise has neither dimensions nor labels.
spec fn Layout.is_row_of(self, index: Int, record: Record, row: Record) -> Bool {
  opaque

  (if @record_number is some(name) {
    row.get(name) is some(number) and number.bytes == signed_decimal(index + 1)
  })
    and (every field, value in record {
      if not @splits(field) { row.get(field) == value }
    })
    and (if @has_measure(row) {
      @is_labeled(row)
    } else {
      every name in @dimensions { not row.has(name) }
    })
    and every name, value in row {
      if @is_measure(name) {
        any field, held in record {
          held == value and @splits(field) and @measures(row, name, field)
        }
      } else {
        @adds(name) or (not @splits(name) and record.get(name) == value)
      }
    }
}

// A record has at least one row, and each field that's split is in exactly one place among them.
spec fn Layout.are_rows_of(self, index: Int, record: Record, rows: [Record]) -> Bool {
  opaque

  rows.size > 0
    and (every row in rows { @is_row_of(index, record, row) })
    and every field, value in record {
      if @splits(field) {
        any at, row in rows {
          any name, held in row { held == value and @is_only_place(rows, at, name, field) }
        }
      }
    }
}

spec fn Layout.is_only_place(self, rows: [Record], at: Int, name: Str, field: Str) -> Bool {
  0 <= at < rows.size and @measures(rows[at], name, field) and every i, row in rows {
    every other, _ in row {
      if @measures(row, other, field) { i == at and other == name }
    }
  }
}

// Positions in a list, for a claim that says that some exist.
spec data Marks { at: List<Int> }

// The rows from `starts[i]` up to `starts[i + 1]` are those of record i.
spec fn Layout.is_long_table(self, records: [Record], rows: [Record], starts: [Int]) -> Bool {
  starts.size == records.size + 1
    and starts[0] == 0
    and starts[records.size] == rows.size
    and every i, record in records {
      0 <= starts[i] < starts[i + 1] <= rows.size
        and @are_rows_of(i, record, rows[starts[i]..starts[i + 1]])
    }
}

// ## Wide records

// Whether there are records, and none of them has this field, even as an empty one.
spec fn is_missing(records: [Record], name: Str) -> Bool {
  records.size > 0 and every record in records { not record.has(name) }
}

spec fn Layout.misses_a_key(self, records: [Record]) -> Bool {
  any key in @keys { is_missing(records, key) }
}

// Going wide, the record number counts as a key.
spec fn Layout.misses_a_key_or_number(self, rows: [Record]) -> Bool {
  @misses_a_key(rows) or (@record_number is some(name) and is_missing(rows, name))
}

spec fn Layout.have_same_keys(self, a: Record, b: Record) -> Bool {
  (every key in @keys { a.get(key) == b.get(key) })
    and if @record_number is some(name) { a.get(name) == b.get(name) }
}

spec fn is_increasing(numbers: [Int]) -> Bool {
  every j in 0..numbers.size {
    every i in 0..j { numbers[i] < numbers[j] }
  }
}

// A group lists all the records that have the keys of its first, in order, and no others.
spec fn Layout.is_group(self, records: [Record], indexes: [Int]) -> Bool {
  indexes.size > 0
    and is_increasing(indexes)
    and (every i in indexes { 0 <= i < records.size })
    and every i in 0..records.size {
      indexes.has(i) == @have_same_keys(records[indexes[0]], records[i])
    }
}

// Whether the row's value under `name` belongs in the wide record's `field`.
spec fn Layout.lands_in(self, row: Record, name: Str, field: Str) -> Bool {
  row.has(name)
    and not @adds(name)
    and if @is_measure(name) { @measures(row, name, field) } else { field == name }
}

// A measure needs exactly one form that fits it, and mustn't be named as a key.
// Dimensions beside a plain column need a measure.
spec fn Layout.can_go_wide(self, row: Record) -> Bool {
  not @lacks_its_measure(row) and every name, _ in row {
    if @is_measure(name) {
      @has_one_fit(row, name) and every key in @keys { not @measures(row, name, key) }
    }
  }
}

// The report has each ambiguous name that's in the rows or is built from them, and its two
// readings are real.
spec fn Layout.reports_names(self, rows: [Record], report: [Ambiguity]) -> Bool {
  opaque

  (every row in rows {
    every name, _ in row {
      (if @is_unclear_in_row(name) {
        any found in report { found.name == name }
      })
        and every field: Text {
          if @measures(row, name, field) and @has_two_readings(field) {
            any found in report { found.name == field }
          }
        }
    }
  }) and every found in report { @is_real_as_wide(found) or @is_real_as_measure(found) }
}

// No value silently loses its row's dimensions. They're spelled into the name of a measurement,
// unless each field of the row is one that the layout names or the report has.
spec fn Layout.keeps_dimensions(self, rows: [Record], report: [Ambiguity]) -> Bool {
  opaque

  every row in rows {
    not @has_dimension(row)
      or (any name, _ in row {
        any field: Text { @measures(row, name, field) }
      })
      or every name, _ in row {
        @lists(name) or @adds(name) or any found in report { found.name == name }
      }
  }
}

// Whether the value under `name` in row i belongs in `field` of the record with these keys.
spec fn Layout.arrives(self, rows: [Record], i: Int, name: Str, keys: Record, field: Str) -> Bool {
  0 <= i < rows.size and @have_same_keys(keys, rows[i]) and @lands_in(rows[i], name, field)
}

// Two values compete if they land in one cell, unless they're equal copies of an unsplit field.
spec fn Layout.is_contested(self, rows: [Record], keys: Record, field: Str) -> Bool {
  opaque

  any i, row in rows {
    any name, value in row {
      @arrives(rows, i, name, keys, field) and any j, other_row in rows {
        any other_name, other_value in other_row {
          @arrives(rows, j, other_name, keys, field)
            and (i != j or name != other_name)
            and (@is_measure(name) or value != other_value)
        }
      }
    }
  }
}

spec fn is_reported(conflicts: [Conflict], field: Str, index: Int, value: Str) -> Bool {
  any conflict in conflicts {
    conflict.field == field
      and any rival in conflict.contenders { rival.index == index and rival.value == value }
  }
}

spec fn is_combined(cell: Str, value: Str, combine: fn(Str, [Text]) -> Text?) -> Bool {
  any measure: Text {
    any values: List<Text> { values.has(value) and combine(measure, values) == some(cell) }
  }
}

// A value is in its cell, unless that's contested. Then the cell is absent and the value is
// reported, or else it's a measurement and the cell has what the combiner made of it.
spec fn Layout.is_settled(
  self,
  rows: [Record],
  keys: Record,
  field: Str,
  cell: Text?,
  conflicts: [Conflict],
  combine: fn(Str, [Text]) -> Text?,
) -> Bool {
  every i, row in rows {
    every name, value in row {
      if @arrives(rows, i, name, keys, field) {
        if not @is_contested(rows, keys, field) {
          cell == value
        } else if cell is some(total) {
          @is_measure(name) and is_combined(total, value, combine)
        } else {
          is_reported(conflicts, field, i, value)
        }
      }
    }
  }
}

spec fn Layout.is_filled(self, rows: [Record], keys: Record, field: Str) -> Bool {
  any i, row in rows {
    any name, _ in row { @arrives(rows, i, name, keys, field) }
  }
}

// Every cell is settled, and the record has no field that no row gave it.
spec fn Layout.is_gathered(
  self,
  rows: [Record],
  keys: Record,
  record: Record,
  conflicts: [Conflict],
  combine: fn(Str, [Text]) -> Text?,
) -> Bool {
  (every field: Text {
    @is_settled(rows, keys, field, record.get(field), conflicts, combine)
  }) and every field, _ in record { @is_filled(rows, keys, field) }
}

// Whether these are the rows whose keys no earlier row has.
spec fn Layout.are_firsts(self, rows: [Record], firsts: [Int]) -> Bool {
  is_increasing(firsts)
    and (every first in firsts {
      0 <= first < rows.size and every i in 0..first { not @have_same_keys(rows[first], rows[i]) }
    })
    and every row in rows {
      any first in firsts { @have_same_keys(rows[first], row) }
    }
}

// There's one record for each set of keys, in the order that those first appear.
spec fn Layout.is_wide_table(
  self,
  rows: [Record],
  firsts: [Int],
  wide: Reshaped,
  combine: fn(Str, [Text]) -> Text?,
) -> Bool {
  @are_firsts(rows, firsts) and wide.records.size == firsts.size and every g, first in firsts {
    @is_gathered(rows, rows[first], wide.records[g], wide.conflicts, combine)
  }
}

// Whether the conflict names these keys, and lists only values that arrive in its cell.
spec fn Layout.is_about(self, rows: [Record], keys: Record, conflict: Conflict) -> Bool {
  opaque

  @have_same_keys(keys, conflict.keys) and every rival in conflict.contenders {
    rows.get(rival.index) is some(row) and any name, value in row {
      value == rival.value and @arrives(rows, rival.index, name, keys, conflict.field)
    }
  }
}

spec fn Layout.are_real_conflicts(self, rows: [Record], conflicts: [Conflict]) -> Bool {
  every conflict in conflicts {
    any row in rows {
      @is_contested(rows, row, conflict.field) and @is_about(rows, row, conflict)
    }
  }
}

spec fn Layout.tells_apart(self, records: [Record]) -> Bool {
  @record_number is not none or every j in 0..records.size {
    every i in 0..j { not @have_same_keys(records[i], records[j]) }
  }
}

spec fn Layout.is_back_or_reported(
  self,
  wide: Reshaped,
  original: Record,
  field: Str,
  value: Str,
) -> Bool {
  (any record in wide.records {
    record.get(field) == value and every key in @keys { record.get(key) == original.get(key) }
  })
    or any conflict in wide.conflicts {
      conflict.field == field and any rival in conflict.contenders { rival.value == value }
    }
}

spec fn is_kept_or_reported(wide: Reshaped, index: Int, value: Str) -> Bool {
  (any record in wide.records {
    any _, held in record { held == value }
  })
    or any conflict in wide.conflicts {
      any rival in conflict.contenders { rival.index == index and rival.value == value }
    }
}

// Each value has a cell to land in, so `is_settled` leaves none out.
spec fn Layout.have_cells(self, rows: [Record]) -> Bool {
  every row in rows {
    every name, _ in row {
      @adds(name) or any field: Text { @lands_in(row, name, field) }
    }
  }
}

// Whether the rows have the same fields and values, except that a dimension may hold the total
// label in one and be left out of the other.
spec fn Layout.are_alike(self, a: Record, b: Record) -> Bool {
  opaque

  every name: Text {
    a.get(name) == b.get(name)
      or (@dimensions.has(name) and not @row_has(a, name) and not @row_has(b, name))
  }
}

spec fn Layout.differ_only_in_labels(self, a: [Record], b: [Record]) -> Bool {
  a.size == b.size and every i in 0..a.size { @are_alike(a[i], b[i]) }
}
