part of reshape

// One form of name: how it's spelled in a wide record, and how its measure is in a long row.
type Form {
  wide: NameFormat,
  long: NameFormat,
  // The fields that the :value parts go in, in the order of those parts.
  dimensions: List<Text>,
}
  claim @dimensions == dimension_names(@wide.parts)
  claim every part in @long.parts { part is not :value(_, _) }
  claim field_parts(@long.parts) == field_parts(@wide.parts)
  claim every j in 0..@dimensions.size {
    every i in 0..j { @dimensions[i] != @dimensions[j] }
  }

fn Form.new(
  parts: [Part],
  keys: [Text],
  keep: [Text],
  record_number: Str?,
  value_field: Str,
  joiner: Str,
) -> Form fails LayoutError {
  claim if succeeds { result.is_made_from(parts, value_field, joiner) }

  // No field has two jobs.
  claim if succeeds {
    every name in result.dimensions {
      not keys.has(name) and not keep.has(name) and record_number != name
    }
  }

  claim if succeeds { result.names_none_of(keys, keep, record_number) }
  claim if succeeds and record_number is some(name) { not keys.has(name) and not keep.has(name) }
  claim if succeeds and not parts.any(part => part is :field(_)) {
    not keys.has(value_field)
      and not keep.has(value_field)
      and not result.dimensions.has(value_field)
      and record_number != value_field
  }

  var dimensions = List<Text>(), long_parts = List<Part>()
  for index, part in parts {
    invariant dimensions == dimension_names(parts[..index])
    invariant field_parts(long_parts) == field_parts(parts[..index])
    invariant every long_part in long_parts { long_part is not :value(_, _) }
    invariant long_parts.is_empty() == parts[..index].filter(done => done is :field(_)).is_empty()
    invariant is_joined(
      long_parts.filter(done => done != :literal("")),
      parts[..index].filter(done => done is :field(_)),
      joiner,
    )

    match part {
      :literal(_) => {}
      :value(name, shape) => {
        if shape.is_empty() { fail :empty_shape(index) }
        dimensions.push(name)
      }
      :field(shape) => {
        if shape.is_empty() { fail :empty_shape(index) }
        if not long_parts.is_empty() { long_parts.push(:literal(joiner)) }
        long_parts.push(part)
      }
    }
  }

  if dimensions.is_empty() { fail :no_value_part }

  var added_fields = copy dimensions
  has_value_field = long_parts.is_empty()
  if has_value_field {
    long_parts.push(:literal(value_field))
    added_fields.push(value_field)
  }

  if record_number is some(name) { added_fields.push(name) }

  var taken = Set.of(keys + keep)
  for done, name in added_fields {
    invariant every listed in keys + keep { taken.has(listed) }
    invariant every i in 0..done {
      taken.has(added_fields[i]) and not keys.has(added_fields[i]) and not keep.has(added_fields[i])
    }

    invariant every j in 0..done {
      every i in 0..j { added_fields[i] != added_fields[j] }
    }

    if not taken.add(name) { fail :repeated_name(name) }
  }

  proof empty_literals_name_nothing(parts)
  proof empty_literals_name_nothing(long_parts)
  proof if has_value_field { a_literal_has_one_reading(long_parts, value_field) }
  form = Form { wide: NameFormat.new(parts), long: NameFormat.new(long_parts), dimensions }

  // Going wide would copy such a measure, or drop it, and its value would lose its dimensions.
  for name in keys + keep {
    if form.names_measure(name) { fail :repeated_name(name) }
  }

  if record_number is some(name) and form.names_measure(name) { fail :repeated_name(name) }
  form
}

// Whether the form spells this measure from :field parts that are all lists of words.
fn Form.names_measure(self, measure: Str) -> Bool {
  claim result == @names(measure)

  has_field_part(@wide.parts)
    and @wide.parts.all(part => part is not :field(_) or part is :field(:one_of(_)))
    and @long.parse(measure, measure.char_list()) is not :unmatched
}

fn has_field_part(parts: [Part]) -> Bool { parts.any(part => part is :field(_)) }

fn Shape.is_empty(self) -> Bool {
  match self {
    :text | :digits | :without(_) => false
    :exact_digits(count) => count < 1
    :one_of(words) => words.is_empty() or words.has("")
  }
}
