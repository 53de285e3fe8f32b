part of reshape

// One form of name: how it's spelled in a wide record, and how its measure is in a long row.
type Form {
  wide: NameFormat,
  long: NameFormat,
  // The fields that the :value parts go in, in the order of those parts.
  dimensions: List<Text>,
}
  claim @dimensions == dimension_names(@wide.parts)
  claim every part in @long.parts { part is not :value(_, _) }
  claim field_parts(@long.parts) == field_parts(@wide.parts)
  claim every j in 0..@dimensions.size {
    every i in 0..j { @dimensions[i] != @dimensions[j] }
  }

fn Form.new(
  parts: [Part],
  keys: [Text],
  keep: Set<Text>,
  record_number: Str?,
  value_field: Str,
  joiner: Str,
) -> Form fails LayoutError {
  claim if succeeds { result.is_made_from(parts, value_field, joiner) }

  // No field has two jobs.
  claim if succeeds {
    every name in result.dimensions { not is_reserved(name, keys, keep, record_number) }
  }

  claim if succeeds { result.names_nothing_reserved(keys, keep, record_number) }
  claim if succeeds and record_number is some(name) { not keys.has(name) and not keep.has(name) }
  claim if succeeds and not parts.any(part => part is :field(_)) {
    not is_reserved(value_field, keys, keep, record_number)
      and not result.dimensions.has(value_field)
  }

  if parts.find_where(part => part.has_empty_shape()) is some(index) { fail :empty_shape(index) }

  dimensions = dimensions_of(parts)
  if dimensions.is_empty() { fail :no_value_part }

  long = measure_format(parts, value_field, joiner)
  added_fields = if has_field_part(parts) { dimensions } else { dimensions + [value_field] }
  check_jobs(added_fields, long, keys, keep, record_number)

  proof empty_literals_name_nothing(parts)
  form = Form { wide: NameFormat.new(parts), long, dimensions }
  proof word_fields_depend_on_field_parts(form.wide.parts, form.long.parts)
  form
}

fn dimensions_of(parts: [Part]) -> List<Text> {
  claim result == dimension_names(parts)

  var dimensions = List<Text>()
  for part in parts {
    if part is :value(name, _) { dimensions.push(name) }
  }

  dimensions
}

// A measure's name is the :field parts with the joiner between every two, or else `value_field`.
fn measure_format(parts: [Part], value_field: Str, joiner: Str) -> NameFormat {
  claim every part in result.parts { part is not :value(_, _) }
  claim field_parts(result.parts) == field_parts(parts)
  claim if parts.any(part => part is :field(_)) {
    is_joined(result.parts, field_parts(parts), joiner)
  } else {
    reads_only_as(result.parts, value_field, [])
  }

  var long_parts = List<Part>()
  for index, part in parts {
    invariant field_parts(long_parts) == field_parts(parts[..index])
    invariant every long_part in long_parts { long_part is not :value(_, _) }
    invariant long_parts.is_empty() == parts[..index].filter(done => done is :field(_)).is_empty()
    invariant is_joined(
      long_parts.filter(done => done != :literal("")),
      parts[..index].filter(done => done is :field(_)),
      joiner,
    )

    if part is not :field(_) { continue }
    if not long_parts.is_empty() { long_parts.push(:literal(joiner)) }
    long_parts.push(part)
  }

  if long_parts.is_empty() {
    long_parts.push(:literal(value_field))
    proof a_literal_has_one_reading(long_parts, value_field)
  }

  proof empty_literals_name_nothing(long_parts)
  NameFormat.new(long_parts)
}

// Fails with the first field that would have two jobs in a long row. `added_fields` are a form's
// dimensions and any value field, and `long` spells its measures.
fn check_jobs(
  added_fields: [Text],
  long: NameFormat,
  keys: [Text],
  keep: Set<Text>,
  record_number: Str?,
) fails LayoutError {
  claim if succeeds {
    every j, name in added_fields {
      not is_reserved(name, keys, keep, record_number)
        and every i in 0..j { added_fields[i] != name }
    }
  }

  claim if succeeds and record_number is some(name) { not keys.has(name) and not keep.has(name) }
  claim if succeeds {
    every name: Text {
      if spells_from_words(long.parts, name) { not is_reserved(name, keys, keep, record_number) }
    }
  }

  listed = keys + keep.keys()
  number: List<Text> = if record_number is some(name) { [name] } else { [] }

  // Going wide would copy or drop a named measure with one of these names, and its value would lose
  // its dimensions. The others aren't checked, and may be too many to list.
  named_measures = (listed + number).filter(name => long.names_measure(name))
  check_unique(listed, added_fields + number + named_measures)
}

// Fails with the first of the names that's listed, or that repeats an earlier one.
fn check_unique(listed: [Text], names: [Text]) fails LayoutError {
  claim if succeeds {
    every j, name in names {
      not listed.has(name) and every i in 0..j { names[i] != name }
    }
  }

  var taken = Set.of(listed)
  for done, name in names {
    invariant every other in listed { taken.has(other) }
    invariant every j in 0..done {
      taken.has(names[j]) and not listed.has(names[j]) and every i in 0..j { names[i] != names[j] }
    }

    if not taken.add(name) { fail :repeated_name(name) }
  }
}

// Whether this long format spells the measure from :field parts that are all lists of words.
fn NameFormat.names_measure(self, measure: Str) -> Bool {
  claim result == spells_from_words(@parts, measure)

  has_field_part(@parts)
    and @parts.all(part => part is not :field(_) or part is :field(:one_of(_)))
    and @parse(measure, measure.char_list()) is not :unmatched
}

fn has_field_part(parts: [Part]) -> Bool { parts.any(part => part is :field(_)) }

fn Part.has_empty_shape(self) -> Bool {
  match self {
    :literal(_) => false
    :value(_, shape) | :field(shape) => shape.is_empty()
  }
}

fn Shape.is_empty(self) -> Bool {
  match self {
    :text | :digits | :without(_) => false
    :exact_digits(count) => count < 1
    :one_of(words) => words.is_empty() or words.has("")
  }
}
