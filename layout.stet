part of reshape

// Describes a set of records both wide and long, so one layout serves for both directions.
pub type Layout {
  forms: List<Form>,
  // Each field that's a dimension in any form. They're sorted, so that the order of the forms
  // doesn't show in the order of a row's labels.
  dimensions: List<Text>,
  keys: List<Text>,
  keep: Set<Text>,
  record_number: Text?,
  // The only measure, if no part is a :field.
  value_field: Text?,
  // What a long row may hold in place of a dimension that it doesn't have.
  total_label: Text?,
} where forms.size > 0
  claim every form in @forms {
    every name in form.dimensions { @dimensions.has(name) }
  }
  claim every name in @dimensions {
    any form in @forms { form.dimensions.has(name) }
  }
  // No field has two jobs.
  claim every j in 0..@dimensions.size {
    every i in 0..j { @dimensions[i] != @dimensions[j] }
  }
  claim every name in @dimensions { not is_reserved(name, @keys, @keep, @record_number) }
  claim if @record_number is some(name) { not @keys.has(name) and not @keep.has(name) }
  claim every form in @forms { form.names_nothing_reserved(@keys, @keep, @record_number) }
  claim if @value_field is some(name) {
    every form in @forms { reads_only_as(form.long.parts, name, []) }
  }

// - `parts` spells out a wide field's name, from left to right.
// - `keys` are the fields that tell one wide record from another.
// - `keep` lists other fields that are never split, and are copied to each of a record's rows.
// - `record_number` names a field that going long adds, to number the records from 1, and that
//   going wide uses as one more key and then drops. It's for records that `keys` can't tell apart.
// - `value_field` names the long field for measurements if no part is a :field.
// - `joiner` goes between the :field parts in a long field's name, if there are several.
// - `total_label` is a word such as "all" that stands, in a long row, for a dimension that its
//   measurements don't have. Going long writes it, and going wide takes that dimension as absent.
pub fn Layout.new(
  parts: [Part],
  keys: [Text],
  keep: [Text] = [],
  record_number: Str? = none,
  value_field: Str = "value",
  joiner: Str = "_",
  total_label: Str? = none,
) -> Layout fails LayoutError {
  claim if succeeds {
    result.forms.size == 1
      and result.forms[0].wide.parts == parts.filter(part => part != :literal(""))
  }

  claim if succeeds {
    result.keys == keys
      and result.record_number == record_number
      and result.total_label == total_label
      and every name: Text { result.keep.has(name) == keep.has(name) }
  }

  // The name that the caller chose for measurements is a measure, however it's spelled.
  claim if succeeds and not parts.any(part => part is :field(_)) { result.is_measure(value_field) }

  // Otherwise a measure's name is the :field parts, with the joiner between every two.
  spec fields = parts.filter(part => part is :field(_))
  claim if succeeds and fields.size > 0 { is_joined(result.forms[0].long.parts, fields, joiner) }

  Layout.with_forms(
    [parts],
    keys,
    keep,
    record_number,
    value_field,
    joiner,
    total_label,
  ) catch error {
    if error is :empty_label { fail :empty_label }
    :bad_form(_, cause) = error else panic("a single form can only be at fault by itself")
    fail cause
  }
}

// Like `Layout.new`, for a table that mixes several forms of name. Each form is a list of parts,
// and the other arguments serve them all. Dimensions with the same name are one dimension.
pub fn Layout.with_forms(
  forms: [List<Part>],
  keys: [Text],
  keep: [Text] = [],
  record_number: Str? = none,
  value_field: Str = "value",
  joiner: Str = "_",
  total_label: Str? = none,
) -> Layout fails FormsError {
  claim if succeeds {
    result.forms.size == forms.size
      and every i, parts in forms { result.forms[i].is_made_from(parts, value_field, joiner) }
  }

  claim if succeeds {
    result.keys == keys
      and result.record_number == record_number
      and result.total_label == total_label
      and every name: Text { result.keep.has(name) == keep.has(name) }
  }

  // The name that the caller chose for measurements is a measure, however it's spelled.
  claim if succeeds {
    every parts in forms {
      parts.any(part => part is :field(_)) or result.is_measure(value_field)
    }
  }

  // An empty dimension is one that the row has, so it can't also stand for one that it lacks.
  if total_label == "" { fail :empty_label }

  first = forms.first() else fail :no_forms
  kept = Set.of(keep)
  var accepted = List<Form>(), dimensions = Set<Text>()
  for index, parts in forms {
    invariant accepted.size == index and every i, made in accepted {
      made.is_made_from(forms[i], value_field, joiner)
        and has_field_part(forms[i]) == has_field_part(first)
    }

    invariant every made in accepted {
      every name in made.dimensions { dimensions.has(name) }
    }

    invariant every name in dimensions {
      any made in accepted { made.dimensions.has(name) }
    }

    invariant every name in dimensions { not is_reserved(name, keys, kept, record_number) }
    invariant every made in accepted { made.names_nothing_reserved(keys, kept, record_number) }
    invariant if index > 0 and record_number is some(name) {
      not keys.has(name) and not kept.has(name)
    }

    invariant has_field_part(first) or not dimensions.has(value_field)
    invariant if index > 0 and not has_field_part(first) {
      not is_reserved(value_field, keys, kept, record_number)
    }

    form = Form.new(parts, keys, kept, record_number, value_field, joiner) catch error {
      fail :bad_form(index, error)
    }

    if has_field_part(parts) != has_field_part(first) { fail :mixed_forms(index) }
    dimensions.extend(form.dimensions)
    accepted.push(form)
  }

  sorted_dimensions = dimensions.keys().sorted()
  prove every name: Text { sorted_dimensions.has(name) == dimensions.has(name) }
  prove if not has_field_part(first) {
    every made in accepted {
      made.has_measure(value_field) and not is_ambiguous(made.long.parts, value_field)
    }
  }

  Layout {
    forms: accepted,
    dimensions: sorted_dimensions,
    keys,
    keep: kept,
    record_number,
    value_field: if has_field_part(first) { none } else { value_field },
    total_label,
  }
}
