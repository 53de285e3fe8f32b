part of reshape

// What a name's role says about it, and why spelling a name undoes reading it.

// Whether `found` has the only reading that the first `count` forms give, or says there's none.
spec fn Layout.is_found_among(self, name: Str, found: FormReading, count: Int) -> Bool {
  found is not :ambiguous(_)
    and (if found is :one(form, texts) { form < count and @has_reading(name, form, texts) })
    and every form in 0..count {
      every texts: List<Text> {
        if @has_reading(name, form, texts) {
          found is :one(at, only) and at == form and only == texts
        }
      }
    }
}

spec fn Layout.is_wide_role(self, name: Str, role: WideRole) -> Bool {
  match role {
    :measurement(to) => {
      @splits(name) and not @is_unclear_in_record(name) and @is_destination(name, to)
    }
    :whole(found) => {
      not @splits(name)
        and not @adds(name)
        and not @is_measure(name)
        and (found is not none) == @is_unclear_in_record(name)
        and if found is some(ambiguity) { ambiguity.name == name and @is_real_as_wide(ambiguity) }
    }
  }
}

spec fn Layout.is_destination(self, field: Str, to: Destination) -> Bool {
  @is_measure(to.name)
    and to.point == @point_of(to.dimensions)
    and @is_labeled(to.dimensions)
    and (every name, _ in to.dimensions { @dimensions.has(name) })
    and @is_wide_name_at(to.point, to.name, field)
}

spec fn Layout.is_long_role(self, name: Str, role: LongRole) -> Bool {
  match role {
    :listed => @lists(name) and not @adds(name) and not @is_measure(name)
    :dimension | :record_number => @adds(name) and not @is_measure(name)
    :measure(by_form) =>
      @are_texts_of(name, by_form) and @is_measure(name) and not @is_unclear_in_row(name)
    :whole(found) => {
      not @lists(name)
        and not @adds(name)
        and not @is_measure(name)
        and (found is not none) == @is_unclear_in_row(name)
        and if found is some(ambiguity) {
          ambiguity.name == name and (@is_real_as_wide(ambiguity) or @is_real_as_measure(ambiguity))
        }
    }
  }
}

spec fn Layout.are_texts_of(self, measure: Str, by_form: TextsByForm) -> Bool {
  opaque

  by_form.size == @forms.size and every i, form in @forms { form.gives(measure, by_form[i]) }
}

spec fn Form.gives(self, measure: Str, found: List<Text>?) -> Bool {
  (found is not none) == @has_measure(measure)
    and if found is some(texts) { reads_only_as(@long.parts, measure, texts) }
}

spec fn Form.names_none_of(self, keys: [Text], keep: [Text], record_number: Str?) -> Bool {
  every name: Text {
    if @names(name) {
      not keys.has(name) and not keep.has(name) and record_number != name
    }
  }
}

proof fn empty_literals_name_nothing(parts: [Part]) {
  decreases parts.size
  claim dimension_names(parts.filter(part => part != :literal(""))) == dimension_names(parts)
  claim field_parts(parts.filter(part => part != :literal(""))) == field_parts(parts)

  if parts.size > 0 { empty_literals_name_nothing(parts[..parts.size - 1]) }
}

proof fn dimensions_are_counted(parts: [Part], count: Int) {
  require 0 <= count <= parts.size
  decreases count
  claim dimension_names(parts[..count]).size == values_before(parts, count)
  claim every i in 0..count {
    if parts[i] is :value(name, _) {
      dimension_names(parts[..count]).get(values_before(parts, i)) == name
    }
  }

  if count > 0 { dimensions_are_counted(parts, count - 1) }
}

proof fn each_dimension_has_a_part(parts: [Part]) {
  decreases parts.size
  claim every name in dimension_names(parts) {
    any part in parts { part is :value(named, _) and named == name }
  }

  if parts.size > 0 { each_dimension_has_a_part(parts[..parts.size - 1]) }
}

proof fn values_add_up(parts: [Part], i: Int, j: Int) {
  require 0 <= i < j <= parts.size, parts[i] is :value(_, _)
  decreases j
  claim values_before(parts, i) < values_before(parts, j)

  if i + 1 < j { values_add_up(parts, i, j - 1) }
}

proof fn Form.parts_name_the_dimensions(self) {
  claim every i, part in @wide.parts {
    if part is :value(name, _) { @dimensions.get(values_before(@wide.parts, i)) == name }
  }

  claim every name in @dimensions {
    any part in @wide.parts { part is :value(named, _) and named == name }
  }

  claim every j, part in @wide.parts {
    every i in 0..j {
      if @wide.parts[i] is :value(a, _) and part is :value(b, _) { a != b }
    }
  } by {
    values_add_up(@wide.parts, i, j)
  }

  dimensions_are_counted(@wide.parts, @wide.parts.size)
  each_dimension_has_a_part(@wide.parts)
}

proof fn field_texts_are_counted(parts: [Part], texts: [Text], count: Int) {
  require 0 <= count <= parts.size
  decreases count
  claim field_texts_of(parts, texts, count).size
    == holes(parts, count) - values_before(parts, count)
  claim every i in 0..count {
    if parts[i] is :field(_) {
      field_texts_of(parts, texts, count).get(holes(parts, i) - values_before(parts, i))
        == text_at(parts, texts, i)
    }
  }

  if count > 0 { field_texts_are_counted(parts, texts, count - 1) }
}

proof fn spelled_is_joined(
  parts: [Part],
  texts: [Text],
  point: [Text],
  field_texts: [Text],
  count: Int,
) {
  require every i in 0..count {
    text_from(parts, point, field_texts, i) == text_at(parts, texts, i)
  }

  decreases max(count, 0)
  claim spelled(parts, point, field_texts, count) == joined(parts, texts, count)

  if count > 0 {
    spelled_is_joined(parts, texts, point, field_texts, count - 1)
  }
}

proof fn Form.spelling_undoes_reading(self, name: Str, texts: [Text], row: Record) {
  require reads_as(@wide.parts, name, texts), has_values_from(row, @wide.parts, texts)

  spec field_texts = field_texts_of(@wide.parts, texts, @wide.parts.size)
  claim spelled(@wide.parts, @values_in(row), field_texts, @wide.parts.size) == name.bytes

  dimensions_are_counted(@wide.parts, @wide.parts.size)
  field_texts_are_counted(@wide.parts, texts, @wide.parts.size)

  // Each part says the same in both, so the whole names are equal.
  spelled_is_joined(@wide.parts, texts, @values_in(row), field_texts, @wide.parts.size)
}

proof fn a_measure_is_spelled(parts: [Part], name: Str, texts: [Text]) {
  require reads_as(parts, name, texts), every part in parts { part is not :value(_, _) }
  claim spelled(parts, [], texts, parts.size) == name.bytes

  prove every i in 0..parts.size { text_from(parts, [], texts, i) == text_at(parts, texts, i) }
}

proof fn a_literal_has_one_reading(parts: [Part], name: Str) {
  require parts is [:literal(text)] and text == name
  claim reads_only_as(parts.filter(part => part != :literal("")), name, [])
}
