part of reshape

// What a name's role says about it, and why spelling a name undoes reading it.

spec fn Layout.is_wide_role(self, name: Str, role: WideRole) -> Bool {
  match role {
    :measurement(to) => {
      @splits(name) and not @is_unclear_in_record(name) and @is_destination(name, to)
    }
    :whole(found) => {
      not @splits(name)
        and not @adds(name)
        and not @is_measure(name)
        and (found is not none) == @is_unclear_in_record(name)
        and if found is some(ambiguity) { ambiguity.name == name and @is_real_as_wide(ambiguity) }
    }
  }
}

spec fn Layout.is_destination(self, field: Str, to: Destination) -> Bool {
  @is_measure(to.name)
    and to.point == @point_of(to.dimensions)
    and (every name, _ in to.dimensions { @dimensions.has(name) })
    and @is_wide_name_at(to.point, to.name, field)
}

spec fn Layout.is_long_role(self, name: Str, role: LongRole) -> Bool {
  match role {
    :listed => @lists(name) and not @adds(name) and not @is_measure(name)
    :dimension | :record_number => @adds(name) and not @is_measure(name)
    :measure(by_form) =>
      @are_texts_of(name, by_form) and @is_measure(name) and not @is_unclear_in_row(name)
    :whole(found) => {
      not @lists(name)
        and not @adds(name)
        and not @is_measure(name)
        and (found is not none) == @is_unclear_in_row(name)
        and if found is some(ambiguity) {
          ambiguity.name == name and (@is_real_as_wide(ambiguity) or @is_real_as_measure(ambiguity))
        }
    }
  }
}

spec fn Layout.are_texts_of(self, measure: Str, by_form: TextsByForm) -> Bool {
  opaque

  by_form.size == @forms.size and every i, form in @forms { form.gives(measure, by_form[i]) }
}

spec fn Form.gives(self, measure: Str, found: List<Text>?) -> Bool {
  (found is not none) == @has_measure(measure)
    and if found is some(texts) { reads_only_as(@long.parts, measure, texts) }
}

proof fn empty_literals_name_nothing(parts: [Part]) {
  decreases parts.size
  claim dimension_names(parts.filter(part => part != :literal(""))) == dimension_names(parts)

  if parts.size > 0 { empty_literals_name_nothing(parts[..parts.size - 1]) }
}

// Whether `point` and `field_texts` have what a reading gives to the first `count` parts.
spec fn is_dealt(
  parts: [Part],
  texts: [Text],
  point: [Text],
  field_texts: [Text],
  count: Int,
) -> Bool {
  point.size == values_before(parts, count)
    and point.size + field_texts.size == holes(parts, count)
    and every i in 0..min(count, parts.size) {
      text_from(parts, point, field_texts, i) == text_at(parts, texts, i)
        and (parts[i] is not :value(_, _) or values_before(parts, i) < point.size)
        and (parts[i] is not :field(_)
          or holes(parts, i) - values_before(parts, i) < field_texts.size)
        and values_before(parts, i) <= holes(parts, i)
    }
}

proof fn spelled_is_joined(
  parts: [Part],
  texts: [Text],
  point: [Text],
  field_texts: [Text],
  count: Int,
) {
  require every i in 0..count {
    text_from(parts, point, field_texts, i) == text_at(parts, texts, i)
  }

  decreases max(count, 0)
  claim spelled(parts, point, field_texts, count) == joined(parts, texts, count)

  if count > 0 {
    spelled_is_joined(parts, texts, point, field_texts, count - 1)
  }
}

proof fn spelling_undoes_reading(
  parts: [Part],
  name: Str,
  texts: [Text],
  point: [Text],
  field_texts: [Text],
) {
  require reads_as(parts, name, texts), is_dealt(parts, texts, point, field_texts, parts.size)
  claim spelled(parts, point, field_texts, parts.size) == name.bytes

  // Each part says the same in both, so the whole names are equal.
  spelled_is_joined(parts, texts, point, field_texts, parts.size)
}

proof fn a_measure_is_spelled(parts: [Part], name: Str, texts: [Text]) {
  require reads_as(parts, name, texts), every part in parts { part is not :value(_, _) }
  claim spelled(parts, [], texts, parts.size) == name.bytes

  prove every i in 0..parts.size { text_from(parts, [], texts, i) == text_at(parts, texts, i) }
}

proof fn a_literal_has_one_reading(parts: [Part], name: Str) {
  require parts is [:literal(text)] and text == name
  claim reads_only_as(parts.filter(part => part != :literal("")), name, [])
}
