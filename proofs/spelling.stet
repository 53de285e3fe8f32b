part of reshape

// Why spelling a name undoes reading it, and why reading a name undoes spelling it.

proof fn spelled_is_joined(
  parts: [Part],
  texts: [Text],
  value_texts: [Text],
  field_texts: [Text],
  count: Int,
) {
  require every i in 0..count {
    text_from(parts, value_texts, field_texts, i) == text_at(parts, texts, i)
  }

  decreases max(count, 0)
  claim spelled(parts, value_texts, field_texts, count) == joined(parts, texts, count)

  if count > 0 {
    spelled_is_joined(parts, texts, value_texts, field_texts, count - 1)
  }
}

proof fn Form.spelling_undoes_reading(self, name: Str, texts: [Text], row: Record) {
  require reads_as(@wide.parts, name, texts), has_values_from(row, @wide.parts, texts)

  spec field_texts = field_texts_of(@wide.parts, texts, @wide.parts.size)
  claim spelled(@wide.parts, @values_in(row), field_texts, @wide.parts.size) == name.bytes

  dimensions_are_counted(@wide.parts, @wide.parts.size)
  field_texts_are_counted(@wide.parts, texts, @wide.parts.size)

  // Each part says the same in both, so the whole names are equal.
  spelled_is_joined(@wide.parts, texts, @values_in(row), field_texts, @wide.parts.size)
}

proof fn a_measure_is_spelled(parts: [Part], name: Str, texts: [Text]) {
  require reads_as(parts, name, texts), every part in parts { part is not :value(_, _) }
  claim spelled(parts, [], texts, parts.size) == name.bytes

  prove every i in 0..parts.size { text_from(parts, [], texts, i) == text_at(parts, texts, i) }
}

// The reading that gives each of the first `count` parts the text that it was spelled with.
spec fn merged(parts: [Part], value_texts: [Text], field_texts: [Text], count: Int) -> [Text] {
  claim result.size == holes(parts, count)

  if not (0 < count <= parts.size) { return [] }
  before = merged(parts, value_texts, field_texts, count - 1)
  if parts[count - 1] is :literal(_) { return before }
  before + [text_from(parts, value_texts, field_texts, count - 1)]
}

proof fn merging_keeps_each_text(
  parts: [Part],
  value_texts: [Text],
  field_texts: [Text],
  count: Int,
) {
  require 0 <= count <= parts.size
  decreases count
  claim every i in 0..count {
    if parts[i] is not :literal(_) {
      merged(parts, value_texts, field_texts, count).get(holes(parts, i))
        == text_from(parts, value_texts, field_texts, i)
    }
  }

  if count > 0 {
    merging_keeps_each_text(parts, value_texts, field_texts, count - 1)
  }
}

proof fn a_measure_fits_its_fields(parts: [Part], measure: Str, texts: [Text]) {
  require reads_as(parts, measure, texts), every part in parts { part is not :value(_, _) }
  claim every n, field in field_parts(parts) { fits_part(texts.get(n) else "", field) }

  field_parts_are_counted(parts, parts.size)
}

proof fn Form.each_text_fits(self, row: Record, measure: Str, field_texts: [Text], i: Int) {
  require reads_as(@long.parts, measure, field_texts), 0 <= i < @wide.parts.size
  require has_shapes(@wide.parts, row), every name in @dimensions { row.has(name) }

  spec text = text_from(@wide.parts, @values_in(row), field_texts, i)
  claim if @wide.parts[i] is :value(name, _) { row.get(name) == text }
  claim fits_part(text, @wide.parts[i])

  dimensions_are_counted(@wide.parts, @wide.parts.size)
  field_parts_are_counted(@wide.parts, @wide.parts.size)
  a_measure_fits_its_fields(@long.parts, measure, field_texts)
}

proof fn Form.reading_undoes_spelling(
  self,
  row: Record,
  measure: Str,
  field_texts: [Text],
  field: Str,
) {
  require reads_as(@long.parts, measure, field_texts)
  require has_shapes(@wide.parts, row), every name in @dimensions { row.has(name) }
  require field.bytes == spelled(@wide.parts, @values_in(row), field_texts, @wide.parts.size)
  claim any texts: List<Text> {
    reads_as(@wide.parts, field, texts) and has_values_from(row, @wide.parts, texts)
  }

  parts = @wide.parts
  value_texts = @values_in(row)
  texts = merged(parts, value_texts, field_texts, parts.size)
  merging_keeps_each_text(parts, value_texts, field_texts, parts.size)
  prove every i, part in parts {
    text_at(parts, texts, i) == text_from(parts, value_texts, field_texts, i)
      and fits_part(text_at(parts, texts, i), part)
      and if part is :value(name, _) { row.get(name) == text_at(parts, texts, i) }
  } by {
    @each_text_fits(row, measure, field_texts, i)
  }

  spelled_is_joined(parts, texts, value_texts, field_texts, parts.size)
  prove reads_as(parts, field, texts) and has_values_from(row, parts, texts)
}

proof fn Layout.a_spelled_name_reads_back(self, form: Form, row: Record, measure: Str, field: Str) {
  require @has_dimensions_of(form, row), form.spells(row, measure, field)
  claim any texts: List<Text> {
    reads_as(form.wide.parts, field, texts) and @has_dimensions_from(row, form, texts)
  }

  prove every field_texts: List<Text> {
    if reads_as(form.long.parts, measure, field_texts)
        and field.bytes
          == spelled(form.wide.parts, form.values_in(row), field_texts, form.wide.parts.size) {
      any texts: List<Text> {
        reads_as(form.wide.parts, field, texts) and has_values_from(row, form.wide.parts, texts)
      }
    }
  } by {
    form.reading_undoes_spelling(row, measure, field_texts, field)
  }
}
