part of reshape

// The steps for making a layout's forms.

// `Form.names`, for the long parts of a form that's still being made.
spec fn spells_from_words(long_parts: [Part], measure: Str) -> Bool {
  opaque

  has_word_fields(long_parts) and any texts: List<Text> { reads_as(long_parts, measure, texts) }
}

proof fn word_fields_depend_on_field_parts(a: [Part], b: [Part]) {
  require field_parts(a) == field_parts(b)
  claim has_word_fields(a) == has_word_fields(b)
}

proof fn empty_literals_name_nothing(parts: [Part]) {
  decreases parts.size
  claim dimension_names(parts.filter(part => part != :literal(""))) == dimension_names(parts)
  claim field_parts(parts.filter(part => part != :literal(""))) == field_parts(parts)

  if parts.size > 0 { empty_literals_name_nothing(parts[..parts.size - 1]) }
}

proof fn a_literal_has_one_reading(parts: [Part], name: Str) {
  require parts is [:literal(text)] and text == name
  claim reads_only_as(parts.filter(part => part != :literal("")), name, [])
}
