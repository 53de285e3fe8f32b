part of reshape

// The steps for making a layout's forms.

spec fn Form.names_none_of(self, keys: [Text], keep: [Text], record_number: Str?) -> Bool {
  every name: Text {
    if @names(name) {
      not keys.has(name) and not keep.has(name) and record_number != name
    }
  }
}

proof fn empty_literals_name_nothing(parts: [Part]) {
  decreases parts.size
  claim dimension_names(parts.filter(part => part != :literal(""))) == dimension_names(parts)
  claim field_parts(parts.filter(part => part != :literal(""))) == field_parts(parts)

  if parts.size > 0 { empty_literals_name_nothing(parts[..parts.size - 1]) }
}

proof fn a_literal_has_one_reading(parts: [Part], name: Str) {
  require parts is [:literal(text)] and text == name
  claim reads_only_as(parts.filter(part => part != :literal("")), name, [])
}
