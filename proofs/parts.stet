part of reshape

// How a form's :value parts line up with its dimensions, and its :field parts with its measure's.

proof fn dimensions_are_counted(parts: [Part], count: Int) {
  require 0 <= count <= parts.size
  decreases count
  claim dimension_names(parts[..count]).size == values_before(parts, count)
  claim every i in 0..count {
    if parts[i] is :value(name, _) {
      dimension_names(parts[..count]).get(values_before(parts, i)) == name
    }
  }

  if count > 0 { dimensions_are_counted(parts, count - 1) }
}

proof fn each_dimension_has_a_part(parts: [Part]) {
  decreases parts.size
  claim every name in dimension_names(parts) {
    any part in parts { part is :value(named, _) and named == name }
  }

  if parts.size > 0 { each_dimension_has_a_part(parts[..parts.size - 1]) }
}

proof fn values_add_up(parts: [Part], i: Int, j: Int) {
  require 0 <= i < j <= parts.size, parts[i] is :value(_, _)
  decreases j
  claim values_before(parts, i) < values_before(parts, j)

  if i + 1 < j { values_add_up(parts, i, j - 1) }
}

proof fn Form.parts_name_the_dimensions(self) {
  claim every i, part in @wide.parts {
    if part is :value(name, _) { @dimensions.get(values_before(@wide.parts, i)) == name }
  }

  claim every name in @dimensions {
    any part in @wide.parts { part is :value(named, _) and named == name }
  }

  claim every j, part in @wide.parts {
    every i in 0..j {
      if @wide.parts[i] is :value(a, _) and part is :value(b, _) { a != b }
    }
  } by {
    values_add_up(@wide.parts, i, j)
  }

  dimensions_are_counted(@wide.parts, @wide.parts.size)
  each_dimension_has_a_part(@wide.parts)
}

proof fn field_texts_are_counted(parts: [Part], texts: [Text], count: Int) {
  require 0 <= count <= parts.size
  decreases count
  claim field_texts_of(parts, texts, count).size
    == holes(parts, count) - values_before(parts, count)
  claim every i in 0..count {
    if parts[i] is :field(_) {
      field_texts_of(parts, texts, count).get(holes(parts, i) - values_before(parts, i))
        == text_at(parts, texts, i)
    }
  }

  if count > 0 { field_texts_are_counted(parts, texts, count - 1) }
}

proof fn field_parts_are_counted(parts: [Part], count: Int) {
  require 0 <= count <= parts.size
  decreases count
  claim field_parts(parts[..count]).size == holes(parts, count) - values_before(parts, count)
  claim every i in 0..count {
    if parts[i] is :field(_) {
      field_parts(parts[..count]).get(holes(parts, i) - values_before(parts, i)) == parts[i]
    }
  }

  claim every n, field in field_parts(parts[..count]) {
    any i in 0..count {
      parts[i] == field and holes(parts, i) - values_before(parts, i) == n
    }
  }

  if count > 0 { field_parts_are_counted(parts, count - 1) }
}
