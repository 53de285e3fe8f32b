part of reshape

// A measurement's wide name depends only on its measure and its row's point.

spec fn Layout.point_of(self, row: Record) -> [Text?] {
  claim result.size == @dimensions.size
  claim every i, name in @dimensions {
    result[i] == if @row_has(row, name) { row.get(name) } else { none }
  }

  @dimensions.map(name => if @row_has(row, name) { row.get(name) } else { none })
}

// Whether `field` is the measure's wide name in any row that's at this point.
spec fn Layout.is_wide_name_at(self, point: [Text?], measure: Str, field: Str) -> Bool {
  opaque

  every row: Record {
    if @point_of(row) == point { @is_wide_name(row, measure, field) }
  }
}

proof fn Layout.a_wide_name_is_unique(self, row: Record, measure: Str, a: Str, b: Str) {
  require @is_wide_name(row, measure, a), @is_wide_name(row, measure, b)
  claim a == b
}

proof fn Layout.same_point_same_fit(self, a: Record, b: Record, form: Int) {
  require @point_of(a) == @point_of(b), 0 <= form < @forms.size
  claim @has_dimensions_of(@forms[form], a) == @has_dimensions_of(@forms[form], b)
  claim if @total_label is none or @has_dimensions_of(@forms[form], a) {
    @forms[form].values_in(a) == @forms[form].values_in(b)
  }

  prove every name in @dimensions {
    @row_has(a, name) == @row_has(b, name) and if @row_has(a, name) { a.get(name) == b.get(name) }
  }

  @forms[form].parts_name_the_dimensions()
}

proof fn Layout.same_point_same_name(self, a: Record, b: Record, measure: Str, field: Str) {
  require @point_of(a) == @point_of(b), @is_wide_name(a, measure, field)
  claim @is_wide_name(b, measure, field)

  prove every i, form in @forms {
    @has_dimensions_of(form, a) == @has_dimensions_of(form, b)
      and if @has_dimensions_of(form, a) and form.spells(a, measure, field) {
        form.spells(b, measure, field)
      }
  } by {
    @same_point_same_fit(a, b, i)
  }
}

proof fn Layout.a_point_decides_the_name(self, row: Record, measure: Str, field: Str) {
  require @is_wide_name(row, measure, field)
  claim @is_wide_name_at(@point_of(row), measure, field)

  prove every other: Record {
    if @point_of(other) == @point_of(row) { @is_wide_name(other, measure, field) }
  } by {
    @same_point_same_name(row, other, measure, field)
  }
}

proof fn Layout.a_reading_decides_the_point(self, form: Form, texts: [Text], a: Record, b: Record) {
  require @has_dimensions_from(a, form, texts), @has_dimensions_from(b, form, texts)
  claim @point_of(a) == @point_of(b)

  each_dimension_has_a_part(form.wide.parts)
}

// To learn whether a reading can come back, it's enough to try one measure in one row.
proof fn Layout.only_the_long_name_comes_back(
  self,
  name: Str,
  form: Int,
  texts: [Text],
  row: Record,
  long_name: Str,
) {
  require @has_reading(name, form, texts), @has_dimensions_from(row, @forms[form], texts)

  spec own = @forms[form]
  spec field_texts = field_texts_of(own.wide.parts, texts, own.wide.parts.size)

  require long_name.bytes == spelled(own.long.parts, [], field_texts, own.long.parts.size)

  claim @has_dimensions_of(own, row)
  claim every measure: Text {
    if @comes_back_as(form, texts, measure) { measure == long_name }
  } by {
    a_measure_is_spelled(own.long.parts, measure, field_texts)
  }

  claim @comes_back_as(form, texts, long_name)
    == (@is_measure(long_name)
      and reads_only_as(own.long.parts, long_name, field_texts)
      and every other in 0..@forms.size {
        if @fits(other, row, long_name) { other == form }
      })

  prove not @has_label_in(own, texts) by { own.parts_name_the_dimensions() }
  prove every alike: Record {
    every other in 0..@forms.size {
      if @has_dimensions_from(alike, own, texts) {
        @fits(other, alike, long_name) == @fits(other, row, long_name)
      }
    }
  } by {
    @a_reading_decides_the_point(own, texts, row, alike)
    @same_point_same_fit(row, alike, other)
  }
}

proof fn Layout.a_reading_is_spelled_again(
  self,
  name: Str,
  form: Int,
  texts: [Text],
  row: Record,
  measure: Str,
) {
  require @has_reading(name, form, texts), @is_only_fit(form, row, measure)

  spec own = @forms[form]

  require has_values_from(row, own.wide.parts, texts)
  require reads_only_as(
    own.long.parts,
    measure,
    field_texts_of(own.wide.parts, texts, own.wide.parts.size),
  )

  claim @is_wide_name_at(@point_of(row), measure, name)

  own.spelling_undoes_reading(name, texts, row)
  prove own.spells(row, measure, name)
  @a_point_decides_the_name(row, measure, name)
}
