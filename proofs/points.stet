part of reshape

// A measurement's wide name depends only on its measure and its row's point.

spec fn Layout.point_of(self, row: Record) -> [Text?] { identity_of(row, @dimensions) }

// Whether `field` is the measure's wide name in any row that's at this point.
spec fn Layout.is_wide_name_at(self, point: [Text?], measure: Str, field: Str) -> Bool {
  opaque

  every row: Record {
    if @point_of(row) == point { @is_wide_name(row, measure, field) }
  }
}

proof fn Layout.a_wide_name_is_unique(self, row: Record, measure: Str, a: Str, b: Str) {
  require @is_wide_name(row, measure, a), @is_wide_name(row, measure, b)
  claim a == b
}
