part of reshape

// Why going wide can't tell a dimension that holds the total label from one that's left out.

// Whether two rows put the same values in the same cells.
spec fn Layout.land_alike(self, a: Record, b: Record) -> Bool {
  @have_same_keys(a, b) and every name: Text {
    every field: Text {
      @lands_in(a, name, field) == @lands_in(b, name, field)
        and if @lands_in(a, name, field) { a.get(name) == b.get(name) }
    }
  }
}

proof fn Layout.alike_rows_land_alike(self, a: Record, b: Record) {
  require @are_alike(a, b)
  claim @land_alike(a, b)
  claim @can_go_wide(a) == @can_go_wide(b)

  // The rows are at the same point, and agree on all else.
  prove @point_of(a) == @point_of(b)
  prove every name: Text { @adds(name) or a.get(name) == b.get(name) }
  prove every name: Text {
    every field: Text {
      @is_wide_name(a, name, field) == @is_wide_name(b, name, field)
    }
  } by {
    @same_point_same_name(a, b, name, field)
  }

  prove every i, form in @forms { @has_dimensions_of(form, a) == @has_dimensions_of(form, b) } by {
    @same_point_same_fit(a, b, i)
  }

  prove every name: Text { @has_one_fit(a, name) == @has_one_fit(b, name) }
  prove @lacks_its_measure(a) == @lacks_its_measure(b)
}

// Whether the same values arrive in each cell, from rows with the same indexes.
spec fn Layout.arrive_alike(self, a: [Record], b: [Record]) -> Bool {
  a.size == b.size and every i in 0..a.size { @land_alike(a[i], b[i]) }
}

proof fn Layout.alike_rows_arrive_alike(self, a: [Record], b: [Record]) {
  require @differ_only_in_labels(a, b)
  claim @arrive_alike(a, b)
  claim every i in 0..a.size { @can_go_wide(a[i]) == @can_go_wide(b[i]) } by {
    @alike_rows_land_alike(a[i], b[i])
  }

  // It's enough to compare the rows a pair at a time.
  prove every i in 0..a.size { @land_alike(a[i], b[i]) } by { @alike_rows_land_alike(a[i], b[i]) }
}

proof fn Layout.same_arrivals_same_contest(self, a: [Record], b: [Record], first: Int, field: Str) {
  require @arrive_alike(a, b), 0 <= first < a.size, @is_contested(a, a[first], field)
  claim @is_contested(b, b[first], field)
}

proof fn Layout.same_arrivals_same_cell(
  self,
  a: [Record],
  b: [Record],
  first: Int,
  from_a: Reshaped,
  from_b: Reshaped,
  at: Int,
  field: Str,
) {
  require @arrive_alike(a, b), 0 <= first < a.size
  require 0 <= at < from_a.records.size, at < from_b.records.size, from_a.records[at].has(field)
  require @is_gathered(a, a[first], from_a.records[at], from_a.conflicts, never_combine)
  require @is_gathered(b, b[first], from_b.records[at], from_b.conflicts, never_combine)
  claim from_a.records[at].get(field) == from_b.records[at].get(field)

  if @is_contested(b, b[first], field) { @same_arrivals_same_contest(b, a, first, field) }
  prove @is_settled(
    a,
    a[first],
    field,
    from_a.records[at].get(field),
    from_a.conflicts,
    never_combine,
  )
  prove @is_settled(
    b,
    b[first],
    field,
    from_b.records[at].get(field),
    from_b.conflicts,
    never_combine,
  )
}

proof fn Layout.same_keys_same_firsts(self, a: [Record], b: [Record], of_a: [Int], of_b: [Int]) {
  require a.size == b.size, every i in 0..a.size { @have_same_keys(a[i], b[i]) }
  require @are_firsts(a, of_a), @are_firsts(b, of_b)
  claim every first in of_a { of_b.has(first) } by {
    prove every other in of_b {
      if @have_same_keys(b[other], b[first]) { other == first }
    }
  }
}

proof fn Layout.same_arrivals_same_records(
  self,
  a: [Record],
  b: [Record],
  of_a: Marks,
  of_b: Marks,
  from_a: Reshaped,
  from_b: Reshaped,
) {
  require @arrive_alike(a, b)
  require @is_wide_table(a, of_a.at, from_a, never_combine)
  require @is_wide_table(b, of_b.at, from_b, never_combine)
  claim have_same_cells(from_a.records, from_b.records)

  @same_keys_same_firsts(a, b, of_a.at, of_b.at)
  @same_keys_same_firsts(b, a, of_b.at, of_a.at)
  same_members_sorted(of_a.at, of_b.at, (i, j) => i < j)
  prove every at, first in of_a.at {
    every field: Text {
      from_a.records[at].get(field) == from_b.records[at].get(field)
    }
  } by {
    @same_arrivals_same_cell(a, b, first, from_a, from_b, at, field)
    @same_arrivals_same_cell(b, a, first, from_b, from_a, at, field)
  }
}

proof fn Layout.wide_tables_agree(
  self,
  a: [Record],
  b: [Record],
  from_a: Reshaped,
  from_b: Reshaped,
) {
  require @arrive_alike(a, b)
  require any firsts: Marks { @is_wide_table(a, firsts.at, from_a, never_combine) }
  require any firsts: Marks { @is_wide_table(b, firsts.at, from_b, never_combine) }
  claim from_a.records == from_b.records

  prove every of_a: Marks {
    every of_b: Marks {
      if @is_wide_table(a, of_a.at, from_a, never_combine)
          and @is_wide_table(b, of_b.at, from_b, never_combine) {
        have_same_cells(from_a.records, from_b.records)
      }
    }
  } by {
    @same_arrivals_same_records(a, b, of_a, of_b, from_a, from_b)
  }
}
