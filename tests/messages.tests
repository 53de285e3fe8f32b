import reshape { Layout, LayoutError, Part, Refusal }

test "a refusal names the field, and the row if there is one" {
  expect "{Refusal.name_taken("year")}"
    == "the long rows need the name year for a field of their own"
  expect "{Refusal.stray_field("boss")}"
    == "boss can't be split, and would pass for a measurement: list it in the layout's keep"
  expect "{Refusal.irreversible("store_1_n", "store")}"
    == "store_1_n would become store, which has another meaning in a long row"
  expect "{Refusal.missing_dimension(3, "year")}" == "the row at index 3 has no year"
  expect "{Refusal.misfit(3, "year", "n/a")}"
    == `the row at index 3 has the year "n/a", which doesn't fit that part's shape`
  expect "{Refusal.overwrites_key(3, "id_1_n")}"
    == "the row at index 3 would overwrite the key id_1_n"
  expect "{Refusal.not_a_measure(3, "Sales")}"
    == "the row at index 3 has dimensions, but Sales isn't a measure: "
      + "correct its name or list it in the layout's keep"
}

test "a layout's error says what to mend" {
  expect "{LayoutError.no_value_part}" == "at least one part of the name has to become a value"
  expect "{LayoutError.empty_shape(2)}" == "the part at index 2 has to match at least one character"
  expect "{LayoutError.repeated_name("year")}" == "the layout gives the field year two jobs"
}

test "an ambiguity shows where each part ends, even if the separator is a comma" {
  parts: List<Part> = [:value("city", :text), :literal(", "), :value("country", :text)]
  reading = Layout.new(parts, keys: []).read_name("Paris, Texas, US")
  :ambiguous(ambiguity) = reading else panic("the name has two readings")
  expect "{ambiguity}"
    == `Paris, Texas, US could be ("Paris", "Texas, US") or ("Paris, Texas", "US")`
}
