// Going wide with rows that have no measure, and so no name to put their dimensions in.
import reshape { Layout, Part }
import reshape/combine
import ./helpers { records, sales_parts, strict_layout }

test "a row whose only measure is misspelled is refused, with or without a combiner" {
  rows =
    records(["store=A year=2023 region=north sales=5", "store=A year=2024 region=north Sales=10"])

  expect strict_layout().to_wide(rows) fails :not_a_measure(1, "Sales")
  expect strict_layout().to_wide_combining(rows, combine.sum) fails :not_a_measure(1, "Sales")
}

test "rows whose measure isn't named as the value field are refused" {
  layout = Layout.new([:literal("q"), :value("question", :digits)], keys: ["id"])
  rows = records(["id=1 question=1 answer=yes", "id=1 question=2 answer=yes"])
  expect layout.to_wide(rows) fails :not_a_measure(0, "answer")
}

test "an empty dimension and an empty field count, and the row's first such field is named" {
  expect strict_layout().to_wide(records(["store=A year= note= city=Oslo"])) fails :not_a_measure(
    0,
    "note",
  )

  rows = records(["store=A city=Oslo", "store=B", "store=A note= city=Oslo region=north"])
  expect strict_layout().to_wide(rows) fails :not_a_measure(2, "note")
}

test "dimensions beside just keys and kept fields are dropped unchecked" {
  rows = records(["store=A city=Oslo year=2023 region=north", "store=B year=n/a"])
  wide = strict_layout(keep: ["city"]).to_wide(rows)
  expect wide.records == records(["store=A city=Oslo", "store=B"])
  expect wide.ambiguous.is_empty() and wide.conflicts.is_empty()
}

test "the record number is neither a dimension nor a plain column" {
  layout = Layout.new(sales_parts(measure: :one_of(["sales"])), keys: [], record_number: "n")
  wide = layout.to_wide(records(["n=1 year=2023", "n=2 city=Oslo"]))
  expect wide.records == records(["", "city=Oslo"])
}

test "a name that's ambiguous, as a wide name or a long one, is reported and not refused" {
  name = each("a1b2c", "a_b_c")
  parts: List<Part> = [:field(:text), :value("year", :digits), :field(:text)]
  layout = Layout.new(parts, keys: [])
  wide = layout.to_wide(records(["year=2023 {name}=5"]))
  expect wide.records == records(["{name}=5"])
  expect wide.ambiguous.map(ambiguity => ambiguity.name) == [name]
  expect layout.to_wide(records(["year=2023 {name}=5 note="])) fails :not_a_measure(0, "note")
}

test "a plain column goes long and comes back, even in a record with no measurements" {
  original = records(["store=A city=Oslo", "store=B city=Rome sales_2023_north=1"])
  long = strict_layout().to_long(original)
  wide = strict_layout().to_wide(long.records)
  expect wide.records == original
  expect long.ambiguous.is_empty() and long.conflicts.is_empty()
  expect wide.ambiguous.is_empty() and wide.conflicts.is_empty()
}

test "beside a real measure, a misspelled one is copied as a plain column" {
  wide = strict_layout().to_wide(records(["store=A year=2024 region=north Sales=10 returns="]))
  expect wide.records == records(["store=A Sales=10 returns_2024_north="])
  expect wide.ambiguous.is_empty() and wide.conflicts.is_empty()
}
