// Calls whose records all lack a key, as they do if it's misspelled.
import reshape { Layout }
import reshape/combine
import ./helpers { records, refusal_message, sales_layout, sales_parts }

fn keyed_by(keys: [Text], record_number: Str? = none) -> Layout {
  Layout.new(sales_parts(), keys, record_number: record_number)
}

test "a misspelled key is refused in both directions, with or without a combiner" {
  layout = keyed_by(["Store"])
  message = `no record has the key "Store"`
  rows =
    records(["store=1 year=2023 region=north sales=10", "store=2 year=2023 region=north sales=5"])

  expect refusal_message(() => layout.to_wide_combining(rows, combine.sum)) == message
  expect refusal_message(() => layout.to_wide(rows)) == message
  expect refusal_message(() => layout.to_long(records(["store=1 sales_2023_north=10"]))) == message
}

test "a byte-order mark before a key's name makes it another field" {
  rows = records([
    "\u{FEFF}store=1 year=2023 region=north sales=10",
    "\u{FEFF}store=2 year=2023 region=north sales=5",
  ])

  layout = sales_layout()
  expect refusal_message(() => layout.to_wide(rows)) == `no record has the key "store"`
}

test "it's enough for one record to have a key, even an empty one" {
  layout = keyed_by(["store", "till"])
  rows = records([
    "store=A year=2023 region=north sales=10",
    "store=A till= year=2023 region=north sales=5",
  ])

  wide = layout.to_wide(rows)
  expect wide.records
    == records(["store=A sales_2023_north=10", "store=A till= sales_2023_north=5"])
  expect wide.ambiguous.is_empty() and wide.conflicts.is_empty()
  expect layout.to_long(wide.records).records == rows
  expect refusal_message(() => layout.to_wide(rows[..1])) == `no record has the key "till"`
}

test "a key that's misspelled in only some rows isn't caught, and those rows merge" {
  rows = records([
    "store=A year=2023 region=north sales=1",
    "Store=2 year=2023 region=north sales=10",
    "Store=3 year=2023 region=north sales=5",
  ])

  wide = sales_layout().to_wide_combining(rows, combine.sum)
  expect wide.records
    == records(["store=A sales_2023_north=1", "Store_2023_north=5 sales_2023_north=15"])
  expect wide.ambiguous.is_empty() and wide.conflicts.is_empty()
}

test "an empty list lacks no key" {
  layout = keyed_by(["store", "till"], record_number: each<Str?>(none, "n"))
  expect layout.to_long([]).records.is_empty() and layout.to_wide([]).records.is_empty()
}

test "the record number counts as a key going wide, and not going long" {
  layout = keyed_by(["store"], record_number: "n")
  original = records(["store=A sales_2023_north=10"])
  rows = records(["n=1 store=A year=2023 region=north sales=10"])
  expect layout.to_long(original).records == rows
  expect layout.to_wide(rows).records == original
  expect refusal_message(() => layout.to_wide(records(["year=2023 region=north sales=10"])))
    == `no record has the key "n"`
}

test "the first missing key in the layout's order is named, before any other refusal" {
  layout = keyed_by(["chain", "till", "store"])
  both = records(["year=n/a region=north sales=1", "chain=X"])
  expect refusal_message(() => layout.to_long(both)) == `no record has the key "till"`
  expect refusal_message(() => layout.to_wide(both)) == `no record has the key "till"`
}
