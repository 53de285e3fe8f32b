import reshape { Layout, Record }
import ./helpers { records, sales_layout, sales_parts }

fn twins() -> List<Record> {
  records([
    "store=A sales_2023_north=1 sales_2024_north=5",
    "store=B sales_2023_north=2",
    "store=A sales_2023_north=3",
  ])
}

fn numbered_layout() -> Layout {
  Layout.new(sales_parts(), keys: ["store"], record_number: "n")
}

test "going long keeps the rows of records with the same keys, and reports where they compete" {
  long = sales_layout().to_long(twins())
  expect long.records.map(row => row["sales"]) == ["1", "5", "2", "3"]
  expect long.conflicts.map(conflict => "{conflict}")
    == [`sales_2023_north of (store="A") could be "1" at index 0 or "3" at index 2`]
}

test "a record number keeps such records apart" {
  long = numbered_layout().to_long(twins())
  expect long.conflicts.is_empty()
  expect long.records.map(row => row["n"]) == ["1", "1", "2", "3"]
  expect numbered_layout().to_wide(long.records).records == twins()
}

test "a conflict among numbered rows names the number" {
  rows = records(["n=7 year=1 region=a x=1", "n=7 year=1 region=a x=2", "n=8 store=A"])
  wide = numbered_layout().to_wide(rows)
  expect wide.conflicts.map(conflict => conflict.keys) == records(["n=7"])
}

test "the record number needs a name of its own" {
  expect Layout.new(sales_parts(), keys: ["n"], record_number: "n") fails :repeated_name("n")
  expect numbered_layout().to_long(records(["store=A n=1"])) fails :name_taken("n")
  expect numbered_layout().to_long(records(["store=A n_1_a=1"])) fails :irreversible("n_1_a", "n")
}

test "records that differ in any one key stay apart" {
  layout = Layout.new(sales_parts(), keys: ["chain", "store", "till"])
  original = records([
    "chain=X store=A till=1 sales_1_n=1",
    "chain=Y store=A till=1 sales_1_n=2",
    "chain=X store=B till=1 sales_1_n=3",
    "chain=X store=A till=2 sales_1_n=4",
    "chain=X store=A till= sales_1_n=5",
    "chain=X store=A sales_1_n=6",
    "chain=X till=A sales_1_n=7",
    "chain=XA store= till=1 sales_1_n=8",
  ])

  long = layout.to_long(original)
  expect long.conflicts.is_empty()
  expect layout.to_wide(long.records).records == original
}

test "the keys still count beside a record number, as in rows from two batches" {
  batches = records(["store=A sales_1_n=1", "store=B sales_1_n=2"])
  rows = batches.flat_map(record => numbered_layout().to_long([record]).records)
  expect rows.map(row => row["n"]) == ["1", "1"]
  expect numbered_layout().to_wide(rows).records == batches
}

test "each call numbers its records from 1, so the numbers don't part records from two calls" {
  batches = records(["store=A sales_2023_north=1", "store=A sales_2024_north=2"])
  rows = batches.flat_map(record => numbered_layout().to_long([record]).records)
  expect rows.map(row => row["n"]) == ["1", "1"]

  wide = numbered_layout().to_wide(rows)
  expect wide.records == records(["store=A sales_2023_north=1 sales_2024_north=2"])
  expect wide.ambiguous.is_empty() and wide.conflicts.is_empty()
}

test "going long reports an unsplit field that differs between records with the same keys" {
  layout = Layout.new(sales_parts(), keys: ["store"], keep: ["city", "boss"])
  long = layout.to_long(records([
    "store=A city=Oslo boss=Ann sales_1_n=1",
    "store=A city=Oslo boss= sales_2_n=2",
  ]))

  expect long.conflicts.map(conflict => "{conflict}")
    == [`boss of (store="A") could be "Ann" at index 0 or "" at index 1`]
}

test "records with the same keys and no cell in common come back as one, with no report" {
  long = sales_layout().to_long(records(["store=A sales_1_n=", "store=A sales_2_n=5"]))
  wide = sales_layout().to_wide(long.records)
  expect wide.records == records(["store=A sales_1_n= sales_2_n=5"])
  expect long.conflicts.is_empty() and wide.conflicts.is_empty()
}

test "a conflict names the record number and then the keys, in the layout's order" {
  layout = Layout.new(sales_parts(), keys: ["chain", "till", "store"], record_number: "n")
  row = records(["store=A chain=X n=7 year=1 region=a x=1"])
  wide = layout.to_wide(row + row + records(["till=1"]))
  expect wide.conflicts[0].keys.keys() == ["n", "chain", "store"]
}
