import reshape { Layout, Part, Record }
import ./helpers { expect_round_trip, loose_layout, records, sales_layout, sales_parts }

test "there's one row for each year and region" {
  long = sales_layout().to_long(records([
    "sales_2023_north=10 returns_2024_south=2 store=A returns_2023_north=1",
    "store=B sales_2024_south=7",
  ]))

  expect long.ambiguous.is_empty()
  expect long.records == records([
    "store=A year=2023 region=north sales=10 returns=1",
    "store=A year=2024 region=south returns=2",
    "store=B year=2024 region=south sales=7",
  ])

  expect long.records[0].keys() == ["store", "year", "region", "sales", "returns"]
}

test "an empty cell gets a row, and an absent one doesn't" {
  long = sales_layout().to_long(records(["store=A sales_2023_north=", "store=B", ""]))
  expect long.records == records(["store=A year=2023 region=north sales=", "store=B", ""])
}

test "with no :field part, each measurement gets its own row" {
  parts: List<Part> = [:value("measure", :text), :literal("_"), :value("year", :digits)]
  long = Layout.new(parts, keys: [], value_field: "n").to_long(records(["a_1=x b_1=y"]))
  expect long.records == records(["measure=a year=1 n=x", "measure=b year=1 n=y"])
}

fn by_year(joiner: Str) -> Layout {
  parts: List<Part> = [
    :field(:text),
    :literal("_"),
    :value("year", :digits),
    :literal("_"),
    :field(:text),
  ]
  Layout.new(parts, keys: [], joiner: joiner)
}

test "several parts can remain in the name" {
  long = by_year(".").to_long(records(["net_sales_2023_north=1 sales_2023_south=2"]))
  expect long.records == records(["year=2023 net_sales.north=1 sales.south=2"])
}

test "the joiner goes between every two parts that remain" {
  word = Part.field(:without("_"))
  gap = Part.literal("_")
  parts: List<Part> = [word, gap, word, gap, word, gap, :value("year", :digits)]
  layout = Layout.new(parts, keys: ["store"], joiner: ".")
  original = records(["store=A net_sales_usd_2023=5"])

  long = layout.to_long(original)
  expect long.records == records(["store=A year=2023 net.sales.usd=5"])
  expect layout.to_wide(long.records).records == original
}

test "an ambiguous name is reported once, and copied whole" {
  long = loose_layout().to_long(records([
    "store=A net_sales_2023_north=5 sales_2023_north=1 sales_2024_north=2",
    "store=B net_sales_2023_north=6",
  ]))

  expect long.ambiguous.map(ambiguity => ambiguity.name) == ["net_sales_2023_north"]
  expect long.records == records([
    "store=A net_sales_2023_north=5 year=2023 region=north sales=1",
    "store=A net_sales_2023_north=5 year=2024 region=north sales=2",
    "store=B net_sales_2023_north=6",
  ])
}

test "a listed field isn't split, even if it could be" {
  layout = Layout.new(sales_parts(), keys: ["id_1_a"], keep: ["opened_1999_may"])
  wide = records(["id_1_a=A opened_1999_may=yes"])
  expect layout.to_long(wide).records == wide
}

test "a field that would pass for a measure has to be listed" {
  wide = records(["store=A manager=Ann sales_2023_north=1"])
  expect sales_layout().to_long(wide) fails :stray_field("manager")

  layout = each(
    Layout.new(sales_parts(), keys: ["store"], keep: ["manager"]),
    Layout.new(sales_parts(measure: :one_of(["sales"])), keys: ["store"]),
  )

  expect layout.to_long(wide).records
    == records(["store=A manager=Ann year=2023 region=north sales=1"])
}

test "no field of a row is overwritten by another" {
  layout = sales_layout()
  expect layout.to_long(records(["store=A year=1999 sales_2023_north=1"])) fails :name_taken("year")
  expect layout.to_long(records(["store=A store_2023_north=1"])) fails :irreversible(
    "store_2023_north",
    "store",
  )
  expect layout.to_long(records(["store=A year_2023_north=1"])) fails :irreversible(
    "year_2023_north",
    "year",
  )
}

test "a long name has to lead back to the wide one" {
  expect by_year("_").to_long(records(["net_sales_2023_north=1"])) fails :irreversible(
    "net_sales_2023_north",
    "net_sales_north",
  )
}

test "another joiner can cure a name that's refused as irreversible" {
  line = "net_sales_2023_usd=1"
  expect by_year("_").to_long(records([line])) fails :irreversible(_, "net_sales_usd")
  expect_round_trip(by_year("."), [line], ["year=2023 net_sales.usd=1"])
}

test "values go long and come back byte for byte, in cells, keys and kept fields" {
  value = each(" 1 ", " ", "\t", "a\n", "007", "1.50", "É", "e\u{301}")
  layout = Layout.new(sales_parts(), keys: ["store"], keep: ["city"])
  wide: Record = Map.of_pairs([("store", value), ("city", value), ("sales_1_n", value)])
  row: Record = Map.of_pairs([
    ("store", value),
    ("city", value),
    ("year", "1"),
    ("region", "n"),
    ("sales", value),
  ])

  expect layout.to_long([wide]).records == [row]
  expect layout.to_wide([row]).records == [wide]
}

test "a wide field that has the value field's name is told that the name is taken" {
  layout = Layout.new([:literal("y"), :value("year", :digits)], keys: [])
  expect layout.to_long(records(["y2023=1 value=high"])) fails :name_taken("value")
}
