import reshape { Ambiguity, Conflict, Contender, Layout, Part, Reshaped }
import ./helpers { loose_layout, records, sales_layout, sales_parts }

test "rows with the same keys become one record, wherever they are" {
  wide = sales_layout().to_wide(records([
    "store=A year=2023 region=north sales=10 returns=1",
    "store=B year=2024 region=south sales=7",
    "returns=2 region=south year=2024 store=A",
  ]))

  expect wide.ambiguous.is_empty() and wide.conflicts.is_empty()
  expect wide.records == records([
    "store=A sales_2023_north=10 returns_2023_north=1 returns_2024_south=2",
    "store=B sales_2024_south=7",
  ])
}

test "absent and empty stay apart, in cells and in keys" {
  wide = sales_layout().to_wide(records([
    "store= year=2023 region=north sales=",
    "year=2023 region=north returns=1",
    "store=C year=2023 region=north",
  ]))

  expect wide.records == records(["store= sales_2023_north=", "returns_2023_north=1", "store=C"])
}

test "rows that compete for a cell are reported, even if they agree or one is empty" {
  rival = each("12", "10", "")
  wide = sales_layout().to_wide(records([
    "store=A year=2023 region=north sales=10",
    "store=B year=2023 region=north sales=3",
    "store=A year=2023 region=north sales={rival} returns=1",
  ]))

  contenders = [Contender { index: 0, value: "10" }, Contender { index: 2, value: rival }]
  keys = records(["store=A"])[0]
  expect wide.conflicts == [Conflict { keys, field: "sales_2023_north", contenders }]
  expect wide.records == records(["store=A returns_2023_north=1", "store=B sales_2023_north=3"])
}

test "the copies of a kept field have to agree" {
  wide = Layout.new(sales_parts(), keys: ["store"], keep: ["city", "boss"]).to_wide(records([
    "store=A city=Oslo boss=Ann year=2023 region=north sales=1",
    "store=A city=Oslo boss=Bo year=2024 region=north sales=2",
  ]))

  expect wide.records == records(["store=A city=Oslo sales_2023_north=1 sales_2024_north=2"])
  expect wide.conflicts.map(conflict => "{conflict}")
    == [`boss of (store="A") could be "Ann" at index 0 or "Bo" at index 1`]
}

test "a new name that can be read two ways is written, and reported" {
  wide = loose_layout().to_wide(records(["store=A year=2023 region=north_east sales=1"]))
  expect wide.records == records(["store=A sales_2023_north_east=1"])
  expect wide.ambiguous.map(ambiguity => ambiguity.name) == ["sales_2023_north_east"]
}

test "an ambiguous name that's kept is only reported if going wide builds it" {
  layout = Layout.new(sales_parts(year: :text), keys: ["store"], keep: ["sales_2023_north_east"])
  kept = records(["store=A sales_2023_north_east=1"])
  unchanged = Reshaped { records: kept, ambiguous: [], conflicts: [] }
  expect layout.to_long(kept) == unchanged and layout.to_wide(kept) == unchanged

  built = layout.to_wide(records(["store=A year=2023 region=north_east sales=1"]))
  expect built.records == kept and built.conflicts.is_empty()
  expect built.ambiguous.map(ambiguity => "{ambiguity}") == [
    "sales_2023_north_east could be "
      + `("sales", "2023", "north_east") or ("sales_2023", "north", "east")`,
  ]
}

test "ambiguous names are reported in the order of a row's fields, whether built or copied" {
  wide = loose_layout().to_wide(records(["store=A a_b_c_d=1 year=1 region=n_e x=2 e_f_g_h=3"]))
  expect wide.ambiguous.map(ambiguity => ambiguity.name) == ["a_b_c_d", "x_1_n_e", "e_f_g_h"]
}

test "different measurements that spell one name compete for its cell" {
  wide = loose_layout().to_wide(records([
    "store=A year=2023 region=north_east sales=1",
    "store=A year=2023_north region=east sales=2",
  ]))

  expect wide.records == records(["store=A"])
  expect wide.ambiguous.size == 1
  expect wide.conflicts.map(conflict => conflict.field) == ["sales_2023_north_east"]
}

test "a measurement competes with a kept field of its name" {
  layout = Layout.new(sales_parts(), keys: [], keep: ["sales_2023_all"])
  wide = layout.to_wide(records(["sales_2023_all=9 year=2023 region=all sales=9"]))
  expect wide.conflicts.map(conflict => conflict.field) == ["sales_2023_all"]
}

test "a measurement with no place to go is refused" {
  layout = Layout.new(sales_parts(), keys: ["id_1_a"])
  keyed = records(["id_1_a=A"])
  expect layout.to_wide(keyed + records(["year=1 sales=1"])) fails :missing_dimension(1, "region")
  expect layout.to_wide(keyed + records(["year=n/a region=a x=1"])) fails :misfit(1, "year", "n/a")
  expect layout.to_wide(keyed + records(["year=1 region= x=1"])) fails :misfit(1, "region", "")
  expect layout.to_wide(keyed + records(["year=1 region=a id=1"])) fails :overwrites_key(
    1,
    "id_1_a",
  )
}

test "the refusal names the first bad row of the first record that has one" {
  rows = records([
    "store=A year=2023 region=north sales=1",
    "store=B year=2023 sales=2",
    "store=A year=n/a region=north sales=3",
  ])

  expect sales_layout().to_wide(rows) fails :misfit(2, "year", "n/a")
}

test "going long and then wide restores the records" {
  original = records([
    "store=A sales_2023_north=10 returns_2024_south= net_sales_2023_north=5",
    "store=B net_sales_2023_north=",
    "store= sales_007_north=1",
    "",
  ])

  layout = each(sales_layout(), loose_layout())
  wide = layout.to_wide(layout.to_long(original).records)
  expect wide.records == original and wide.conflicts.is_empty()
}

test "a long name that can be read two ways is reported, and isn't split" {
  parts: List<Part> = [:field(:text), :value("year", :exact_digits(4)), :field(:text)]
  wide = Layout.new(parts, keys: []).to_wide(records(["year=2023 net_sales_north=1 tax_east=2"]))
  expect wide.records == records(["net_sales_north=1 tax2023east=2"])
  expect wide.ambiguous == [
    Ambiguity {
      name: "net_sales_north",
      first: ["net", "sales_north"],
      second: ["net_sales", "north"],
    },
  ]
}

test "an ambiguous wide name in the rows is reported once, and isn't a measure" {
  wide = loose_layout().to_wide(records([
    "store=A net_sales_2023_north=5 year=2023 region=north sales=1",
    "store=A net_sales_2023_north=5 year=2024 region=north sales=2",
  ]))

  expect wide.records
    == records(["store=A net_sales_2023_north=5 sales_2023_north=1 sales_2024_north=2"])
  expect wide.ambiguous.map(ambiguity => ambiguity.name) == ["net_sales_2023_north"]
}

test "the value field is the measure, even if it could be read two ways as a wide name" {
  parts: List<Part> = [:value("item", :text), :literal("_"), :value("region", :text)]
  layout = Layout.new(parts, keys: [], value_field: "amount_in_usd")
  original = records(["sales_north=1 sales_south=1"])
  rows =
    records(["item=sales region=north amount_in_usd=1", "item=sales region=south amount_in_usd=1"])

  wide = layout.to_wide(rows)
  expect wide.records == original and wide.ambiguous.is_empty()
  expect layout.to_long(original).records == rows
}
