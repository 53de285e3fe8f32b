// Going long with several forms of name, and back.
import reshape { Layout, Part }
import ./helpers {
  cases_layout, expect_round_trip, mixed_forms, mixed_layout, quarterly_parts, records,
  yearly_parts,
}

test "a value's row has just the dimensions of its name's form" {
  expect_round_trip(
    mixed_layout(),
    ["store=A sales_2023_north=10 staff_2023=4 sales_2023_south=20 sales_2023=30 staff_2024="],
    [
      "store=A year=2023 region=north sales=10",
      "store=A year=2023 staff=4 sales=30",
      "store=A year=2023 region=south sales=20",
      "store=A year=2024 staff=",
    ],
  )
}

test "forms with the same dimensions share a row, whatever order they have them in" {
  rent: List<Part> = [
    :value("region", :without("_")),
    :literal("."),
    :value("year", :digits),
    :literal("."),
    :field(:one_of(["rent"])),
  ]

  expect_round_trip(
    each(mixed_layout([rent]), Layout.with_forms([rent] + mixed_forms(), keys: ["store"])),
    ["store=A sales_2023_north=10 north.2023.rent=7"],
    ["store=A year=2023 region=north sales=10 rent=7"],
  )
}

test "the same value of different dimensions doesn't share a row" {
  layout = mixed_layout([[:field(:one_of(["sales"])), :literal("#"), :value("till", :digits)]])
  expect_round_trip(
    layout,
    ["store=A sales_7=1 sales#7=2"],
    ["store=A year=7 sales=1", "store=A till=7 sales=2"],
  )
}

test "a name that two forms match is reported and copied" {
  layout = mixed_layout([quarterly_parts()])
  long = layout.to_long(records(["store=A sales_2023_q1=5 staff_2023=4"]))
  expect long.records == records(["store=A sales_2023_q1=5 year=2023 staff=4"])
  expect long.conflicts.is_empty()
  expect long.ambiguous.map(ambiguity => "{ambiguity}") == [
    `sales_2023_q1 could be ("sales", "2023", "q1") in form 0 or ("sales", "2023", "q1") in form 2`,
  ]
}

test "a dimension's shape may decide the form" {
  expect_round_trip(
    cases_layout(:one_of(["sp", "sn", "ep"])),
    ["country=AF new_sp_m014=1 newrel_m014=856"],
    [
      "country=AF diagnosis=sp sex=m age=014 cases=1",
      "country=AF diagnosis=rel sex=m age=014 cases=856",
    ],
  )
}

test "a name is refused if two forms would fit its measurement on the way back" {
  layout = cases_layout(:without("_"))
  original = records(["country=AF new_sp_m014=1 newrel_m014=856"])
  expect layout.to_long(original) fails :irreversible("newrel_m014", "cases")
  expect_round_trip(
    layout,
    ["country=AF new_sp_m014=1"],
    ["country=AF diagnosis=sp sex=m age=014 cases=1"],
  )
}

test "no field may pass for another form's dimension or measure" {
  layout = mixed_layout([quarterly_parts(), yearly_parts(:one_of(["region"]))])
  expect layout.to_long(records(["store=A quarter=q1 sales_2023=30"])) fails :name_taken("quarter")
  expect layout.to_long(records(["store=A staff=4"])) fails :stray_measure("staff")
  expect layout.to_long(records(["store=A region_2023=north"])) fails :irreversible(
    "region_2023",
    "region",
  )
}
