import reshape { Conflict, Contender, Layout, Record }
import reshape/combine
import ./helpers { loose_layout, records, sales_layout, sales_parts, strict_layout }

fn repeats() -> List<Record> {
  records([
    "store=A year=1 region=n sales=10 note=early",
    "store=A year=2 region=n sales=n/a",
    "store=A year=1 region=n sales=2.5 note=late",
  ])
}

test "a combiner settles the cells that it can, and the rest are reported" {
  wide = sales_layout().to_wide_combining(repeats(), combine.sum)
  expect wide.records == records(["store=A sales_1_n=12.5 sales_2_n=n/a"])
  expect wide.conflicts.map(conflict => conflict.field) == ["note_1_n"]
}

test "each measure can have its own rule" {
  wide = sales_layout().to_wide_combining(repeats(), (measure, values) => {
    if measure == "sales" { combine.sum(measure, values) } else { values.join(";") }
  })

  expect wide.records == records(["store=A sales_1_n=12.5 sales_2_n=n/a note_1_n=early;late"])
  expect wide.conflicts.is_empty()
}

test "the copies of a kept field are never added up" {
  layout = Layout.new(sales_parts(), keys: [], keep: ["staff", "area"])
  rows = records(["staff=4 area=1 year=1 region=n x=1", "staff=4 area=2 year=1 region=n x=1"])
  wide = layout.to_wide_combining(rows, combine.sum)
  expect wide.records == records(["staff=4 x_1_n=2"])
  expect wide.conflicts.map(conflict => conflict.field) == ["area"]
}

test "an empty kept field conflicts with a filled one, and an absent one doesn't" {
  layout = Layout.new(sales_parts(), keys: ["store"], keep: ["manager"])
  filled = records(["store=A manager=Kim year=2023 region=north sales=1"])

  empty = records(["store=A manager= year=2024 region=north sales=2"])
  contested = layout.to_wide_combining(filled + empty, combine.first)
  expect contested.records == records(["store=A sales_2023_north=1 sales_2024_north=2"])
  expect contested.conflicts.map(conflict => "{conflict}")
    == [`manager of (store="A") could be "Kim" at index 0 or "" at index 1`]

  absent = records(["store=A year=2024 region=north sales=2"])
  wide = layout.to_wide_combining(filled + absent, combine.first)
  expect wide.records == records(["store=A manager=Kim sales_2023_north=1 sales_2024_north=2"])
  expect wide.ambiguous.is_empty() and wide.conflicts.is_empty()
}

test "different measurements that spell one name are never combined" {
  rows = records(["store=A year=a region=b_c x=1", "store=A year=a_b region=c x=2"])
  wide = loose_layout().to_wide_combining(rows, combine.sum)
  expect wide.conflicts.map(conflict => conflict.field) == ["x_a_b_c"]
}

test "a combiner's empty value makes an empty cell, and not an absent one" {
  rows = records(["store=A year=1 region=n sales=", "store=A year=1 region=n sales="])
  wide = sales_layout().to_wide_combining(rows, combine.sum)
  expect wide.records == records(["store=A sales_1_n="]) and wide.conflicts.is_empty()
}

test "a combiner that keeps state is asked once about each contested cell, and no other" {
  var asked = List<Text>()
  wide = sales_layout().to_wide_combining(repeats(), (measure, values) => {
    asked.push("{measure}:{values.join(";")}")
    "{asked.size}"
  })

  expect asked == ["sales:10;2.5", "note:early;late"]
  expect wide.records == records(["store=A sales_1_n=1 sales_2_n=n/a note_1_n=2"])
}

test "rows don't agree just because the first and the last do" {
  wide = strict_layout().to_wide_combining(
    records([
      "store=A year=2023 region=north sales=5",
      "store=A year=2023 region=north sales=7",
      "store=A year=2023 region=north sales=5",
    ]),
    combine.agreed,
  )

  keys = records(["store=A"])[0]
  contenders = [
    Contender { index: 0, value: "5" },
    Contender { index: 1, value: "7" },
    Contender { index: 2, value: "5" },
  ]

  expect wide.records == [keys]
  expect wide.conflicts == [Conflict { keys, field: "sales_2023_north", contenders }]
}
