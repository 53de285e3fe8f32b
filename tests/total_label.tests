// Marking a total's row with a label.
import random
import reshape { Conflict, Contender, Layout, Part, Refusal, Reshaped }
import reshape/combine
import ./helpers {
  expect_round_trip, in_order, mixed_forms, mixed_layout, records, refusal_message, revealing,
  sales_parts,
}
import ./plain { Plan }
import ./random_inputs { labels, random_plan, random_row }

const area_parts: List<Part> = [:field(:one_of(["area"])), :literal("."), :value("region", :text)]

fn labeled(forms: [List<Part>] = mixed_forms(), keep: [Text] = []) -> Layout {
  Layout.with_forms(forms, keys: ["store"], keep: keep, total_label: "all")
}

test "an empty label is rejected, with one form or with two" {
  expect Layout.new(sales_parts(), keys: ["store"], total_label: "") fails :empty_label
  expect Layout.with_forms([sales_parts()], keys: ["store"], total_label: "") fails :empty_label
  expect Layout.with_forms(mixed_forms(), keys: ["store"], total_label: "") fails :empty_label
}

test "an empty label is the error, whatever else is wrong with the layout" {
  expect Layout.with_forms([], keys: ["store"], total_label: "") fails :empty_label
  expect Layout.new([], keys: ["store"], total_label: "") fails :empty_label
  expect Layout.new(sales_parts(), keys: ["year"], total_label: "") fails :empty_label
}

test "any other label is accepted, even a blank or a field's name" {
  label = each("all", " ", "store", "year")
  _ = Layout.new(sales_parts(), keys: ["store"], total_label: label)
  _ = Layout.with_forms(mixed_forms(), keys: ["store"], total_label: label)
}

test "a name with the label as a dimension is refused, since it would come back as a total" {
  original = records(["store=A sales_2023_all=10"])
  expect labeled().to_long(original) fails :label_in_name("sales_2023_all", "region")
  expect labeled([sales_parts()]).to_long(original) fails :label_in_name("sales_2023_all", "region")
}

test "that name goes long if it's kept, or if its region isn't exactly the label" {
  line = "store=A sales_2023_all=1"
  expect_round_trip(labeled(keep: ["sales_2023_all"]), [line], [line])
  expect_round_trip(mixed_layout(), [line], ["store=A year=2023 region=all sales=1"])
  expect_round_trip(
    labeled(),
    ["store=A sales_2023_All=1"],
    ["store=A year=2023 region=All sales=1"],
  )
}

test "the label doesn't settle an ambiguous name by ruling out one of its readings" {
  original = records(["store=A net_sales_2023_all=1"])
  long =
    labeled([sales_parts(:one_of(["net", "net_sales"]), year: :without("_"))]).to_long(original)
  expect long.records == original
  expect long.ambiguous.map(ambiguity => ambiguity.name) == ["net_sales_2023_all"]
}

test "a labeled total competes and combines with one that leaves the dimension out" {
  rows = records([
    "store=A year=2023 region=all sales=30",
    "store=A year=2023 region=All sales=10",
    "store=A year=2023 sales=5",
  ])

  wide = labeled().to_wide(rows)
  contenders = [Contender { index: 0, value: "30" }, Contender { index: 2, value: "5" }]
  keys = records(["store=A"])[0]
  expect wide.records == records(["store=A sales_2023_All=10"])
  expect wide.conflicts == [Conflict { keys, field: "sales_2023", contenders }]

  summed = labeled().to_wide_combining(rows, combine.sum)
  expect summed.records == records(["store=A sales_2023=35 sales_2023_All=10"])
  expect summed.ambiguous.is_empty() and summed.conflicts.is_empty()
}

test "a refusal for want of a form leaves a labeled dimension out" {
  layout = labeled()
  expect refusal_message(() => layout.to_wide(records(["store=A year=2023 region=all returns=2"])))
    == `the row at index 0 has returns with year="2023", which no form fits`
  expect refusal_message(() => layout.to_wide(records(["store=A year=all region=all sales=2"])))
    == "the row at index 0 has sales with no dimensions, which no form fits"
}

test "an empty dimension is still one that the row has" {
  layout = labeled()
  expect refusal_message(() => layout.to_wide(records(["store=A year=2023 region= staff=4"])))
    == `the row at index 0 has staff with year="2023", region="", which no form fits`
}

test "a layout has no label unless it's given one" {
  layout = mixed_layout()
  expect refusal_message(() => layout.to_wide(records(["store=A year=2023 region=all staff=4"])))
    == `the row at index 0 has staff with year="2023", region="all", which no form fits`
}

test "with one form, a labeled dimension is missing, whether or not the label has its shape" {
  layout = labeled([mixed_forms()[0]])
  expect refusal_message(() => layout.to_wide(records(["store=A year=2023 region=all sales=30"])))
    == "the row at index 0 has no region"
  expect refusal_message(() => layout.to_wide(records(["store=A year=all region=north sales=30"])))
    == "the row at index 0 has no year"
}

test "a plain column needs no measure beside it if every dimension is labeled" {
  expect labeled().to_wide(records(["store=A year=all region=all city=Oslo"])).records
    == records(["store=A city=Oslo"])

  rows = records(["store=A year=2023 region=all city=Oslo"])
  expect labeled().to_wide(rows) fails :not_a_measure(0, "city")
}

test "a total's row gets the label, even if its value is empty" {
  expect_round_trip(
    labeled(),
    ["store=A sales_2023_north=10 staff_2023=4 sales_2023=30 staff_2024="],
    [
      "store=A year=2023 region=north sales=10",
      "store=A year=2023 region=all staff=4 sales=30",
      "store=A year=2024 region=all staff=",
    ],
  )
}

test "the label serves every dimension, whatever its shape" {
  expect_round_trip(
    labeled(mixed_forms() + [area_parts]),
    ["store=A area.north=120 staff_2023=4"],
    ["store=A region=north year=all area=120", "store=A year=2023 region=all staff=4"],
  )
}

test "the label is ordinary text outside a dimension, and a row with no measure gets none" {
  expect_round_trip(
    labeled(keep: each<List<Text>>([], ["manager"])),
    ["store=all manager=all staff_2023=all", "store=B manager=Kim"],
    ["store=all manager=all year=2023 region=all staff=all", "store=B manager=Kim"],
  )
}

test "a key or a record number that holds the label isn't an absent one" {
  layout = Layout.with_forms(mixed_forms(), keys: ["store"], record_number: "n", total_label: "1")
  rows = records(["year=2023 staff=4", "n=1 year=2023 staff=5", "store=1 year=2023 staff=6"])
  expect layout.to_wide(rows).records
    == records(["staff_2023=4", "staff_2023=5", "store=1 staff_2023=6"])
}

test "a measure may be named as the label" {
  expect_round_trip(
    labeled([sales_parts()]),
    ["store=A all_2023_north=1"],
    ["store=A year=2023 region=north all=1"],
  )
}

test "labels follow a row's own dimensions, sorted by name" {
  by_till: List<Part> = [:field(:one_of(["cash"])), :value("till", :digits)]
  long = labeled(mixed_forms() + [by_till]).to_long(records(["store=A cash7=5"]))
  expect in_order(long.records) == in_order(records(["store=A till=7 region=all year=all cash=5"]))
}

// All that a call gives, in order, or its refusal's message.
fn answer_of(call: fn() -> Reshaped fails Refusal) -> Text {
  reshaped = call() catch refusal { return "{refusal}" }
  "{in_order(reshaped.records)} {reshaped.ambiguous} {reshaped.conflicts}"
}

test "going wide gives the same answer whether a dimension is labeled or left out" {
  (form_count, label) = (each(1..=3), each(labels))
  var rng = random.new(1), labeled = 0
  for _ in 0..500 {
    plan = random_plan(edit rng, form_count, label)
    rows = List.filled_by(rng.below(7), _ => random_row(edit rng, plan))
    bare_rows = rows.map(row => plan.without_labels(row))
    if bare_rows != rows { labeled += 1 }

    // Once the labels are gone, it doesn't matter whether the layout has one.
    layout = plan.layout()
    for other in [plan.layout(), (Plan { ..plan, total_label: none }).layout()] {
      expect answer_of(() => layout.to_wide(rows)) == answer_of(() => other.to_wide(bare_rows))
      expect answer_of(() => layout.to_wide_combining(rows, revealing))
        == answer_of(() => other.to_wide_combining(bare_rows, revealing))
    }
  }

  expect labeled >= 50
}
