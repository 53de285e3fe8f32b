// Going wide with several forms of name.
import random
import reshape { Conflict, Contender, Layout, Part, Refusal }
import reshape/combine
import ./helpers { cases_layout, mixed_layout, quarterly_parts, records, sales_parts, yearly_parts }
import ./plain
import ./random_inputs { random_plan, random_row }

test "a measurement is spelled by the form that has just its row's dimensions" {
  wide = mixed_layout().to_wide(records([
    "store=A year=2023 region=north sales=10",
    "store=A year=2023 staff=4 sales=30",
  ]))

  expect wide.records == records(["store=A sales_2023_north=10 staff_2023=4 sales_2023=30"])
  expect wide.ambiguous.is_empty() and wide.conflicts.is_empty()
}

test "a measurement that no form fits is refused, with its row's dimensions" {
  (dimensions, measures, refused) = each(
    ("year=2023 region=north", "sales=10 staff=4", "staff"),
    ("year=2023 region=north", "sales=10 staff=", "staff"),
    ("year=2023", "returns=2", "returns"),
    ("year=2023 region=", "sales=30", "sales"),
    ("year=n/a", "staff=4", "staff"),
    ("", "sales=30", "sales"),
  )

  rows = records(["store=A {dimensions} {measures}"])
  pairs = records([dimensions])[0].into_list()
  expect mixed_layout().to_wide(rows) fails :no_form_fits(0, refused, pairs)
}

test "a measurement that two forms fit is refused" {
  expect cases_layout(:without("_")).to_wide(records([
    "country=AF diagnosis=sp sex=m age=014 cases=1",
    "country=AF diagnosis=rel sex=m age=014 cases=856",
  ])) fails :several_forms_fit(1, "cases", 0, 1)
}

test "it's refused even if both forms would spell the same name" {
  layout = mixed_layout([yearly_parts(:one_of(["staff"]))])
  rows = records(["store=A year=2023 sales=30 staff=4"])
  expect layout.to_wide(rows) fails :several_forms_fit(0, "staff", 1, 2)
}

test "a list of one form gives the refusals of a single form" {
  layout = Layout.with_forms([sales_parts()], keys: [])
  expect layout.to_wide(records(["year=n/a sales=1"])) fails :missing_dimension(0, "region")
  expect layout.to_wide(records(["year=n/a region= sales=1"])) fails :misfit(0, "year", "n/a")
}

test "a total competes and combines with other totals, and not with a region's figure" {
  rows = records([
    "store=A year=2023 sales=30",
    "store=A year=2023 region=north sales=10",
    "store=A year=2023 sales=5",
  ])

  wide = mixed_layout().to_wide(rows)
  contenders = [Contender { index: 0, value: "30" }, Contender { index: 2, value: "5" }]
  keys = records(["store=A"])[0]
  expect wide.records == records(["store=A sales_2023_north=10"])
  expect wide.conflicts == [Conflict { keys, field: "sales_2023", contenders }]

  summed = mixed_layout().to_wide_combining(rows, combine.sum)
  expect summed.records == records(["store=A sales_2023=35 sales_2023_north=10"])
  expect summed.ambiguous.is_empty() and summed.conflicts.is_empty()
}

test "the same value of different dimensions is a conflict, even with a combiner" {
  layout = mixed_layout([[:field(:one_of(["sales"])), :literal("_"), :value("till", :digits)]])
  rows = records(["store=A year=7 sales=1", "store=A till=7 sales=2"])
  wide = layout.to_wide_combining(rows, combine.sum)
  expect wide.records == records(["store=A"])
  expect wide.conflicts.map(conflict => conflict.field) == ["sales_7"]
  expect wide.ambiguous.map(ambiguity => ambiguity.name) == ["sales_7"]
}

test "a name in the rows that two forms match is reported and copied" {
  rows = records(["store=A sales_2023_q1=5 year=2023 staff=4"])
  wide = mixed_layout([quarterly_parts()]).to_wide(rows)
  expect wide.records == records(["store=A sales_2023_q1=5 staff_2023=4"])
  expect wide.ambiguous.map(ambiguity => ambiguity.name) == ["sales_2023_q1"]
}

test "a long name is only ambiguous if a single form reads it as a measure in two ways" {
  by_year: List<Part> = [:field(:text), :literal("@"), :value("year", :digits)]
  by_till: List<Part> = [:field(:text), :literal("#"), :value("till", :digits), :field(:text)]
  wide = Layout.with_forms([by_year, by_till], keys: [])
    .to_wide(records(["year=2023 a_b=1 a_b_c=2", "till=7 a_b=3"]))

  expect wide.records == records(["a_b@2023=1 a_b_c=2 a#7b=3"])
  expect wide.ambiguous.map(ambiguity => "{ambiguity}")
    == [`a_b_c could be ("a", "b_c") in form 1 or ("a_b", "c") in form 1`]
}

test "a dimension of any form needs a measure beside a plain column" {
  rows = records(["store=A quarter=q1 Sales=5"])
  expect mixed_layout([quarterly_parts()]).to_wide(rows) fails :not_a_measure(0, "Sales")
}

test "a measurement's wide name has just the dimensions that its row had" {
  var rng = random.new(1), checked = 0
  for _ in 0..1_000 {
    plan = random_plan(edit rng, 3)
    row = random_row(edit rng, plan)
    wide = plan.layout().to_wide([row]) catch Refusal(_) { continue }
    for name, _ in wide.records[0] {
      if row.has(name) { continue }

      in_name = plan.readings(name).map(((form, texts)) => plain.split(plan.forms[form], texts).0)
      expect in_name.has(plan.dimensions_of(row))
      checked += 1
    }
  }

  expect checked >= 300
}
