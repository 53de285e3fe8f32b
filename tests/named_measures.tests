// Measures that a form names, by giving a list of words for each of its :field parts.
import random
import reshape { Layout, Part, Shape }
import ./helpers {
  mixed_forms, mixed_layout, records, refusal_message, sales_layout, sales_parts, yearly_parts,
}
import ./plain { Plan }
import ./random_inputs { pick, random_name, random_plan }

fn two_fields(first: Shape, second: Shape) -> List<Part> {
  [:field(first), :literal("_"), :field(second), :literal("_"), :value("year", :digits)]
}

test "a named measure can't be kept, or be a key or the record number" {
  (keys, keep, record_number) = each<(List<Text>, List<Text>, Text?)>(
    (["store"], ["staff"], none),
    (["store", "staff"], [], none),
    (["store"], [], "staff"),
  )

  expect Layout.with_forms(mixed_forms(), keys, keep, record_number) fails :bad_form(
    1,
    :repeated_name("staff"),
  )
}

test "a measure of several words is named only as a whole" {
  parts = two_fields(:one_of(["net", "gross"]), :one_of(["sales"]))
  expect Layout.new(parts, ["store"], keep: ["net_sales"]) fails :repeated_name("net_sales")
  expect Layout.new(parts, ["store"], ["net.sales"], joiner: ".") fails :repeated_name("net.sales")
  _ = Layout.new(parts, ["store"], keep: ["net"])
  _ = Layout.new(parts, ["store"], keep: ["net_sales"], joiner: ".")
}

test "a measure that its form spells in two ways is still named" {
  parts = two_fields(:one_of(["a", "a_b"]), :one_of(["b_c", "c"]))
  expect Layout.new(parts, ["store"], keep: ["a_b_c"]) fails :repeated_name("a_b_c")
}

test "a field that would pass for a named measure has to be renamed" {
  any_measure: List<Part> = [:field(:text), :literal("#"), :value("till", :digits)]
  layout = each(mixed_layout(), Layout.with_forms([any_measure] + mixed_forms(), keys: ["store"]))
  expect refusal_message(() => layout.to_long(records(["store=A staff=4 sales_2023=1"])))
    == "staff can't be split, and would pass for a measurement: rename it"
}

test "a field that would pass for any other measure may be kept" {
  original = records(["store=A staff=4 sales_2023_north=1"])
  layout = sales_layout()
  expect refusal_message(() => layout.to_long(original))
    == "staff can't be split, and would pass for a measurement: list it in the layout's keep"
  expect Layout.new(sales_parts(), ["store"], keep: ["staff"]).to_long(original).records
    == records(["store=A staff=4 year=2023 region=north sales=1"])
}

test "a form names no measure if one of its :field parts isn't a list of words" {
  parts = two_fields(:one_of(["net"]), :text)
  expect Layout.new(parts, ["store"]).to_long(records(["store=A net_sales=1"])) fails :stray_field(
    "net_sales"
  )
  _ = Layout.new(parts, ["store"], keep: ["net_sales"])
}

test "of several fields with two jobs, a dimension is named first, then a key, then a kept field" {
  parts = yearly_parts(:one_of(["sales", "returns", "staff"]))
  expect Layout.new(parts, ["staff"], ["returns"], "sales") fails :repeated_name("staff")
  expect Layout.new(parts, ["store"], ["returns"], "sales") fails :repeated_name("returns")
  expect Layout.new(parts, ["staff"], keep: ["year"]) fails :repeated_name("year")
}

type Job = key | kept | record_number

fn with_job(plan: Plan, name: Text, job: Job) -> Plan {
  match job {
    :key => Plan { ..plan, keys: plan.keys + [name] }
    :kept => Plan { ..plan, keep: plan.keep + [name] }
    :record_number => Plan { ..plan, record_number: name }
  }
}

test "a measure can be given another job exactly when no form names it" {
  job = each(Job.all)
  var rng = random.new(1), rejected = 0, accepted = 0
  for _ in 0..1_000 {
    plan = random_plan(edit rng, 3)
    parts = pick(edit rng, plan.forms)
    name = random_name(edit rng, plan.long_parts(parts))

    // tests/layout.tests covers the fields that the layout adds to a row.
    is_added = (plan.dimension_names() + [plan.value_field]).has(name) or plan.record_number == name
    if is_added or (plan.keys + plan.keep).has(name) { continue }

    changed = with_job(plan, name, job)
    if plan.forms.find_where(form => plan.names(form, name)) is some(first) {
      expect changed.layout() fails :bad_form(first, :repeated_name(name))
      rejected += 1
    } else {
      _ = changed.layout()
      accepted += 1
    }
  }

  expect min(rejected, accepted) >= 50
}
