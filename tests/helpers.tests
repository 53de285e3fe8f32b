import reshape { Layout, Part, Record, Refusal, Reshaped, Shape }

// The parts of a name such as sales_2023_north.
pub fn sales_parts(measure: Shape = :text, year: Shape = :digits) -> List<Part> {
  [:field(measure), :literal("_"), :value("year", year), :literal("_"), :value("region", :text)]
}

pub fn sales_layout() -> Layout { Layout.new(sales_parts(), keys: ["store"]) }

// Only sales and returns are measures, so a field of any other name is a plain column.
pub fn strict_layout(keep: [Text] = []) -> Layout {
  Layout.new(sales_parts(measure: :one_of(["sales", "returns"])), keys: ["store"], keep: keep)
}

// Any part may hold an underscore, so a name with a third underscore is ambiguous.
pub fn loose_layout() -> Layout { Layout.new(sales_parts(year: :text), keys: ["store"]) }

// The parts of a name such as staff_2023.
pub fn yearly_parts(measure: Shape) -> List<Part> {
  [:field(measure), :literal("_"), :value("year", :digits)]
}

// Sales and returns by year and region, and then sales and staff by year alone.
pub fn mixed_forms() -> List<List<Part>> {
  [sales_parts(measure: :one_of(["sales", "returns"])), yearly_parts(:one_of(["sales", "staff"]))]
}

pub fn mixed_layout(more_forms: [List<Part>] = []) -> Layout {
  Layout.with_forms(mixed_forms() + more_forms, keys: ["store"])
}

// A name such as sales_2023_q1, which `sales_parts` also matches.
pub fn quarterly_parts() -> List<Part> {
  yearly_parts(:one_of(["sales"])) + [:literal("_"), :value("quarter", :one_of(["q1", "q2"]))]
}

// Names such as new_sp_m014, whose diagnosis has this shape, and then ones such as newrel_m014.
pub fn cases_layout(diagnosis: Shape) -> Layout {
  group: List<Part> = [:literal("_"), :value("sex", :one_of(["m", "f"])), :value("age", :digits)]
  usual: List<Part> = [:literal("new_"), :value("diagnosis", diagnosis)]
  relapse: List<Part> = [:literal("new"), :value("diagnosis", :one_of(["rel"]))]
  Layout.with_forms([usual + group, relapse + group], keys: ["country"], value_field: "cases")
}

// Reads a record from each line, such as "store=A sales=10 returns=".
pub fn records(lines: [Str]) -> List<Record> {
  lines.map(line => Map.of(line.words().list(), field => {
    (name, value) = field.cut('=')
    (copy name, copy (value else panic("a field needs an =")))
  }))
}

// Lists each record's fields, since `==` on records ignores their order.
pub fn in_order(all: [Record]) -> List<List<(Text, Text)>> { all.map(record => record.into_list()) }

// A combiner whose answer shows all that it was given, and may be empty or none.
pub fn revealing(measure: Str, given: [Text]) -> Text? {
  match given[0] {
    "y" => none
    "" => ""
    else => "{measure}:{given.join(";")}"
  }
}

// The message that a call is refused with, or none if it isn't refused.
pub fn refusal_message(call: fn() -> Reshaped fails Refusal) -> Text? {
  _ = call() catch refusal { return "{refusal}" }
  none
}

// The wide records go long as these rows, with their fields in this order, and come back. Neither
// direction reports anything.
pub fn expect_round_trip(layout: Layout, wide_lines: [Str], long_lines: [Str]) {
  long = layout.to_long(records(wide_lines))
  expect in_order(long.records) == in_order(records(long_lines))
  expect long.ambiguous.is_empty() and long.conflicts.is_empty()

  wide = layout.to_wide(long.records)
  expect wide.records == records(wide_lines)
  expect wide.ambiguous.is_empty() and wide.conflicts.is_empty()
}
