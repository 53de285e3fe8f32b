// Compares the package with the plain version, on random layouts and records. Names are spelled
// from a few characters, so that they often collide or can be read two ways.
import random { Rng }
import reshape { Ambiguity, Conflict, Part, Record, Refusal, Reshaped, Shape }
import ./helpers { in_order }
import ./plain { Expected, Plan }

const values: List<Text> = ["", "x", "x", "y", " x ", "X", "07"]

// The first is often a part of a name or a record number, and the second a value or a key.
const labels: List<Text> = ["1", "x"]

fn pick<T: Copy + Owned>(edit rng: Rng, items: [T]) -> T { items[rng.below(items.size)] }

fn some_of(edit rng: Rng, names: [Text]) -> List<Text> { names.filter(_ => rng.below(2) == 0) }

fn random_shape(edit rng: Rng) -> Shape {
  shapes: List<Shape> = [
    :text,
    :digits,
    :exact_digits(1),
    :without("_é"),
    :one_of(["a", "a_", "é", "k"]),
  ]
  pick(edit rng, shapes)
}

// A form with the dimension `first`, and perhaps with `second`.
fn random_form(edit rng: Rng, first: Str, second: Str, field_count: Int) -> List<Part> {
  var parts: List<Part> = [:value(first, random_shape(edit rng))]
  if rng.below(2) == 0 { parts.push(:value(second, random_shape(edit rng))) }
  for _ in 0..field_count { parts.push(:field(random_shape(edit rng))) }
  rng.shuffle(edit parts)
  for at in reverse 0..=parts.size {
    is_between = 0 < at < parts.size
    if rng.below(6) < if is_between { 4 } else { 1 } {
      parts.insert(at, :literal(pick<Text>(edit rng, ["_", "_", "é", ""])))
    }
  }

  parts
}

fn random_plan(edit rng: Rng, form_count: Int, total_label: Str? = none) -> Plan {
  field_count = rng.below(4)
  var forms: List<List<Part>> = [random_form(edit rng, "k", "j", field_count)]
  for _ in 1..form_count {
    (first, second) = pick<(Text, Text)>(edit rng, [("k", "j"), ("j", "k"), ("k", "i")])
    count = if field_count == 0 or rng.below(2) == 0 { field_count } else { 1 + rng.below(3) }
    forms.push(random_form(edit rng, first, second, count))
  }

  Plan {
    forms,
    keys: some_of(edit rng, ["id", "id2", "1_1"]),
    keep: some_of(edit rng, ["a_1", "a_a_1"]),
    record_number: if rng.below(3) == 0 { "n" } else { none },
    value_field: pick<Text>(edit rng, ["v", "v", "a_a", ""]),
    joiner: pick<Text>(edit rng, ["_", "_", ".", ""]),
    total_label,
  }
}

// A text that nearly always has this shape.
fn random_text(edit rng: Rng, shape: Shape) -> Text {
  if rng.below(30) == 0 { return pick<Text>(edit rng, ["", "_", "n", "id"]) }
  match shape {
    :text => pick<Text>(edit rng, ["a", "a", "1", "é", "a_1", " A"])
    :digits => pick<Text>(edit rng, ["1", "1", "01"])
    :exact_digits(_) => pick<Text>(edit rng, ["1", "2"])
    :without(_) => pick<Text>(edit rng, ["a", "1", "è"])
    :one_of(words) => pick(edit rng, words)
  }
}

fn random_name(edit rng: Rng, parts: [Part]) -> Text {
  texts = parts.map(part => match part {
    :literal(text) => copy text
    :value(_, shape) | :field(shape) => random_text(edit rng, shape)
  })

  texts.join("")
}

// A record with some of the listed fields, and some whose names are spelled in any of these forms.
fn random_record(edit rng: Rng, plan: Plan, forms: [List<Part>]) -> Record {
  var names = (plan.keys + plan.keep).filter(_ => rng.below(5) > 0)
  for _ in 0..rng.below(4) {
    parts = pick(edit rng, forms)
    names.push(random_name(edit rng, parts))
  }

  if rng.below(15) == 0 {
    names.push(pick<Text>(edit rng, ["k", "n", "a", "?", "a_a_a_a"]))
  }

  rng.shuffle(edit names)
  Map.of(names, name => {
    (copy name, pick(edit rng, if plan.keys.has(name) { values[..3] } else { values[..] }))
  })
}

fn random_row(edit rng: Rng, plan: Plan) -> Record {
  parts = pick(edit rng, plan.forms)
  var row = random_record(edit rng, plan, [plan.long_parts(parts)])
  for (name, shape) in plain.value_parts(parts) {
    if rng.below(30) > 0 { row[name] = random_text(edit rng, shape) }
  }

  if plan.total_label is some(label) {
    for name in plan.dimension_names() {
      if rng.below(if row.has(name) { 60 } else { 2 }) == 0 { row[name] = label }
    }
  }

  if plan.record_number is some(name) and rng.below(5) > 0 { row[name] = "{rng.below(2)}" }
  row
}

fn expect_same(plan: Plan, actual: Reshaped, expected: Expected) {
  expect expected.refusals == []
  expect actual.records == expected.records
  expect actual.conflicts == expected.conflicts
  expect actual.ambiguous.map(ambiguity => ambiguity.name).sorted()
    == expected.ambiguous.keys().sorted()

  for ambiguity in actual.ambiguous { expect_real(plan, ambiguity) }
}

fn expect_real(plan: Plan, ambiguity: Ambiguity) {
  expect (ambiguity.forms is none) == (plan.forms.size == 1)
  (a, b) = ambiguity.forms else (0, 0)
  expect a < b or (a == b and ambiguity.first != ambiguity.second)

  as_measure = plain.readings(plan.long_parts(plan.forms[a]), ambiguity.name)
  all = plan.readings(ambiguity.name) + as_measure.map(texts => (a, copy texts))
  expect all.has((a, ambiguity.first)) and all.has((b, ambiguity.second))
}

// How many runs met each kind of outcome, so that the inputs can't quietly become too tame.
type Tally { refused: Int = 0, reshaped: Int = 0, ambiguous: Int = 0, contested: Int = 0 }

fn Tally.add(edit self, input: [Record], expected: Expected) {
  if not expected.refusals.is_empty() {
    @refused += 1
    return
  }

  if expected.records != input { @reshaped += 1 }
  if not expected.ambiguous.is_empty() { @ambiguous += 1 }
  if not expected.conflicts.is_empty() { @contested += 1 }
}

fn Tally.least(self) -> Int { min(min(@refused, @reshaped), min(@ambiguous, @contested)) }

fn compare_long(seed: Int, runs: Int, form_count: Int, label: Str? = none) -> Tally {
  var rng = random.new(seed), tally = Tally {}
  for _ in 0..runs {
    plan = random_plan(edit rng, form_count, label)
    records = List.filled_by(rng.below(5), _ => random_record(edit rng, plan, plan.forms))
    expected = plan.to_long(records)
    tally.add(records, expected)

    layout = plan.layout()
    long = layout.to_long(records) catch refusal {
      expect expected.refusals.has(refusal)
      continue
    }

    expect_same(plan, long, expected)

    // What goes long is never refused on the way back, and meets just the conflicts it was told of.
    wide = layout.to_wide(long.records)
    expect wide.conflicts.size == long.conflicts.size
    for early in long.conflicts {
      expect wide.conflicts.any(late => late.keys == early.keys and late.field == early.field)
    }

    if plan.record_number is not none or wide.records.size == records.size {
      expect wide.records == records
    }
  }

  tally
}

// Its answer shows all that it was given, and may be empty or none.
fn revealing(measure: Str, given: [Text]) -> Text? {
  match given[0] {
    "y" => none
    "" => ""
    else => "{measure}:{given.join(";")}"
  }
}

fn compare_wide(seed: Int, runs: Int, form_count: Int, label: Str? = none) -> Tally {
  var rng = random.new(seed), tally = Tally {}
  for _ in 0..runs {
    plan = random_plan(edit rng, form_count, label)
    rows = List.filled_by(rng.below(7), _ => random_row(edit rng, plan))
    expected = plan.to_wide(rows, (_, _) => none)
    tally.add(rows, expected)

    layout = plan.layout()
    wide = layout.to_wide(rows) catch refusal {
      expect expected.refusals.has(refusal)
      continue
    }

    expect_same(plan, wide, expected)
    expect_same(plan, layout.to_wide_combining(rows, revealing), plan.to_wide(rows, revealing))
  }

  tally
}

test "going long agrees with the plain version, and comes back" {
  expect compare_long(1, 2_000, form_count: each(1..=3)).least() >= 100
}

test "going wide agrees with the plain version, with and without a combiner" {
  expect compare_wide(1, 2_000, form_count: each(1..=3)).least() >= 100
}

test "both directions agree with the plain version from any seed" (seed: Int) {
  for form_count in 1..=3 {
    _ = compare_long(seed, 5, form_count)
    _ = compare_wide(seed, 5, form_count)
  }
}

test "going long with a label agrees with the plain version, and comes back" {
  expect compare_long(1, 2_000, form_count: each(1..=3), label: each(labels)).least() >= 50
}

test "going wide with a label agrees with the plain version" {
  expect compare_wide(1, 2_000, form_count: each(1..=3), label: each(labels)).least() >= 50
}

// All that a call gives, in order, or its refusal's message.
fn answer_of(call: fn() -> Reshaped fails Refusal) -> Text {
  reshaped = call() catch refusal { return "{refusal}" }
  "{in_order(reshaped.records)} {reshaped.ambiguous} {reshaped.conflicts}"
}

test "going wide gives the same answer whether a dimension is labeled or left out" {
  (form_count, label) = (each(1..=3), each(labels))
  var rng = random.new(1), labeled = 0
  for _ in 0..500 {
    plan = random_plan(edit rng, form_count, label)
    rows = List.filled_by(rng.below(7), _ => random_row(edit rng, plan))
    bare_rows = rows.map(row => plan.without_labels(row))
    if bare_rows != rows { labeled += 1 }

    // Once the labels are gone, it doesn't matter whether the layout has one.
    layout = plan.layout()
    for other in [plan.layout(), (Plan { ..plan, total_label: none }).layout()] {
      expect answer_of(() => layout.to_wide(rows)) == answer_of(() => other.to_wide(bare_rows))
      expect answer_of(() => layout.to_wide_combining(rows, revealing))
        == answer_of(() => other.to_wide_combining(bare_rows, revealing))
    }
  }

  expect labeled >= 50
}

// All that a call gives, apart from the readings of its ambiguous names.
data Outcome { records: List<List<(Text, Text)>>, ambiguous: List<Text>, conflicts: List<Conflict> }

// Returns none if the call is refused.
fn outcome_of(call: fn() -> Reshaped fails Refusal) -> Outcome? {
  reshaped = call() catch _ { return none }
  Outcome {
    records: in_order(reshaped.records),
    ambiguous: reshaped.ambiguous.map(ambiguity => ambiguity.name),
    conflicts: reshaped.conflicts,
  }
}

fn outcomes(plan: Plan, records: [Record], rows: [Record]) -> List<Outcome?> {
  layout = plan.layout()
  [
    outcome_of(() => layout.to_long(records)),
    outcome_of(() => layout.to_wide(rows)),
    outcome_of(() => layout.to_wide_combining(rows, revealing)),
  ]
}

test "the order of the forms never changes the records, the reports or whether a call is refused" {
  label = each<Str?>(none, "x")
  var rng = random.new(1)
  for _ in 0..500 {
    plan = random_plan(edit rng, 3, label)
    records = List.filled_by(rng.below(4), _ => random_record(edit rng, plan, plan.forms))
    rows = List.filled_by(rng.below(5), _ => random_row(edit rng, plan))
    expected = outcomes(plan, records, rows)
    for order in [[0, 2, 1], [1, 0, 2], [1, 2, 0], [2, 0, 1], [2, 1, 0]] {
      reordered = Plan { ..plan, forms: order.map(form => plan.forms[form]) }
      expect outcomes(reordered, records, rows) == expected
    }
  }
}

test "a measurement's wide name has just the dimensions that its row had" {
  var rng = random.new(1), checked = 0
  for _ in 0..1_000 {
    plan = random_plan(edit rng, 3)
    row = random_row(edit rng, plan)
    wide = plan.layout().to_wide([row]) catch Refusal(_) { continue }
    for name, _ in wide.records[0] {
      if row.has(name) { continue }

      in_name = plan.readings(name).map(((form, texts)) => plain.split(plan.forms[form], texts).0)
      expect in_name.has(plan.dimensions_of(row))
      checked += 1
    }
  }

  expect checked >= 300
}

type Job = key | kept | record_number

fn with_job(plan: Plan, name: Text, job: Job) -> Plan {
  match job {
    :key => Plan { ..plan, keys: plan.keys + [name] }
    :kept => Plan { ..plan, keep: plan.keep + [name] }
    :record_number => Plan { ..plan, record_number: name }
  }
}

test "a measure can be given another job exactly when no form names it" {
  job = each(Job.all)
  var rng = random.new(1), rejected = 0, accepted = 0
  for _ in 0..1_000 {
    plan = random_plan(edit rng, 3)
    parts = pick(edit rng, plan.forms)
    name = random_name(edit rng, plan.long_parts(parts))

    // tests/layout.tests covers the fields that the layout adds to a row.
    is_added = (plan.dimension_names() + [plan.value_field]).has(name) or plan.record_number == name
    if is_added or (plan.keys + plan.keep).has(name) { continue }

    changed = with_job(plan, name, job)
    if plan.forms.find_where(form => plan.names(form, name)) is some(first) {
      expect changed.layout() fails :bad_form(first, :repeated_name(name))
      rejected += 1
    } else {
      _ = changed.layout()
      accepted += 1
    }
  }

  expect min(rejected, accepted) >= 50
}

// Gives a record each of the layout's keys, so that it isn't refused for want of one.
fn with_keys(plan: Plan, take record: Record) -> Record {
  for key in plan.keys { record[key] = "x" }
  record
}

test "a stray field goes long once it's listed in keep, as its refusal advises" {
  form_count = each(1, 2)
  var rng = random.new(1), advised = 0
  for _ in 0..500 {
    plan = random_plan(edit rng, form_count)
    parts = pick(edit rng, plan.forms)
    for name in [random_name(edit rng, plan.long_parts(parts)), plan.value_field, "k", "n", "?"] {
      record = with_keys(plan, Map.of_pairs([(name, "x")]))
      _ = plan.layout().to_long([record]) catch refusal {
        :stray_field(stray) = refusal else continue
        mended = Plan { ..plan, keep: plan.keep + [stray] }
        expect mended.layout().to_long([record]).records[0].get(name) == "x"
        advised += 1
      }
    }
  }

  expect advised >= 100
}

test "a field that isn't a measure goes wide once it's listed in keep, as its refusal advises" {
  form_count = each(1, 2)
  var rng = random.new(1), advised = 0
  for _ in 0..500 {
    plan = random_plan(edit rng, form_count)
    parts = pick(edit rng, plan.forms)
    for name in [random_name(edit rng, parts), plan.value_field, "j", "n", "?"] {
      var row = with_keys(plan, Map.of_pairs([("k", "1"), (name, "x")]))
      if plan.record_number is some(number) { row[number] = "1" }

      _ = plan.layout().to_wide([row]) catch refusal {
        :not_a_measure(_, column) = refusal else continue
        mended = Plan { ..plan, keep: plan.keep + [column] }
        expect mended.layout().to_wide([row]).records[0].get(name) == "x"
        advised += 1
      }
    }
  }

  expect advised >= 100
}
