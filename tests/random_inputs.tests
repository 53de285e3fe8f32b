// Makes random layouts and records. Names are spelled from a few characters, so that they often
// collide or can be read two ways.
import random { Rng }
import reshape { Part, Record, Shape }
import ./plain { Plan }

const values: List<Text> = ["", "x", "x", "y", " x ", "X", "07"]

// The first is often a part of a name or a record number, and the second a value or a key.
pub const labels: List<Text> = ["1", "x"]

pub fn pick<T: Copy + Owned>(edit rng: Rng, items: [T]) -> T { items[rng.below(items.size)] }

fn some_of(edit rng: Rng, names: [Text]) -> List<Text> { names.filter(_ => rng.below(2) == 0) }

fn random_shape(edit rng: Rng) -> Shape {
  shapes: List<Shape> = [
    :text,
    :digits,
    :exact_digits(1),
    :without("_é"),
    :one_of(["a", "a_", "é", "k"]),
  ]
  pick(edit rng, shapes)
}

// A form with the dimension `first`, and perhaps with `second`.
fn random_form(edit rng: Rng, first: Str, second: Str, field_count: Int) -> List<Part> {
  var parts: List<Part> = [:value(first, random_shape(edit rng))]
  if rng.below(2) == 0 { parts.push(:value(second, random_shape(edit rng))) }
  for _ in 0..field_count { parts.push(:field(random_shape(edit rng))) }
  rng.shuffle(edit parts)
  for at in reverse 0..=parts.size {
    is_between = 0 < at < parts.size
    if rng.below(6) < if is_between { 4 } else { 1 } {
      parts.insert(at, :literal(pick<Text>(edit rng, ["_", "_", "é", ""])))
    }
  }

  parts
}

pub fn random_plan(edit rng: Rng, form_count: Int, total_label: Str? = none) -> Plan {
  field_count = rng.below(4)
  var forms: List<List<Part>> = [random_form(edit rng, "k", "j", field_count)]
  for _ in 1..form_count {
    (first, second) = pick<(Text, Text)>(edit rng, [("k", "j"), ("j", "k"), ("k", "i")])
    count = if field_count == 0 or rng.below(2) == 0 { field_count } else { 1 + rng.below(3) }
    forms.push(random_form(edit rng, first, second, count))
  }

  Plan {
    forms,
    keys: some_of(edit rng, ["id", "id2", "1_1"]),
    keep: some_of(edit rng, ["a_1", "a_a_1"]),
    record_number: if rng.below(3) == 0 { "n" } else { none },
    value_field: pick<Text>(edit rng, ["v", "v", "a_a", ""]),
    joiner: pick<Text>(edit rng, ["_", "_", ".", ""]),
    total_label,
  }
}

// A text that nearly always has this shape.
fn random_text(edit rng: Rng, shape: Shape) -> Text {
  if rng.below(30) == 0 { return pick<Text>(edit rng, ["", "_", "n", "id"]) }
  match shape {
    :text => pick<Text>(edit rng, ["a", "a", "1", "é", "a_1", " A"])
    :digits => pick<Text>(edit rng, ["1", "1", "01"])
    :exact_digits(_) => pick<Text>(edit rng, ["1", "2"])
    :without(_) => pick<Text>(edit rng, ["a", "1", "è"])
    :one_of(words) => pick(edit rng, words)
  }
}

pub fn random_name(edit rng: Rng, parts: [Part]) -> Text {
  texts = parts.map(part => match part {
    :literal(text) => copy text
    :value(_, shape) | :field(shape) => random_text(edit rng, shape)
  })

  texts.join("")
}

// A record with some of the listed fields, and some whose names are spelled in any of these forms.
pub fn random_record(edit rng: Rng, plan: Plan, forms: [List<Part>]) -> Record {
  var names = (plan.keys + plan.keep).filter(_ => rng.below(5) > 0)
  for _ in 0..rng.below(4) {
    parts = pick(edit rng, forms)
    names.push(random_name(edit rng, parts))
  }

  if rng.below(15) == 0 {
    names.push(pick<Text>(edit rng, ["k", "n", "a", "?", "a_a_a_a"]))
  }

  rng.shuffle(edit names)
  Map.of(names, name => {
    (copy name, pick(edit rng, if plan.keys.has(name) { values[..3] } else { values[..] }))
  })
}

pub fn random_row(edit rng: Rng, plan: Plan) -> Record {
  parts = pick(edit rng, plan.forms)
  var row = random_record(edit rng, plan, [plan.long_parts(parts)])
  for (name, shape) in plain.value_parts(parts) {
    if rng.below(30) > 0 { row[name] = random_text(edit rng, shape) }
  }

  if plan.total_label is some(label) {
    for name in plan.dimension_names() {
      if rng.below(if row.has(name) { 60 } else { 2 }) == 0 { row[name] = label }
    }
  }

  if plan.record_number is some(name) and rng.below(5) > 0 { row[name] = "{rng.below(2)}" }
  row
}
