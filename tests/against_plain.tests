// Compares the package with the plain version, on random layouts and records.
import random
import reshape { Ambiguity, Record, Reshaped }
import ./helpers { revealing }
import ./plain { Expected, Plan }
import ./random_inputs { labels, random_plan, random_record, random_row }

fn expect_same(plan: Plan, actual: Reshaped, expected: Expected) {
  expect expected.refusals == []
  expect actual.records == expected.records
  expect actual.conflicts == expected.conflicts
  expect actual.ambiguous.map(ambiguity => ambiguity.name).sorted()
    == expected.ambiguous.keys().sorted()

  for ambiguity in actual.ambiguous { expect_real(plan, ambiguity) }
}

fn expect_real(plan: Plan, ambiguity: Ambiguity) {
  expect (ambiguity.forms is none) == (plan.forms.size == 1)
  (a, b) = ambiguity.forms else (0, 0)
  expect a < b or (a == b and ambiguity.first != ambiguity.second)

  as_measure = plain.readings(plan.long_parts(plan.forms[a]), ambiguity.name)
  all = plan.readings(ambiguity.name) + as_measure.map(texts => (a, copy texts))
  expect all.has((a, ambiguity.first)) and all.has((b, ambiguity.second))
}

// How many runs met each kind of outcome, so that the inputs can't quietly become too tame.
type Tally { refused: Int = 0, reshaped: Int = 0, ambiguous: Int = 0, contested: Int = 0 }

fn Tally.add(edit self, input: [Record], expected: Expected) {
  if not expected.refusals.is_empty() {
    @refused += 1
    return
  }

  if expected.records != input { @reshaped += 1 }
  if not expected.ambiguous.is_empty() { @ambiguous += 1 }
  if not expected.conflicts.is_empty() { @contested += 1 }
}

fn Tally.least(self) -> Int { min(min(@refused, @reshaped), min(@ambiguous, @contested)) }

fn compare_long(seed: Int, runs: Int, form_count: Int, label: Str? = none) -> Tally {
  var rng = random.new(seed), tally = Tally {}
  for _ in 0..runs {
    plan = random_plan(edit rng, form_count, label)
    records = List.filled_by(rng.below(5), _ => random_record(edit rng, plan, plan.forms))
    expected = plan.to_long(records)
    tally.add(records, expected)

    layout = plan.layout()
    long = layout.to_long(records) catch refusal {
      expect expected.refusals.has(refusal)
      continue
    }

    expect_same(plan, long, expected)

    // What goes long is never refused on the way back, and meets just the conflicts it was told of.
    wide = layout.to_wide(long.records)
    expect wide.conflicts.size == long.conflicts.size
    for early in long.conflicts {
      expect wide.conflicts.any(late => late.keys == early.keys and late.field == early.field)
    }

    if plan.record_number is not none or wide.records.size == records.size {
      expect wide.records == records
    }
  }

  tally
}

fn compare_wide(seed: Int, runs: Int, form_count: Int, label: Str? = none) -> Tally {
  var rng = random.new(seed), tally = Tally {}
  for _ in 0..runs {
    plan = random_plan(edit rng, form_count, label)
    rows = List.filled_by(rng.below(7), _ => random_row(edit rng, plan))
    expected = plan.to_wide(rows, (_, _) => none)
    tally.add(rows, expected)

    layout = plan.layout()
    wide = layout.to_wide(rows) catch refusal {
      expect expected.refusals.has(refusal)
      continue
    }

    expect_same(plan, wide, expected)
    expect_same(plan, layout.to_wide_combining(rows, revealing), plan.to_wide(rows, revealing))
  }

  tally
}

test "going long agrees with the plain version, and comes back" {
  expect compare_long(1, 2_000, form_count: each(1..=3)).least() >= 100
}

test "going wide agrees with the plain version, with and without a combiner" {
  expect compare_wide(1, 2_000, form_count: each(1..=3)).least() >= 100
}

test "both directions agree with the plain version from any seed" (seed: Int) {
  for form_count in 1..=3 {
    _ = compare_long(seed, 5, form_count)
    _ = compare_wide(seed, 5, form_count)
  }
}

test "going long with a label agrees with the plain version, and comes back" {
  expect compare_long(1, 2_000, form_count: each(1..=3), label: each(labels)).least() >= 50
}

test "going wide with a label agrees with the plain version" {
  expect compare_wide(1, 2_000, form_count: each(1..=3), label: each(labels)).least() >= 50
}
