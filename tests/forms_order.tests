// Listing the same random forms in every order.
import random
import reshape { Conflict, Record, Refusal, Reshaped }
import ./helpers { in_order, revealing }
import ./plain { Plan }
import ./random_inputs { random_plan, random_record, random_row }

// All that a call gives, apart from the readings of its ambiguous names.
data Outcome { records: List<List<(Text, Text)>>, ambiguous: List<Text>, conflicts: List<Conflict> }

// Returns none if the call is refused.
fn outcome_of(call: fn() -> Reshaped fails Refusal) -> Outcome? {
  reshaped = call() catch _ { return none }
  Outcome {
    records: in_order(reshaped.records),
    ambiguous: reshaped.ambiguous.map(ambiguity => ambiguity.name),
    conflicts: reshaped.conflicts,
  }
}

fn outcomes(plan: Plan, records: [Record], rows: [Record]) -> List<Outcome?> {
  layout = plan.layout()
  [
    outcome_of(() => layout.to_long(records)),
    outcome_of(() => layout.to_wide(rows)),
    outcome_of(() => layout.to_wide_combining(rows, revealing)),
  ]
}

test "the order of the forms never changes the records, the reports or whether a call is refused" {
  label = each<Str?>(none, "x")
  var rng = random.new(1)
  for _ in 0..500 {
    plan = random_plan(edit rng, 3, label)
    records = List.filled_by(rng.below(4), _ => random_record(edit rng, plan, plan.forms))
    rows = List.filled_by(rng.below(5), _ => random_row(edit rng, plan))
    expected = outcomes(plan, records, rows)
    for order in [[0, 2, 1], [1, 0, 2], [1, 2, 0], [2, 0, 1], [2, 1, 0]] {
      reordered = Plan { ..plan, forms: order.map(form => plan.forms[form]) }
      expect outcomes(reordered, records, rows) == expected
    }
  }
}
