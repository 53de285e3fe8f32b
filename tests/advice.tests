// Following a refusal's advice, on random layouts.
import random
import reshape { Record }
import ./plain { Plan }
import ./random_inputs { pick, random_name, random_plan }

// Gives a record each of the layout's keys, so that it isn't refused for want of one.
fn with_keys(plan: Plan, take record: Record) -> Record {
  for key in plan.keys { record[key] = "x" }
  record
}

test "a stray field goes long once it's listed in keep, as its refusal advises" {
  form_count = each(1, 2)
  var rng = random.new(1), advised = 0
  for _ in 0..500 {
    plan = random_plan(edit rng, form_count)
    parts = pick(edit rng, plan.forms)
    for name in [random_name(edit rng, plan.long_parts(parts)), plan.value_field, "k", "n", "?"] {
      record = with_keys(plan, Map.of_pairs([(name, "x")]))
      _ = plan.layout().to_long([record]) catch refusal {
        :stray_field(stray) = refusal else continue
        mended = Plan { ..plan, keep: plan.keep + [stray] }
        expect mended.layout().to_long([record]).records[0].get(name) == "x"
        advised += 1
      }
    }
  }

  expect advised >= 100
}

test "a field that isn't a measure goes wide once it's listed in keep, as its refusal advises" {
  form_count = each(1, 2)
  var rng = random.new(1), advised = 0
  for _ in 0..500 {
    plan = random_plan(edit rng, form_count)
    parts = pick(edit rng, plan.forms)
    for name in [random_name(edit rng, parts), plan.value_field, "j", "n", "?"] {
      var row = with_keys(plan, Map.of_pairs([("k", "1"), (name, "x")]))
      if plan.record_number is some(number) { row[number] = "1" }

      _ = plan.layout().to_wide([row]) catch refusal {
        :not_a_measure(_, column) = refusal else continue
        mended = Plan { ..plan, keep: plan.keep + [column] }
        expect mended.layout().to_wide([row]).records[0].get(name) == "x"
        advised += 1
      }
    }
  }

  expect advised >= 100
}
