// A function that takes a closure is only proved for the closures that it's given. This file isn't
// part of the package's interface.

import ./reshape { Layout, Record, Refusal, Reshaped }

// Has `to_wide_combining` proved for a combiner that may give any answer to any question.
pub fn to_wide_by_table(
  layout: Layout,
  rows: [Record],
  answers: Map<(Text, List<Text>), Text>,
) -> Reshaped fails Refusal {
  layout.to_wide_combining(rows, (measure, values) => answers.get((copy measure, copy values)))
}
