// Going wide with rows that have no measure, and so no name to put their dimensions in.
import reshape/combine
import ./helpers { records, strict_layout }

test "a row whose only measure is misspelled is refused, with or without a combiner" {
  rows =
    records(["store=A year=2023 region=north sales=5", "store=A year=2024 region=north Sales=10"])

  expect strict_layout().to_wide(rows) fails _
  expect strict_layout().to_wide_combining(rows, combine.sum) fails _
}
