// Checks that tables with long names go long and wide in a second or two.
import random
import reshape { Layout, Record }

// Twice what a user is promised, since other scripts run beside this one.
const time_limit = 4s

data WrongAnswer { case: Text }

// Whether the record becomes `row_count` rows of `field_count` fields, and comes back, in time.
fn is_quick(case: Str, layout: Layout, record: Record, row_count: Int, field_count: Int) -> Bool {
  original: List<Record> = [record]

  // A busy machine may spoil one measurement.
  for _ in 0..2 {
    start = Clock.monotonic()
    long = layout.to_long(original)
    middle = Clock.monotonic()
    wide = layout.to_wide(long.records)
    end = Clock.monotonic()
    Console.print("{case}: long in {middle - start}, wide in {end - middle}")

    if long.records.size != row_count
        or long.records.any(row => row.size != field_count)
        or wide.records != original
        or long.ambiguous.size + long.conflicts.size + wide.ambiguous.size + wide.conflicts.size
          > 0 {
      fail WrongAnswer { case }
    }

    if max(middle - start, end - middle) <= time_limit { return true }
  }

  false
}

fn sequence_counts() -> Record {
  var rng = random.new(1), record = Record()
  record["sample"] = "A"
  for _ in 0..50_000 {
    var name = ""
    for _ in 0..1_500 { name.push_char(['A', 'C', 'G', 'T'][rng.below(4)]) }
    record[name] = "1"
  }

  record
}

fn main() -> u8 {
  counts = sequence_counts()
  any_text = Layout.new([:value("sequence", :text)], keys: ["sample"])
  no_gap = Layout.new([:value("sequence", :without("_"))], keys: ["sample"])
  results: List<Bool> = [
    is_quick("sequences", any_text, counts, 50_000, 3),
    is_quick("sequences without _", no_gap, counts, 50_000, 3),
  ]

  if results.has(false) { 1 } else { 0 }
}
