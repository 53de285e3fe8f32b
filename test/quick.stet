// Checks that tables with long names or many forms go long and wide in a second or two.
import random
import reshape { Layout, Part, Record }

// Twice what a user is promised, since other scripts run beside this one.
const time_limit = 4s

data WrongAnswer { case: Text }

// Whether the record becomes `row_count` rows of `field_count` fields, and comes back, in time.
fn is_quick(case: Str, layout: Layout, record: Record, row_count: Int, field_count: Int) -> Bool {
  original: List<Record> = [record]

  // A busy machine may spoil one measurement.
  for _ in 0..2 {
    start = Clock.monotonic()
    long = layout.to_long(original)
    middle = Clock.monotonic()
    wide = layout.to_wide(long.records)
    end = Clock.monotonic()
    Console.print("{case}: long in {middle - start}, wide in {end - middle}")

    if long.records.size != row_count
        or long.records.any(row => row.size != field_count)
        or wide.records != original
        or long.ambiguous.size + long.conflicts.size + wide.ambiguous.size + wide.conflicts.size
          > 0 {
      fail WrongAnswer { case }
    }

    if max(middle - start, end - middle) <= time_limit { return true }
  }

  false
}

fn sequence_counts() -> Record {
  var rng = random.new(1), record = Record()
  record["sample"] = "A"
  for _ in 0..50_000 {
    var name = ""
    for _ in 0..1_500 { name.push_char(['A', 'C', 'G', 'T'][rng.below(4)]) }
    record[name] = "1"
  }

  record
}

// A layout with a form for each of `count` numbers.
fn layout_of(count: Int, form: fn(Int) -> List<Part>) -> Layout {
  Layout.with_forms(List.filled_by(count, n => form(n)), keys: ["id"])
}

// A record with `per_form` fields for each of `count` forms.
fn record_of(count: Int, per_form: Int, name: fn(Int, Int) -> Text) -> Record {
  var record = Record()
  record["id"] = "1"
  for n in 0..count {
    for i in 0..per_form { record[name(n, i)] = "1" }
  }

  record
}

const wording = "Thinking about your most recent visit to one of our stores in the last twelve "
  + "months, how satisfied or dissatisfied were you with each of the following?"

fn survey_is_quick() -> Bool {
  layout = layout_of(300, n => {
    [:field(:one_of(["Q{n}. {wording}"])), :literal(" - "), :value("item", :text)]
  })

  record = record_of(300, 10, (n, i) => "Q{n}. {wording} - item {i}")
  is_quick("a form for each question", layout, record, 10, 302)
}

fn measures_are_quick() -> Bool {
  rest: List<Part> = [
    :literal("_"),
    :value("year", :digits),
    :literal("_"),
    :value("region", :text),
  ]
  layout = layout_of(400, n => [Part.field(:one_of(["measure{n}"]))] + rest)
  record = record_of(400, 40, (n, i) => "measure{n}_{2000 + i}_north_east")
  is_quick("a form for each measure", layout, record, 40, 403)
}

fn main() -> u8 {
  counts = sequence_counts()
  any_text = Layout.new([:value("sequence", :text)], keys: ["sample"])
  no_gap = Layout.new([:value("sequence", :without("_"))], keys: ["sample"])
  results: List<Bool> = [
    is_quick("sequences", any_text, counts, 50_000, 3),
    is_quick("sequences without _", no_gap, counts, 50_000, 3),
    survey_is_quick(),
    measures_are_quick(),
  ]

  if results.has(false) { 1 } else { 0 }
}
