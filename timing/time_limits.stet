// Checks that tables with long names or many forms go long and wide in a second or two.
// test/time_limits.sh builds and runs it.
import random
import reshape { Layout, Part, Record, Reshaped, Shape }
import ./round_trip { WrongAnswer, time_round_trip }

fn has_reports(result: Reshaped) -> Bool { result.ambiguous.size + result.conflicts.size > 0 }

// Whether the record becomes `row_count` rows of `field_count` fields, and comes back, in time. The
// usual limit is twice what a user is promised, since other scripts run beside this one.
fn is_in_time(
  case: Str,
  layout: Layout,
  record: Record,
  row_count: Int,
  field_count: Int,
  time_limit: Duration = 4s,
) -> Bool {
  original: List<Record> = [record]

  // A busy machine may spoil one measurement.
  for _ in 0..2 {
    trip = time_round_trip(case, layout, original)
    if trip.long.records.size != row_count
        or trip.long.records.any(row => row.size != field_count)
        or has_reports(trip.long)
        or has_reports(trip.wide) {
      fail WrongAnswer { case }
    }

    if trip.longest_time <= time_limit { return true }
  }

  false
}

fn sequence_counts() -> Record {
  var rng = random.new(1), record = Record()
  record["sample"] = "A"
  for _ in 0..50_000 {
    var name = ""
    for _ in 0..1_500 { name.push_char(['A', 'C', 'G', 'T'][rng.below(4)]) }
    record[name] = "1"
  }

  record
}

// A layout with a form for each of `count` numbers.
fn layout_of(count: Int, form: fn(Int) -> List<Part>) -> Layout {
  Layout.with_forms(List.filled_by(count, n => form(n)), keys: ["id"])
}

// A record with `per_form` fields for each of `count` forms.
fn record_of(count: Int, per_form: Int, name: fn(Int, Int) -> Text) -> Record {
  var record = Record()
  record["id"] = "1"
  for n in 0..count {
    for i in 0..per_form { record[name(n, i)] = "1" }
  }

  record
}

const wording = "Thinking about your most recent visit to one of our stores in the last twelve "
  + "months, how satisfied or dissatisfied were you with each of the following?"

fn survey_is_in_time() -> Bool {
  layout = layout_of(300, n => {
    [:field(:one_of(["Q{n}. {wording}"])), :literal(" - "), :value("item", :text)]
  })

  record = record_of(300, 10, (n, i) => "Q{n}. {wording} - item {i}")
  is_in_time("a form for each question", layout, record, 10, 302, time_limit: 2s)
}

fn measures_are_in_time() -> Bool {
  rest: List<Part> = [
    :literal("_"),
    :value("year", :digits),
    :literal("_"),
    :value("region", :text),
  ]
  layout = layout_of(400, n => [Part.field(:one_of(["measure{n}"]))] + rest)
  record = record_of(400, 40, (n, i) => "measure{n}_{2000 + i}_north_east")
  is_in_time("a form for each measure", layout, record, 40, 403, time_limit: 2s)
}

type Place = first | middle | last
type Job = measure | dimension
type Length = short | long

// The forms differ only at the end of one word, which may be anywhere in a name and have any job.
fn forms_are_in_time(place: Place, job: Job, length: Length) -> Bool {
  (stem, per_form) = if length is :short { ("measure", 40) } else { (wording, 10) }
  layout = layout_of(400, n => {
    word = Shape.one_of(["{stem}{n}."])
    var parts: List<Part> = [:value("year", :digits), :value("region", :text)]
    parts.insert(Int(place), if job is :measure { :field(word) } else { :value("word", word) })
    [parts[0], :literal("_"), parts[1], :literal("_"), parts[2]]
  })

  record = record_of(400, per_form, (n, i) => {
    var texts: List<Text> = ["{2000 + i}", "north_east"]
    texts.insert(Int(place), "{stem}{n}.")
    texts.join("_")
  })

  (row_count, field_count) = if job is :measure { (per_form, 403) } else { (400 * per_form, 5) }
  is_in_time("a {length.name} {job.name}, {place.name}", layout, record, row_count, field_count)
}

fn main() -> u8 {
  counts = sequence_counts()
  any_text = Layout.new([:value("sequence", :text)], keys: ["sample"])
  no_gap = Layout.new([:value("sequence", :without("_"))], keys: ["sample"])
  var results: List<Bool> = [
    is_in_time("sequences", any_text, counts, 50_000, 3),
    is_in_time("sequences without _", no_gap, counts, 50_000, 3),
    survey_is_in_time(),
    measures_are_in_time(),
  ]

  for place in Place.all {
    for job in Job.all {
      for length in Length.all { results.push(forms_are_in_time(place, job, length)) }
    }
  }

  if results.has(false) { 1 } else { 0 }
}
