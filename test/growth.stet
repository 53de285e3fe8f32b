// Checks that time doesn't grow much faster than it should. Each case is run once on a large input,
// and on enough small ones to take as long, so the machine's speed doesn't matter.
import reshape { Layout, Part, Record, Shape }
import reshape/combine
import /timing/round_trip { WrongAnswer }

const scale = 16
const max_slowdown = 4.0

// How fast a case's time may grow: in proportion to its size to this power.
table Growth | power: Size {
  linear     | 1
  quadratic  | 2
}

// Whether the time of `run` grows no faster than it's allowed to. `run` takes a size, and returns
// whether it got the right answer.
fn grows_gently<E>(case: Str, size: Int, allowed: Growth, run: fn(Int) -> Bool fails E) -> Bool {
  // A busy machine may spoil one measurement.
  for _ in 0..3 {
    start = Clock.monotonic()
    for _ in 0..scale.pow(allowed.power) { _ = run(size / scale) }
    middle = Clock.monotonic()
    if not run(size) { fail WrongAnswer { case } }

    slowdown = (Clock.monotonic() - middle).float_seconds() / (middle - start).float_seconds()
    Console.print("{case}: {slowdown.to_fixed(1)} times as long as expected")
    if slowdown <= max_slowdown { return true }
  }

  false
}

fn by_year(keep: [Text] = []) -> Layout {
  Layout.new([:field(:text), :literal("_"), :value("year", :text)], keys: ["store"], keep: keep)
}

fn record_of(prefix: Str, field_count: Int) -> Record {
  var record = Record()
  record["store"] = "A"
  for n in 0..field_count { record["{prefix}{n}"] = "1" }
  record
}

fn repeated_record(size: Int) -> Bool {
  by_year().to_long(List.filled(2, record_of("x_", size))).conflicts.size == size
}

fn repeated_row(size: Int) -> Bool {
  var row = record_of("x", size)
  row["year"] = "2023"
  by_year().to_wide(List.filled(2, row)).conflicts.size == size
}

fn crowded_cell(size: Int) -> Bool {
  long = by_year().to_long(List.filled(size, record_of("x_", 1)))
  by_year().to_wide(long.records).conflicts[0].contenders.size == size
}

fn comes_back(layout: Layout, records: [Record]) -> Bool {
  layout.to_wide(layout.to_long(records).records).records == records
}

fn many_records(size: Int) -> Bool {
  records: List<Record> =
    List.filled_by(size, n => Map.of_pairs([("store", "{n}"), ("x_{n}", "1")]))
  comes_back(by_year(), records)
}

fn split_fields(size: Int) -> Bool { comes_back(by_year(), [record_of("x_", size)]) }

fn ambiguous_fields(size: Int) -> Bool { comes_back(by_year(), [record_of("x_y_", size)]) }

fn kept_fields(size: Int) -> Bool {
  record = record_of("x", size)
  comes_back(by_year(keep: record.keys()), [record])
}

// Each form has a name and a dimension of its own. This may be quadratic, since each name is tried
// in every form.
fn many_forms(size: Int) -> Bool {
  forms: List<List<Part>> =
    List.filled_by(size, n => [:literal("x"), :value("d{n}", :one_of(["{n}"]))])
  comes_back(Layout.with_forms(forms, keys: ["store"]), [record_of("x", size)])
}

// The words grow with the name. This may be quadratic, since a word may be tried at each place in
// the name, and each try reads the whole word.
fn long_choices(size: Int) -> Bool {
  questions = List.filled_by(50, n => "q".repeat(size) + "{n}?")
  layout = Layout.new([:field(:one_of(questions)), :value("who", :text)], keys: [])
  layout.read_name(questions[7] + "ann") == :one([questions[7], "ann"])
}

type ShapeKind = text | digits | exact_digits | without | one_of

// A shape of this kind that allows a run of `size` ones.
fn ShapeKind.shape(self, size: Int) -> Shape {
  match self {
    :text => :text
    :digits => :digits
    :exact_digits => :exact_digits(size)
    :without => :without("_")
    :one_of => :one_of(List.filled_by(50, n => "{n}".pad_start(size, '1')))
  }
}

// Nearly every stretch of this name fits each shape, or only just fails to. This may be quadratic
// as `long_choices` may, since an :exact_digits or a :one_of grows with the name.
fn adjacent_shapes(first: ShapeKind, second: ShapeKind, size: Int) -> Bool {
  layout = Layout.new([:field(first.shape(size)), :value("k", second.shape(size))], keys: [])
  layout.read_name("1".repeat(2 * size)) is not :unmatched
}

// Each shape fits nearly anywhere in these names. This has to be linear, since the shapes stay
// small while the names grow, so trying one at each place costs no more in a longer name.
fn long_names(kinds: [ShapeKind], size: Int) -> Bool {
  parts: List<Part> = List.filled_by(kinds.size, i => :value("d{i}", kinds[i].shape(2)))
  var record = record_of("x", 0)
  for n in 0..50 {
    record["1".repeat(size) + "{n}"] = "1"
    record["1".repeat(size) + "{n}_"] = "1"
  }

  comes_back(Layout.new(parts, keys: ["store"]), [record])
}

type LongSide = whole | fraction

// Adds one long number to many short ones that cancel out, after this percentage of them.
fn lopsided_sum(side: LongSide, percent: Int, size: Int) -> Bool {
  digits = "7".repeat(size)
  long = if side is :whole { "{digits}.5" } else { "5.{digits}" }
  var values: List<Text> = List.filled_by(size, n => if n % 2 == 0 { "1.5" } else { "-1.5" })
  values.insert(size * percent / 100, long)
  combine.sum("x", values) == long
}

fn main() -> u8 {
  var results: List<Bool> = [
    grows_gently("a repeated record", 64_000, :linear, repeated_record),
    grows_gently("a repeated row", 64_000, :linear, repeated_row),
    grows_gently("a crowded cell", 64_000, :linear, crowded_cell),
    grows_gently("many records", 64_000, :linear, many_records),
    grows_gently("many fields to split", 64_000, :linear, split_fields),
    grows_gently("many ambiguous fields", 64_000, :linear, ambiguous_fields),
    grows_gently("many kept fields", 64_000, :linear, kept_fields),
    grows_gently("many forms", 800, :quadratic, many_forms),
    grows_gently("long choices", 4_000, :quadratic, long_choices),
  ]

  for first in ShapeKind.all {
    for second in ShapeKind.all {
      case = "{first.name} and then {second.name}"
      results.push(
        grows_gently(case, 1_600, :quadratic, size => adjacent_shapes(first, second, size))
      )
    }
  }

  for first in ShapeKind.all {
    alone = "long names of {first.name}"
    results.push(grows_gently(alone, 8_000, :linear, size => long_names([first], size)))
    for second in ShapeKind.all {
      case = "{alone} and then {second.name}"
      results.push(grows_gently(case, 8_000, :linear, size => long_names([first, second], size)))
    }
  }

  for side in LongSide.all {
    for percent in [0, 50, 100] {
      case = "a sum with a long {side.name} part at {percent}%"
      results.push(grows_gently(case, 32_000, :linear, size => lopsided_sum(side, percent, size)))
    }
  }

  if results.has(false) { 1 } else { 0 }
}
