// Checks that time doesn't grow much faster than it should. Each case is run once on a large input,
// and on enough small ones to take as long, so the machine's speed doesn't matter.
import reshape { Layout, Record }

const scale = 16
const max_slowdown = 4.0

data WrongAnswer { case: Text }

// Whether the time of `run` is at most in proportion to its size to this power. `run` returns
// whether it got the right answer.
fn grows_gently<E>(case: Str, size: Int, power: Size, run: fn(Int) -> Bool fails E) -> Bool {
  // A busy machine may spoil one measurement.
  for _ in 0..3 {
    start = Clock.monotonic()
    for _ in 0..scale.pow(power) { _ = run(size / scale) }
    middle = Clock.monotonic()
    if not run(size) { fail WrongAnswer { case } }

    slowdown = (Clock.monotonic() - middle).float_seconds() / (middle - start).float_seconds()
    Console.print("{case}: {slowdown.to_fixed(1)} times as long as expected")
    if slowdown <= max_slowdown { return true }
  }

  false
}

fn by_year() -> Layout {
  Layout.new([:field(:text), :literal("_"), :value("year", :digits)], keys: ["store"])
}

fn record_of(prefix: Str, field_count: Int) -> Record {
  var record = Record()
  record["store"] = "A"
  for n in 0..field_count { record["{prefix}{n}"] = "1" }
  record
}

fn repeated_record(size: Int) -> Bool {
  by_year().to_long(List.filled(2, record_of("x_", size))).conflicts.size == size
}

fn main() -> u8 {
  results = [grows_gently("a repeated record", 64_000, 1, repeated_record)]

  if results.has(false) { 1 } else { 0 }
}
