// What the scripts in test/ share.
import reshape { Layout, Record, Reshaped }

pub data WrongAnswer { case: Text }

WrongAnswer is Shown {
  fn text(self) -> Text { "wrong answer for {@case}" }
}

// `longest_time` is that of the slower direction.
pub data RoundTrip { long: Reshaped, wide: Reshaped, longest_time: Duration }

// Takes the records long and then wide, and prints how long each way took. Fails unless they come
// back as they were.
pub fn time_round_trip(case: Str, layout: Layout, original: [Record]) -> RoundTrip {
  start = Clock.monotonic()
  long = layout.to_long(original)
  middle = Clock.monotonic()
  wide = layout.to_wide(long.records)
  end = Clock.monotonic()
  Console.print("{case}: long in {middle - start}, wide in {end - middle}")

  if wide.records != original { fail WrongAnswer { case } }
  RoundTrip { long, wide, longest_time: max(middle - start, end - middle) }
}
