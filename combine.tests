expect first("x", ["", "2"]) == "" and last("x", ["1", "2", "3"]) == "3"
expect agreed("x", ["1", "1"]) == "1" and agreed("x", ["1", "1", each("1.0", "")]) is none

expect sum("x", ["0.1", "0.2"]) == "0.3"
expect sum("x", ["1.50", "+2", "", ".5", "3."]) == "7.00"
expect sum("x", ["-0.05", "0.01"]) == "-0.04" and sum("x", ["-.5", "0.5"]) == "0.0"
expect sum("x", ["9223372036854775807", "1"]) == "9223372036854775808"
expect sum("x", ["", ""]) == ""
expect sum("x", ["1", each("n/a", "1,000", "1e3", " 1", ".", "-", "-.", ".-5", "1.2.3")]) is none

fn dollars(cents: Int) -> Text {
  "{if cents < 0 { "-" } else { "" }}{cents.abs() / 100}.{(cents.abs() % 100).zero_pad(2)}"
}

test "a sum agrees with adding whole cents" (whole: i32, cents: List<i32>) {
  values: List<Text> = ["{whole}", "0.00"] + cents.map(amount => dollars(amount))
  expect sum("x", values) == dollars(Int(whole) * 100 + cents.sum(amount => Int(amount)))
}
