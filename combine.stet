// Ways to combine the values that compete for a cell, to pass to `Layout.to_wide_combining`. Where
// one returns none, the conflict is reported.

pub module

import big { Integer }

// The value from the earliest row, even if it's empty.
pub fn first(_measure: Str, values: [Text]) -> Text? { values.first() }

// The value from the latest row, even if it's empty.
pub fn last(_measure: Str, values: [Text]) -> Text? { values.last() }

// The value that all the rows have, if they agree.
pub fn agreed(_measure: Str, values: [Text]) -> Text? {
  claim if result is some(common) {
    values.has(common) and every other in values { other == common }
  }

  claim if result is none {
    values.is_empty() or any other in values { other != values[0] }
  }

  value = try values.first()
  if values.all(other => other == value) { value } else { none }
}

// The exact total of decimal numbers such as -12.50, with as many places as the most precise. Empty
// values are left out, and the total is empty if they all are. It's none if any other isn't a
// number.
pub fn sum(_measure: Str, values: [Text]) -> Text? {
  var total: Number? = none

  // The shortest come first, since a long number slows down each addition after it.
  for value in values.sorted_by(text => text.size) {
    if value.is_empty() { continue }
    number = try Number.parse(value)
    total = if total is some(so_far) { so_far.plus(number) } else { number }
  }

  total.map(number => number.text()) else ""
}

// The value is units / 10^places.
type Number { units: Integer, places: Size }

fn Number.parse(text: Str) -> Number? {
  (whole, after_point) = text.cut('.')
  fraction = after_point else ""

  // Otherwise ".-5" would be read as a negative number.
  if not fraction.bytes.all(byte => byte.is_digit()) { return none }

  units = try Integer.parse_decimal(whole + fraction, max_digits: text.size)
  Number { units, places: fraction.size }
}

fn Number.plus(self, other: Number) -> Number {
  places = max(@places, other.places)
  Number { units: @units_at(places).add(other.units_at(places)), places }
}

fn Number.units_at(self, places: Size) -> Integer {
  require places >= @places

  @units.mul(Integer.from_int(10).pow(places - @places))
}

fn Number.text(self) -> Text {
  sign = if @units.negative { "-" } else { "" }
  digits = @units.abs().decimal().pad_start(@places + 1, '0')
  whole_size = digits.size - @places
  if @places == 0 { sign + digits } else { "{sign}{digits[..whole_size]}.{digits[whole_size..]}" }
}
