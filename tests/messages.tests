import reshape { Ambiguity, FormsError, Layout, LayoutError, Part, Refusal }
import ./helpers { records, refusal_message, sales_layout }

test "a refusal names the field, and the row if there is one" {
  expect "{Refusal.name_taken("year")}"
    == "the long rows need the name year for a field of their own"
  expect "{Refusal.stray_field("boss")}"
    == "boss can't be split, and would pass for a measurement: list it in the layout's keep"
  expect "{Refusal.irreversible("store_1_n", "store")}"
    == "store_1_n would become store, which has another meaning in a long row"
  expect "{Refusal.label_in_name("sales_2023_all", "region")}"
    == "sales_2023_all has the total label as its region, and would pass for a total: "
      + "choose another label or list it in the layout's keep"
  expect "{Refusal.missing_dimension(3, "year")}" == "the row at index 3 has no year"
  expect "{Refusal.misfit(3, "year", "n/a")}"
    == `the row at index 3 has the year "n/a", which doesn't fit that part's shape`
  expect "{Refusal.overwrites_key(3, "id_1_n")}"
    == "the row at index 3 would overwrite the key id_1_n"
  expect "{Refusal.not_a_measure(3, "Sales")}"
    == "the row at index 3 has dimensions, but Sales isn't a measure: "
      + "correct its name or list it in the layout's keep"
}

test "a refusal for want of a form shows the row's dimensions with their values" {
  dimensions: List<(Text, Text)> = [("year", `"23"`), ("region", "")]
  expect "{Refusal.no_form_fits(3, "sales", dimensions)}"
    == `the row at index 3 has sales with year="\"23\"", region="", which no form fits`
  expect "{Refusal.no_form_fits(3, "sales", [])}"
    == "the row at index 3 has sales with no dimensions, which no form fits"
}

test "a refusal for too many forms names two of them" {
  expect "{Refusal.several_forms_fit(3, "cases", 0, 2)}"
    == "the row at index 3 has cases, which forms 0 and 2 both fit"
}

test "a layout's error says what to mend" {
  expect "{LayoutError.no_value_part}" == "at least one part of the name has to become a value"
  expect "{LayoutError.empty_shape(2)}" == "the part at index 2 has to match at least one character"
  expect "{LayoutError.repeated_name("year")}" == "the layout gives the field year two jobs"
  expect "{LayoutError.empty_label}" == "the total label can't be empty"
}

test "an error in a list of forms says which is at fault" {
  expect "{FormsError.no_forms}" == "a layout needs at least one form"
  expect "{FormsError.empty_label}" == "the total label can't be empty"
  expect "{FormsError.bad_form(2, :repeated_name("store"))}"
    == "in form 2, the layout gives the field store two jobs"
  expect "{FormsError.mixed_forms(2)}"
    == "only one of forms 0 and 2 has a :field part: give one to every form, or to none"
}

test "an ambiguity shows where each part ends, even if the separator is a comma" {
  parts: List<Part> = [:value("city", :text), :literal(", "), :value("country", :text)]
  reading = Layout.new(parts, keys: []).read_name("Paris, Texas, US")
  :ambiguous(ambiguity) = reading else panic("the name has two readings")
  expect "{ambiguity}"
    == `Paris, Texas, US could be ("Paris", "Texas, US") or ("Paris, Texas", "US")`
}

// Reads a reading such as ("a", "b") from the start of a text. Returns its parts and the rest.
fn read_reading(text: Str) -> (List<Text>, Str)? {
  var rest = try text.strip_prefix("(\"")
  var parts = List<Text>()
  loop {
    var part = ""
    while not rest.starts_with("\"") {
      is_escaped = rest.starts_with("\\")
      if is_escaped { rest = rest[1..] }
      c = try rest.chars.first()
      if is_escaped != (c is '"' | '\\') { return none }
      part.push_char(c)
      rest = rest[c.utf8_size()..]
    }

    parts.push(part)
    if rest.strip_prefix("\")") is some(after) { return (parts, after) }
    rest = try rest.strip_prefix(`", "`)
  }
}

// If each reading can be read back from the message, no two can print alike.
fn expect_reads_back(ambiguity: Ambiguity) {
  message = "{ambiguity}"
  opening = "{ambiguity.name} could be "
  expect message.starts_with(opening)

  (first_form, second_form) = match ambiguity.forms {
    some((a, b)) => (" in form {a}", " in form {b}")
    none => ("", "")
  }

  (first, rest) = read_reading(message[opening.size..]) else panic("can't read {message}")
  expect first == ambiguity.first and rest.starts_with("{first_form} or ")
  expect read_reading(rest.trim_prefix("{first_form} or ")) == (ambiguity.second, second_form[..])
}

test "readings can be read back from a message, even if their parts have its punctuation" {
  marks: List<Text> = ["", "a", "é", " ", ", ", "\"", "\\", "(", ")", " or ", "\n"]
  for a in marks {
    for b in marks {
      for c in marks {
        name = a + b + c
        expect_reads_back(Ambiguity { name, first: [a + b, c, name], second: [name, a, b + c] })
      }
    }
  }
}

// A layout has at least one :value part, so no reading is empty.
type Texts = List<Text> where not it.is_empty()

test "any readings can be read back from a message" (
  name: Text,
  first: Texts,
  second: Texts,
  forms: (Int, Int),
) {
  expect_reads_back(Ambiguity { name, first, second })
  expect_reads_back(Ambiguity { name, first, second, forms })
}

test "conflicts in different records print differently" {
  layout = Layout.new([:literal("sales_"), :value("year", :digits)], keys: ["store", "till"])
  var rows = records([
    "year=2023 value=1",
    "year=2023 value=2",
    `store=A till=1 year=2023 value=5"`,
    `store=A till=1 year=2023 value=a\b`,
  ])

  for edit row in rows[..2] { row["store"] = "A, till=1" }
  expect layout.to_wide(rows).conflicts.map(conflict => "{conflict}") == [
    `sales_2023 of (store="A, till=1") could be "1" at index 0 or "2" at index 1`,
    `sales_2023 of (store="A", till="1") could be "5\"" at index 2 or "a\\b" at index 3`,
  ]
}

test "a quote is escaped in a value that doesn't fit its shape" {
  layout = sales_layout()
  rows = records([`store=A year=20"23 region=north sales=1`])
  expect refusal_message(() => layout.to_wide(rows))
    == `the row at index 0 has the year "20\"23", which doesn't fit that part's shape`
}
