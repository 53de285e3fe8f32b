import reshape { Ambiguity, Conflict, Contender, FormsError, Layout, LayoutError, Part, Refusal }
import ./helpers { records, refusal_message, sales_layout }

test "a refusal names the field, and the row if there is one" {
  expect "{Refusal.name_taken("year")}"
    == "the long rows need the name year for a field of their own"
  expect "{Refusal.stray_field("boss")}"
    == "boss can't be split, and would pass for a measurement: list it in the layout's keep"
  expect "{Refusal.irreversible("store_1_n", "store")}"
    == "store_1_n would become store, which has another meaning in a long row"
  expect "{Refusal.label_in_name("sales_2023_all", "region")}"
    == "sales_2023_all has the total label as its region, and would pass for a total: "
      + "choose another label or list it in the layout's keep"
  expect "{Refusal.missing_dimension(3, "year")}" == "the row at index 3 has no year"
  expect "{Refusal.misfit(3, "year", "n/a")}"
    == `the row at index 3 has the year "n/a", which doesn't fit that part's shape`
  expect "{Refusal.overwrites_key(3, "id_1_n")}"
    == "the row at index 3 would overwrite the key id_1_n"
  expect "{Refusal.not_a_measure(3, "Sales")}"
    == "the row at index 3 has dimensions, but Sales isn't a measure: "
      + "correct its name or list it in the layout's keep"
}

test "a refusal for want of a form shows the row's dimensions with their values" {
  dimensions: List<(Text, Text)> = [("year", `"23"`), ("region", "")]
  expect "{Refusal.no_form_fits(3, "sales", dimensions)}"
    == `the row at index 3 has sales with year="\"23\"", region="", which no form fits`
  expect "{Refusal.no_form_fits(3, "sales", [])}"
    == "the row at index 3 has sales with no dimensions, which no form fits"
}

test "a refusal for too many forms names two of them" {
  expect "{Refusal.several_forms_fit(3, "cases", 0, 2)}"
    == "the row at index 3 has cases, which forms 0 and 2 both fit"
}

test "a layout's error says what to mend" {
  expect "{LayoutError.no_value_part}" == "at least one part of the name has to become a value"
  expect "{LayoutError.empty_shape(2)}" == "the part at index 2 has to match at least one character"
  expect "{LayoutError.repeated_name("year")}" == "the layout gives the field year two jobs"
  expect "{LayoutError.empty_label}" == "the total label can't be empty"
}

test "an error in a list of forms says which is at fault" {
  expect "{FormsError.no_forms}" == "a layout needs at least one form"
  expect "{FormsError.empty_label}" == "the total label can't be empty"
  expect "{FormsError.bad_form(2, :repeated_name("store"))}"
    == "in form 2, the layout gives the field store two jobs"
  expect "{FormsError.mixed_forms(2)}"
    == "only one of forms 0 and 2 has a :field part: give one to every form, or to none"
}

test "an ambiguity shows where each part ends, even if the separator is a comma" {
  parts: List<Part> = [:value("city", :text), :literal(", "), :value("country", :text)]
  reading = Layout.new(parts, keys: []).read_name("Paris, Texas, US")
  :ambiguous(ambiguity) = reading else panic("the name has two readings")
  expect "{ambiguity}"
    == `Paris, Texas, US could be ("Paris", "Texas, US") or ("Paris, Texas", "US")`
}

// Reads a text in quotes, such as "a\"b", from the start of a message. Returns it and the rest.
fn read_quoted(message: Str) -> (Text, Str)? {
  var rest = try message.strip_prefix("\""), text = ""
  while not rest.starts_with("\"") {
    is_escaped = rest.starts_with("\\")
    if is_escaped { rest = rest[1..] }
    c = try rest.chars.first()
    if is_escaped != (c is '"' | '\\') { return none }
    text.push_char(c)
    rest = rest[c.utf8_size()..]
  }

  (text, rest[1..])
}

// Reads a reading such as ("a", "b") from the start of a text. Returns its parts and the rest.
fn read_reading(text: Str) -> (List<Text>, Str)? {
  var rest = try text.strip_prefix("(")
  var parts = List<Text>()
  loop {
    (part, after_part) = try read_quoted(rest)
    parts.push(part)
    if after_part.strip_prefix(")") is some(after) { return (parts, after) }
    rest = try after_part.strip_prefix(", ")
  }
}

const marks: List<Text> = ["", "a", "é", " ", ", ", "\"", "\\", "(", ")", " or ", "\n"]

// If each reading can be read back from the message, no two can print alike.
fn expect_reads_back(ambiguity: Ambiguity) {
  message = "{ambiguity}"
  opening = "{ambiguity.name} could be "
  expect message.starts_with(opening)

  (first_form, second_form) = match ambiguity.forms {
    some((a, b)) => (" in form {a}", " in form {b}")
    none => ("", "")
  }

  (first, rest) = read_reading(message[opening.size..]) else panic("can't read {message}")
  expect first == ambiguity.first and rest.starts_with("{first_form} or ")
  expect read_reading(rest.trim_prefix("{first_form} or ")) == (ambiguity.second, second_form[..])
}

test "readings can be read back from a message, even if their parts have its punctuation" {
  for a in marks {
    for b in marks {
      for c in marks {
        name = a + b + c
        expect_reads_back(Ambiguity { name, first: [a + b, c, name], second: [name, a, b + c] })
      }
    }
  }
}

// A layout has at least one :value part, so no reading is empty.
type Texts = List<Text> where not it.is_empty()

test "any readings can be read back from a message" (
  name: Text,
  first: Texts,
  second: Texts,
  forms: (Int, Int),
) {
  expect_reads_back(Ambiguity { name, first, second })
  expect_reads_back(Ambiguity { name, first, second, forms })
}

test "conflicts in different records print differently" {
  layout = Layout.new([:literal("sales_"), :value("year", :digits)], keys: ["store", "till"])
  var rows = records([
    "year=2023 value=1",
    "year=2023 value=2",
    `store=A till=1 year=2023 value=5"`,
    `store=A till=1 year=2023 value=a\b`,
  ])

  for edit row in rows[..2] { row["store"] = "A, till=1" }
  expect layout.to_wide(rows).conflicts.map(conflict => "{conflict}") == [
    `sales_2023 of (store="A, till=1") could be "1" at index 0 or "2" at index 1`,
    `sales_2023 of (store="A", till="1") could be "5\"" at index 2 or "a\\b" at index 3`,
  ]
}

test "a quote is escaped in a value that doesn't fit its shape" {
  layout = sales_layout()
  rows = records([`store=A year=20"23 region=north sales=1`])
  expect refusal_message(() => layout.to_wide(rows))
    == `the row at index 0 has the year "20\"23", which doesn't fit that part's shape`
}

// The message has these texts in quotes, where the wording has a #, and is otherwise the wording.
fn expect_quotes(message: Str, wording: Str, texts: [Text]) {
  var rest = message
  for i, words in wording.split('#').list() {
    if i > 0 {
      (text, after) = read_quoted(rest) else panic("can't read {message}")
      expect text == texts[i - 1]
      rest = after
    }

    expect rest.starts_with(words)
    rest = rest[words.size..]
  }

  expect rest == ""
}

// If each text can be read back from a message, no two messages about different ones print alike.
fn expect_all_read_back(a: Text, b: Text) {
  conflict = Conflict {
    keys: Map.of_pairs([("store", a), ("till", b)]),
    field: "x",
    contenders: [Contender { index: 0, value: b }, Contender { index: 1, value: a }],
  }

  expect_quotes("{conflict}", "x of (store=#, till=#) could be # at index 0 or # at index 1", [
    a,
    b,
    b,
    a,
  ])

  expect_quotes("{Refusal.missing_key(a)}", "no record has the key #", [a])
  expect_quotes(
    "{Refusal.misfit(0, "year", a)}",
    "the row at index 0 has the year #, which doesn't fit that part's shape",
    [a],
  )

  expect_quotes(
    "{Refusal.no_form_fits(0, "x", [("year", a), ("region", b)])}",
    "the row at index 0 has x with year=#, region=#, which no form fits",
    [a, b],
  )
}

test "keys and values can be read back from a message, even if they have its punctuation" {
  for a in marks {
    for b in marks { expect_all_read_back(a + b, b + a + b) }
  }
}

test "any keys and values can be read back from a message" (a: Text, b: Text) {
  expect_all_read_back(a, b)
}
