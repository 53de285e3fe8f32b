part of reshape

// What a part of a name may be. A part always has at least one character.
pub type Shape =
  | text               // Any characters.
  | digits             // Any number of the digits 0 to 9.
  | exact_digits(Int)  // This many of them.
  | without(Text)      // Any characters but these.
  | one_of(List<Text>)

// One part of a wide field's name.
pub type Part =
  | literal(Text)       // Text that every name has here, such as "_".
  | value(Text, Shape)  // In a long row, this part is the value of the field that's named here.
  | field(Shape)        // In a long row, this part remains in the field's name.

// How a name reads. A reading has the text of each part that isn't a literal.
pub type Reading = unmatched | one(List<Text>) | ambiguous(Ambiguity)

// A name and two different ways to read it. There may be more. If the layout has several forms,
// `forms` has the index of each reading's form, and the lower one comes first.
pub data Ambiguity { name: Text, first: List<Text>, second: List<Text>, forms: (Int, Int)? = none }

pub type LayoutError =
  | no_value_part
  | empty_shape(Int)  // The index of a part whose shape asks for no text, or allows none.
  | repeated_name(Text)
  | empty_label

// Why a list of forms makes no layout.
pub type FormsError =
  | no_forms
  // The index of a form that wouldn't be accepted alone, and why not.
  | bad_form(Int, LayoutError)
  // The index of a form that has a :field part while form 0 has none, or the other way around.
  | mixed_forms(Int)
  | empty_label

// Describes a set of records both wide and long, so one layout serves for both directions.
pub type Layout {
  forms: List<Form>,
  // Each field that's a dimension in any form. They're sorted, so that the order of the forms
  // doesn't show in the order of a row's labels.
  dimensions: List<Text>,
  keys: List<Text>,
  keep: Set<Text>,
  record_number: Text?,
  // The only measure, if no part is a :field.
  value_field: Text?,
  // What a long row may hold in place of a dimension that it doesn't have.
  total_label: Text?,
} where forms.size > 0
  claim every form in @forms {
    every name in form.dimensions { @dimensions.has(name) }
  }
  claim every name in @dimensions {
    any form in @forms { form.dimensions.has(name) }
  }
  // No field has two jobs.
  claim every j in 0..@dimensions.size {
    every i in 0..j { @dimensions[i] != @dimensions[j] }
  }
  claim every name in @dimensions {
    not @keys.has(name) and not @keep.has(name) and @record_number != name
  }
  claim if @record_number is some(name) { not @keys.has(name) and not @keep.has(name) }
  claim every form in @forms {
    every name: Text {
      if form.names(name) {
        not @keys.has(name) and not @keep.has(name) and @record_number != name
      }
    }
  }
  claim if @value_field is some(name) {
    every form in @forms { reads_only_as(form.long.parts, name, []) }
  }

// One form of name: how it's spelled in a wide record, and how its measure is in a long row.
type Form {
  wide: NameFormat,
  long: NameFormat,
  // The fields that the :value parts go in, in the order of those parts.
  dimensions: List<Text>,
}
  claim @dimensions == dimension_names(@wide.parts)
  claim every part in @long.parts { part is not :value(_, _) }
  claim field_parts(@long.parts) == field_parts(@wide.parts)
  claim every j in 0..@dimensions.size {
    every i in 0..j { @dimensions[i] != @dimensions[j] }
  }

// - `parts` spells out a wide field's name, from left to right.
// - `keys` are the fields that tell one wide record from another.
// - `keep` lists other fields that are never split, and are copied to each of a record's rows.
// - `record_number` names a field that going long adds, to number the records from 1, and that
//   going wide uses as one more key and then drops. It's for records that `keys` can't tell apart.
// - `value_field` names the long field for measurements if no part is a :field.
// - `joiner` goes between the :field parts in a long field's name, if there are several.
// - `total_label` is a word such as "all" that stands, in a long row, for a dimension that its
//   measurements don't have. Going long writes it, and going wide takes that dimension as absent.
pub fn Layout.new(
  parts: [Part],
  keys: [Text],
  keep: [Text] = [],
  record_number: Str? = none,
  value_field: Str = "value",
  joiner: Str = "_",
  total_label: Str? = none,
) -> Layout fails LayoutError {
  claim if succeeds {
    result.forms.size == 1
      and result.forms[0].wide.parts == parts.filter(part => part != :literal(""))
  }

  claim if succeeds {
    result.keys == keys
      and result.record_number == record_number
      and result.total_label == total_label
      and every name: Text { result.keep.has(name) == keep.has(name) }
  }

  // The name that the caller chose for measurements is a measure, however it's spelled.
  claim if succeeds and not parts.any(part => part is :field(_)) { result.is_measure(value_field) }

  // Otherwise a measure's name is the :field parts, with the joiner between every two.
  spec fields = parts.filter(part => part is :field(_))
  claim if succeeds and fields.size > 0 { is_joined(result.forms[0].long.parts, fields, joiner) }

  Layout.with_forms(
    [parts],
    keys,
    keep,
    record_number,
    value_field,
    joiner,
    total_label,
  ) catch error {
    if error is :empty_label { fail :empty_label }
    :bad_form(_, cause) = error else panic("a single form can only be at fault by itself")
    fail cause
  }
}

// Like `Layout.new`, for a table that mixes several forms of name. Each form is a list of parts,
// and the other arguments serve them all. Dimensions with the same name are one dimension.
pub fn Layout.with_forms(
  forms: [List<Part>],
  keys: [Text],
  keep: [Text] = [],
  record_number: Str? = none,
  value_field: Str = "value",
  joiner: Str = "_",
  total_label: Str? = none,
) -> Layout fails FormsError {
  claim if succeeds {
    result.forms.size == forms.size
      and every i, parts in forms { result.forms[i].is_made_from(parts, value_field, joiner) }
  }

  claim if succeeds {
    result.keys == keys
      and result.record_number == record_number
      and result.total_label == total_label
      and every name: Text { result.keep.has(name) == keep.has(name) }
  }

  // The name that the caller chose for measurements is a measure, however it's spelled.
  claim if succeeds {
    every parts in forms {
      parts.any(part => part is :field(_)) or result.is_measure(value_field)
    }
  }

  // An empty dimension is one that the row has, so it can't also stand for one that it lacks.
  if total_label == "" { fail :empty_label }

  first = forms.first() else fail :no_forms
  var accepted = List<Form>(), dimensions = Set<Text>()
  for index, parts in forms {
    invariant accepted.size == index and every i, made in accepted {
      made.is_made_from(forms[i], value_field, joiner)
        and has_field_part(forms[i]) == has_field_part(first)
    }

    invariant every made in accepted {
      every name in made.dimensions { dimensions.has(name) }
    }

    invariant every name in dimensions {
      any made in accepted { made.dimensions.has(name) }
    }

    invariant every name in dimensions {
      not keys.has(name) and not keep.has(name) and record_number != name
    }

    invariant every made in accepted { made.names_none_of(keys, keep, record_number) }
    invariant if index > 0 and record_number is some(name) {
      not keys.has(name) and not keep.has(name)
    }

    invariant has_field_part(first) or not dimensions.has(value_field)
    invariant if index > 0 and not has_field_part(first) {
      not keys.has(value_field) and not keep.has(value_field) and record_number != value_field
    }

    form = Form.new(parts, keys, keep, record_number, value_field, joiner) catch error {
      fail :bad_form(index, error)
    }

    if has_field_part(parts) != has_field_part(first) { fail :mixed_forms(index) }
    dimensions.extend(form.dimensions)
    accepted.push(form)
  }

  sorted_dimensions = dimensions.keys().sorted()
  prove every name: Text { sorted_dimensions.has(name) == dimensions.has(name) }
  prove if not has_field_part(first) {
    every made in accepted {
      made.has_measure(value_field) and not is_ambiguous(made.long.parts, value_field)
    }
  }

  Layout {
    forms: accepted,
    dimensions: sorted_dimensions,
    keys,
    keep: Set.of(keep),
    record_number,
    value_field: if has_field_part(first) { none } else { value_field },
    total_label,
  }
}

fn has_field_part(parts: [Part]) -> Bool { parts.any(part => part is :field(_)) }

fn Form.new(
  parts: [Part],
  keys: [Text],
  keep: [Text],
  record_number: Str?,
  value_field: Str,
  joiner: Str,
) -> Form fails LayoutError {
  claim if succeeds { result.is_made_from(parts, value_field, joiner) }

  // No field has two jobs.
  claim if succeeds {
    every name in result.dimensions {
      not keys.has(name) and not keep.has(name) and record_number != name
    }
  }

  claim if succeeds { result.names_none_of(keys, keep, record_number) }
  claim if succeeds and record_number is some(name) { not keys.has(name) and not keep.has(name) }
  claim if succeeds and not parts.any(part => part is :field(_)) {
    not keys.has(value_field)
      and not keep.has(value_field)
      and not result.dimensions.has(value_field)
      and record_number != value_field
  }

  var dimensions = List<Text>(), long_parts = List<Part>()
  for index, part in parts {
    invariant dimensions == dimension_names(parts[..index])
    invariant field_parts(long_parts) == field_parts(parts[..index])
    invariant every long_part in long_parts { long_part is not :value(_, _) }
    invariant long_parts.is_empty() == parts[..index].filter(done => done is :field(_)).is_empty()
    invariant is_joined(
      long_parts.filter(done => done != :literal("")),
      parts[..index].filter(done => done is :field(_)),
      joiner,
    )

    match part {
      :literal(_) => {}
      :value(name, shape) => {
        if shape.is_empty() { fail :empty_shape(index) }
        dimensions.push(name)
      }
      :field(shape) => {
        if shape.is_empty() { fail :empty_shape(index) }
        if not long_parts.is_empty() { long_parts.push(:literal(joiner)) }
        long_parts.push(part)
      }
    }
  }

  if dimensions.is_empty() { fail :no_value_part }

  var added_fields = copy dimensions
  has_value_field = long_parts.is_empty()
  if has_value_field {
    long_parts.push(:literal(value_field))
    added_fields.push(value_field)
  }

  if record_number is some(name) { added_fields.push(name) }

  var taken = Set.of(keys + keep)
  for done, name in added_fields {
    invariant every listed in keys + keep { taken.has(listed) }
    invariant every i in 0..done {
      taken.has(added_fields[i]) and not keys.has(added_fields[i]) and not keep.has(added_fields[i])
    }

    invariant every j in 0..done {
      every i in 0..j { added_fields[i] != added_fields[j] }
    }

    if not taken.add(name) { fail :repeated_name(name) }
  }

  proof empty_literals_name_nothing(parts)
  proof empty_literals_name_nothing(long_parts)
  proof if has_value_field { a_literal_has_one_reading(long_parts, value_field) }
  form = Form { wide: NameFormat.new(parts), long: NameFormat.new(long_parts), dimensions }

  // Going wide would copy such a measure, or drop it, and its value would lose its dimensions.
  for name in keys + keep {
    if form.is_named(name) { fail :repeated_name(name) }
  }

  if record_number is some(name) and form.is_named(name) { fail :repeated_name(name) }
  form
}

// Whether the form spells this measure from :field parts that are all lists of words.
fn Form.is_named(self, measure: Str) -> Bool {
  claim result == @names(measure)

  has_field_part(@wide.parts)
    and @wide.parts.all(part => part is not :field(_) or part is :field(:one_of(_)))
    and @long.parse(measure, measure.char_list()) is not :unmatched
}

// Returns how a wide field's name reads in all the forms together, which is a quick way to try out
// a layout.
pub fn Layout.read_name(self, name: Str) -> Reading {
  // It gives one reading only if there's no other, none only if there's none, and otherwise two.
  claim match result {
    :unmatched => @has_no_reading(name)
    :one(texts) => any form in 0..@forms.size { @has_only_reading(name, form, texts) }
    :ambiguous(ambiguity) => ambiguity.name == name and @is_real_as_wide(ambiguity)
  }

  match @parse(name) {
    :unmatched => :unmatched
    :one(_, texts) => :one(texts)
    :ambiguous(ambiguity) => :ambiguous(ambiguity)
  }
}

// Returns the index of the form that a name's one reading is from. It's none if the name is
// unmatched or ambiguous, and an `Ambiguity` gives its own readings' forms.
pub fn Layout.form_of(self, name: Str) -> Int? {
  claim every form in 0..@forms.size {
    (result == form) == any texts: List<Text> { @has_only_reading(name, form, texts) }
  }

  claim if result is some(form) { 0 <= form < @forms.size }

  if @parse(name) is :one(form, _) { form } else { none }
}

// A `Reading` that also says which form a single reading is from.
type FormReading = unmatched | one(Int, List<Text>) | ambiguous(Ambiguity)

fn Layout.parse(self, name: Str) -> FormReading {
  claim match result {
    :unmatched => @has_no_reading(name)
    :one(form, texts) => @has_only_reading(name, form, texts)
    :ambiguous(ambiguity) => ambiguity.name == name and @is_real_as_wide(ambiguity)
  }

  claim (result is :ambiguous(_)) == @has_two_readings(name)

  chars = name.char_list()
  var found: FormReading = :unmatched
  for index, form in @forms {
    invariant @is_found_among(name, found, index)

    texts = match form.wide.parse(name, chars) {
      :unmatched => continue
      :one(only) => only
      :ambiguous(both) if found is :unmatched => return :ambiguous(@in_form(index, both))
      :ambiguous(both) => both.first
    }

    if found is :one(earlier, first) {
      return :ambiguous(Ambiguity { name, first, second: texts, forms: (earlier, index) })
    }

    found = :one(index, texts)
  }

  found
}

// Says that both readings are from this form, unless it's the only one.
fn Layout.in_form(self, form: Int, take ambiguity: Ambiguity) -> Ambiguity {
  ambiguity.forms = if @forms.size > 1 { (form, form) } else { none }
  ambiguity
}

fn Shape.is_empty(self) -> Bool {
  match self {
    :text | :digits | :without(_) => false
    :exact_digits(count) => count < 1
    :one_of(words) => words.is_empty() or words.has("")
  }
}

fn Shape.piece(self) -> Piece {
  claim every text: Text {
    has_shape(text, self) == (chars_of(text).size > 0 and pattern.allows(result, chars_of(text)))
  } by {
    if self is :one_of(words) {
      prove every word in words { (chars_of(word) == chars_of(text)) == (word == text) } by {
        same_chars_same_text(word, text)
      }

      prove every word in words { word.chars.remaining() == chars_of(word) } by {
        decoded_is_chars_of(word)
      }
    }
  }

  match self {
    :text => :without([])
    :digits => :digits
    :exact_digits(count) => :exact_digits(count)
    :without(banned) => :without(banned.char_list())
    :one_of(words) => :one_of(Words.new(words))
  }
}

// The parts of a name, each with the piece that matches it.
type NameFormat { parts: List<Part>, pieces: List<Piece> } where parts.size == pieces.size
  claim stand_for(@pieces, @parts)

fn NameFormat.new(all_parts: [Part]) -> NameFormat {
  claim result.parts == all_parts.filter(part => part != :literal(""))

  parts = all_parts.filter(part => part != :literal(""))
  NameFormat { parts, pieces: parts.map(part => part.piece()) }
}

fn Part.piece(self) -> Piece {
  claim if self != :literal("") { stands_for(result, self) }

  match self {
    :literal(literal) => {
      prove every text: Text { (chars_of(text) == chars_of(literal)) == (text == literal) } by {
        same_chars_same_text(text, literal)
      }

      proof decoded_is_chars_of(literal)
      :one_of(Words.new([literal]))
    }
    :value(_, shape) | :field(shape) => shape.piece()
  }
}

// `chars` are the name's characters, which the caller lists once for all the forms.
fn NameFormat.parse(self, name: Str, chars: [Char]) -> Reading {
  proved require chars == chars_of(name)
  claim is_right_reading(result, @parts, name)
  claim (result is :ambiguous(_)) == is_ambiguous(@parts, name)

  claim if result is not :one(_) {
    every texts: List<Text> { not reads_only_as(@parts, name, texts) }
  }

  match pattern.read_name(@pieces, chars) {
    :unmatched => {
      prove every texts: List<Text> { not reads_as(@parts, name, texts) } by {
        if reads_as(@parts, name, texts) { a_reading_makes_cuts(@parts, @pieces, name, texts) }
      }

      :unmatched
    }
    :one(cuts) => {
      texts = @texts(chars, cuts)
      proof cuts_make_a_reading(@parts, @pieces, name, cuts, texts)
      prove every other: List<Text> {
        if reads_as(@parts, name, other) { other == texts }
      } by {
        a_reading_makes_cuts(@parts, @pieces, name, other)
        same_cuts_same_texts(@parts, chars, cuts, texts, other, @parts.size)
      }

      :one(texts)
    }
    :several(a, b) => {
      (first, second) = (@texts(chars, a), @texts(chars, b))
      proof cuts_make_a_reading(@parts, @pieces, name, a, first)
      proof cuts_make_a_reading(@parts, @pieces, name, b, second)
      proof if first == second {
        same_texts_same_cuts(@parts, chars, a, b, first, @parts.size)
      }

      :ambiguous(Ambiguity { name, first, second })
    }
  }
}

fn NameFormat.texts(self, chars: [Char], cuts: Cuts) -> List<Text> {
  proved require pattern.is_reading(@pieces, chars, cuts)
  claim result.size == holes(@parts, @parts.size)
  claim cuts_give(@parts, chars, cuts, result, @parts.size)

  var texts = List<Text>()
  for i, part in @parts {
    invariant texts.size == holes(@parts, i)
    invariant every j in 0..i {
      if @parts[j] is not :literal(_) { holes(@parts, j) < texts.size }
    }

    invariant cuts_give(@parts, chars, cuts, texts, i)

    if part is not :literal(_) {
      texts.push(Text.from_chars(chars[cuts[i]..cuts[i + 1]]))
      proof chars_are_listed(texts[texts.size - 1], chars[cuts[i]..cuts[i + 1]])
    }
  }

  texts
}

// Builds a name from a text for each :value part and a text for each :field part.
fn NameFormat.spell(self, dimensions: [Text], field_texts: [Text]) -> Text {
  claim result.bytes == spelled(@parts, dimensions, field_texts, @parts.size)

  var name = "", values_used = 0, fields_used = 0
  for i, part in @parts {
    invariant values_used == values_before(@parts, i)
      and values_used + fields_used == holes(@parts, i)

    match part {
      :literal(text) => name.add(text)
      :value(_, _) => {
        name.add(dimensions[values_used])
        values_used += 1
      }
      :field(_) => {
        name.add(field_texts[fields_used])
        fields_used += 1
      }
    }
  }

  name
}

// Returns the first dimension whose value in this row doesn't have its part's shape.
fn NameFormat.first_misfit(self, row: Record) -> Text? {
  claim (result is none) == has_shapes(@parts, row)

  for i, part in @parts {
    if part is :value(name, _) and row.get(name) is some(value) {
      proof decoded_is_chars_of(value)
      if not @pieces[i].fits(value.char_list()) { return name }
    }
  }

  none
}
