part of reshape

// What a part of a name may be. A part always has at least one character.
pub type Shape =
  | text               // Any characters.
  | digits             // Any number of the digits 0 to 9.
  | exact_digits(Int)  // This many of them.
  | without(Text)      // Any characters but these.
  | one_of(List<Text>)

// One part of a wide field's name.
pub type Part =
  | literal(Text)       // Text that every name has here, such as "_".
  | value(Text, Shape)  // In a long row, this part is the value of the field that's named here.
  | field(Shape)        // In a long row, this part remains in the field's name.

// How a name reads. A reading has the text of each part that isn't a literal.
pub type Reading = unmatched | one(List<Text>) | ambiguous(Ambiguity)

// A name and two different ways to read it. There may be more.
pub data Ambiguity { name: Text, first: List<Text>, second: List<Text> }

Ambiguity is Shown {
  fn text(self) -> Text {
    "{@name} could be ({@first.join(", ")}) or ({@second.join(", ")})"
  }
}

pub type LayoutError =
  | no_value_part
  | empty_shape(Int)  // The index of a part whose shape asks for no text, or allows none.
  | repeated_name(Text)

LayoutError is Shown {
  fn text(self) -> Text {
    match self {
      :no_value_part => "at least one part of the name has to become a value"
      :empty_shape(index) => "the part at index {index} has to match at least one character"
      :repeated_name(name) => "the layout gives the field {name} two jobs"
    }
  }
}

// Describes both forms of a set of records, so one layout serves for both directions.
pub type Layout {
  wide: NameFormat,
  long: NameFormat,
  // The fields that the :value parts go in, in the order of those parts.
  dimensions: List<Text>,
  keys: List<Text>,
  keep: List<Text>,
  record_number: Text?,
}

// - `parts` spells out a wide field's name, from left to right.
// - `keys` are the fields that tell one wide record from another.
// - `keep` lists other fields that are never split, and are copied to each of a record's rows.
// - `record_number` names a field that going long adds, to number the records from 1, and that
//   going wide uses as one more key and then drops. It's for records that `keys` can't tell apart.
// - `value_field` names the long field for measurements if no part is a :field.
// - `joiner` goes between the :field parts in a long field's name, if there are several.
pub fn Layout.new(
  parts: [Part],
  keys: [Text],
  keep: [Text] = [],
  record_number: Str? = none,
  value_field: Str = "value",
  joiner: Str = "_",
) -> Layout fails LayoutError {
  var dimensions = List<Text>(), long_parts = List<Part>()
  for index, part in parts {
    match part {
      :literal(_) => {}
      :value(name, shape) => {
        if shape.is_empty() { fail :empty_shape(index) }
        dimensions.push(name)
      }
      :field(shape) => {
        if shape.is_empty() { fail :empty_shape(index) }
        if not long_parts.is_empty() { long_parts.push(:literal(joiner)) }
        long_parts.push(part)
      }
    }
  }

  if dimensions.is_empty() { fail :no_value_part }

  var added_fields = copy dimensions
  if long_parts.is_empty() {
    long_parts.push(:literal(value_field))
    added_fields.push(value_field)
  }

  if record_number is some(name) { added_fields.push(name) }

  var taken = Set.of(keys + keep)
  for name in added_fields {
    if not taken.add(name) { fail :repeated_name(name) }
  }

  Layout {
    wide: NameFormat.new(parts),
    long: NameFormat.new(long_parts),
    dimensions,
    keys,
    keep,
    record_number,
  }
}

// Returns how a wide field's name reads, which is a quick way to try out a layout.
pub fn Layout.read_name(self, name: Str) -> Reading { @wide.parse(name) }

fn Shape.is_empty(self) -> Bool {
  match self {
    :text | :digits | :without(_) => false
    :exact_digits(count) => count < 1
    :one_of(words) => words.is_empty() or words.has("")
  }
}

fn Shape.piece(self) -> Piece {
  match self {
    :text => :without([])
    :digits => :digits
    :exact_digits(count) => :exact_digits(count)
    :without(banned) => :without(banned.char_list())
    :one_of(words) => :one_of(Words.new(words))
  }
}

// The parts of a name, each with the piece that matches it.
type NameFormat { parts: List<Part>, pieces: List<Piece> } where parts.size == pieces.size

fn NameFormat.new(all_parts: [Part]) -> NameFormat {
  parts = all_parts.filter(part => part != :literal(""))
  pieces = parts.map(part => match part {
    :literal(text) => Piece.one_of(Words.new([text]))
    :value(_, shape) | :field(shape) => shape.piece()
  })

  NameFormat { parts, pieces }
}

fn NameFormat.parse(self, name: Str) -> Reading {
  chars = name.char_list()
  match pattern.read_name(@pieces, chars) {
    :unmatched => :unmatched
    :one(cuts) => :one(@texts(chars, cuts))
    :several(a, b) =>
      :ambiguous(Ambiguity { name, first: @texts(chars, a), second: @texts(chars, b) })
  }
}

fn NameFormat.texts(self, chars: [Char], cuts: Cuts) -> List<Text> {
  var texts = List<Text>()
  for i, part in @parts {
    if part is not :literal(_) { texts.push(Text.from_chars(chars[cuts[i]..cuts[i + 1]])) }
  }

  texts
}

// Builds a name from a text for each :value part and a text for each :field part.
fn NameFormat.spell(self, dimensions: [Text], field_texts: [Text]) -> Text {
  var name = "", values_used = 0, fields_used = 0
  for part in @parts {
    match part {
      :literal(text) => name.add(text)
      :value(_, _) => {
        name.add(dimensions[values_used])
        values_used += 1
      }
      :field(_) => {
        name.add(field_texts[fields_used])
        fields_used += 1
      }
    }
  }

  name
}

// Returns the first dimension whose value in this row doesn't have its part's shape.
fn NameFormat.first_misfit(self, row: Record) -> Text? {
  for i, part in @parts {
    if part is :value(name, _) and row.get(name) is some(value) {
      if not @pieces[i].fits(value.char_list()) { return name }
    }
  }

  none
}
