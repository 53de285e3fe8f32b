part of reshape

// What a field's name means in a wide record. A :whole field is copied under its own name, and says
// if that's because the name is ambiguous.
type WideRole = whole(Ambiguity?) | measurement(Destination)

// Where a wide field's value goes: in the row with these dimensions, under this name.
type Destination { dimensions: List<Text>, name: Text }

// What a field's name means in a long row. A :measure holds the text of each :field part.
type LongRole = whole(Ambiguity?) | dimension | record_number | measure(List<Text>)

fn Layout.is_listed(self, name: Str) -> Bool { @keys.has(name) or @keep.has(name) }

// The round trip rests on this function, which refuses a name unless `long_role` will undo what
// happens to it.
fn Layout.wide_role(self, name: Str) -> WideRole fails Refusal {
  if @is_listed(name) { return :whole(none) }

  ambiguity: Ambiguity? = match @wide.parse(name) {
    :one(texts) => return :measurement(@destination(name, texts))
    :ambiguous(ambiguity) => ambiguity
    :unmatched => none
  }

  match @long_role(name) {
    :whole(_) => :whole(ambiguity)
    :dimension | :record_number => fail :name_taken(name)
    :measure(_) => fail :stray_field(name)
  }
}

fn Layout.destination(self, name: Str, texts: [Text]) -> Destination fails Refusal {
  var dimensions = List<Text>(), field_texts = List<Text>()
  for part in @wide.parts {
    next = dimensions.size + field_texts.size
    match part {
      :literal(_) => {}
      :value(_, _) => dimensions.push(texts[next])
      :field(_) => field_texts.push(texts[next])
    }
  }

  long_name = @long.spell([], field_texts)
  if @long_role(long_name) != :measure(field_texts) { fail :irreversible(name, long_name) }
  Destination { dimensions, name: long_name }
}

fn Layout.long_role(self, name: Str) -> LongRole {
  if @is_listed(name) { return :whole(none) }
  if @dimensions.has(name) { return :dimension }
  if @record_number == name { return :record_number }

  // Going long leaves an ambiguous name in the rows, where it mustn't be taken for a measure.
  if @wide.parse(name) is :ambiguous(ambiguity) { return :whole(ambiguity) }

  match @long.parse(name) {
    :one(texts) => :measure(texts)
    :ambiguous(ambiguity) => :whole(ambiguity)
    :unmatched => :whole(none)
  }
}
