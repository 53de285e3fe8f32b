part of reshape

// Reading a name into its parts, and spelling one from them.

// Returns how a wide field's name reads in all the forms together, which is a quick way to try out
// a layout.
pub fn Layout.read_name(self, name: Str) -> Reading {
  // It gives one reading only if there's no other, none only if there's none, and otherwise two.
  claim match result {
    :unmatched => @has_no_reading(name)
    :one(texts) => any form in 0..@forms.size { @has_only_reading(name, form, texts) }
    :ambiguous(ambiguity) => ambiguity.name == name and @is_real_as_wide(ambiguity)
  }

  match @parse(name) {
    :unmatched => :unmatched
    :one(_, texts) => :one(texts)
    :ambiguous(ambiguity) => :ambiguous(ambiguity)
  }
}

// Returns the index of the form that a name's one reading is from. It's none if the name is
// unmatched or ambiguous, and an `Ambiguity` gives its own readings' forms.
pub fn Layout.form_of(self, name: Str) -> Int? {
  claim every form in 0..@forms.size {
    (result == form) == any texts: List<Text> { @has_only_reading(name, form, texts) }
  }

  claim if result is some(form) { 0 <= form < @forms.size }

  if @parse(name) is :one(form, _) { form } else { none }
}

// A `Reading` that also says which form a single reading is from.
type FormReading = unmatched | one(Int, List<Text>) | ambiguous(Ambiguity)

fn Layout.parse(self, name: Str) -> FormReading {
  claim match result {
    :unmatched => @has_no_reading(name)
    :one(form, texts) => @has_only_reading(name, form, texts)
    :ambiguous(ambiguity) => ambiguity.name == name and @is_real_as_wide(ambiguity)
  }

  claim (result is :ambiguous(_)) == @has_two_readings(name)

  chars = name.char_list()
  var found: FormReading = :unmatched
  for index, form in @forms {
    invariant @is_found_among(name, found, index)

    texts = match form.wide.parse(name, chars) {
      :unmatched => continue
      :one(only) => only
      :ambiguous(both) if found is :unmatched => return :ambiguous(@in_form(index, both))
      :ambiguous(both) => both.first
    }

    if found is :one(earlier, first) {
      return :ambiguous(Ambiguity { name, first, second: texts, forms: (earlier, index) })
    }

    found = :one(index, texts)
  }

  found
}

// Says that both readings are from this form, unless it's the only one.
fn Layout.in_form(self, form: Int, take ambiguity: Ambiguity) -> Ambiguity {
  ambiguity.forms = if @forms.size > 1 { (form, form) } else { none }
  ambiguity
}

// The parts of a name, each with the piece that matches it.
type NameFormat { parts: List<Part>, pieces: List<Piece> } where parts.size == pieces.size
  claim stand_for(@pieces, @parts)

fn NameFormat.new(all_parts: [Part]) -> NameFormat {
  claim result.parts == all_parts.filter(part => part != :literal(""))

  parts = all_parts.filter(part => part != :literal(""))
  NameFormat { parts, pieces: parts.map(part => part.piece()) }
}

fn Part.piece(self) -> Piece {
  claim if self != :literal("") { stands_for(result, self) }

  match self {
    :literal(literal) => {
      prove every text: Text { (chars_of(text) == chars_of(literal)) == (text == literal) } by {
        same_chars_same_text(text, literal)
      }

      proof decoded_is_chars_of(literal)
      :one_of(Words.new([literal]))
    }
    :value(_, shape) | :field(shape) => shape.piece()
  }
}

fn Shape.piece(self) -> Piece {
  claim every text: Text {
    has_shape(text, self) == (chars_of(text).size > 0 and pattern.allows(result, chars_of(text)))
  } by {
    if self is :one_of(words) {
      prove every word in words { (chars_of(word) == chars_of(text)) == (word == text) } by {
        same_chars_same_text(word, text)
      }

      prove every word in words { word.chars.remaining() == chars_of(word) } by {
        decoded_is_chars_of(word)
      }
    }
  }

  match self {
    :text => :without([])
    :digits => :digits
    :exact_digits(count) => :exact_digits(count)
    :without(banned) => :without(banned.char_list())
    :one_of(words) => :one_of(Words.new(words))
  }
}

// `chars` are the name's characters, which the caller lists once for all the forms.
fn NameFormat.parse(self, name: Str, chars: [Char]) -> Reading {
  proved require chars == chars_of(name)
  claim is_right_reading(result, @parts, name)
  claim (result is :ambiguous(_)) == is_ambiguous(@parts, name)

  claim if result is not :one(_) {
    every texts: List<Text> { not reads_only_as(@parts, name, texts) }
  }

  match pattern.read_name(@pieces, chars) {
    :unmatched => {
      prove every texts: List<Text> { not reads_as(@parts, name, texts) } by {
        if reads_as(@parts, name, texts) { a_reading_makes_cuts(@parts, @pieces, name, texts) }
      }

      :unmatched
    }
    :one(cuts) => {
      texts = @texts(chars, cuts)
      proof cuts_make_a_reading(@parts, @pieces, name, cuts, texts)
      prove every other: List<Text> {
        if reads_as(@parts, name, other) { other == texts }
      } by {
        a_reading_makes_cuts(@parts, @pieces, name, other)
        same_cuts_same_texts(@parts, chars, cuts, texts, other, @parts.size)
      }

      :one(texts)
    }
    :several(a, b) => {
      (first, second) = (@texts(chars, a), @texts(chars, b))
      proof cuts_make_a_reading(@parts, @pieces, name, a, first)
      proof cuts_make_a_reading(@parts, @pieces, name, b, second)
      proof if first == second {
        same_texts_same_cuts(@parts, chars, a, b, first, @parts.size)
      }

      :ambiguous(Ambiguity { name, first, second })
    }
  }
}

fn NameFormat.texts(self, chars: [Char], cuts: Cuts) -> List<Text> {
  proved require pattern.is_reading(@pieces, chars, cuts)
  claim result.size == holes(@parts, @parts.size)
  claim cuts_give(@parts, chars, cuts, result, @parts.size)

  var texts = List<Text>()
  for i, part in @parts {
    invariant texts.size == holes(@parts, i)
    invariant every j in 0..i {
      if @parts[j] is not :literal(_) { holes(@parts, j) < texts.size }
    }

    invariant cuts_give(@parts, chars, cuts, texts, i)

    if part is not :literal(_) {
      texts.push(Text.from_chars(chars[cuts[i]..cuts[i + 1]]))
      proof chars_are_listed(texts[texts.size - 1], chars[cuts[i]..cuts[i + 1]])
    }
  }

  texts
}

// Builds a name from a text for each :value part and a text for each :field part.
fn NameFormat.spell(self, value_texts: [Text], field_texts: [Text]) -> Text {
  claim result.bytes == spelled(@parts, value_texts, field_texts, @parts.size)

  var name = "", values_used = 0, fields_used = 0
  for i, part in @parts {
    invariant values_used == values_before(@parts, i)
      and values_used + fields_used == holes(@parts, i)

    match part {
      :literal(text) => name.add(text)
      :value(_, _) => {
        name.add(value_texts[values_used])
        values_used += 1
      }
      :field(_) => {
        name.add(field_texts[fields_used])
        fields_used += 1
      }
    }
  }

  name
}

// Returns the first dimension whose value in this row doesn't have its part's shape.
fn NameFormat.first_misfit(self, row: Record) -> Text? {
  claim (result is none) == has_shapes(@parts, row)

  for i, part in @parts {
    if part is :value(name, _) and row.get(name) is some(value) {
      proof decoded_is_chars_of(value)
      if not @pieces[i].fits(value.char_list()) { return name }
    }
  }

  none
}
