part of reshape

// What a field's name means in a wide record. A :whole field is copied under its own name, and says
// if that's because the name is ambiguous.
type WideRole = whole(Ambiguity?) | measurement(Destination)

// Where a wide field's value goes: in the row with these dimensions, under this name. Values from
// any forms share a row if their dimensions are at the same point. `dimensions` has any labels too.
type Destination { dimensions: Record, point: Point, name: Text }

// What a field's name means in a long row. A :listed field is a key or is in `keep`, and is copied
// as a :whole one is.
type LongRole = listed | whole(Ambiguity?) | dimension | record_number | measure(TextsByForm)

// For each form, the text of each of its :field parts in a measure's name, or none if the form
// doesn't have that measure.
type TextsByForm = List<List<Text>?>

// A row's value for each of the layout's dimensions, or none if the row doesn't have it.
type Point = List<Text?>

fn Layout.is_listed(self, name: Str) -> Bool { @keys.has(name) or @keep.has(name) }

// The round trip rests on this function, which refuses a name unless going wide will undo what
// happens to it.
fn Layout.wide_role(self, name: Str) -> WideRole fails Refusal {
  claim succeeds == @can_go_long(name)
  claim if succeeds { @is_wide_role(name, result) }

  if @is_listed(name) { return :whole(none) }

  ambiguity: Ambiguity? = match @parse(name) {
    :one(form, texts) => return :measurement(@destination(name, form, texts))
    :ambiguous(ambiguity) => ambiguity
    :unmatched => none
  }

  match @long_role(name) {
    :listed | :whole(_) => :whole(ambiguity)
    :dimension | :record_number => fail :name_taken(name)
    :measure(_) if @value_field == name => fail :name_taken(name)
    :measure(_) if @forms.any(form => form.long.names_measure(name)) => fail :stray_measure(name)
    :measure(_) => fail :stray_field(name)
  }
}

fn Layout.destination(self, name: Str, form: Int, texts: [Text]) -> Destination fails Refusal {
  proved require @has_reading(name, form, texts)
  claim succeeds == any measure: Text { @comes_back_as(form, texts, measure) }

  // The long name and the dimensions spell the wide name again.
  claim if succeeds { @is_destination(name, result) }

  (dimensions, field_texts) = @forms[form].split(texts)

  // Going wide would take a dimension that holds the label as absent.
  for dimension, value in dimensions {
    if @total_label == value { fail :label_in_name(name, dimension) }
  }

  long_name = @forms[form].long.spell([], field_texts)
  proof @only_the_long_name_comes_back(name, form, texts, dimensions, long_name)
  if not @is_reversible(form, dimensions, field_texts, long_name) {
    fail :irreversible(name, long_name)
  }

  proof @a_reading_is_spelled_again(name, form, texts, dimensions, long_name)
  Destination { point: @point(dimensions), dimensions: @with_labels(dimensions), name: long_name }
}

// Puts the total label, if there is one, in each of the layout's dimensions that these lack.
fn Layout.with_labels(self, take dimensions: Record) -> Record {
  claim @is_labeled(result) and @point_of(result) == @point_of(old dimensions)
  claim every name, _ in result { @dimensions.has(name) or (old dimensions).has(name) }

  label = @total_label else return dimensions
  for name in @dimensions {
    if not dimensions.has(name) { dimensions[name] = label }
  }

  dimensions
}

// Whether going wide would read the long name as these texts, and spell it in this form.
fn Layout.is_reversible(
  self,
  form: Int,
  dimensions: Record,
  field_texts: [Text],
  long_name: Str,
) -> Bool {
  proved require 0 <= form < @forms.size and @has_dimensions_of(@forms[form], dimensions)
  claim result
    == (@is_measure(long_name)
      and reads_only_as(@forms[form].long.parts, long_name, field_texts)
      and @is_only_fit(form, dimensions, long_name))

  :measure(by_form) = @long_role(long_name) else return false
  prove @forms[form].gives(long_name, by_form[form])
  if by_form[form] != field_texts { return false }

  // A name's own form always fits, so a single form needn't be tried.
  if @forms.size == 1 { return true }

  fitting = @fitting_forms(dimensions, by_form)
  prove every other in fitting { @fits(other, dimensions, long_name) }

  fitting.all(other => other == form)
}

// Splits a reading into its dimensions and the texts of its :field parts.
fn Form.split(self, texts: [Text]) -> (Record, List<Text>) {
  proved require texts.size == holes(@wide.parts, @wide.parts.size)
  claim has_values_from(result.0, @wide.parts, texts)
  claim every name, _ in result.0 { @dimensions.has(name) }
  claim result.1 == field_texts_of(@wide.parts, texts, @wide.parts.size)

  proof @parts_name_the_dimensions()
  var dimensions = Record(), field_texts = List<Text>()
  for i, part in @wide.parts {
    invariant dimensions.size + field_texts.size == holes(@wide.parts, i)
    invariant every j in 0..i {
      if @wide.parts[j] is :value(done, _) {
        dimensions.get(done) == text_at(@wide.parts, texts, j)
      }
    }

    invariant every done, _ in dimensions {
      any j in 0..i { @wide.parts[j] is :value(named, _) and named == done }
    }

    next = dimensions.size + field_texts.size
    match part {
      :literal(_) => {}
      :value(name, _) => dimensions[name] = texts[next]
      :field(_) => field_texts.push(texts[next])
    }
  }

  (dimensions, field_texts)
}

fn Layout.long_role(self, name: Str) -> LongRole {
  claim @is_long_role(name, result)

  if @is_listed(name) { return :listed }
  if @dimensions.has(name) { return :dimension }
  if @record_number == name { return :record_number }
  if @value_field == name {
    return :measure(List<List<Text>?>.filled(@forms.size, some([])))
  }

  // Going long leaves an ambiguous name in the rows, where it mustn't be taken for a measure.
  if @parse(name) is :ambiguous(ambiguity) { return :whole(ambiguity) }

  chars = name.char_list()
  var by_form = TextsByForm()
  for index, form in @forms {
    match form.long.parse(name, chars) {
      :one(texts) => by_form.push(texts)
      :ambiguous(ambiguity) => return :whole(@in_form(index, ambiguity))
      :unmatched => by_form.push(none)
    }
  }

  if by_form.all(texts => texts is none) { :whole(none) } else { :measure(by_form) }
}

// Returns the row's value for a dimension. One that holds the total label counts as absent.
fn Layout.dimension_in(self, row: Record, name: Str) -> Str? {
  from row

  value = try row.get(name)
  if @total_label == value { none } else { value }
}

fn Layout.is_present(self, row: Record, dimension: Str) -> Bool {
  claim result == @row_has(row, dimension)

  @dimension_in(row, dimension) is not none
}

fn Layout.point(self, row: Record) -> Point {
  claim result == @point_of(row)

  @dimensions.map(name => @dimension_in(row, name))
}

// Returns the index of each form that fits a measure in this row, from the lowest.
fn Layout.fitting_forms(self, row: Record, measure: TextsByForm) -> List<Int> {
  proved require measure.size == @forms.size
  claim is_increasing(result) and every index in result { 0 <= index < @forms.size }
  claim every index, form in @forms {
    result.has(index) == (measure[index] is not none and @has_dimensions_of(form, row))
  }

  var fitting = List<Int>()
  for index, form in @forms {
    if measure[index] is not none and @dimensions_fit(form, row) { fitting.push(index) }
  }

  fitting
}

fn Layout.dimensions_fit(self, form: Form, row: Record) -> Bool {
  claim result == @has_dimensions_of(form, row)

  form.dimensions.all(name => @is_present(row, name))
    and @dimensions.all(name => form.dimensions.has(name) or not @is_present(row, name))
    and form.wide.first_misfit(row) is none
}
