// A slow, plain version of the package, written from README.md and NOTES.md. It shares no code with
// the real one, and remembers nothing: it tries every cut of a name, and searches for each cell.
import reshape { Conflict, Contender, Layout, Part, Record, Refusal, Shape }

// The arguments of `Layout.with_forms`.
pub data Plan {
  forms: List<List<Part>>,
  keys: List<Text>,
  keep: List<Text>,
  record_number: Text?,
  value_field: Text,
  joiner: Text,
  total_label: Text?,
}

pub fn Plan.layout(self) -> Layout {
  if @forms is [parts] {
    return Layout.new(parts, @keys, @keep, @record_number, @value_field, @joiner, @total_label)
  }

  Layout.with_forms(@forms, @keys, @keep, @record_number, @value_field, @joiner, @total_label)
}

// What a call should give. If there are any `refusals`, it should fail with one of those instead.
pub data Expected {
  records: List<Record> = [],
  ambiguous: Set<Text> = Set(),
  conflicts: List<Conflict> = [],
  refusals: List<Refusal> = [],
}

fn has_shape(text: Str, shape: Shape) -> Bool {
  chars = text.char_list()
  is_number = chars.all(c => "0123456789".char_list().has(c))
  text != "" and match shape {
    :text => true
    :digits => is_number
    :exact_digits(count) => is_number and chars.size == count
    :without(banned) => not banned.char_list().any(c => chars.has(c))
    :one_of(words) => words.has(text)
  }
}

// Every reading of the name, each with a text for each part that isn't a literal.
pub fn readings(parts: [Part], name: Str) -> List<List<Text>> {
  part = parts.first() else return if name == "" { [[]] } else { [] }
  match part {
    :literal(text) => readings(parts[1..], name.strip_prefix(text) else return [])
    :value(_, shape) | :field(shape) => {
      var found = List<List<Text>>(), head = ""
      for c in name.chars {
        head.push_char(c)
        if not has_shape(head, shape) { continue }
        for rest in readings(parts[1..], name[head.size..]) { found.push([copy head] + rest) }
      }

      found
    }
  }
}

// Every reading of a wide name, each with the index of its form.
pub fn Plan.readings(self, name: Str) -> List<(Int, List<Text>)> {
  var found = List<(Int, List<Text>)>()
  for form, parts in @forms {
    for texts in readings(parts, name) { found.push((form, texts)) }
  }

  found
}

// The name and the shape of each dimension.
pub fn value_parts(parts: [Part]) -> List<(Text, Shape)> {
  parts.filter_map(part => if part is :value(name, shape) { (name, shape) } else { none })
}

pub fn Plan.long_parts(self, parts: [Part]) -> List<Part> {
  fields = parts.filter(part => part is :field(_))
  if fields.is_empty() { return [:literal(@value_field)] }
  copy fields.flat_map(field => [Part.literal(@joiner), field])[1..]
}

fn Plan.is_listed(self, name: Str) -> Bool { (@keys + @keep).has(name) }

pub fn Plan.dimension_names(self) -> List<Text> {
  @forms.flat_map(parts => value_parts(parts).map(((name, _)) => name))
}

fn Plan.is_dimension(self, name: Str) -> Bool { @dimension_names().has(name) }

pub fn Plan.without_labels(self, row: Record) -> Record {
  row.filter((name, value) => not (@is_dimension(name) and @total_label == value))
}

pub fn Plan.dimensions_of(self, row: Record) -> Record {
  @without_labels(row).filter((name, _) => @is_dimension(name))
}

fn Plan.is_added(self, name: Str) -> Bool { @record_number == name or @is_dimension(name) }

fn Plan.is_value_field(self, name: Str) -> Bool { @long_parts(@forms[0]) == [Part.literal(name)] }

fn Plan.is_ambiguous(self, name: Str) -> Bool { @readings(name).size > 1 }

fn Plan.is_ambiguous_in_row(self, name: Str) -> Bool {
  @is_ambiguous(name) or @forms.any(parts => readings(@long_parts(parts), name).size > 1)
}

fn Plan.is_measure(self, name: Str) -> Bool {
  if @is_value_field(name) { return true }
  if @is_listed(name) or @is_added(name) or @is_ambiguous_in_row(name) { return false }
  @forms.any(parts => readings(@long_parts(parts), name).size == 1)
}

// Whether this form spells the measure from :field parts that are all lists of words.
pub fn Plan.names(self, parts: [Part], measure: Str) -> Bool {
  fields = parts.filter(part => part is :field(_))
  fields.size > 0
    and fields.all(field => field is :field(:one_of(_)))
    and readings(@long_parts(parts), measure).size > 0
}

// The indexes of the forms that fit a measure with these dimensions.
fn Plan.fitting(self, measure: Str, dimensions: Record) -> List<Int> {
  List.filled_by(@forms.size, form => form).filter(form => {
    wanted = value_parts(@forms[form])
    readings(@long_parts(@forms[form]), measure).size == 1
      and wanted.map(((name, _)) => name).sorted() == dimensions.keys().sorted()
      and wanted.all(((name, shape)) => has_shape(dimensions[name], shape))
  })
}

// A reading's dimensions, and the texts of its :field parts.
pub fn split(parts: [Part], texts: [Text]) -> (Record, List<Text>) {
  var dimensions = Record(), fields = List<Text>()
  for i, hole in parts.filter(part => part is not :literal(_)) {
    if hole is :value(name, _) { dimensions[name] = texts[i] } else { fields.push(texts[i]) }
  }

  (dimensions, fields)
}

fn Plan.keys_of(self, record: Record) -> Record {
  record.filter((name, _) => @keys.has(name) or @record_number == name)
}

// A value on its way to a cell of a wide record. A `source` is a measure and its dimensions.
data Arrival { keys: Record, field: Text, source: (Text, Record)?, by: Contender }

// Gives each cell its value or its conflict.
fn settle(
  edit out: Expected,
  keys: Record,
  arrivals: [Arrival],
  combine: fn(Str, [Text]) -> Text?,
) -> Record {
  var record = Record(), fields = Set<Text>()
  for mine in arrivals {
    if mine.keys != keys or not fields.add(mine.field) { continue }

    rivals = arrivals.filter(other => other.keys == keys and other.field == mine.field)
    values = rivals.map(rival => rival.by.value)
    value: Text? = if rivals.size == 1 {
      mine.by.value
    } else if rivals.any(rival => rival.source != mine.source) {
      none
    } else if mine.source is some((measure, _)) {
      combine(measure, values)
    } else if Set.of(values).size == 1 {
      mine.by.value
    } else {
      none
    }

    if value is some(settled) {
      record[mine.field] = settled
    } else {
      contenders = rivals.map(rival => rival.by)
      out.conflicts.push(Conflict { keys, field: mine.field, contenders })
    }
  }

  record
}

fn Plan.distinct_keys(self, records: [Record]) -> List<Record> {
  var all = List<Record>()
  for record in records { all.push_unique(@keys_of(record)) }
  all
}

// The refusal for the first of these keys that no record has, which comes before any other.
fn missing_key(keys: [Text], records: [Record]) -> Expected? {
  present = records.flat_map(record => record.keys())
  key = try keys.first_where(name => records.size > 0 and not present.has(name))
  Expected { refusals: [:missing_key(key)] }
}

pub fn Plan.to_long(self, records: [Record]) -> Expected {
  if missing_key(@keys, records) is some(refused) { return refused }

  var out = Expected {}, arrivals = List<Arrival>()
  for index, record in records {
    var whole = Record(), splits = List<(Record, Text, Text)>()
    if @record_number is some(name) { whole[name] = "{index + 1}" }

    for name, value in record {
      var source: (Text, Record)? = none
      if not @is_listed(name) and @readings(name) is [(form, texts)] {
        (dimensions, fields) = split(@forms[form], texts)
        measure = if fields.is_empty() { copy @value_field } else { fields.join(@joiner) }
        if not @is_measure(measure)
            or readings(@long_parts(@forms[form]), measure) != [fields]
            or @fitting(measure, dimensions).size > 1 {
          out.refusals.push(:irreversible(name, measure))
        }

        for dimension, text in dimensions {
          if @total_label == text { out.refusals.push(:label_in_name(name, dimension)) }
        }

        splits.push((dimensions, measure, value))
        source = (measure, dimensions)
      } else {
        if @is_added(name) or @is_value_field(name) {
          out.refusals.push(:name_taken(name))
        } else if @is_measure(name) {
          is_named = @forms.any(parts => @names(parts, name))
          out.refusals.push(if is_named { :stray_measure(name) } else { :stray_field(name) })
        }

        if not @is_listed(name) and @is_ambiguous(name) { out.ambiguous.add(name) }
        whole[name] = value
      }

      by = Contender { index, value }
      arrivals.push(Arrival { keys: @keys_of(record), field: name, source, by })
    }

    var combinations = List<Record>()
    for (dimensions, _, _) in splits { combinations.push_unique(dimensions) }
    if combinations.is_empty() { out.records.push(whole) }
    for dimensions in combinations {
      var row = copy whole
      if @total_label is some(label) {
        for name in @dimension_names() { row[name] = label }
      }

      for name, text in dimensions { row[name] = text }
      for (at, measure, value) in splits {
        if at == dimensions { row[measure] = value }
      }

      out.records.push(row)
    }
  }

  if @record_number is none {
    for keys in @distinct_keys(records) { _ = settle(edit out, keys, arrivals, (_, _) => none) }
  }

  out
}

pub fn Plan.to_wide(self, rows: [Record], combine: fn(Str, [Text]) -> Text?) -> Expected {
  keys_in_order = if @record_number is some(name) { [name] + @keys } else { @keys }
  if missing_key(keys_in_order, rows) is some(refused) { return refused }

  var out = Expected {}, arrivals = List<Arrival>()
  for index, row in rows {
    var plain_columns = List<Text>()
    for name, value in row {
      if @is_added(name) { continue }

      var field = copy name, source: (Text, Record)? = none
      if @is_measure(name) {
        field = @wide_name(edit out, index, name, @dimensions_of(row)) else continue
        source = (name, @dimensions_of(row))
        if @keys.has(field) { out.refusals.push(:overwrites_key(index, field)) }
        if @is_ambiguous(field) { out.ambiguous.add(field) }
      } else if not @is_listed(name) {
        if @is_ambiguous_in_row(name) { out.ambiguous.add(name) }
        if not out.ambiguous.has(name) { plain_columns.push(name) }
      }

      arrivals.push(Arrival { keys: @keys_of(row), field, source, by: Contender { index, value } })
    }

    if not @dimensions_of(row).is_empty()
        and row.all((name, _) => not @is_measure(name))
        and plain_columns.first() is some(first) {
      out.refusals.push(:not_a_measure(index, first))
    }
  }

  for keys in @distinct_keys(rows) {
    record = settle(edit out, keys, arrivals, combine)
    out.records.push(record)
  }

  out
}

fn Plan.wide_name(self, edit out: Expected, index: Int, measure: Str, dimensions: Record) -> Text? {
  // A single form is spelled whether or not it fits, which finds the dimensions that are wrong.
  if @forms is [parts] { return @spell(edit out, index, parts, measure, dimensions) }

  match @fitting(measure, dimensions) {
    [only] => return @spell(edit out, index, @forms[only], measure, dimensions)
    [] => out.refusals.push(:no_form_fits(index, measure, dimensions.into_list()))
    [a, b, ..] => out.refusals.push(:several_forms_fit(index, measure, a, b))
  }

  none
}

fn Plan.spell(
  self,
  edit out: Expected,
  index: Int,
  parts: [Part],
  measure: Str,
  dimensions: Record,
) -> Text {
  var name = "", left = readings(@long_parts(parts), measure)[0].reversed()
  for part in parts {
    match part {
      :literal(text) => name += text
      :field(_) => name += left.pop() else panic("a measure has a text for each :field part")
      :value(dimension, shape) => if dimensions.get(dimension) is some(text) {
        if not has_shape(text, shape) { out.refusals.push(:misfit(index, dimension, text)) }
        name += text
      } else {
        out.refusals.push(:missing_dimension(index, dimension))
      }
    }
  }

  name
}
