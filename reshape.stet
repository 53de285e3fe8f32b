// Converts between wide records, which have a field for each measurement, such as sales_2023_north,
// and long records, which have a row for each year and region.
//
// Describe the names with `Layout.new`, and then call `to_long` or `to_wide`.

pub module

part layout, roles, groups, long, wide
part meaning, laws
part proofs/names, proofs/roles, proofs/long, proofs/groups, proofs/wide, proofs/cells
part proofs/points, proofs/spelling, proofs/round_trip, proofs/losses, proofs/labels

import unicode
import ./src/cell { Entry, Origin }
import ./src/pattern { Cuts, Piece, Words }

// Fields by name. An absent cell has no entry, and an empty one holds "".
pub type Record = Map<Text, Text>

// Returns each name that any record has, in the order that they first appear, as for a table's
// header.
pub fn field_names(records: [Record]) -> List<Text> {
  var names = Set<Text>()
  for record in records {
    for name, _ in record { names.add(name) }
  }

  names.into_list()
}

// The new records, and what has to be looked at before they're relied on.
pub data Reshaped {
  records: List<Record>,
  // Each name that can be read two ways, once. None of them was split.
  ambiguous: List<Ambiguity>,
  conflicts: List<Conflict>,
}

// A cell that several values compete for. It's the `field` of the wide record that has these
// `keys`.
pub data Conflict { keys: Record, field: Text, contenders: List<Contender> }

// A value, and the index in the input of the record that had it.
pub data Contender { index: Int, value: Text }

Conflict is Shown {
  fn text(self) -> Text {
    keys = @keys.map((key, value) => "{key}={quote(value)}").join(", ")
    values = @contenders.map(contender => "{quote(contender.value)} at index {contender.index}")
    "{@field} of ({keys}) could be {values.join(" or ")}"
  }
}

// Why records couldn't be reshaped without losing a value or changing its meaning.
pub type Refusal =
  // The first key that no record has. Going wide, the record number counts, and comes first.
  | missing_key(Text)
  // A wide field has a name that the layout gives to a field of the long rows.
  | name_taken(Text)
  // A wide field can't be split, and in a long row it would pass for a measurement.
  | stray_field(Text)
  // The same, where the layout names that measure, so that `keep` can't list the field.
  | stray_measure(Text)
  // A wide field's name, and the long name that wouldn't lead back to it.
  | irreversible(Text, Text)
  // A wide field's name, and the first dimension whose value there is the total label.
  | label_in_name(Text, Text)
  // With one form, the index of a row that has a measure, and a dimension that it lacks.
  | missing_dimension(Int, Text)
  // With one form, a row's index, a dimension, and its value, which doesn't have that part's shape.
  | misfit(Int, Text, Text)
  // A row's index, and the key that one of its measurements would be named as.
  | overwrites_key(Int, Text)
  // The index of a row that has dimensions but no measure, and its first plain column.
  | not_a_measure(Int, Text)
  // With several forms, a row's index, a measure that none of them fits there, and the name and
  // value of each dimension that the row has.
  | no_form_fits(Int, Text, List<(Text, Text)>)
  // A row's index, a measure, and the lowest two of the forms that fit it there.
  | several_forms_fit(Int, Text, Int, Int)

Refusal is Shown {
  fn text(self) -> Text {
    match self {
      :missing_key(name) => "no record has the key {quote(name)}"
      :name_taken(name) => "the long rows need the name {name} for a field of their own"
      :stray_field(name) => {
        "{name} can't be split, and would pass for a measurement: list it in the layout's keep"
      }
      :stray_measure(name) => "{name} can't be split, and would pass for a measurement: rename it"
      :irreversible(name, long_name) => {
        "{name} would become {long_name}, which has another meaning in a long row"
      }
      :label_in_name(name, dimension) => {
        "{name} has the total label as its {dimension}, and would pass for a total: "
          + "choose another label or list it in the layout's keep"
      }
      :missing_dimension(index, name) => "the row at index {index} has no {name}"
      :misfit(index, name, value) => {
        "the row at index {index} has the {name} {quote(value)}, which doesn't fit that part's shape"
      }
      :overwrites_key(index, name) => "the row at index {index} would overwrite the key {name}"
      :not_a_measure(index, name) => {
        "the row at index {index} has dimensions, but {name} isn't a measure: "
          + "correct its name or list it in the layout's keep"
      }
      :no_form_fits(index, measure, dimensions) => {
        pairs = dimensions.map(((name, value)) => "{name}={quote(value)}")
        shown = if pairs.is_empty() { "no dimensions" } else { pairs.join(", ") }
        "the row at index {index} has {measure} with {shown}, which no form fits"
      }
      :several_forms_fit(index, measure, first, second) => {
        "the row at index {index} has {measure}, which forms {first} and {second} both fit"
      }
    }
  }
}
