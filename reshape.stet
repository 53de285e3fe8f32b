// Converts between wide records, which have a field for each measurement, such as sales_2023_north,
// and long records, which have a row for each year and region.
//
// Describe the names with `Layout.new`, and then call `to_long` or `to_wide`.

pub module

part layout, form, names, roles, groups, long, wide, messages
part meaning, laws
part proofs/form, proofs/parts, proofs/names, proofs/spelling, proofs/roles, proofs/points
part proofs/groups, proofs/long, proofs/wide, proofs/cells
part proofs/round_trip, proofs/losses, proofs/labels

import unicode
import ./src/cell { Entry, Origin }
import ./src/pattern { Cuts, Piece, Words }

// Fields by name. An absent cell has no entry, and an empty one holds "".
pub type Record = Map<Text, Text>

// Returns each name that any record has, in the order that they first appear, as for a table's
// header.
pub fn field_names(records: [Record]) -> List<Text> {
  var names = Set<Text>()
  for record in records {
    for name, _ in record { names.add(name) }
  }

  names.into_list()
}

// What a part of a name may be. A part always has at least one character.
pub type Shape =
  | text               // Any characters.
  | digits             // Any number of the digits 0 to 9.
  | exact_digits(Int)  // This many of them.
  | without(Text)      // Any characters but these.
  | one_of(List<Text>)

// One part of a wide field's name.
pub type Part =
  | literal(Text)       // Text that every name has here, such as "_".
  | value(Text, Shape)  // In a long row, this part is the value of the field that's named here.
  | field(Shape)        // In a long row, this part remains in the field's name.

// How a name reads. A reading has the text of each part that isn't a literal.
pub type Reading = unmatched | one(List<Text>) | ambiguous(Ambiguity)

// A name and two different ways to read it. There may be more. If the layout has several forms,
// `forms` has the index of each reading's form, and the lower one comes first.
pub data Ambiguity { name: Text, first: List<Text>, second: List<Text>, forms: (Int, Int)? = none }

// The new records, and what has to be looked at before they're relied on.
pub data Reshaped {
  records: List<Record>,
  // Each name that can be read two ways, once. None of them was split.
  ambiguous: List<Ambiguity>,
  conflicts: List<Conflict>,
}

// A cell that several values compete for. It's the `field` of the wide record that has these
// `keys`.
pub data Conflict { keys: Record, field: Text, contenders: List<Contender> }

// A value, and the index in the input of the record that had it.
pub data Contender { index: Int, value: Text }

// Why a list of parts makes no layout.
pub type LayoutError =
  | no_value_part
  | empty_shape(Int)  // The index of a part whose shape asks for no text, or allows none.
  | repeated_name(Text)
  | empty_label

// Why a list of forms makes no layout.
pub type FormsError =
  | no_forms
  // The index of a form that wouldn't be accepted alone, and why not.
  | bad_form(Int, LayoutError)
  // The index of a form that has a :field part while form 0 has none, or the other way around.
  | mixed_forms(Int)
  | empty_label

// Why records couldn't be reshaped without losing a value or changing its meaning.
pub type Refusal =
  // The first key that no record has. Going wide, the record number counts, and comes first.
  | missing_key(Text)
  // A wide field has a name that the layout gives to a field of the long rows.
  | name_taken(Text)
  // A wide field can't be split, and in a long row it would pass for a measurement.
  | stray_field(Text)
  // The same, where the layout names that measure, so that `keep` can't list the field.
  | stray_measure(Text)
  // A wide field's name, and the long name that wouldn't lead back to it.
  | irreversible(Text, Text)
  // A wide field's name, and the first dimension whose value there is the total label.
  | label_in_name(Text, Text)
  // With one form, the index of a row that has a measure, and a dimension that it lacks.
  | missing_dimension(Int, Text)
  // With one form, a row's index, a dimension, and its value, which doesn't have that part's shape.
  | misfit(Int, Text, Text)
  // A row's index, and the key that one of its measurements would be named as.
  | overwrites_key(Int, Text)
  // The index of a row that has dimensions but no measure, and its first plain column.
  | not_a_measure(Int, Text)
  // With several forms, a row's index, a measure that none of them fits there, and the name and
  // value of each dimension that the row has.
  | no_form_fits(Int, Text, List<(Text, Text)>)
  // A row's index, a measure, and the lowest two of the forms that fit it there.
  | several_forms_fit(Int, Text, Int, Int)
