// Converts between wide records, which have a field for each measurement, such as sales_2023_north,
// and long records, which have a row for each year and region.
//
// Describe the names with `Layout.new`, and then call `to_long`.

pub module

part layout, roles, long

import ./src/pattern { Cuts, Piece }

// Fields by name. An absent cell has no entry, and an empty one holds "".
pub type Record = Map<Text, Text>

pub data Reshaped {
  records: List<Record>,
  // Each name that can be read two ways, once. None of them was split.
  ambiguous: List<Ambiguity>,
}

// Why records couldn't be reshaped without losing a value or changing its meaning.
pub type Refusal =
  // A wide field has a name that the layout gives to a field of the long rows.
  | name_taken(Text)
  // A wide field can't be split, and in a long row it would pass for a measurement.
  | stray_field(Text)
  // A wide field's name, and the long name that wouldn't lead back to it.
  | irreversible(Text, Text)

Refusal is Shown {
  fn text(self) -> Text {
    match self {
      :name_taken(name) => "the long rows need the name {name} for a field of their own"
      :stray_field(name) => {
        "{name} can't be split, and would pass for a measurement: list it in the layout's keep"
      }
      :irreversible(name, long_name) => {
        "{name} would become {long_name}, which has another meaning in a long row"
      }
    }
  }
}
