# reshape

Converts between wide records, with a field for each measurement such as `sales_2023_north`, and long
records, with a row for each year and region. You describe the parts of a field name once, and that
layout serves for both directions.

Add it to a project with `stet add DIR local/reshape`, where DIR is this folder.

```stet
import local/reshape { Layout, Record }
import local/reshape/combine

fn main() {
  layout = Layout.new(
    [:field(:text), :literal("_"), :value("year", :digits), :literal("_"), :value("region", :text)],
    keys: ["store"],
  )

  stores: List<Record> = [
    Map.of_pairs([("store", "A"), ("sales_2023_north", "10"), ("returns_2024_south", "2")]),
  ]

  // store=A year=2023 region=north sales=10
  // store=A year=2024 region=south returns=2
  long = layout.to_long(stores)
  for ambiguity in long.ambiguous { Console.print("{ambiguity}") }

  wide = layout.to_wide(long.records)
  for conflict in wide.conflicts { Console.print("{conflict}") }
  Console.print("{wide.records == stores}")  // true

  doubled = layout.to_wide_combining(long.records + long.records, combine.sum)
  Console.print(doubled.records[0]["sales_2023_north"])  // 20
}
```

demo/main.stet also shows an ambiguous name and a conflict. Build it with
`stet build demo/main.stet -o tmp/demo`.

## Records
A `Record` is a `Map<Text, Text>`. An absent cell has no entry, and an empty one holds `""`. Values
are never interpreted, so `007` stays `007`. `reshape.field_names(records)` gives a table's header.

## Layouts
| Part | In a long row |
|-|-|
| `:literal("_")` | It's gone |
| `:value("year", shape)` | It's the value of the field `year`, which is called a dimension |
| `:field(shape)` | It remains as the field's name, which is called a measure |

A shape is `:text`, `:digits`, `:exact_digits(4)`, `:without("_-")` or `:one_of(["north", "south"])`,
and always matches at least one character. Parts needn't have a literal between them.
`layout.read_name(name)` shows how a name reads.

| Argument of `Layout.new` | What it says |
|-|-|
| `keys` | The fields that tell one wide record from another |
| `keep` | Other fields to copy to each row and never split |
| `record_number` | A field to number the records in, if their keys may repeat. Going wide drops it |
| `value_field` | The measure's name if no part is a `:field`. The default is `value` |
| `joiner` | What goes between several `:field` parts in a measure's name. The default is `_` |

A field that doesn't match the parts is copied without being listed, unless its name could be a
measure's. With `:field(:text)` nearly any name could, so list such fields in `keep`, or name your
measures with `:field(:one_of([…]))`.

## Results
Each direction returns the new `records` and two reports. Look at both before you rely on the records.

- **`ambiguous`** has each name that can be read two ways, with two of its readings. Going long copies
  such a field whole. To have it split, narrow a shape until one reading is left. Going wide also
  reports the ambiguous names that it builds.
- **`conflicts`** has each cell that values compete for, with all those values and the indexes of
  their records. Going wide leaves that cell absent. Going long keeps every value, and reports the
  conflicts that records with the same keys will cause on the way back.

To settle conflicts, pass `to_wide_combining` one of `combine.sum` (exact, for decimals),
`combine.first`, `combine.last` and `combine.agreed`, or your own `(measure, values) => …`. If it
returns none, as `sum` does for `n/a`, the conflict is reported.

Where there's no safe result, a call fails with a `Refusal` that names the field. Going long refuses a
name that wouldn't survive the way back, such as a wide field called `year`. Going wide refuses a
measurement whose dimension is absent or has the wrong shape, or that would overwrite a key.

A million cells take about half a second each way, in memory. Reading a name takes time that is at
worst quadratic in its length, and the reading is remembered for the rest of the call.

## What's proved
- The search that cuts a name into parts finds one reading only if there's no other, finds none only
  if there's none, and otherwise gives two that are real and different. Setting that search up from a
  layout, and acting on its answer, are only tested.
- Of the values that land in a cell, several count as one only if they're all equal copies of an
  unsplit field, and they may be combined exactly when they're all marked as the same measurement.
  Finding and marking each value's cell, and writing the reports, are only tested.

## What's checked or tested
- Going long checks on every call that each field name that it writes will be read back with the same
  meaning.
- The round trip, and keeping absent apart from empty, are tested on examples and on generated
  records, with awkward names and repeated keys.
- Going wide is tested against a plain search of the rows, and sums against whole-number arithmetic.
