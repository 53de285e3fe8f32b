# reshape

This package converts a table between two shapes. A *wide* record has a field for each measurement, with
a name such as `sales_2023_north`. The *long* rows have the same values, with a row for each year and
region. You describe the parts of a field name once, and that *layout* serves for both directions. The
package never guesses: it reports a name that can be read two ways, and rows that compete for one cell.

- To use it, read [A first example](#a-first-example), [Records](#records) and [Layouts](#layouts).
- For tables with totals, read [Several forms of name](#several-forms-of-name) and
  [Marking totals with a label](#marking-totals-with-a-label).
- To understand an answer, read [Reports](#reports), [Combining](#combining) and [Refusals](#refusals).
- Before you rely on it, read [Limits](#limits), [Speed](#speed), [What's proved](#whats-proved) and
  [What's only tested](#whats-only-tested).

## A first example
Add the package to a project with `stet add DIR local/reshape`, where DIR is this folder. This program
takes one store's figures long with `to_long`, and wide again with `to_wide`.

```stet
import local/reshape { Layout, Record, Reshaped }

fn show(title: Str, result: Reshaped) {
  Console.print(title)
  for record in result.records {
    Console.print("  " + record.map((name, value) => "{name}={value}").join(" "))
  }

  for ambiguity in result.ambiguous { Console.print("  Ambiguous: {ambiguity}") }
  for conflict in result.conflicts { Console.print("  Conflict: {conflict}") }
}

fn main() {
  // A name is a measure, a year and a region, and `store` tells one record from another.
  layout = Layout.new(
    [:field(:text), :literal("_"), :value("year", :digits), :literal("_"), :value("region", :text)],
    keys: ["store"],
  )

  stores: List<Record> = [
    Map.of_pairs([("store", "A"), ("sales_2023_north", "10"), ("returns_2024_south", "2")]),
  ]

  long = layout.to_long(stores)
  show("Long", long)
  show("Wide again", layout.to_wide(long.records))
}
```

It prints this:

```text
Long
  store=A year=2023 region=north sales=10
  store=A year=2024 region=south returns=2
Wide again
  store=A sales_2023_north=10 returns_2024_south=2
```

To see an ambiguous name, a conflict and a sum as well, run `stet run demo/main.stet` in this folder.

## Records
A `Record` is a `Map<Text, Text>`. An absent cell has no entry, and an empty one holds `""`. Values
are never interpreted, so `007` stays `007`. `reshape.field_names(records)` gives a table's header, with
the names in the order that they first appear.

## Layouts
`Layout.new` takes the parts of a wide name, from left to right. Such a list is a *form* of name.

| Part | In a long row |
|-|-|
| `:literal("_")` | It's gone |
| `:value("year", shape)` | It's the value of the field `year`, which is called a dimension |
| `:field(shape)` | It remains as the field's name, which is called a measure |

A shape is `:text`, `:digits`, `:exact_digits(4)`, `:without("_-")` or `:one_of(["north", "south"])`,
and always matches at least one character. Parts needn't have a literal between them.
`layout.read_name(name)` shows how a name reads.

| Argument of `Layout.new` | What it says |
|-|-|
| `keys` | The fields that tell one wide record from another |
| `keep` | Other fields to copy to each row and never split |
| `record_number` | A field to number the records in, if their keys may repeat. Going wide drops it |
| `value_field` | The measure's name if no part is a `:field`. The default is `value` |
| `joiner` | What goes between several `:field` parts in a measure's name. The default is `_` |
| `total_label` | A word that marks a dimension that a row doesn't have. There's none by default |

A field that doesn't match the parts is copied without being listed, as a plain column, unless its
name could be a measure's. With `:field(:text)` nearly any name could, so list such fields in `keep`,
or name your measures with `:field(:one_of([…]))`.

A form *names* the measures that it spells if it has one or more `:field` parts, and each is a `:one_of`.
A named measure can't also be a key, in `keep` or the record number, since its values would lose their
dimensions going wide. That layout is rejected with `:repeated_name`. So if a plain column has a named
measure's name, going long refuses it with `:stray_measure`, and you have to rename it.

## Several forms of name
If a table mixes forms of name, give `Layout.with_forms` a list of parts for each. Its other arguments
are those of `Layout.new`, and serve all the forms.

```stet
import local/reshape { Layout, Part, Record }

fn main() {
  year: List<Part> = [:literal("_"), :value("year", :digits)]
  region: List<Part> = [:literal("_"), :value("region", :text)]
  layout = Layout.with_forms(
    [
      [Part.field(:one_of(["sales", "returns"]))] + year + region,  // form 0
      [Part.field(:one_of(["sales", "staff"]))] + year,             // form 1
    ],
    keys: ["store"],
  )

  store: Record = Map.of_pairs([
    ("store", "A"),
    ("sales_2023_north", "10"),
    ("staff_2023", "4"),
    ("sales_2023_south", "20"),
    ("sales_2023", "30"),
  ])

  // store=A year=2023 region=north sales=10
  // store=A year=2023 staff=4 sales=30
  // store=A year=2023 region=south sales=20
  long = layout.to_long([store])
  Console.print("{layout.to_wide(long.records).records == [store]}")  // true
}
```

- **The layout.** Each form must be one that `Layout.new` would accept, and either all have a `:field`
  part or none has. Otherwise a `FormsError` gives a form's index, from 0. Dimensions with the same
  name are one dimension, though its shape may differ between forms.
- **Reading.** A name that two forms match is ambiguous, even if its parts are the same in both. An
  `Ambiguity` has its readings' `forms`, and prints ` in form N` after each. For a name with one
  reading, `layout.form_of(name)` gives the form.
- **Going long,** a value's row has just the dimensions of its name's form. A record's values share a
  row exactly when they have the same dimensions with the same values.
- **Going wide,** a field is a dimension or a measure if it's one in any form. A form *fits* a
  measurement if it has that measure, its dimensions are exactly the row's, counting empty ones, and
  each value has its shape there. The one form that fits spells the name. Otherwise the call fails with
  `:no_form_fits` or `:several_forms_fit`, and going long refuses a name as `:irreversible` if two forms
  would fit it on the way back.

The order of the forms only affects their indexes, and which of them a report or an error names.

## Marking totals with a label
The total `sales_2023` has no region, so its row has none either. To mark that row with a word such as
`all`, or to read a table that does, give either kind of layout a `total_label`. It serves all the
dimensions, whatever their shapes. An empty one is rejected with `:empty_label`.

```stet
import local/reshape { Layout, Part, Record }

fn main() {
  yearly: List<Part> = [:field(:one_of(["sales"])), :literal("_"), :value("year", :digits)]
  region: List<Part> = [:literal("_"), :value("region", :text)]
  layout = Layout.with_forms([yearly + region, yearly], keys: ["store"], total_label: "all")

  store: Record = Map.of_pairs([("store", "A"), ("sales_2023_north", "10"), ("sales_2023", "30")])

  // store=A year=2023 region=north sales=10
  // store=A year=2023 region=all sales=30
  long = layout.to_long([store])
  Console.print(long.records[1]["region"])  // all
  Console.print("{layout.to_wide(long.records).records == [store]}")  // true
}
```

- **Going long,** each row that has a measure gets the label in every dimension that it lacks. A record
  with nothing to split gets none.
- **Going wide,** a dimension that holds the label counts as absent, in choosing a form, in conflicts
  and combining, and in refusals. A row may still leave it out, and an empty dimension is still one
  that the row has.
- The label is compared exactly, so `All` isn't `all`. Anywhere but in a dimension, it's ordinary text.

**Going long refuses to split a name that has the label as a dimension,** such as `sales_2023_all`,
since its row would pass for the total `sales_2023`. That's `:label_in_name`, with the name and the
dimension. Choose another label, or list the field in `keep`.

## Reports
Each direction returns the new `records` and two reports. Look at both before you rely on the records.

- **`ambiguous`** has each name that can be read two ways, with two of its readings. Going long copies
  such a field whole. To have it split, narrow a shape until one reading is left. Going wide also
  reports the ambiguous names that it builds. An ambiguity prints as
  `Paris, Texas, US could be ("Paris", "Texas, US") or ("Paris, Texas", "US")`.
- **`conflicts`** has each cell that values compete for, with all those values and the indexes of
  their records. Going wide leaves that cell absent. Going long keeps every value, and reports the
  conflicts that records with the same keys will cause on the way back. A conflict prints as
  `sales_2023 of (store="A", till="1") could be "5" at index 2 or "7" at index 3`.

Wherever a message quotes a text, each double quote or backslash in it has a backslash before it.

## Combining
To settle conflicts going wide, give `to_wide_combining` a *combiner*, as in
`layout.to_wide_combining(rows, combine.sum)`. `import local/reshape/combine` provides four.

| Combiner | The cell gets |
|-|-|
| `combine.sum` | The exact total of decimal numbers |
| `combine.first` | The value from the earliest row |
| `combine.last` | The value from the latest row |
| `combine.agreed` | The value that all the rows have, if they agree |

You can also pass your own `(measure, values) => …`. If a combiner returns none, as `sum` does for `n/a`,
the conflict is reported. A field that isn't split is never combined, since a sum would count it once for
each row. It's a conflict unless it's equal in all of a record's rows that have it.

## Refusals
Where there's no safe result, a call fails with a `Refusal` that names the field.

**Both directions refuse a key that none of the records has,** such as `Store` for the column `store`,
since records that it should tell apart would merge. That's `:missing_key`, and it comes before any other
refusal. It names the first such key: going wide, any record number, and then the `keys` in order. An
empty key counts as present, and an empty list is never refused.

**Going long refuses a name that wouldn't survive the way back.**

| Refusal | What it means |
|-|-|
| `:name_taken` | The long rows need this name for a field of their own, as they need `year`. |
| `:stray_field` | The field can't be split, and would pass for a measure. List it in `keep`. |
| `:stray_measure` | The field can't be split, and has a named measure's name. Rename it. |
| `:irreversible` | Its measure would be read as something else, or a second form would fit it. |
| `:label_in_name` | The name has the total label as a dimension. |

**Going wide refuses a value that has no safe place,** and gives its row's index.

| Refusal | What it means |
|-|-|
| `:missing_dimension` | With a single form, the row has a measure but lacks this dimension. |
| `:misfit` | With a single form, the row has a measure, and this dimension has the wrong shape. |
| `:no_form_fits` | With several forms, none fits the measurement. |
| `:several_forms_fit` | More than one form fits the measurement. The lowest two are named. |
| `:overwrites_key` | The measurement's wide name is a key's. |
| `:not_a_measure` | The row has a dimension and a plain column, even empty ones, but no measure. |

`:not_a_measure` catches a misspelling such as `year=2024 region=north Sales=10`, and names the row's
first plain column. Correct the name, or list it in `keep`. If all else in a row is a key, in `keep`, the
record number or reported as ambiguous, its dimensions are dropped without being checked.

## Limits
- **A key that's misspelled in only some records isn't caught.** Those records lack the key, and merge
  if their other keys are the same.
- **Beside a real measure, a misspelled one can't be told from a plain column,** so it's copied, with no
  report. If the measures are `sales` and `returns`, `year=2024 region=north Sales=10 returns=2` gives
  `Sales=10 returns_2024_north=2`.
- **A misspelled dimension may be copied as a plain column too.** With a form for totals,
  `year=2023 Region=north sales=10` goes wide as `Region=north` and the total `sales_2023=10`.
- **A blank from a CSV file is an empty cell,** and not an absent one. So an empty measure that no form
  fits is refused, and an empty kept field conflicts with a filled one.
- **A combiner isn't asked about a cell with one value,** so it can't count rows.
- **Ambiguous names are copied to each of a record's rows,** so many of them can fill memory.
- **Each call numbers its records from 1,** so the numbers don't part records from two calls.
- **A total over every dimension is refused,** such as `year=all region=all sales=99`, since each form
  needs at least one dimension.
- **A name may be refused as `:irreversible` just because of the `joiner`,** and then another one cures
  it. With a `:field(:text)` on each side of the year, `net_sales_2023_usd` would get the measure
  `net_sales_usd`, which reads two ways. With `joiner: "."`, it goes long as `net_sales.usd`.

## Speed
The package works in memory, and a million cells take about half a second each way. 50,000 names of 1,500
letters take about a second each way. 16,000 names in 400 forms take under a second if the forms differ
at the start of a name, and up to a few seconds if they only differ later.

Reading a name takes time in proportion to its length, for each part of each form. At worst, a literal,
an `:exact_digits` or a `:one_of` multiplies that by the sum of the different lengths that it allows. A
form is passed over quickly if the name lacks its literals or its words, and the reading is remembered
for the rest of the call. A cell's time also grows with the number of dimensions in all the forms together.

## What's proved
These hold for every layout, with any number of forms, with or without a total label, and every input.
A dimension that holds the label is one that the row doesn't have. The claims are on the calls
themselves and in laws.stet, and meaning.stet defines their terms.

- **The round trip.** If `to_long` accepts some records, `to_wide` accepts their rows.
  - If the layout has a record number, or no two records have the same keys, you get the same records
    back in the same order, with no conflicts. Absent cells stay absent, and empty ones stay empty.
    A record's fields may come back in another order.
  - Otherwise, records with the same keys come back as one. Each value is there under its name, or is
    in a conflict for that name.
- **No guessing.** Neither direction splits a name that has two readings. Both report it with two real
  readings, unless the layout itself names that field, as in `keys` or `keep`. Going wide also reports
  each ambiguous name that it builds.
- **Reading a name.** `read_name` is right about whether a name has no reading, one or several, in all
  the forms together. Of several, it gives two that differ in their parts or their form, the lower form
  first. `form_of` gives the reading's form exactly when there's just one reading.
- **Going long** gives each record at least one row. A field that's split is in exactly one place,
  whose measure and dimensions spell its name again. Any other field is in each of the record's rows.
  No value is changed, and no field is added but dimensions and the record number. A row only has
  dimensions or labels if it has a measure.
- **Going wide** makes one record for each set of keys, in the order that they first appear, and each
  of its fields comes from one of its rows. A value that has its cell to itself is there, unchanged.
- **Conflicts.** If values compete for a cell, even equal ones, `to_wide` leaves it absent and reports
  each of them with its row's index. Equal copies of an unsplit field don't compete. Each conflict has
  the keys and the field of a cell that's really contested, and lists no value from elsewhere.
- **With a combiner,** a contested cell is either reported in that way, or holds one of the combiner's
  answers. An unsplit field is never combined. That the combiner is given exactly that cell's values,
  and so that a sum is right, is only tested.
- **`combine.agreed`** gives the value if it's given one or more that are all the same, and otherwise
  gives none.
- **Dimensions.** In both directions, a measurement's wide name holds exactly its row's dimensions and
  their values, and is spelled by the only form that fits it. Going wide drops a row's dimensions only
  if all else in that row is a key, in `keep`, the record number, or reported as ambiguous.
- **The total label.** Going long, a row with a measure has the label in each dimension that it would
  otherwise lack. Whether a dimension holds the label or is left out changes neither the records that
  `to_wide` makes, nor whether it's refused.
- **Keys.** If going wide makes any records, each of the `keys` is in at least one of them.
- **Going long is refused** exactly when there are records and one of the `keys` is in none of them, or
  when a record has one of these:
  - a field that isn't split, and has the name of a dimension, a measure or the record number;
  - a field whose name wouldn't come back if it were split, because its measure would be read as
    something else, a second form would fit it, or a dimension's value is the label.
- **Going wide is refused** exactly when there are rows and one of the `keys`, or the record number, is
  in none of them, or when a row has one of these:
  - a measure that no form fits, that several fit, or whose wide name is a key's;
  - a dimension and a plain column, but no measure.

The proofs stop here:
- They're about calls that return. That a call never panics, and how long it takes, aren't proved.
- They take names as you spelled them, so they don't rule out the misspellings under [Limits](#limits).
- They take a combiner to have no effects, and to give the same answer to the same question.
  proved.stet stands in for any such combiner with a table of answers.
- Which layouts `Layout.new` and `Layout.with_forms` accept, and their errors, are only tested. One
  that's accepted is proved to have the parts, `keys`, `keep`, `total_label` and `record_number` that you
  gave, and to use no dimension's or record number's name for a second job. None of its named measures
  is a key, in `keep` or the record number. Its measures are proved to be spelled by the `:field` parts,
  in order, with `joiner` between them, or else by `value_field`.

## What's checked at run time
Going long checks on every call that each field name that it writes will be read back with the same
meaning, that no second form would fit it, and that none of its dimensions is the total label, and
refuses the name otherwise. The proof of the round trip rests on that check.

## What's only tested
Tests check these, and no proof covers them:
- That the order of the forms changes neither the records, nor which names and cells are reported, nor
  whether a call is refused. The tests try every order of three random forms.
- That labeled and left-out dimensions also give the same reports, messages, combined values and order
  of fields.
- That going long puts values with the same dimensions in one row and makes no spare rows, and the
  conflicts that it reports.
- That a conflict's `keys` has no other fields, the order of the reports, and that each thing is
  reported only once.
- When the combiner is asked, and that it gets the right measure and just that cell's values, in order.
- Which `Refusal` a call fails with, the row and the field that it names, the wording of messages, and
  the order of a record's rows and fields.
- That different readings, keys and values never print alike. The tests read them back from the message.
- `field_names`, `combine.first`, `combine.last` and `combine.sum`. Sums are tested against
  whole-number arithmetic.

Besides the examples, both directions are compared with the slow, plain version in tests/plain.tests,
on random layouts of one to three forms, with and without a label, and records with awkward names,
several keys and repeated keys. test/large.stet takes a million cells each way, in one form, in two and
with a label. test/growth.stet checks how time grows with the size of the input, the length of its names
and the number of forms, and test/time_limits.sh times tables with long names or hundreds of forms.

## Where the code is
| Files | What they have |
|-|-|
| reshape.stet, messages.stet | The public data types, and how they print |
| layout.stet, form.stet | Making a layout, and each of its forms |
| names.stet, src/pattern.stet | Reading and spelling names |
| roles.stet | What a field's name means in a wide record or a long row |
| long.stet, wide.stet | The two directions |
| groups.stet, src/cell.stet, combine.stet | Grouping records by their keys, and settling each cell |
| laws.stet, meaning.stet, proved.stet, proofs/ | The laws, the claims' terms, and the steps of the proofs |
| tests/, test/, timing/ | The tests, the scripts, and the timing code that those use |
