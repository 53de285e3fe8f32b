# Notes

## Open questions about the spec
None.

## Rules that must always hold
Each holds however many forms of name the layout has.

1. Going wide accepts the rows that going long made, and gives me back every value, under its name
   and in its record. If records repeat their keys, with no record number, the value is in their
   merged record or in a conflict.
2. Two rows that land in one cell are reported, even if they agree, unless I said how to combine them.
3. A name that can be read two ways is reported, and is never split.
4. An absent cell never turns into an empty one, nor an empty cell into an absent one.
5. No value vanishes: it's in the new records, in a report, or was given to my combiner. Going wide
   drops the record number. It drops a row's dimensions only if all else in that row is a key, in
   `keep`, the record number, or reported as ambiguous.
6. Two different readings never print alike, nor do a layout's conflicts in different records.
7. The order in which I list the forms never changes the records, which names and cells are reported,
   or whether a call is refused.
8. A measurement has the same dimensions in its row as in its wide name. A dimension that holds the
   total label is one that the row doesn't have, so going wide gives the same answer if it's left out.
9. Records never merge for want of a key that none of them has.
10. A measure that the layout names is never also a key, in `keep` or the record number.

## Other rules
### Making a layout
- An empty total label is the error, whatever else is wrong with the layout.
- A layout has at least one form. The error names the first form that's unacceptable alone, or that
  differs from form 0 in whether it has a `:field` part.
- A form names a measure even if its words spell it in two ways.
- If several named measures have another job, the error has the first among the keys, then `keep`, and
  then the record number. Any other fault of that form comes before these.

### Reading names
- Names are compared exactly, with no trimming or case folding, and digits are 0 to 9.
- If a name has more than two readings, the report has two from the lowest forms.
- The total label doesn't change how a name reads, so an ambiguous name stays ambiguous.
- A field that's named in `keys` or `keep` is never read, so it's never reported as ambiguous. Going
  wide still reports an ambiguous name that it builds for a measurement, even if `keep` lists it.
- In a long row, a name that's ambiguous as a wide name, or that any single form reads as a measure in
  two ways, is reported and copied, and isn't a measure. But if no part is a `:field`, `value_field` is
  the measure, however it would read as a wide name.
- A field that's a dimension in one form is a dimension even if another would read it as a measure.

### Going long
- A record with nothing to split becomes exactly one row, so that it isn't lost.
- A record's rows are in the order that their first values appear. A row's dimensions are in the order
  that they have in its first value's name. Its labels follow them, sorted by name, so that the order
  of the forms doesn't show (rule 7).
- The refusal of a name that holds the total label always advises another label or `keep`, even if that
  name is also a named measure, which `keep` can't list.

### Going wide
- Records with the same keys, no record number and no cell in common merge with no report.
- An absent key and an empty key identify different records. With no keys, all rows are one record.
- Two measurements are the same if their measure, dimensions and dimensions' values are. Different
  ones that spell the same wide name are a conflict, even with a combiner.
- If several rows could be refused, the refusal names the first such row of the first record with one.
- A conflict's `keys` has any record number first, and then the keys in the layout's order.
- Indexes in reports count from 0.
- `combine.sum` skips empty values, and gives an empty total if there are no others. It doesn't read
  exponents or thousands separators.
