# Notes

## Open questions about the spec
None.

## Rules that must always hold
Each holds however many forms of name the layout has.

1. Going long and then wide gives me back every value, under its name and in its record. If
   records repeat their keys, with no record number, it's in their merged record or in a conflict.
2. Two rows that land in one cell are reported, even if they agree, unless I said how to combine them.
3. A name that can be read two ways is reported, and is never split.
4. An absent cell never turns into an empty one, nor an empty cell into an absent one.
5. No value vanishes: it's in the new records, in a report, or was given to my combiner. Going wide
   drops the record number. It drops a row's dimensions only if all else in that row is a key, in
   `keep`, the record number, or reported as ambiguous.
6. Going wide never refuses rows that going long made.
7. Two different readings never print alike, nor do a layout's conflicts in different records.
8. The order in which I list the forms never changes the records, which names and cells are reported,
   or whether a call is refused.
9. A measurement has the same dimensions in its row as in its wide name. It never gains or loses one.
   A dimension that holds the total label is one that the row doesn't have.
10. Going wide gives the same answer whether a row has the total label in a dimension or leaves that
    dimension out.
11. A layout has no total label unless I give one, and without one no text stands for a total.
12. Records never merge for want of a key that none of them has.
13. A measure that the layout names is never also a key, in `keep` or the record number.

## Other rules
- Records with the same keys are one record unless they're numbered. If they have no cell in common,
  they merge with no report.
- An ambiguous field is copied whole to each of its record's rows.
- A contested cell is absent, and the report has every value.
- Records and rows are in the order that they first appear. A round trip may reorder a record's fields.
- A record with nothing to split becomes one row without dimensions or labels, so that it isn't lost.
- An absent key and an empty key identify different records. With no keys, all rows are one record.
- An unsplit field has to be equal in all of a record's rows that have it, or it's a conflict. A
  combiner never gets it, since a sum would count it once for each row.
- Different measurements that spell the same wide name are a conflict, even with a combiner.
- In a long row, a name that's ambiguous as a wide name, or that any single form reads as a measure in
  two ways, is reported and copied, and isn't a measure. But if no part is a `:field`, `value_field` is
  the measure, however it would read as a wide name.
- A layout has at least one form. Each must be acceptable alone, and either all have a `:field` part
  or none has. The error names the first form that's unacceptable, or that differs from form 0 in that.
- A form names a measure even if its words spell it in two ways. If several named measures have another
  job, the error has the first among the keys, then `keep`, and then the record number. Any other fault
  of that form comes before these.
- A name that two forms match is ambiguous, even if its parts are the same in both. Of more than two
  readings, the report has two from the lowest forms.
- A field is a dimension if it's one in any form, even if another form would read it as a measure.
- A record's values share a row exactly when they have the same dimensions with the same values. The
  row's dimensions are in the order that they have in its first value's name.
- Going wide, the one form that fits a measurement spells its name. With several forms, it's refused
  if none fits, or if more than one does, and then the lowest two are named. Going long refuses a name
  whose measurement two forms would fit.
- Two measurements are the same if their measure, dimensions and dimensions' values are.
- A layout with an empty total label is rejected, whatever else is wrong with it.
- Going long, a row with a measure gets the total label in each dimension that it lacks. Those follow
  the row's own dimensions, sorted by name, so that the order of the forms doesn't show (rule 8).
- Going long refuses to split a name that has the total label as a dimension's value, such as
  `sales_2023_all`, since it would lose that dimension on the way back (rules 1, 6 and 9). The label
  doesn't change how a name reads, so an ambiguous name stays ambiguous.
- The total label is compared exactly, and is ordinary text anywhere but in a dimension.
- A field that's named in `keys` or `keep` is never read, so it's never reported as ambiguous. Going
  wide still reports an ambiguous name that it builds for a measurement, even if `keep` lists it.
- If going wide could refuse several rows, it names the first such row of the first record with one.
- A conflict's `keys` has any record number first, and then the keys in the layout's order.
- Indexes in reports count from 0, and record numbers from 1.
- Names are compared exactly, with no trimming or case folding, and digits are 0 to 9.
- `combine.sum` skips empty values, and gives an empty total if there are no others. It doesn't read
  exponents or thousands separators.
