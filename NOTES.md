# Notes

## Open questions about the spec
- **Should two wide records with the same keys come back as two?** Nothing in their rows tells them
  apart, so they come back as one, and both directions report any cells that they compete for. A
  layout with a `record_number` field keeps them apart.
- **What happens to the values under a name with two readings?** The spec only says not to guess. The
  field is copied whole to each of its record's rows, so it survives the round trip.
- **What is in a cell that rows compete for?** Nothing: it's absent, and the report has every value.

## Rules that must always hold
1. Going long and then wide gives me back every value, under its name and in its record.
2. Two rows that land in one cell are reported, even if they agree, unless I said how to combine them.
3. A name that can be read two ways is reported, and is never split.
4. An absent cell never turns into an empty one, nor an empty cell into an absent one.
5. No value vanishes: it's in the new records, in a report, or was given to my combiner.
