# Reviews

## 2027-01-08, at b6ab089
One bug, which is about time. I found no wrong answer, lost value or panic.

### What I tried
I called the package from a separate project. Times are from `stet build`.
- README.md's three examples.
- 30,000 random calls against a model in another language, with one to four forms, labels, repeated
  keys, a combiner that shows what it's given, and awkward text. Each ran again with its forms
  reversed and, going wide, with its labels left out. All agreed.
- 10,000 sums of up to 10,000 digits against Python's decimals, and text that's nearly a number.
- Empty input, misspelled columns, and the advice in refusals.
- Times for 400,000 names, 200,000 tied records, 200 dimensions, 400 forms and long names.

### Bug: a small survey takes minutes if each question has its own form
**Input.** There are 300 questions, for N from 0 to 299: `QN. Thinking about your most recent visit to
one of our stores in the last twelve months, how satisfied or dissatisfied were you with each of the
following?`. Each has the form `[:field(:one_of([question])), :literal(" - "), :value("item", :text)]`,
and the key is `id`. One record has `id=1` and, for each question, `QUESTION - item 0` to
`QUESTION - item 9`, all `1`. That's 3,000 cells, with names of at most 167 characters.

**Right answer.** Ten rows, and the record back, in a second or so. One form whose `:one_of` lists all
300 questions gives the same rows in 0.4 s, and takes them back in 0.2 s. Trying 300 regular
expressions on every name takes Python 0.3 s.

**What it did.** The answers were right, but `to_long` took 133 s and `to_wide` 80 s. With 100
questions they took 14 s and 8 s. If each question has its own `:one_of` of ten items, which one form
can't express, 300 questions took 56 s and 23 s. Short names show it too: 16,000 like
`measure7_2000_north_east`, in 400 forms, took 37 s and 27 s. All this is within README.md's worst-case
bound, but it's an ordinary table, and every call pays it again.

### Gaps for the owner to decide
These follow the written rules, so I don't count them as bugs. Unless it says otherwise, each has the
key `store`, the label `all`, and the two forms in README.md's "Several forms of name".

1. **A misspelled dimension turns a region's figure into the total, with no report.**
   `store=A year=2023 Region=north sales=10` goes wide as `store=A Region=north sales_2023=10`. Beside
   `store=A year=2023 region=all sales=30`, `combine.sum` gives `sales_2023=40`. A single form would
   refuse the row. Should a layout be able to refuse every column that it doesn't list?
2. **A misspelled measure still loses its dimensions beside a real one,** as README.md warns, and equal
   figures then count once. Rows for 2023 and 2024, each with `Sales=10` and a `returns`, give one
   `Sales=10` and no report, even by `combine.sum`. The same option would catch this.
3. **A total over every dimension can't be reshaped.** `store=A year=all region=all sales=99` refuses the
   whole call, and no form could fit it, since each needs a dimension. Going long,
   `store=A sales=4 sales_2023=4` is refused with the advice to list `sales` in `keep`. Once it's listed,
   `sales_2023` is refused as irreversible, so the advice leads nowhere. Should grand totals be allowed?
4. **Listing a measure in `keep` drops its dimensions.** That's where the advice in 3 leads going wide.
   With `staff` kept, `store=A year=2023 staff=4` and `store=A year=2024 staff=4` give `store=A staff=4`,
   with no report. Should a layout reject a kept name that a `:one_of` gives as a measure?
5. **Records with the same keys merge with no report,** as the owner decided, and a record number doesn't
   part records from two calls, since each numbers from 1. `store=A sales_2023=1` and
   `store=A sales_2024=1`, taken long apart and wide together, come back as one record.
6. **A conflict's message doesn't quote its keys or escape its values.** The store `A, till=1` prints as
   `(store=A, till=1)`, like two keys. The report's data is right.
