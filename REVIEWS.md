# Reviews

## 2027-01-08, at b6ab089
One bug, which is about time. I found no wrong answer, lost value or panic.

### What I tried
I called the package from a separate project. Times are from `stet build`.
- README.md's three examples.
- 30,000 random calls against a model in another language, with one to four forms, labels, repeated
  keys, a combiner that shows what it's given, and awkward text. Each ran again with its forms
  reversed and, going wide, with its labels left out. All agreed.
- 10,000 sums of up to 10,000 digits against Python's decimals, and text that's nearly a number.
- Empty input, misspelled columns, and the advice in refusals.
- Times for 400,000 names, 200,000 tied records, 200 dimensions, 400 forms and long names.

### Bug: a small survey takes minutes if each question has its own form
**Input.** There are 300 questions, for N from 0 to 299: `QN. Thinking about your most recent visit to
one of our stores in the last twelve months, how satisfied or dissatisfied were you with each of the
following?`. Each has the form `[:field(:one_of([question])), :literal(" - "), :value("item", :text)]`,
and the key is `id`. One record has `id=1` and, for each question, `QUESTION - item 0` to
`QUESTION - item 9`, all `1`. That's 3,000 cells, with names of at most 167 characters.

**Right answer.** Ten rows, and the record back, in a second or so. One form whose `:one_of` lists all
300 questions gives the same rows in 0.4 s, and takes them back in 0.2 s. Trying 300 regular
expressions on every name takes Python 0.3 s.

**What it did.** The answers were right, but `to_long` took 133 s and `to_wide` 80 s. With 100
questions they took 14 s and 8 s. If each question has its own `:one_of` of ten items, which one form
can't express, 300 questions took 56 s and 23 s. Short names show it too: 16,000 like
`measure7_2000_north_east`, in 400 forms, took 37 s and 27 s. All this is within README.md's worst-case
bound, but it's an ordinary table, and every call pays it again.

### Gaps for the owner to decide
These follow the written rules, so I don't count them as bugs. Unless it says otherwise, each has the
key `store`, the label `all`, and the two forms in README.md's "Several forms of name".

1. **A misspelled dimension turns a region's figure into the total, with no report.**
   `store=A year=2023 Region=north sales=10` goes wide as `store=A Region=north sales_2023=10`. Beside
   `store=A year=2023 region=all sales=30`, `combine.sum` gives `sales_2023=40`. A single form would
   refuse the row. Should a layout be able to refuse every column that it doesn't list?
2. **A misspelled measure still loses its dimensions beside a real one,** as README.md warns, and equal
   figures then count once. Rows for 2023 and 2024, each with `Sales=10` and a `returns`, give one
   `Sales=10` and no report, even by `combine.sum`. The same option would catch this.
3. **A total over every dimension can't be reshaped.** `store=A year=all region=all sales=99` refuses the
   whole call, and no form could fit it, since each needs a dimension. Going long,
   `store=A sales=4 sales_2023=4` is refused with the advice to list `sales` in `keep`. Once it's listed,
   `sales_2023` is refused as irreversible, so the advice leads nowhere. Should grand totals be allowed?
4. **Listing a measure in `keep` drops its dimensions.** That's where the advice in 3 leads going wide.
   With `staff` kept, `store=A year=2023 staff=4` and `store=A year=2024 staff=4` give `store=A staff=4`,
   with no report. Should a layout reject a kept name that a `:one_of` gives as a measure?
5. **Records with the same keys merge with no report,** as the owner decided, and a record number doesn't
   part records from two calls, since each numbers from 1. `store=A sales_2023=1` and
   `store=A sales_2024=1`, taken long apart and wide together, come back as one record.
6. **A conflict's message doesn't quote its keys or escape its values.** The store `A, till=1` prints as
   `(store=A, till=1)`, like two keys. The report's data is right.

## 2027-01-08, at 02c9137
A second review of the same code, looking where the first didn't. One more bug about time, and six more
gaps. I found no answer that breaks a written rule, and no panic.

### What I tried
I called the package from separate projects. Times are from `stet build`.
- 5,000 tables of known totals, split into shuffled rows with and without labels, and put together by
  `combine.sum`, `combine.first` and `combine.last`. All were right.
- 30,000 random layouts with repeated keys, up to three `:field` parts and odd joiners, taken long, wide
  and long again. In all 20,640 that weren't refused, going long reported the same conflicts and
  ambiguous names as the way back.
- A caller's `stet test`, `stet release` and `stet prove deps`, 16 tasks sharing a layout, and a
  combiner that calls the package.
- Each direction on its own output, empty names for every job, NULs, newlines and combining accents,
  the extremes of `:exact_digits`, and a key or a form listed twice.
- Times for 1,000 keys, 80 `:field` parts, 100,000 choices, choices of many lengths, 500,000 sums,
  many ambiguous names, and many names that are each long.

### Bug: a table of long names takes a minute each way, in the simplest layout
**Input.** A table of counts whose columns are named by DNA sequences, as microbiome studies have. The
layout is `Layout.new([:value("sequence", :text)], keys: ["sample"])`. One record has `sample=A` and
50,000 fields that hold `1`, each named by 1,500 random letters from `ACGT`.

**Right answer.** 50,000 rows, and the record back, in a second or so, since a name with one part has
nowhere to be cut. The table turned on its side, with `sequence` as the key and the form
`[:value("sample", :text)]`, gives the same rows in 0.07 s, and takes them back in 0.06 s.

**What it did.** The answers were right, but `to_long` took 59 s and `to_wide` 61 s. Names of 250 letters
took 2 s each way, and of 750 letters 14 s. 10,000 names of 4,500 letters took 99 s each way.
`:without("_")` is no faster. This is within README.md's worst-case bound, and fewer users will meet it
than the survey's bug above. But it needs just one form and no `:one_of`, so check it separately.

### Gaps for the owner to decide
These follow the written rules too, and are numbered on from those above. Unless it says otherwise, each
has README.md's first layout.

7. **A key that no row has merges every record, with no report.** Take
   `store=1 year=2023 region=north sales=10` and `store=2 year=2023 region=north sales=5` wide by
   `combine.sum`, with `keys: ["Store"]`. They give the one record
   `store_2023_north=3 sales_2023_north=15`. So does the right key, if the table's header has an unseen
   byte-order mark before `store`. Plain `to_wide` merges them silently too, if their years differ.
   README.md warns of misspelled measures and dimensions, but not keys. Should such a key be refused?
8. **Ambiguous names can fill memory before they're reported,** since each is copied to every row. Take
   the form `[:field(:text), :literal("_"), :value("day", :text)]`, and three stations with
   `temp_2015-01-01` and `wind_speed_2015-01-01` for 3,650 days. Those 22,000 cells become 40 million, in
   7 GB, and each further station adds 13 million. With `:without("_")` for the day, it takes 21 MB.
   Should there be a way to refuse ambiguous names, and make no rows?
9. **A labeled table with blank cells is refused.** A CSV file has every column in every row. With the
   ticket's layout, `store=A year=2023 region=north sales=10 staff=` refuses the whole call, since no
   form fits `staff` with a region. Dropping the blanks first also drops the cells that are really
   empty. Should an empty measure that no form fits count as absent?
10. **A combiner isn't asked about a cell with one value,** so one that counts gives a mix of counts and
    amounts. For sales of 10 and 5 in the north and 70 in the south, `(_, values) => "{values.size}"`
    gives `sales_2023_north=2 sales_2023_south=70`. Should README.md warn of that?
11. **A blank in a kept field contests its value, and no combiner can settle it.** With `manager` in
    `keep`, one of a store's rows has `manager=Kim` and the next `manager=`, as merged cells in a
    spreadsheet do. The record has no manager, though the conflict is reported. Should a user be able
    to say how kept fields combine?
12. **A refusal doesn't say when `joiner` is the cure.** With a `:field(:text)` on each side of a
    four-digit year, `net_sales_2023_usd` has one reading, but is refused because it `would become
    net_sales_usd, which has another meaning in a long row`. With `joiner: "."` it goes long and back.
    Should the message say so?
