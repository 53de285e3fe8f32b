// Decides what becomes of the values that land in one cell of a wide record.

// A field is either :copied under its own name, or :measured. Two measured values have the same
// number if they have the same measure and dimensions.
pub type Origin = copied | measured(Int)

// `index` is the position in the input of the record that the value came from, and `name` is the
// field that it had there.
pub data Entry { index: Int, name: ProofOnly<Text>, origin: Origin, value: Str }

// In an :agreed cell, every entry has the cell's value. A :repeated one has several values for the
// one measurement with this number, which the user may combine.
pub type Verdict = agreed | repeated(Int) | contested

// Going long repeats a copied field in each row, so equal copies are one value. Equal measurements
// aren't, since they may be two sales of the same amount.
pub fn judge(entries: [Entry]) -> Verdict {
  require not entries.is_empty()
  claim (result is :agreed)
    == (entries.size == 1
      or every entry in entries { entry.origin is :copied and entry.value == entries[0].value })

  claim every number: Int {
    (result == :repeated(number))
      == (entries.size > 1 and every entry in entries { entry.origin == :measured(number) })
  }

  // Agreeing never drops a different value, nor hides a second measurement.
  claim if result is :agreed {
    every a in entries {
      every b in entries { a.value == b.value }
    }
  }

  claim if result is :agreed { entries.count(entry => entry.origin is :measured(_)) <= 1 }

  first = entries[0]
  if entries.size == 1 { return :agreed }
  if entries.all(entry => entry.origin is :copied and entry.value == first.value) { return :agreed }
  if first.origin is :measured(number) and entries.all(entry => entry.origin == first.origin) {
    return :repeated(number)
  }

  :contested
}
