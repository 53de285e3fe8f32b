// Tries the package's rules on many records. There are few possible names and keys, so that they
// often collide.
import random
import reshape { Layout, Record }
import ./helpers { loose_layout, sales_layout }
import ./random_inputs { pick }

type Cell = empty | x | y

fn Cell.value(self) -> Text {
  if self is :empty { "" } else { @name }
}

const characters: List<Text> = ["a", "k", "_", "1", "é"]

fn awkward_layouts() -> List<Layout> {
  [
    Layout.new([:field(:text), :literal("_"), :value("k", :text)], keys: ["id"]),
    Layout.new([:field(:text), :value("k", :digits)], keys: ["id"], keep: ["a", "a1"]),
    Layout.new([:value("k", :text), :literal("_"), :value("j", :text)], keys: ["id"]),
    Layout.new([:field(:one_of(["a", "a_", "k"])), :value("k", :text)], keys: ["id"]),
    Layout.new([:field(:text), :value("k", :digits), :field(:text)], keys: ["id"]),
    Layout.new([:field(:text), :value("k", :exact_digits(1)), :field(:text)], ["id"], joiner: ""),
    Layout.new([:value("k", :without("_")), :field(:text)], keys: [], record_number: "a"),
  ]
}

test "whatever goes long comes back exactly, however awkward its names" {
  layout = awkward_layouts()[each(0..7)]
  var rng = random.new(1), split_count = 0
  for _ in 0..1500 {
    var original = List<Record>()
    for id in 0..1 + rng.below(2) {
      var record = Map.of_pairs([(copy "id", "{id}")])
      for _ in 0..rng.below(3) {
        name = List.filled_by(rng.below(5), _ => pick(edit rng, characters)).join("")
        record[name] = pick<Text>(edit rng, ["", "x", "y"])
      }

      original.push(record)
    }

    long = layout.to_long(original) catch _ { continue }
    wide = layout.to_wide(long.records)
    expect wide.records == original
    expect long.conflicts.is_empty() and wide.conflicts.is_empty()
    if long.records.any(row => row.has("k")) { split_count += 1 }
  }

  // Refusing everything, or splitting nothing, mustn't pass.
  expect split_count >= 50
}

type Measure = sales | net_sales
type Region = north | north_east
data Fact { measure: Measure, is_later: Bool, region: Region, cell: Cell }
data Store { key: Cell?, facts: List<Fact> }

fn Fact.year(self) -> Text {
  if @is_later { "2024" } else { "2023" }
}

fn Fact.wide_name(self) -> Text { "{@measure.name}_{@year()}_{@region.name}" }

fn keyed(key: Cell?) -> Record {
  var record = Record()
  if key is some(cell) { record["store"] = cell.value() }
  record
}

fn Store.record(self) -> Record {
  var record = keyed(@key)
  for fact in @facts { record[fact.wide_name()] = fact.cell.value() }
  record
}

test "just the names with a spare underscore are reported, and those stay whole" (store: Store) {
  record = store.record()
  if store.key is none {
    expect loose_layout().to_long([record]) fails :missing_key("store")
    return
  }

  long = loose_layout().to_long([record])
  unclear = record.keys().filter(name => name.count("_") > 2)
  expect long.ambiguous.map(ambiguity => ambiguity.name) == unclear
  for row in long.records {
    expect unclear.all(name => row.get(name) == record[name])
    expect row.all((name, _) => unclear.has(name) or ["store", "year", "region", "sales"].has(name))
  }

  expect loose_layout().to_wide(long.records).records == [record]
}

test "with repeated keys, each value comes back or is reported both ways" (stores: List<Store>) {
  original = stores.map(store => store.record())
  if stores.size > 0 and stores.all(store => store.key is none) {
    expect sales_layout().to_long(original) fails :missing_key("store")
    return
  }

  long = sales_layout().to_long(original)
  wide = sales_layout().to_wide(long.records)
  for index, record in original {
    keys = keyed(stores[index].key)
    merged = wide.records.first_where(other => other.get("store") == record.get("store"))
      else panic("a record was lost")

    for name, value in record {
      early =
        long.conflicts.first_where(conflict => conflict.keys == keys and conflict.field == name)
      late =
        wide.conflicts.first_where(conflict => conflict.keys == keys and conflict.field == name)
      if early is some(conflict) {
        expect conflict.contenders.any(rival => rival.index == index and rival.value == value)
        expect late.map(other => other.contenders.map(rival => rival.value))
          == conflict.contenders.map(rival => rival.value)
        expect not merged.has(name)
      } else {
        expect late is none and merged.get(name) == value
      }
    }
  }
}

test "going wide agrees with searching the rows for each cell" (facts: List<(Cell?, Fact)>) {
  rows = facts.map(((key, fact)) => {
    var row = keyed(key)
    row["year"] = fact.year()
    row["region"] = fact.region.name
    row[fact.measure.name] = fact.cell.value()
    row
  })

  var keys = List<Cell?>()
  for (key, _) in facts { keys.push_unique(key) }
  if keys is [none] {
    expect sales_layout().to_wide(rows) fails :missing_key("store")
    return
  }

  var plain = List<Record>(), joined = List<Record>(), contested = Set<List<Int>>()
  for key in keys {
    var plain_record = keyed(key), joined_record = keyed(key)
    for (_, fact) in facts {
      name = fact.wide_name()
      indexes = List
        .filled_by(facts.size, i => i)
        .filter(i => facts[i].0 == key and facts[i].1.wide_name() == name)
      values = indexes.map(i => facts[i].1.cell.value())
      if values.size > 0 { joined_record[name] = values.join(";") }
      if values.size == 1 { plain_record[name] = values[0] }
      if values.size > 1 { contested.add(indexes) }
    }

    plain.push(plain_record)
    joined.push(joined_record)
  }

  wide = sales_layout().to_wide(rows)
  expect wide.records == plain and wide.conflicts.size == contested.size
  expect Set.of(wide.conflicts.map(conflict => conflict.contenders.map(rival => rival.index)))
    == contested

  combined = sales_layout().to_wide_combining(rows, (_, values) => values.join(";"))
  expect combined.records == joined and combined.conflicts.is_empty()
}
