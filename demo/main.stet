// Takes two stores' figures long, adds a late row, and takes them wide again.
import reshape { Layout, Record, Reshaped }
import unicode
import reshape/combine

fn show(title: Str, result: Reshaped) {
  header = reshape.field_names(result.records)
  lines = result.records.map(record => header.map(name => copy (record.get(name) else "(absent)")))
  Console.print("{title}\n{unicode.format_table([header] + lines, []).trim_end()}")

  for ambiguity in result.ambiguous { Console.print("Ambiguous: {ambiguity}") }
  for conflict in result.conflicts { Console.print("Conflict: {conflict}") }
  Console.print("")
}

fn main() {
  layout = Layout.new(
    [:field(:text), :literal("_"), :value("year", :digits), :literal("_"), :value("region", :text)],
    keys: ["store"],
  )

  stores: List<Record> = [
    Map.of_pairs([("store", "A"), ("sales_2023_north", "10"), ("returns_2024_south", "")]),
    Map.of_pairs([("store", "B"), ("sales_2023_north", "7"), ("top_10_2023_north", "yes")]),
  ]

  long = layout.to_long(stores)
  show("Long", long)
  show("Wide again", layout.to_wide(long.records))

  late: Record =
    Map.of_pairs([("store", "A"), ("year", "2023"), ("region", "north"), ("sales", "2.5")])
  rows = long.records + [late]
  show("With a late row", layout.to_wide(rows))
  show("With the late row added in", layout.to_wide_combining(rows, combine.sum))
}
