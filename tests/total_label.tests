// Marking a total's row with a label.
import reshape { Layout, Part }
import ./helpers { mixed_forms, mixed_layout, records, sales_parts }

fn labeled(forms: [List<Part>] = mixed_forms(), keep: [Text] = []) -> Layout {
  Layout.with_forms(forms, keys: ["store"], keep: keep, total_label: "all")
}

// The wide records go long as these rows and come back, with no reports.
fn expect_round_trip(layout: Layout, wide_lines: [Str], long_lines: [Str]) {
  long = layout.to_long(records(wide_lines))
  expect long.records == records(long_lines)
  expect long.ambiguous.is_empty() and long.conflicts.is_empty()

  wide = layout.to_wide(long.records)
  expect wide.records == records(wide_lines)
  expect wide.ambiguous.is_empty() and wide.conflicts.is_empty()
}

test "an empty label is rejected, with one form or with two" {
  expect Layout.new(sales_parts(), keys: ["store"], total_label: "") fails :empty_label
  expect Layout.with_forms([sales_parts()], keys: ["store"], total_label: "") fails :empty_label
  expect Layout.with_forms(mixed_forms(), keys: ["store"], total_label: "") fails :empty_label
}

test "any other label is accepted, even a blank or a field's name" {
  label = each("all", " ", "store", "year")
  _ = Layout.new(sales_parts(), keys: ["store"], total_label: label)
  _ = Layout.with_forms(mixed_forms(), keys: ["store"], total_label: label)
}

test "a name with the label as a dimension is refused, since it would come back as a total" {
  original = records(["store=A sales_2023_all=10"])
  expect labeled().to_long(original) fails :label_in_name("sales_2023_all", "region")
  expect labeled([sales_parts()]).to_long(original) fails :label_in_name("sales_2023_all", "region")
}

test "that name goes long if it's kept, or if its region isn't exactly the label" {
  expect_round_trip(labeled(keep: ["sales_2023_all"]), ["sales_2023_all=1"], ["sales_2023_all=1"])
  expect_round_trip(mixed_layout(), ["sales_2023_all=1"], ["year=2023 region=all sales=1"])
  expect_round_trip(labeled(), ["sales_2023_All=1"], ["year=2023 region=All sales=1"])
}

test "the label doesn't settle an ambiguous name by ruling out one of its readings" {
  original = records(["store=A net_sales_2023_all=1"])
  long =
    labeled([sales_parts(:one_of(["net", "net_sales"]), year: :without("_"))]).to_long(original)
  expect long.records == original
  expect long.ambiguous.map(ambiguity => ambiguity.name) == ["net_sales_2023_all"]
}
