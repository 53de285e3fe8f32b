// Marking a total's row with a label.
import reshape { Layout }
import ./helpers { mixed_forms, sales_parts }

test "an empty label is rejected, with one form or with two" {
  expect Layout.new(sales_parts(), keys: ["store"], total_label: "") fails :empty_label
  expect Layout.with_forms([sales_parts()], keys: ["store"], total_label: "") fails :empty_label
  expect Layout.with_forms(mixed_forms(), keys: ["store"], total_label: "") fails :empty_label
}

test "any other label is accepted, even a blank or a field's name" {
  label = each("all", " ", "store", "year")
  _ = Layout.new(sales_parts(), keys: ["store"], total_label: label)
  _ = Layout.with_forms(mixed_forms(), keys: ["store"], total_label: label)
}
