import reshape { field_names }
import ./helpers { records }

test "each name is listed once, in the order that they first appear, even if its cell is empty" {
  expect field_names(records(["b=1 a=", "", "c=2 b=3"])) == ["b", "a", "c"]
  expect field_names([]).is_empty()
}
