import reshape { Ambiguity, Layout, Part, Shape }
import ./helpers { loose_layout, sales_layout, sales_parts }

test "a name is read into its parts" {
  expect sales_layout().read_name("sales_2023_north") == :one(["sales", "2023", "north"])
  expect sales_layout().read_name("net_売上_007_côte_est") == :one(["net_売上", "007", "côte_est"])
  expect sales_layout().read_name("sales_total") == :unmatched
}

test "an ambiguous name comes with two readings" {
  expected = Ambiguity {
    name: "net_sales_2023_north",
    first: ["net", "sales", "2023_north"],
    second: ["net_sales", "2023", "north"],
  }

  expect loose_layout().read_name("net_sales_2023_north") == :ambiguous(expected)
  expect "{expected}"
    == "net_sales_2023_north could be "
      + `("net", "sales", "2023_north") or ("net_sales", "2023", "north")`
}

fn accepts(shape: Shape, name: Str) -> Bool {
  Layout.new([:value("x", shape)], keys: []).read_name(name) == :one([name])
}

expect accepts(:text, " ") and not accepts(:text, "")
expect accepts(:digits, "0912") and not accepts(:digits, "-1") and not accepts(:digits, "٣")
expect accepts(:exact_digits(2), "07") and not accepts(:exact_digits(2), each("7", "007", "7a"))
expect accepts(:without("_é"), "è") and not accepts(:without("_é"), each("a_b", "café"))
expect accepts(:one_of(["a", "ab"]), "ab") and not accepts(:one_of(["a", "ab"]), each("b", "A"))

test "a choice that's listed twice is still one reading" {
  expect accepts(:one_of(["a", "a"]), "a")
}

test "an empty literal matches no text" {
  layout = Layout.new([:literal(""), :value("x", :digits)], keys: [])
  expect layout.read_name("12") == :one(["12"])
}

test "a layout needs a part that becomes a value" {
  expect Layout.new([:field(:text)], keys: []) fails :no_value_part
  expect Layout.new([], keys: []) fails :no_value_part
}

test "a part can't be empty" {
  shape = each(Shape.exact_digits(0), Shape.one_of([]), Shape.one_of(["a", ""]))
  expect Layout.new(sales_parts(measure: shape), keys: []) fails :empty_shape(0)
  expect Layout.new(sales_parts(year: shape), keys: []) fails :empty_shape(2)
}

test "a field can't have two jobs" {
  expect Layout.new(sales_parts(), keys: ["year"]) fails :repeated_name("year")
  expect Layout.new(sales_parts(), keys: [], keep: ["region"]) fails :repeated_name("region")
  expect Layout.new(sales_parts() + [:value("year", :text)], keys: []) fails :repeated_name("year")
  expect Layout.new([:value("value", :text)], keys: []) fails :repeated_name("value")
}

test "a layout is accepted exactly when each field that it adds has a name to itself" {
  first = each("a", "b")
  second = each("b", "c")
  value_field = each("a", "c", "v")
  number = each("b", "v", "n")
  key = each("a", "v", "id")
  kept = each("c", "n", "id")
  has_field_part = each(false, true)

  var parts: List<Part> = [:value(first, :digits), :value(second, :text)]
  var added: List<Text> = [first, second, number]
  if has_field_part { parts.push(:field(:text)) } else { added.push(value_field) }
  clashes = added.filter(name => added.count(other => other == name) > 1 or [key, kept].has(name))

  _ = Layout.new(parts, [key], [kept], number, value_field) catch error {
    expect error is :repeated_name(name) and clashes.has(name)
    return
  }

  expect clashes.is_empty()
}
