// Making a layout with several forms of name, and reading names with it.
import reshape { Layout, Part }
import ./helpers { mixed_forms, mixed_layout, yearly_parts }

const question_parts: List<Part> = [:literal("q"), :value("question", :digits)]

test "a layout needs a form" {
  expect Layout.with_forms([], keys: ["store"]) fails :no_forms
}

test "either every form has a :field part, or none has" {
  expect mixed_layout([question_parts]) fails :mixed_forms(2)
  expect Layout.with_forms([question_parts] + mixed_forms(), keys: []) fails :mixed_forms(1)
}

test "each form has to be one that would be accepted alone" {
  by_store: List<Part> = [:field(:text), :literal("_"), :value("store", :text)]
  expect mixed_layout([by_store]) fails :bad_form(2, :repeated_name("store"))
  expect mixed_layout([[:field(:text)]]) fails :bad_form(2, :no_value_part)
  expect mixed_layout([yearly_parts(:one_of([]))]) fails :bad_form(2, :empty_shape(0))
  expect Layout.with_forms([[]], keys: []) fails :bad_form(0, :no_value_part)
}

test "keep, the record number and the value field are checked against every form" {
  forms: List<List<Part>> = [question_parts, [:value("n", :digits)]]
  expect Layout.with_forms(forms, [], keep: ["n"]) fails :bad_form(1, :repeated_name("n"))
  expect Layout.with_forms(forms, [], record_number: "n") fails :bad_form(1, :repeated_name("n"))
  expect Layout.with_forms(forms, [], value_field: "n") fails :bad_form(1, :repeated_name("n"))
}
