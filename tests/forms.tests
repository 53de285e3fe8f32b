// Making a layout with several forms of name, and reading names with it.
import reshape { Ambiguity, Layout, Part }
import ./helpers { mixed_forms, mixed_layout, quarterly_parts, sales_parts, yearly_parts }

const question_parts: List<Part> = [:literal("q"), :value("question", :digits)]

test "a layout needs a form" {
  expect Layout.with_forms([], keys: ["store"]) fails :no_forms
}

test "either every form has a :field part, or none has" {
  expect mixed_layout([question_parts]) fails :mixed_forms(2)
  expect Layout.with_forms([question_parts] + mixed_forms(), keys: []) fails :mixed_forms(1)
}

test "each form has to be one that would be accepted alone" {
  by_store: List<Part> = [:field(:text), :literal("_"), :value("store", :text)]
  expect mixed_layout([by_store]) fails :bad_form(2, :repeated_name("store"))
  expect mixed_layout([[:field(:text)]]) fails :bad_form(2, :no_value_part)
  expect mixed_layout([yearly_parts(:one_of([]))]) fails :bad_form(2, :empty_shape(0))
  expect Layout.with_forms([[]], keys: []) fails :bad_form(0, :no_value_part)
}

test "keep, the record number and the value field are checked against every form" {
  forms: List<List<Part>> = [question_parts, [:value("n", :digits)]]
  expect Layout.with_forms(forms, [], keep: ["n"]) fails :bad_form(1, :repeated_name("n"))
  expect Layout.with_forms(forms, [], record_number: "n") fails :bad_form(1, :repeated_name("n"))
  expect Layout.with_forms(forms, [], value_field: "n") fails :bad_form(1, :repeated_name("n"))
}

test "a name is read in whichever form matches it" {
  layout = mixed_layout()
  expect layout.read_name("sales_2023_north") == :one(["sales", "2023", "north"])
  expect layout.form_of("sales_2023_north") == 0
  expect layout.read_name("staff_2023") == :one(["staff", "2023"])
  expect layout.form_of("staff_2023") == 1
  expect layout.read_name("returns_2023") == :unmatched
  expect layout.form_of("returns_2023") is none
}

test "a name that two forms match is ambiguous, even if its parts are the same in both" {
  layout = mixed_layout([quarterly_parts()])
  texts: List<Text> = ["sales", "2023", "q1"]
  expect layout.read_name("sales_2023_q1")
    == :ambiguous(Ambiguity { name: "sales_2023_q1", first: texts, second: texts, forms: (0, 2) })
  expect layout.form_of("sales_2023_q1") is none
}

fn ambiguity_message(forms: [List<Part>], name: Str) -> Text? {
  :ambiguous(ambiguity) = Layout.with_forms(forms, keys: []).read_name(name) else return none
  "{ambiguity}"
}

test "an ambiguity's message gives each reading's form if there are several, the lower first" {
  (loose, yearly) = (sales_parts(year: :text), yearly_parts(:text))
  expect ambiguity_message([loose], "a_b_c_1")
    == `a_b_c_1 could be ("a", "b", "c_1") or ("a_b", "c", "1")`
  expect ambiguity_message([yearly, loose], "a_b_c_d")
    == `a_b_c_d could be ("a", "b", "c_d") in form 1 or ("a_b", "c", "d") in form 1`
  expect ambiguity_message([yearly, loose], "a_b_c_1")
    == `a_b_c_1 could be ("a_b_c", "1") in form 0 or ("a", "b", "c_1") in form 1`
}
