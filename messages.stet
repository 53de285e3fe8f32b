part of reshape

// How the reports and the errors print.

Ambiguity is Shown {
  fn text(self) -> Text {
    (first, second) = (quote_each(@first), quote_each(@second))
    match @forms {
      some((a, b)) => "{@name} could be ({first}) in form {a} or ({second}) in form {b}"
      none => "{@name} could be ({first}) or ({second})"
    }
  }
}

Conflict is Shown {
  fn text(self) -> Text {
    keys = @keys.map((key, value) => "{key}={quote(value)}").join(", ")
    values = @contenders.map(contender => "{quote(contender.value)} at index {contender.index}")
    "{@field} of ({keys}) could be {values.join(" or ")}"
  }
}

Refusal is Shown {
  fn text(self) -> Text {
    match self {
      :missing_key(name) => "no record has the key {quote(name)}"
      :name_taken(name) => "the long rows need the name {name} for a field of their own"
      :stray_field(name) => {
        "{name} can't be split, and would pass for a measurement: list it in the layout's keep"
      }
      :stray_measure(name) => "{name} can't be split, and would pass for a measurement: rename it"
      :irreversible(name, long_name) => {
        "{name} would become {long_name}, which has another meaning in a long row"
      }
      :label_in_name(name, dimension) => {
        "{name} has the total label as its {dimension}, and would pass for a total: "
          + "choose another label or list it in the layout's keep"
      }
      :missing_dimension(index, name) => "the row at index {index} has no {name}"
      :misfit(index, name, value) => {
        "the row at index {index} has the {name} {quote(value)}, which doesn't fit that part's shape"
      }
      :overwrites_key(index, name) => "the row at index {index} would overwrite the key {name}"
      :not_a_measure(index, name) => {
        "the row at index {index} has dimensions, but {name} isn't a measure: "
          + "correct its name or list it in the layout's keep"
      }
      :no_form_fits(index, measure, dimensions) => {
        pairs = dimensions.map(((name, value)) => "{name}={quote(value)}")
        shown = if pairs.is_empty() { "no dimensions" } else { pairs.join(", ") }
        "the row at index {index} has {measure} with {shown}, which no form fits"
      }
      :several_forms_fit(index, measure, first, second) => {
        "the row at index {index} has {measure}, which forms {first} and {second} both fit"
      }
    }
  }
}

LayoutError is Shown {
  fn text(self) -> Text {
    match self {
      :no_value_part => "at least one part of the name has to become a value"
      :empty_shape(index) => "the part at index {index} has to match at least one character"
      :repeated_name(name) => "the layout gives the field {name} two jobs"
      :empty_label => "the total label can't be empty"
    }
  }
}

FormsError is Shown {
  fn text(self) -> Text {
    match self {
      :no_forms => "a layout needs at least one form"
      :bad_form(index, error) => "in form {index}, {error}"
      :mixed_forms(index) => {
        "only one of forms 0 and {index} has a :field part: give one to every form, or to none"
      }
      :empty_label => "{LayoutError.empty_label}"
    }
  }
}

// A text may hold a comma or a quote, so it takes quotes and escapes to show where each one ends.
fn quote(text: Str) -> Text { `"` + text.replace(`\`, `\\`).replace(`"`, `\"`) + `"` }

fn quote_each(texts: [Text]) -> Text { texts.map(text => quote(text)).join(", ") }
