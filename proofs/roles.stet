part of reshape

// What a name's role says about it.

spec fn Layout.is_wide_role(self, name: Str, role: WideRole) -> Bool {
  match role {
    :measurement(to) => {
      @splits(name) and not @is_unclear_in_record(name) and @is_destination(name, to)
    }
    :whole(found) => {
      not @splits(name)
        and not @adds(name)
        and not @is_measure(name)
        and (found is not none) == @is_unclear_in_record(name)
        and if found is some(ambiguity) { ambiguity.name == name and @is_real_as_wide(ambiguity) }
    }
  }
}

spec fn Layout.is_destination(self, field: Str, to: Destination) -> Bool {
  @is_measure(to.name)
    and to.point == @point_of(to.dimensions)
    and @is_labeled(to.dimensions)
    and (every name, _ in to.dimensions { @dimensions.has(name) })
    and @is_wide_name_at(to.point, to.name, field)
}

spec fn Layout.is_long_role(self, name: Str, role: LongRole) -> Bool {
  match role {
    :listed => @lists(name) and not @adds(name) and not @is_measure(name)
    :dimension | :record_number => @adds(name) and not @is_measure(name)
    :measure(by_form) =>
      @are_texts_of(name, by_form) and @is_measure(name) and not @is_unclear_in_row(name)
    :whole(found) => {
      not @lists(name)
        and not @adds(name)
        and not @is_measure(name)
        and (found is not none) == @is_unclear_in_row(name)
        and if found is some(ambiguity) {
          ambiguity.name == name and (@is_real_as_wide(ambiguity) or @is_real_as_measure(ambiguity))
        }
    }
  }
}

spec fn Layout.are_texts_of(self, measure: Str, by_form: TextsByForm) -> Bool {
  opaque

  by_form.size == @forms.size and every i, form in @forms { form.gives(measure, by_form[i]) }
}

spec fn Form.gives(self, measure: Str, found: List<Text>?) -> Bool {
  (found is not none) == @has_measure(measure)
    and if found is some(texts) { reads_only_as(@long.parts, measure, texts) }
}
