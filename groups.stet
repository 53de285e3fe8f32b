part of reshape

// Returns the indexes of the records that share each identity, in the order that those first
// appear. An absent key is a different identity from an empty one.
fn Layout.group(self, records: [Record]) -> List<List<Int>> {
  claim every indexes in result { @is_group(records, indexes) }
  claim every i in 0..records.size {
    any indexes in result { indexes.has(i) }
  }

  claim every h in 0..result.size {
    every g in 0..h { result[g][0] < result[h][0] }
  }

  names = @identifying_fields()
  var groups = Map<List<Text?>, List<Int>>()
  for index, record in records {
    invariant every identity, indexes in groups {
      are_those_with(records, names, index, identity, indexes)
    }

    invariant every i in 0..index {
      any identity, _ in groups { identity == identity_of(records[i], names) }
    }

    invariant every h in 0..groups.size {
      every g in 0..h { groups.value_at(g)[0] < groups.value_at(h)[0] }
    }

    identity: List<Text?> = names.map(name => record.get(name))
    prove identity == identity_of(record, names)
    groups.get_or_insert(identity, []).push(index)
  }

  prove every identity, indexes in groups { @is_group(records, indexes) } by {
    @one_identity_is_a_group(records, names, identity, indexes)
  }

  groups.values()
}

fn Layout.identifying_fields(self) -> List<Text> {
  claim @identify(result)

  if @record_number is some(name) { [name] + @keys } else { @keys }
}

// A key that no record has is probably misspelled, and would merge the records that it should part.
fn check_keys(keys: [Text], records: [Record]) fails Refusal {
  claim fails == any key in keys { is_missing(records, key) }

  if records.is_empty() { return }
  for key in keys {
    if not records.any(record => record.has(key)) { fail :missing_key(key) }
  }
}

// The values that land in each cell of one wide record.
type Cells { by_name: Map<Text, List<Entry>> = Map() }

fn Cells.add(edit self, name: Str, take entry: Entry) {
  claim @by_name.get(name) is some(entries)
    and identical(entries, ((old @by_name).get(name) else []) + [entry])
  claim every other: Text {
    other == name or identical(@by_name.get(other), (old @by_name).get(other))
  }

  @by_name.get_or_insert(name, []).push(entry)
}

fn Layout.conflict(self, input: [Record], field: Str, entries: [Entry]) -> Conflict {
  require entries.size > 0 and 0 <= entries[0].index < input.size
  claim result.field == field and @have_same_keys(input[entries[0].index], result.keys)
  claim every rival in result.contenders {
    any entry in entries { rival.index == entry.index and rival.value == entry.value }
  }

  claim every entry in entries {
    any rival in result.contenders { rival.index == entry.index and rival.value == entry.value }
  }

  var keys = Record()
  for name in @identifying_fields() {
    if input[entries[0].index].get(name) is some(value) { keys[name] = value }
  }

  contenders = entries.map(entry => Contender { index: entry.index, value: entry.value })
  Conflict { keys, field, contenders }
}
