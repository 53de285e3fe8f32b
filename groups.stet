part of reshape

// Returns the indexes of the records that share each identity, in the order that those first
// appear. An absent key is a different identity from an empty one.
fn Layout.group(self, records: [Record]) -> List<List<Int>> {
  names = @identifying_fields()
  var groups = Map<List<Text?>, List<Int>>()
  for index, record in records {
    identity: List<Text?> = names.map(name => record.get(name))
    groups.get_or_insert(identity, []).push(index)
  }

  groups.values()
}

fn Layout.identifying_fields(self) -> List<Text> {
  if @record_number is some(name) { [name] + @keys } else { @keys }
}

// The values that land in each cell of one wide record.
type Cells { by_name: Map<Text, List<Entry>> = Map() }

fn Cells.add(edit self, name: Str, take entry: Entry) {
  @by_name.get_or_insert(name, []).push(entry)
}

fn Layout.conflict(self, input: [Record], field: Str, entries: [Entry]) -> Conflict {
  names = @identifying_fields()
  keys = input[entries[0].index].filter((name, _) => names.has(name))
  contenders = entries.map(entry => Contender { index: entry.index, value: entry.value })
  Conflict { keys, field, contenders }
}
