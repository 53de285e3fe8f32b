part of reshape

// Why looking up a record's identity finds the records with the same keys.

spec fn identity_of(record: Record, names: [Text]) -> [Text?] {
  claim result.size == names.size
  claim every i, name in names { result[i] == record.get(name) }

  names.map(name => record.get(name))
}

spec fn Layout.identify(self, names: [Text]) -> Bool {
  every name: Text {
    names.has(name) == (@keys.has(name) or @record_number == name)
  }
}

// Whether the indexes are those of the first `count` records that have this identity.
spec fn are_those_with(
  records: [Record],
  names: [Text],
  count: Int,
  identity: [Text?],
  indexes: [Int],
) -> Bool {
  indexes.size > 0
    and count <= records.size
    and is_increasing(indexes)
    and (every i in indexes { 0 <= i < count })
    and every i in 0..count {
      indexes.has(i) == (identity_of(records[i], names) == identity)
    }
}

proof fn Layout.one_identity_is_a_group(
  self,
  records: [Record],
  names: [Text],
  identity: [Text?],
  indexes: [Int],
) {
  require @identify(names), are_those_with(records, names, records.size, identity, indexes)
  claim @is_group(records, indexes)
}
