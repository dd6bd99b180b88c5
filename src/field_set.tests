fn set_of(ids: [FieldId]) -> FieldSet {
  var set = FieldSet()
  for id in ids { set.add(id) }
  set
}

expect FieldSet.everything().list().size == 12_480

test "a set lists each of its fields once, in order of mix, block and field" (
  first: List<FieldId>,
  second: List<FieldId>,
  other: FieldId,
) {
  var set = set_of(first)
  set.add_all(set_of(second))
  ids = Set.of(first + second).keys().sorted_by(id => (id.mix, id.number, Int(id.field)))
  expect set.list() == ids
  expect ids.all(id => set.has(id)) and set.has(other) == ids.has(other)

  pans = set.filter(id => id.field is :pan)
  expect pans.list() == ids.filter(id => id.field is :pan)
  expect pans.is_empty() == pans.list().is_empty()
}
