import ./block { Parameter }

const level = FieldId { mix: 0, number: 0, field: :level }
const pan = FieldId { mix: 0, number: 7, field: :pan }
const other_level = FieldId { mix: 1, number: 0, field: :level }

fn desk_with_safe(ids: [FieldId]) -> Desk {
  var desk = Desk()
  for id in ids { desk.put(id, Parameter { value: 0, is_safe: true }) }
  desk
}

fn sent_fields(update: Update?) -> List<FieldId> {
  (update else panic("no update was sent")).fields.list()
}

test "the first update has every watched field, even if that's none" {
  desk = desk_with_safe([level, other_level])
  (scope, count) = each((Scope.console, 12_480), (:safe_fields(0), 1), (:safe_fields(2), 0))
  var watcher = Watcher(scope)
  expect sent_fields(watcher.next_update(desk, FieldSet())).size == count
  watcher.answer(1)
  expect watcher.next_update(desk, FieldSet()) is none
}

test "changes merge until the update is answered" {
  desk = desk_with_safe([level, pan, other_level])
  var watcher = Watcher(:safe_fields(0))
  _ = watcher.next_update(desk, FieldSet())
  for id in [pan, other_level, level, pan] { watcher.note_change(desk, id) }
  expect watcher.next_update(desk, FieldSet()) is none

  expect watcher.answer(each(0, 2)) fails OutOfTurn {}
  watcher.answer(1)
  expect watcher.answer(1) fails OutOfTurn {}
  expect sent_fields(watcher.next_update(desk, FieldSet())) == [level, pan]
}

test "a tablet isn't told of a field that's no longer recall-safe, unless it needs a correction" {
  desk = desk_with_safe([level])
  var watcher = Watcher(:safe_fields(0))
  _ = watcher.next_update(desk, FieldSet())
  watcher.note_change(desk, level)
  watcher.answer(1)
  expect watcher.next_update(Desk(), FieldSet()) is none

  var corrections = FieldSet()
  corrections.add(level)
  expect sent_fields(watcher.next_update(Desk(), corrections)) == [level]
  expect watcher.unanswered?.corrections.list() == [level]
  watcher.answer(2)
  expect watcher.unanswered is none
}
