// What one watching connection has yet to hear of, and so what its next update lists.

import ./desk { Desk, FieldId, MixIndex }
import ./field_set { FieldSet }
import ./session { OutOfTurn }

// An engineer watches the whole console, and a tablet the recall-safe fields of its own mix.
pub type Scope = console | safe_fields(MixIndex)

pub fn Scope.covers(self, desk: Desk, id: FieldId) -> Bool {
  match self {
    :console => true
    :safe_fields(mix) => id.mix == mix and desk.parameter(id).is_safe
  }
}

// The values aren't kept, since an update is written out as soon as it's made.
pub data Update { number: Int, scope: Scope, fields: FieldSet }

// Only one update is on its way at a time, so changes are merged while a slow watcher catches up.
pub type Watcher {
  pub readonly scope: Scope,
  pub readonly changed: FieldSet = FieldSet.everything(),  // It's owed those that it still watches.
  pub readonly unanswered: FieldSet? = none,               // the fields of the update on its way
  pub readonly update_number: Int = 0,
}

pub fn Watcher.new(scope: Scope) -> Watcher { Watcher { scope } }

// Someone else has changed this field's value or mark, which left the console as `desk`.
pub fn Watcher.note_change(edit self, desk: Desk, id: FieldId) {
  if @scope.covers(desk, id) { @changed.add(id) }
}

// A recall moves no recall-safe field, so it's only news to an engineer.
pub fn Watcher.note_recall(edit self, moved: FieldSet) {
  if @scope is :console { @changed.add_all(moved) }
}

// Whether it watches the field, and may be showing an old value there.
pub fn Watcher.has_yet_to_see(self, desk: Desk, id: FieldId) -> Bool {
  @scope.covers(desk, id) and (@changed.has(id) or (@unanswered is some(sent) and sent.has(id)))
}

// It may still get no update, if it has stopped watching all that changed.
pub fn Watcher.may_be_due(self) -> Bool { @unanswered is none and not @changed.is_empty() }

// Starts an update if one is due. The first is sent even if it's empty, so that the watcher knows
// that it's in step.
pub fn Watcher.next_update(edit self, desk: Desk) -> Update? {
  if not @may_be_due() { return none }
  fields = @changed.filter(id => @scope.covers(desk, id))
  @changed = FieldSet()
  if fields.is_empty() and @update_number > 0 { return none }

  @unanswered = fields
  @update_number += 1
  Update { number: @update_number, scope: @scope, fields }
}

pub fn Watcher.answer(edit self, update_number: Int) fails OutOfTurn {
  if @unanswered is none or update_number != @update_number { fail OutOfTurn {} }
  @unanswered = none
}
