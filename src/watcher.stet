// What one watching connection has yet to hear of, and so what its next update lists.

import ./desk { Desk, FieldId, MixIndex }
import ./field_set { FieldSet }
import ./session { OutOfTurn }

// An engineer watches the whole console, and a tablet the recall-safe fields of its own mix.
pub type Scope = console | safe_fields(MixIndex)

pub fn Scope.covers(self, desk: Desk, id: FieldId) -> Bool {
  match self {
    :console => true
    :safe_fields(mix) => id.mix == mix and desk.parameter(id).is_safe
  }
}

// The values aren't kept, since an update is written out as soon as it's made.
pub data Update { number: Int, scope: Scope, fields: FieldSet }

// An update that's on its way. `corrections` are those of its fields that a tablet is being told
// are no longer recall-safe.
pub data SentUpdate { fields: FieldSet, corrections: FieldSet }

// Only one update is on its way at a time, so changes are merged while a slow watcher catches up.
pub type Watcher {
  pub readonly scope: Scope,
  pub readonly changed: FieldSet = FieldSet.everything(),  // It's owed those that it still watches.
  pub readonly unanswered: SentUpdate? = none,
  pub readonly update_number: Int = 0,
}
  claim @update_number >= 0
  claim if @update_number == 0 {
    @unanswered is none and every id: FieldId { @changed.has(id) }
  }

pub fn Watcher.new(scope: Scope) -> Watcher { Watcher { scope } }

pub spec fn Watcher.is_owed(self, desk: Desk, id: FieldId) -> Bool {
  @changed.has(id) and @scope.covers(desk, id)
}

pub spec fn Watcher.differs_only_in_changes(self, other: Watcher) -> Bool {
  @scope == other.scope
    and identical(@unanswered, other.unanswered)
    and @update_number == other.update_number
}

// Someone else has changed this field's value or mark, which left the console as `desk`.
pub fn Watcher.note_change(edit self, desk: Desk, id: FieldId) {
  claim @differs_only_in_changes(old self)
  claim every other: FieldId {
    @changed.has(other) == ((old @changed).has(other) or (other == id and @scope.covers(desk, id)))
  }

  if @scope.covers(desk, id) { @changed.add(id) }
}

// A recall moves no recall-safe field, so it's only news to an engineer.
pub fn Watcher.note_recall(edit self, moved: FieldSet) {
  claim @differs_only_in_changes(old self)
  claim every id: FieldId {
    @changed.has(id) == ((old @changed).has(id) or (@scope is :console and moved.has(id)))
  }

  if @scope is :console { @changed.add_all(moved) }
}

// It has answered its latest update and is owed something, or has yet to be sent its first.
// `corrections` are the fields that a tablet has to be told are no longer recall-safe.
pub spec fn Watcher.is_due(self, desk: Desk, corrections: FieldSet) -> Bool {
  @unanswered is none
    and (@update_number == 0 or any id: FieldId { @is_owed(desk, id) or corrections.has(id) })
}

// It may still get no update, if it has stopped watching all that changed.
pub fn Watcher.may_be_due(self, corrections: FieldSet) -> Bool {
  claim every desk: Desk { result or not @is_due(desk, corrections) }

  @unanswered is none and not (@changed.is_empty() and corrections.is_empty())
}

// The update lists exactly what was owed and the corrections, under a new number, and the watcher
// is waiting on it.
pub spec fn Watcher.is_sent(
  self,
  update: Update,
  desk: Desk,
  corrections: FieldSet,
  after: Watcher,
) -> Bool {
  update.scope == @scope
    and update.number == @update_number + 1
    and after.update_number == update.number
    and after.unanswered is some(sent)
    and every id: FieldId {
      update.fields.has(id) == (@is_owed(desk, id) or corrections.has(id))
        and sent.corrections.has(id) == corrections.has(id)
        and sent.fields.has(id) == update.fields.has(id)
        and not after.changed.has(id)
    }
}

// It's owed the same as before, and is waiting on the same update, if any.
pub spec fn Watcher.is_passed_over(self, desk: Desk, after: Watcher) -> Bool {
  after.differs_only_in_changes(self)
    and every id: FieldId { after.is_owed(desk, id) == @is_owed(desk, id) }
}

// Starts an update if one is due. The first is sent even if it's empty, so that the watcher knows
// that it's in step.
pub fn Watcher.next_update(edit self, desk: Desk, corrections: FieldSet) -> Update? {
  claim @scope == old @scope
  claim (result is not none) == (old self).is_due(desk, corrections)
  claim if result is some(update) {
    (old self).is_sent(update, desk, corrections, self)
  } else {
    (old self).is_passed_over(desk, self)
  }

  if not @may_be_due(corrections) { return none }
  var fields = @changed.filter(id => @scope.covers(desk, id))
  fields.add_all(corrections)
  @changed = FieldSet()
  if fields.is_empty() and @update_number > 0 { return none }

  @unanswered = SentUpdate { fields, corrections }
  @update_number += 1
  Update { number: @update_number, scope: @scope, fields }
}

pub fn Watcher.answer(edit self, update_number: Int) fails OutOfTurn {
  claim succeeds == (old @unanswered is not none and update_number == old @update_number)
  claim if succeeds {
    identical(self, Watcher { ..old self, unanswered: none })
  } else {
    identical(self, old self)
  }

  if @unanswered is none or update_number != @update_number { fail OutOfTurn {} }
  @unanswered = none
}
