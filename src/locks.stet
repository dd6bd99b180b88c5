// When a tablet's edit is stale. There are three locks, and any one of them refuses it.
part of hub

// The tablet has yet to catch up with the latest recall, and lacks this block or is being sent it.
// Once it has caught up, no block is locked, or a fader couldn't be moved twice in a row.
fn Hub.is_locked_by_recall(self, session: Session, id: FieldId) -> Bool {
  claim result == not has_the_block(session, @desk, id)

  if session.last_recall is :received { return false }
  is_being_sent = session.latest_digest(id.number) != session.acknowledged[id.number]
  is_being_sent or not session.holds(@desk.mixes[id.mix], id.number)
}

// The field isn't recall-safe, and the tablet has yet to catch up with someone else's change to it,
// or may still be showing it as recall-safe.
fn Hub.is_locked_by_change(self, session: Session, id: FieldId) -> Bool {
  claim result == not has_caught_up(session, @desk, id)

  if @desk.parameter(id).is_safe { return false }
  session.unsent_changes.has(id) or session.sent_changes.has(id) or session.starred.has(id)
}

// The tablet watches the field and may be showing an old value, or it's being sent a correction.
fn Hub.is_locked_by_update(self, tablet: ClientId, id: FieldId) -> Bool {
  claim result == (@watchers.get(tablet) is some(watcher) and not has_seen(watcher, @desk, id))

  watcher = @watchers.get(tablet) else return false
  is_watched = watcher.scope.covers(@desk, id)
  if is_watched and watcher.changed.has(id) { return true }
  sent = watcher.unanswered else return false
  sent.corrections.has(id) or (is_watched and sent.fields.has(id))
}

fn Hub.is_stale_for(self, tablet: ClientId, id: FieldId) -> Bool {
  proved require @is_own_field(tablet, id)

  claim result == not @may_set(tablet, id)

  session = @sessions[tablet]
  @is_locked_by_recall(session, id)
    or @is_locked_by_change(session, id)
    or @is_locked_by_update(tablet, id)
}

// ## The same rule, for claims
// This checks the code above, so neither may be written in terms of the other.

spec fn Hub.may_set(self, tablet: ClientId, id: FieldId) -> Bool {
  @sessions.get(tablet) is some(session)
    and id.mix == session.mix
    and has_the_block(session, @desk, id)
    and has_caught_up(session, @desk, id)
    and if @watchers.get(tablet) is some(watcher) { has_seen(watcher, @desk, id) }
}

// Every field that the tablet couldn't `set` is the same in `after`.
pub spec fn Hub.spares_locked_fields(self, tablet: ClientId, after: Desk) -> Bool {
  every id: FieldId {
    @may_set(tablet, id) or after.parameter(id) == @desk.parameter(id)
  }
}

// It has received the latest recall, or has acknowledged the console's digest for the field's block
// and no other is on its way.
spec fn has_the_block(session: Session, desk: Desk, id: FieldId) -> Bool {
  digest = digest_of(session.key, desk.block(id.mix, id.number))
  session.last_recall is :received
    or (session.acknowledged[id.number] == digest
      and if session.phase is :awaiting_ack(sent) { sent[id.number] == digest })
}

// Unless the field is recall-safe, no change to it is outstanding, and it's shown without a star.
spec fn has_caught_up(session: Session, desk: Desk, id: FieldId) -> Bool {
  desk.parameter(id).is_safe
    or (not session.unsent_changes.has(id)
      and not session.sent_changes.has(id)
      and not session.starred.has(id))
}

// It has answered any correction of the field. If it watches the field, that's neither owed nor in
// an update that it has yet to answer.
spec fn has_seen(watcher: Watcher, desk: Desk, id: FieldId) -> Bool {
  is_watched = watcher.scope is :console
    or (watcher.scope == Scope.safe_fields(id.mix) and desk.parameter(id).is_safe)
  is_on_its_way = watcher.unanswered is some(sent) and sent.fields.has(id)
  is_being_corrected = watcher.unanswered is some(sent) and sent.corrections.has(id)
  not is_being_corrected and if is_watched { not watcher.changed.has(id) and not is_on_its_way }
}
