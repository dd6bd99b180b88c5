// The rule that spans a watching tablet's syncs and its updates. As with those in promises, nothing
// calls these functions, and each is proved for every hub and every input.
part of hub

// `word` is the tablet's last word on one field. `block` is that field's block as the console had
// it when it was last sent, or when the field was last corrected.
pub data LastWord { word: Parameter, block: Block }

// Unless it's from an update that had a star, the last word agrees with a block that has the digest
// that the tablet's syncs go by.
pub spec fn goes_with_its_digest(session: Session, id: FieldId, last: LastWord) -> Bool {
  in_block = last.block.parameters[Int(id.field)]
  session.latest_digest(id.number) == digest_of(session.key, last.block)
    and (session.starred.has(id)
      or (last.word.is_safe == in_block.is_safe
        and (in_block.is_safe or last.word.value == in_block.value)))
}

// Also, a recall-safe field is right, or is owed.
pub spec fn is_on_course(hub: Hub, tablet: ClientId, id: FieldId, last: LastWord) -> Bool {
  hub.sessions.get(tablet) is some(session)
    and session.mix == id.mix
    and session.phase is not :awaiting_report
    and goes_with_its_digest(session, id, last)
    and hub.watchers.get(tablet) is some(watcher)
    and watcher.scope == Scope.safe_fields(id.mix)
    and (not hub.desk.parameter(id).is_safe
      or watcher.changed.has(id)
      or last.word == hub.desk.parameter(id))
}

// That's true of a tablet that starts to watch while it has the blocks that it reported or was
// sent. For as long as it stays connected, it stays true whatever anyone does.
pub fn a_tablets_last_word_stays_on_course(
  edit hub: Hub,
  tablet: ClientId,
  id: FieldId,
  edit last: LastWord,
  call: Call,
) fails nothing {
  proved require is_on_course(hub, tablet, id, last)

  claim is_on_course(hub, tablet, id, last)

  match call {
    :set(author, change) => if author != tablet { hub.set(author, change) }
    :mark(author, marked, is_safe) => if author != tablet { hub.mark(author, marked, is_safe) }
    :recall(scene) => hub.recall(scene)
    :join(other, key, mix) => if other != tablet { hub.join(other, key, mix) }
    :leave(other) => if other != tablet { hub.leave(other) }
    :report(sender, held) => if hub.sessions.has(sender) {
      hub.report(sender, held) catch _ {}
    }
    :acknowledge(sender, number) => if hub.sessions.has(sender) {
      hub.acknowledge(sender, number) catch _ {}
    }
    :edit_from_tablet(sender, change) => if hub.is_own_field(sender, change.id) {
      hub.edit_from_tablet(sender, change) catch _ { return }
      if sender == tablet and change.id == id and last.word.is_safe {
        last.word.value = change.value
      }
    }
    :shift_from_tablet(sender, shift) => if hub.sessions.has(sender) {
      hear_shift(edit hub, sender, shift, tablet, id, edit last)
    }
    :start_syncs => hear_sync(edit hub, tablet, id, edit last)
    :watch(newcomer, scope) => hub.watch(newcomer, scope) catch _ {}
    :start_update(receiver) => hear_update(edit hub, receiver, tablet, id, edit last)
    :answer_update(sender, number) => hub.answer_update(sender, number) catch _ {}
  }
}

// The shift may be anyone's, and only the tablet's own moves its last word.
fn hear_shift(
  edit hub: Hub,
  sender: ClientId,
  shift: Shift,
  tablet: ClientId,
  id: FieldId,
  edit last: LastWord,
) fails nothing {
  proved require hub.sessions.has(sender), is_on_course(hub, tablet, id, last)

  claim is_on_course(hub, tablet, id, last)

  hub.shift_from_tablet(sender, shift) catch _ { return }
  is_shifted = id.field is :level and id.number != 0 and id.number != shift.spared
  if sender == tablet and is_shifted and last.word.is_safe {
    last.word.value = shifted_on_tablet(last.word.value, shift)
  }
}

fn hear_sync(edit hub: Hub, tablet: ClientId, id: FieldId, edit last: LastWord) fails nothing {
  proved require is_on_course(hub, tablet, id, last)

  claim is_on_course(hub, tablet, id, last)

  spec was = hub.sessions[tablet]
  spec mix = hub.desk.mixes[was.mix]
  syncs = hub.start_syncs()
  spec now = hub.sessions[tablet]
  prove was.ends_round_as(now, mix) and was.carries_changes_to(now, mix)
  if syncs.first_where(it => it.0 == tablet) is some((_, sync)) {
    prove syncs.count(it => it.0 == tablet) > 0
    prove was.is_due(mix)
    prove now.is_waiting_on(sync, mix)
    if sync.blocks[id.number] is some(block) {
      last = LastWord { word: block.parameters[Int(id.field)], block }
    }
  }
}

fn hear_update(
  edit hub: Hub,
  receiver: ClientId,
  tablet: ClientId,
  id: FieldId,
  edit last: LastWord,
) fails nothing {
  proved require is_on_course(hub, tablet, id, last)

  claim is_on_course(hub, tablet, id, last)

  update = hub.start_update(receiver) else return
  if receiver != tablet or not update.fields.has(id) { return }
  last.word = hub.desk.parameter(id)
  if not last.word.is_safe { last.block = hub.desk.block(id.mix, id.number) }
}

// So once it has answered everything and nothing is due, its last word is the console's value and
// mark, unless two different blocks have the same digest.
pub fn a_tablet_with_nothing_due_shows_the_console(
  edit hub: Hub,
  tablet: ClientId,
  id: FieldId,
  last: LastWord,
) -> ProofOnly<Bool> fails nothing {
  proved require is_on_course(hub, tablet, id, last)
  proved require hub.sessions[tablet].phase is :idle and hub.watchers[tablet].unanswered is none
  proved require hub.has_nothing_due()

  claim result

  spec key = hub.sessions[tablet].key
  spec block = hub.desk.block(id.mix, id.number)
  prove hub.sessions[tablet].holds(hub.desk.mixes[id.mix], id.number)
  if hub.start_update(tablet) is not none { return proof_only(true) }
  proof_only(
    last.word == hub.desk.parameter(id)
      or (digest_of(key, last.block) == digest_of(key, block)
        and not match_apart_from_safe(last.block, block))
  )
}
