// The rules that span several calls of the hub, in the words of the people who rely on them.
// Nothing calls these functions. Each is proved for every hub and every input.
part of hub

// ## Changing a recall-safe field never causes a resend

pub fn an_engineers_safe_edit_starts_no_sync(
  edit hub: Hub,
  engineer: ClientId,
  change: Edit,
) -> Bool fails nothing {
  require hub.desk.parameter(change.id).is_safe

  claim result

  _ = hub.start_syncs()
  spec before = hub
  hub.set(engineer, change)
  proof a_safe_edit_changes_no_digest(before.desk, change, hub.desk)
  proof the_same_digests_leave_nothing_due(before, hub)
  hub.start_syncs().is_empty()
}

pub fn a_tablets_safe_edit_starts_no_sync(edit hub: Hub, tablet: ClientId, change: Edit) -> Bool
    fails nothing {
  require hub.is_own_field(tablet, change.id), hub.desk.parameter(change.id).is_safe

  claim result

  _ = hub.start_syncs()
  spec before = hub
  hub.edit_from_tablet(tablet, change) catch _ { return hub.start_syncs().is_empty() }

  // The reason is the same as for an engineer's edit.
  proof a_safe_edit_changes_no_digest(before.desk, change, hub.desk)
  proof the_same_digests_leave_nothing_due(before, hub)
  hub.start_syncs().is_empty()
}

pub fn a_shift_of_safe_levels_starts_no_sync(edit hub: Hub, tablet: ClientId, shift: Shift) -> Bool
    fails nothing {
  require hub.sessions.has(tablet)
  proved require every number: BlockNumber {
    mix = hub.desk.mixes[hub.sessions[tablet].mix]
    if shift.would_move(mix, number) { mix.blocks[number].is_safe(:level) }
  }

  claim result

  _ = hub.start_syncs()
  spec before = hub
  hub.shift_from_tablet(tablet, shift) catch _ { return hub.start_syncs().is_empty() }
  proof safe_values_change_no_digest(before.desk, hub.desk)
  proof the_same_digests_leave_nothing_due(before, hub)
  hub.start_syncs().is_empty()
}

// So it doesn't add a block to a later sync either.
pub proof fn a_safe_edit_changes_no_digest(before: Desk, change: Edit, after: Desk) {
  require is_edited(before, change, after), before.parameter(change.id).is_safe

  claim have_the_same_digests(before, after)

  safe_values_change_no_digest(before, after)
}

proof fn safe_values_change_no_digest(a: Desk, b: Desk) {
  require every id: FieldId {
    a.parameter(id) == b.parameter(id) or (a.parameter(id).is_safe and b.parameter(id).is_safe)
  }

  claim have_the_same_digests(a, b)

  prove every mix: MixIndex, number: BlockNumber {
    every at in 0..field_count {
      id = FieldId { mix, number, field: Field.all[at] }
      a.block(mix, number).parameters[at] == a.parameter(id)
        and b.block(mix, number).parameters[at] == b.parameter(id)
    }
  }

  prove every mix: MixIndex, number: BlockNumber {
    match_apart_from_safe(a.block(mix, number), b.block(mix, number))
  }
}

pub spec fn have_the_same_digests(a: Desk, b: Desk) -> Bool {
  every key: SessionKey, mix: MixIndex, number: BlockNumber {
    digest_of(key, a.block(mix, number)) == digest_of(key, b.block(mix, number))
  }
}

proof fn the_same_digests_leave_nothing_due(before: Hub, after: Hub) {
  require before.has_nothing_due()
  require every tablet, now in after.sessions {
    before.sessions.get(tablet) is some(was) and now.differs_only_in_unsent_news(was)
  }

  require have_the_same_digests(before.desk, after.desk)

  claim after.has_nothing_due()
}

// ## Once a tablet acknowledges a sync, it has what the console has

// `held` is what the tablet really has, and its report or latest acknowledgment was true to that.
pub fn a_sync_brings_a_tablet_into_step(
  edit hub: Hub,
  tablet: ClientId,
  edit held: [Block?; block_count],
) -> ProofOnly<Bool> fails nothing {
  require hub.sessions.get(tablet) is some(session) and session.phase is :reported | :idle
  proved require tells_the_truth(hub.sessions[tablet], held)

  claim result

  spec was = hub.sessions[tablet]
  spec mix = hub.desk.mixes[was.mix]
  syncs = hub.start_syncs()
  spec waiting = hub.sessions[tablet]
  prove waiting.is_same_tablet_as(was) and waiting.acknowledged == was.acknowledged

  if syncs.first_where(it => it.0 == tablet) is some((_, sync)) {
    store_sync(edit held, sync)
    proof a_stored_sync_fills_every_gap(waiting, mix, old held, sync, held)
    hub.acknowledge(tablet, sync.number) catch _ { return proof_only(false) }
    prove every number: BlockNumber { hub.sessions[tablet].holds(mix, number) }
  } else {
    // It's only left without a sync if it lacks nothing.
    prove syncs.count(it => it.0 == tablet) == 0
    prove not was.is_due(mix)
    prove has_the_digests_of(was.key, held, mix)
  }

  session = hub.sessions[tablet]
  proof_only(
    tells_the_truth(session, held)
      and has_the_digests_of(session.key, held, hub.desk.mixes[session.mix])
  )
}

// What README.md asks of a tablet that's sent a sync.
fn store_sync(edit held: [Block?; block_count], sync: Sync) {
  claim is_stored(old held, sync, held)

  for number in 0..block_count {
    if sync.blocks[number] is some(block) { held[number] = block }
  }
}

spec fn is_stored(before: [Block?; block_count], sync: Sync, after: [Block?; block_count]) -> Bool {
  every number: BlockNumber {
    after[number] == if sync.blocks[number] is none { before[number] } else { sync.blocks[number] }
  }
}

proof fn a_stored_sync_fills_every_gap(
  session: Session,
  mix: Mix,
  before: [Block?; block_count],
  sync: Sync,
  after: [Block?; block_count],
) {
  require tells_the_truth(session, before), session.is_waiting_on(sync, mix)
  require is_stored(before, sync, after)

  claim has_the_digests_of(session.key, after, mix)
}

pub spec fn has_the_digests_of(key: SessionKey, held: [Block?; block_count], mix: Mix) -> Bool {
  every number: BlockNumber {
    held[number] is some(block) and digest_of(key, block) == digest_of(key, mix.blocks[number])
  }
}

pub spec fn tells_the_truth(session: Session, held: [Block?; block_count]) -> Bool {
  every number: BlockNumber {
    if held[number] is some(block) {
      session.acknowledged[number] == digest_of(session.key, block)
    } else {
      session.acknowledged[number] is none
    }
  }
}

// ## An edit is never applied to stale values

// Until a tablet has caught up with a recall, an edit is only accepted if it was made on the
// console's values, whether or not the tablet had stored the sync that's on its way.
pub fn an_accepted_edit_was_made_on_the_consoles_values(
  edit hub: Hub,
  tablet: ClientId,
  has_stored_its_sync: Bool,
  change: Edit,
) -> Bool fails nothing {
  require hub.is_own_field(tablet, change.id), hub.sessions[tablet].last_recall is not :received

  claim result

  number = change.id.number
  var sender = copy hub.sessions[tablet]
  if has_stored_its_sync {
    sender.acknowledge(sender.sync_number) catch _ {}
  }

  on_the_console = digest_of(sender.key, hub.desk.block(sender.mix, number))

  hub.edit_from_tablet(tablet, change) catch _ { return true }
  sender.acknowledged[number] == on_the_console
}

// Whatever was on its way at the recall, neither acknowledging that nor being sent the next sync
// lets a tablet edit a block that it still lacks, or that's on its way to it.
pub fn a_recalled_block_is_locked_until_received(
  edit hub: Hub,
  scene: Desk,
  tablet: ClientId,
  earlier_sync: Int?,
  round_ends: Bool,
  change: Edit,
) -> Bool fails nothing {
  require hub.is_own_field(tablet, change.id)

  claim result

  (id, number) = (change.id, change.id.number)
  hub.recall(scene)
  recalled = hub.desk
  if earlier_sync is some(sync_number) {
    hub.acknowledge(tablet, sync_number) catch _ {}
  }

  spec was = hub.sessions[tablet]
  spec mix = recalled.mixes[was.mix]
  prove was.last_recall is :unsent
  if round_ends {
    _ = hub.start_syncs()
    proof a_recall_is_only_received_whole(was, hub.sessions[tablet], mix, number)
  }

  session = hub.sessions[tablet]
  is_lacking =
    session.acknowledged[number] != digest_of(session.key, recalled.block(session.mix, number))
  is_on_its_way =
    session.phase is :awaiting_ack(sent) and sent[number] != session.acknowledged[number]
  is_field_locked = hub.is_locked_by_change(session, id) or hub.is_locked_by_update(tablet, id)
  hub.edit_from_tablet(tablet, change) catch _ {
    return (is_lacking or is_on_its_way or is_field_locked) and hub.desk == recalled
  }

  not is_lacking and not is_on_its_way
}

proof fn a_recall_is_only_received_whole(
  was: Session,
  now: Session,
  mix: Mix,
  number: BlockNumber,
) {
  require was.last_recall is :unsent, was.ends_round_as(now, mix)

  claim now.is_same_tablet_as(was)
  claim now.last_recall is not :received or now.holds(mix, number)
}

// A recall doesn't lock a performer out: the next sync that it acknowledges frees every block, even
// one that has been changed again since. Only a field that someone else has just changed, or one
// that's waiting on an update, stays locked.
pub fn acknowledging_a_recall_unlocks_every_block(
  edit hub: Hub,
  scene: Desk,
  tablet: ClientId,
  author: ClientId,
  later_change: Edit,
  change: Edit,
) -> Bool fails nothing {
  require hub.is_own_field(tablet, change.id), hub.sessions[tablet].phase is :reported | :idle

  claim result

  hub.recall(scene)
  spec was = hub.sessions[tablet]
  spec mix = hub.desk.mixes[was.mix]
  prove was.phase is :reported | :idle
  syncs = hub.start_syncs()
  spec waiting = hub.sessions[tablet]
  prove was.ends_round_as(waiting, mix) and waiting.is_same_tablet_as(was)
  prove every id: FieldId { not waiting.unsent_changes.has(id) }

  if syncs.first_where(it => it.0 == tablet) is some((_, sync)) {
    prove waiting.is_waiting_on(sync, hub.desk.mixes[waiting.mix])  // So the number is right.
    prove waiting.last_recall is :sent  // This is the sync that carries the recall.
    hub.acknowledge(tablet, sync.number) catch _ { return false }
  } else {
    prove not was.is_due(mix)
  }

  // Whether or not it needed a sync, the tablet has now caught up with the recall.
  prove hub.sessions.has(tablet) and hub.sessions[tablet].last_recall is :received
  id = change.id
  prove not hub.sessions[tablet].unsent_changes.has(id)
  proof an_idle_tablet_has_nothing_on_its_way(hub.sessions[tablet], id)
  caught_up_with = hub.desk.parameter(id)
  hub.set(author, later_change)
  is_changed_again = author != tablet and hub.desk.parameter(id) != caught_up_with
  is_unseen = hub.sessions[tablet].starred.has(id) or hub.is_locked_by_update(tablet, id)
  hub.edit_from_tablet(tablet, change) catch _ { return is_changed_again or is_unseen }
  true
}

proof fn an_idle_tablet_has_nothing_on_its_way(session: Session, id: FieldId) {
  require session.phase is :idle

  claim not session.sent_changes.has(id)
}

// ## A tablet never overwrites someone else's change before catching up with it

// Someone else changes a field, by any call at all, and leaves it unmarked. Whatever was on its way
// then, neither acknowledging that nor being sent the next sync lets the tablet change the field.
pub fn a_changed_field_is_locked_until_received(
  edit hub: Hub,
  tablet: ClientId,
  call: Call,
  earlier_sync: Int?,
  round_ends: Bool,
  change: Edit,
) -> Bool fails nothing {
  require hub.is_own_field(tablet, change.id)

  claim result

  id = change.id
  was = hub.desk.parameter(id)
  match call {
    :set(author, other_change) if author != tablet => hub.set(author, other_change)
    :mark(author, marked, is_safe) if author != tablet => hub.mark(author, marked, is_safe)
    :recall(scene) => hub.recall(scene)
    :edit_from_tablet(author, other_change)
      if author != tablet and hub.is_own_field(author, other_change.id) => hub.edit_from_tablet(
        author, other_change,
      ) catch _ {}
    :shift_from_tablet(author, shift)
      if author != tablet and hub.sessions.has(author) => hub.shift_from_tablet(
        author, shift,
      ) catch _ {}
    else => {}  // The other calls leave the desk alone.
  }

  changed = hub.desk
  if changed.parameter(id) == was or changed.parameter(id).is_safe { return true }
  prove hub.sessions.has(tablet) and hub.sessions[tablet].mix == id.mix
  prove hub.sessions[tablet].unsent_changes.has(id)
  if earlier_sync is some(sync_number) {
    hub.acknowledge(tablet, sync_number) catch _ {}
  }

  spec session = hub.sessions[tablet]
  spec mix = changed.mixes[session.mix]
  if round_ends {
    _ = hub.start_syncs()
    proof a_change_is_only_received_whole(session, hub.sessions[tablet], mix, id)
    if hub.sessions[tablet].phase is :idle { return true }  // It needs no sync.
  }

  hub.edit_from_tablet(tablet, change) catch _ { return hub.desk == changed }
  false
}

proof fn a_change_is_only_received_whole(was: Session, now: Session, mix: Mix, id: FieldId) {
  require was.unsent_changes.has(id), was.ends_round_as(now, mix), was.carries_changes_to(now, mix)

  claim now.is_same_tablet_as(was)
  claim now.phase is :idle or now.unsent_changes.has(id) or now.sent_changes.has(id)
}

// ## Asking for "more me" never spoils a mix

// Take any two inputs that are on, apart from the spared one. Whether or not the shift is accepted,
// the gap between them stays as it was, unless one of them has stopped at -900.
pub fn a_shift_keeps_the_balance(
  edit hub: Hub,
  tablet: ClientId,
  shift: Shift,
  a: InputNumber,
  b: InputNumber,
) -> Bool fails nothing {
  require hub.sessions.has(tablet), a != shift.spared, b != shift.spared

  claim result

  mix = hub.sessions[tablet].mix
  (first, second) =
    (FieldId { mix, number: a, field: :level }, FieldId { mix, number: b, field: :level })
  gap = Int(hub.desk.parameter(first).value) - hub.desk.parameter(second).value
  hub.shift_from_tablet(tablet, shift) catch _ {}
  (first_level, second_level) = (hub.desk.parameter(first).value, hub.desk.parameter(second).value)
  first_level <= -900 or second_level <= -900 or Int(first_level) - second_level == gap
}

// In any mix, a level that's off stays off, and none is turned up by more than was asked for, or
// past the top.
pub fn a_shift_springs_no_loud_surprise(
  edit hub: Hub,
  tablet: ClientId,
  shift: Shift,
  mix: MixIndex,
  number: BlockNumber,
) -> Bool fails nothing {
  require hub.sessions.has(tablet)

  claim result

  id = FieldId { mix, number, field: :level }
  was = Int(hub.desk.parameter(id).value)
  hub.shift_from_tablet(tablet, shift) catch _ {}
  now = hub.desk.parameter(id).value
  if was == -900 { now == -900 } else { now <= was or (now <= was + shift.amount and now <= 100) }
}
