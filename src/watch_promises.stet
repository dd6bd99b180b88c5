// The rules of watching that span several calls of the hub. As with those in promises, nothing
// calls these functions, and each is proved for every hub and every input.
part of hub

// ## A watcher that's up to date has the console's values

// What a watcher has for one field. `heard` is from its latest update that listed the field, and
// `seen` from the latest that it has answered. Its own accepted edit replaces both, and its own
// accepted shift moves both.
pub data Reading { heard: i16, seen: i16 }

// If it watches the field, it has heard the console's value or is owed it, and has seen that value
// unless it's owed it or has yet to answer for it.
pub spec fn is_keeping_up(hub: Hub, client: ClientId, id: FieldId, reading: Reading) -> Bool {
  if hub.watchers.get(client) is some(watcher) and watcher.scope.covers(hub.desk, id) {
    value = hub.desk.parameter(id).value
    is_on_its_way = watcher.unanswered is some(sent) and sent.fields.has(id)
    watcher.changed.has(id) or (reading.heard == value and (is_on_its_way or reading.seen == value))
  }
}

// That's true of any client that doesn't watch yet, and it stays true whatever anyone does.
pub fn a_watcher_keeps_up(
  edit hub: Hub,
  client: ClientId,
  id: FieldId,
  edit reading: Reading,
  call: Call,
) fails nothing {
  proved require is_keeping_up(hub, client, id, reading)

  claim is_keeping_up(hub, client, id, reading)

  match call {
    :set(author, change) => {
      hub.set(author, change)
      if author == client { reading.keep_own_edit(id, change) }
    }
    :mark(author, marked, is_safe) => {
      // A tablet has no request that marks a field.
      if hub.watchers.get(author)?.scope is some(:safe_fields(_)) { return }
      hub.mark(author, marked, is_safe)
    }
    :recall(scene) => hub.recall(scene)
    :join(tablet, key, mix) => hub.join(tablet, key, mix)
    :leave(leaver) => hub.leave(leaver)
    :report(tablet, held) => if hub.sessions.has(tablet) {
      hub.report(tablet, held) catch _ {}
    }
    :acknowledge(tablet, number) => if hub.sessions.has(tablet) {
      hub.acknowledge(tablet, number) catch _ {}
    }
    :edit_from_tablet(tablet, change) => if hub.is_own_field(tablet, change.id) {
      hub.edit_from_tablet(tablet, change) catch _ { return }
      if tablet == client { reading.keep_own_edit(id, change) }
    }
    :shift_from_tablet(tablet, shift) => {
      mix = hub.sessions.get(tablet)?.mix else return
      hub.shift_from_tablet(tablet, shift) catch _ { return }
      if tablet == client { reading.keep_own_shift(id, mix, shift) }
    }
    :start_syncs => _ = hub.start_syncs()
    :watch(newcomer, scope) => hub.watch(newcomer, scope) catch _ {}
    :start_update(receiver) => {
      update = hub.start_update(receiver) else return
      if receiver == client and update.fields.has(id) {
        reading.heard = hub.desk.parameter(id).value
      }
    }
    :answer_update(sender, number) => {
      hub.answer_update(sender, number) catch _ { return }
      if sender == client { reading.seen = reading.heard }
    }
  }
}

fn Reading.keep_own_edit(edit self, id: FieldId, change: Edit) {
  if change.id == id {
    @heard = change.value
    @seen = change.value
  }
}

// The tablet works from the levels that it has, and not from the console's.
fn Reading.keep_own_shift(edit self, id: FieldId, mix: MixIndex, shift: Shift) {
  if id.mix != mix or id.field is not :level or id.number == 0 or id.number == shift.spared {
    return
  }

  @heard = shifted_on_tablet(@heard, shift)
  @seen = shifted_on_tablet(@seen, shift)
}

// A level only seems to go over the top if it's out of date, so that's left to an update.
fn shifted_on_tablet(level: i16, shift: Shift) -> i16 {
  wanted = max(Int(level) + shift.amount, -900)
  if level <= -900 or wanted > 100 { level } else { i16(wanted) }
}

// So a watcher that has answered its updates and is sent no more has the console's value.
pub fn a_watcher_with_no_update_due_has_the_consoles_value(
  edit hub: Hub,
  client: ClientId,
  id: FieldId,
  reading: Reading,
) -> Bool fails nothing {
  require hub.watchers.get(client) is some(watcher) and watcher.unanswered is none
  proved require is_keeping_up(hub, client, id, reading)

  claim result

  is_watched = match hub.watchers[client].scope {
    :console => true
    :safe_fields(mix) => id.mix == mix and hub.desk.parameter(id).is_safe
  }

  if hub.start_update(client) is not none or not is_watched { return true }
  reading.heard == hub.desk.parameter(id).value
}

// ## A watching tablet never overwrites a change that it hasn't seen

pub fn an_accepted_edit_was_made_on_a_seen_value(
  edit hub: Hub,
  tablet: ClientId,
  reading: Reading,
  change: Edit,
) -> Bool fails nothing {
  require is_watching_tablet(hub, tablet, change.id.mix), hub.desk.parameter(change.id).is_safe
  proved require is_keeping_up(hub, tablet, change.id, reading)

  claim result

  on_the_console = hub.desk.parameter(change.id).value
  hub.edit_from_tablet(tablet, change) catch _ { return true }
  reading.seen == on_the_console
}

pub fn a_shift_only_moves_a_seen_value(
  edit hub: Hub,
  tablet: ClientId,
  id: FieldId,
  reading: Reading,
  shift: Shift,
) -> Bool fails nothing {
  require is_watching_tablet(hub, tablet, id.mix), hub.desk.parameter(id).is_safe
  proved require is_keeping_up(hub, tablet, id, reading)

  claim result

  on_the_console = hub.desk.parameter(id).value
  hub.shift_from_tablet(tablet, shift) catch _ {}
  hub.desk.parameter(id).value == on_the_console or reading.seen == on_the_console
}

fn is_watching_tablet(hub: Hub, tablet: ClientId, mix: MixIndex) -> Bool {
  hub.sessions.get(tablet)?.mix == mix and hub.watchers.get(tablet)?.scope == Scope.safe_fields(mix)
}

// Whatever was on its way when someone else moved a recall-safe field, neither answering that nor
// being sent the next update unlocks it. Nor does its being moved again, even back to where it was.
pub fn a_moved_field_is_locked_until_seen(
  edit hub: Hub,
  tablet: ClientId,
  author: ClientId,
  id: FieldId,
  moves: [Edit; 2],
  earlier_update: Int?,
  is_sent_the_next: Bool,
  change: Edit,
) -> Bool fails nothing {
  require is_watching_tablet(hub, tablet, id.mix), author != tablet
  require moves[0].id == id, change.id == id
  require hub.desk.parameter(id).is_safe, hub.desk.parameter(id).value != moves[0].value

  claim result

  hub.set(author, moves[0])
  hub.set(author, moves[1])
  moved = hub.desk
  if earlier_update is some(number) {
    hub.answer_update(tablet, number) catch _ {}
  }

  if is_sent_the_next { _ = hub.start_update(tablet) }
  hub.edit_from_tablet(tablet, change) catch _ { return hub.desk == moved }
  false
}

// Watching doesn't lock a performer out: once it has caught up with its syncs, answering the next
// update frees every field.
pub fn seeing_an_update_unlocks_every_field(edit hub: Hub, tablet: ClientId, change: Edit) -> Bool
    fails nothing {
  require hub.is_own_field(tablet, change.id), hub.sessions[tablet].last_recall is :received
  require hub.watchers.get(tablet) is some(watcher) and watcher.unanswered is none
  proved require every id: FieldId { has_caught_up(hub.sessions[tablet], hub.desk, id) }

  claim result

  if hub.start_update(tablet) is some(update) {
    hub.answer_update(tablet, update.number) catch _ { return false }
  }

  hub.edit_from_tablet(tablet, change) catch _ { return false }
  true
}

// ## A performer hears nothing of anybody else's mix

pub fn a_tablets_update_only_lists_its_own_mix(
  edit hub: Hub,
  tablet: ClientId,
  mix: MixIndex,
  id: FieldId,
) -> Bool fails nothing {
  require is_watching_tablet(hub, tablet, mix)

  claim result

  // It only lists a field that isn't recall-safe to take back an earlier update.
  was_starred = hub.sessions[tablet].starred.has(id)
  update = hub.start_update(tablet) else return true
  not update.fields.has(id) or (id.mix == mix and (was_starred or hub.desk.parameter(id).is_safe))
}
