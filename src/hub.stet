// The desk together with the tablets that follow it and the clients that watch it. Nothing here
// waits or uses the network.

part locks, news, promises, watch_promises, last_word_promises

import ./block { Block, Field, field_count, is_recalled, match_apart_from_safe, Parameter }
import ./desk {
  block_count, BlockNumber, Desk, differ_only_in, Edit, FieldId, is_edited, Mix, MixIndex,
}
import ./digest { digest_of, SessionKey }
import ./field_set { FieldSet }
import ./refusal { Refusal }
import ./session { Digests, OutOfTurn, RecallProgress, Session, Sync }
import ./shift { InputNumber, is_shifted, Shift }
import ./watcher { Scope, Update, Watcher }

pub type ClientId = Int

pub type Hub {
  pub readonly desk: Desk,
  pub readonly sessions: Map<ClientId, Session> = Map(),
  pub readonly watchers: Map<ClientId, Watcher> = Map(),
}

pub fn Hub.new(desk: Desk) -> Hub { Hub { desk } }

// Every call that changes a hub. The promises take one to prove a rule whatever anyone does, so a
// new call needs a case here.
pub type Call =
  | set(author: ClientId, Edit)
  | mark(author: ClientId, FieldId, is_safe: Bool)
  | recall(Desk)
  | join(ClientId, SessionKey, MixIndex)
  | leave(ClientId)
  | report(ClientId, Digests)
  | acknowledge(ClientId, Int)
  | edit_from_tablet(ClientId, Edit)
  | shift_from_tablet(ClientId, Shift)
  | start_syncs
  | watch(ClientId, Scope)
  | start_update(ClientId)
  | answer_update(ClientId, Int)

spec fn only_one_session_differs(a: Hub, b: Hub, tablet: ClientId) -> Bool {
  a.desk == b.desk and every other: ClientId {
    other == tablet or identical(a.sessions.get(other), b.sessions.get(other))
  }
}

spec fn only_one_watcher_differs(a: Hub, b: Hub, client: ClientId) -> Bool {
  a.desk == b.desk and identical(a.sessions, b.sessions) and every other: ClientId {
    other == client or identical(a.watchers.get(other), b.watchers.get(other))
  }
}

// ## Engineers

pub fn Hub.set(edit self, author: ClientId, change: Edit) {
  claim is_edited(old @desk, change, @desk)
  claim tells_the_others(old self, :author(author), self)

  @put(author, change.id, Parameter { ..@desk.parameter(change.id), value: change.value })
}

pub fn Hub.mark(edit self, author: ClientId, id: FieldId, is_safe: Bool) {
  claim @desk.parameter(id) == Parameter { value: (old @desk).parameter(id).value, is_safe }
  claim differ_only_in(old @desk, @desk, id)
  claim tells_the_others(old self, :author(author), self)

  @put(author, id, Parameter { ..@desk.parameter(id), is_safe })
}

fn Hub.put(edit self, author: ClientId, id: FieldId, parameter: Parameter) {
  claim @desk.parameter(id) == parameter and differ_only_in(old @desk, @desk, id)
  claim every mix: MixIndex { mix == id.mix or @desk.mixes[mix] == (old @desk).mixes[mix] }
  claim tells_the_others(old self, :author(author), self)

  if @desk.parameter(id) == parameter { return }
  @desk.put(id, parameter)
  spec news = News { before: old @desk, cause: :author(author), after: @desk }
  for tablet, edit session in @sessions {
    invariant every other, was in old @sessions {
      now = @sessions[other]
      if _rest.has(other) { identical(now, was) } else { news.reaches_tablet(other, was, now) }
    }

    if tablet != author { session.note_change(id) }
  }

  for client, edit watcher in @watchers {
    invariant every other, was in old @watchers {
      now = @watchers[other]
      if _rest.has(other) { identical(now, was) } else { news.reaches_watcher(other, was, now) }
    }

    if client != author { watcher.note_change(@desk, id) }
  }
}

pub fn Hub.recall(edit self, scene: Desk) {
  claim every mix: MixIndex, number: BlockNumber {
    is_recalled((old @desk).block(mix, number), scene.block(mix, number), @desk.block(mix, number))
  }

  claim tells_the_others(old self, :recall, self)

  before = @desk
  @desk.recall(scene)
  if @sessions.is_empty() and @watchers.is_empty() { return }

  moved = FieldSet.everything().filter(id => @desk.parameter(id) != before.parameter(id))
  spec news = News { before, cause: :recall, after: @desk }
  for _, edit session in @sessions {
    invariant every other, was in old @sessions {
      now = @sessions[other]
      if _rest.has(other) { identical(now, was) } else { news.reaches_tablet(other, was, now) }
    }

    session.note_recall(moved)
  }

  for _, edit watcher in @watchers {
    invariant every other, was in old @watchers {
      now = @watchers[other]
      if _rest.has(other) { identical(now, was) } else { news.reaches_watcher(other, was, now) }
    }

    watcher.note_recall(moved)
  }
}

// ## Tablets

pub fn Hub.join(edit self, tablet: ClientId, key: SessionKey, mix: MixIndex) {
  claim only_one_session_differs(old self, self, tablet)

  // It holds nothing yet, and is treated as having missed a recall.
  claim @sessions.get(tablet) is some(session)
    and session.key == key
    and session.mix == mix
    and session.phase is :awaiting_report
    and session.last_recall is :unsent
    and every number: BlockNumber { session.acknowledged[number] is none }

  @sessions[tablet] = Session(key, mix)
}

pub fn Hub.leave(edit self, client: ClientId) {
  claim only_one_session_differs(old self, self, client)
  claim not @sessions.has(client) and not @watchers.has(client)
  claim every other: ClientId {
    other == client or identical(@watchers.get(other), (old @watchers).get(other))
  }

  _ = @sessions.swap_remove(client)
  _ = @watchers.swap_remove(client)
}

pub fn Hub.report(edit self, tablet: ClientId, held: Digests) {
  require @sessions.has(tablet)

  spec was = old @sessions[tablet]
  claim succeeds == (was.phase is :awaiting_report)
  claim if fails { identical(self, old self) }
  claim only_one_session_differs(old self, self, tablet)
  claim if succeeds {
    @sessions.get(tablet) is some(now)
      and now.is_same_tablet_as(was)
      and now.acknowledged == held
      and now.phase is :reported
      and now.last_recall == was.last_recall
      and identical(now.unsent_changes, was.unsent_changes)
      and identical(now.starred, was.starred)
  }

  @sessions[tablet].report(held)
}

pub fn Hub.acknowledge(edit self, tablet: ClientId, sync_number: Int) {
  require @sessions.has(tablet)

  spec was = old @sessions[tablet]
  claim succeeds == (was.phase is :awaiting_ack(_) and sync_number == was.sync_number)
  claim if fails { identical(self, old self) }
  claim only_one_session_differs(old self, self, tablet)
  claim if succeeds {
    @sessions.get(tablet) is some(now)
      and now.is_same_tablet_as(was)
      and was.phase == :awaiting_ack(now.acknowledged)
      and now.phase is :idle
      and (now.last_recall is :received) == (was.last_recall is not :unsent)
      and identical(now.unsent_changes, was.unsent_changes)
      and identical(now.starred, was.starred)
  }

  @sessions[tablet].acknowledge(sync_number)
}

// Whether this is a tablet, and the field is in its mix.
pub fn Hub.is_own_field(self, tablet: ClientId, id: FieldId) -> Bool {
  @sessions.get(tablet)?.mix == id.mix
}

pub fn Hub.edit_from_tablet(edit self, tablet: ClientId, change: Edit) fails Refusal {
  proved require @is_own_field(tablet, change.id)

  spec sender = old @sessions[tablet]
  claim succeeds == (old self).may_set(tablet, change.id)
  claim if fails { identical(self, old self) }
  claim if succeeds { is_edited(old @desk, change, @desk) }
  claim tells_the_others(old self, :author(tablet), self)

  // A performer can't change anybody else's mix.
  claim every other: MixIndex {
    other == sender.mix or @desk.mixes[other] == (old @desk).mixes[other]
  }

  if @is_stale_for(tablet, change.id) { fail :stale }
  @set(tablet, change)
}

// Every move is checked before any is made, so a refusal changes nothing.
pub fn Hub.shift_from_tablet(edit self, tablet: ClientId, shift: Shift) fails Refusal {
  require @sessions.has(tablet)

  spec sender = old @sessions[tablet]
  spec own_mix = (old @desk).mixes[sender.mix]
  spec may_move_all = every number: BlockNumber {
    if shift.would_move(own_mix, number) {
      (old self).may_set(tablet, FieldId { mix: sender.mix, number, field: :level })
    }
  }

  claim if not shift.fits(own_mix) {
    fails Refusal.bad_value
  } else if not may_move_all {
    fails Refusal.stale
  } else {
    succeeds and is_shifted(old @desk, sender.mix, shift, @desk)
  }

  claim if fails { identical(self, old self) }
  claim (old self).spares_locked_fields(tablet, @desk)
  claim tells_the_others(old self, :author(tablet), self)

  // A performer can't change anybody else's mix.
  claim every other: MixIndex {
    other == sender.mix or @desk.mixes[other] == (old @desk).mixes[other]
  }

  mix = @sessions[tablet].mix
  moves = shift.moves_in(@desk, mix)
  for number in 0..block_count {
    if moves[number] is some(change) and @is_stale_for(tablet, change.id) { fail :stale }
  }

  for number in 0..block_count {
    invariant tells_the_others(old self, :author(tablet), self)
    invariant every id: FieldId {
      was = (old @desk).parameter(id)
      now = @desk.parameter(id)
      if id.mix == mix and id.field is :level and id.number < number {
        now.is_safe == was.is_safe and now.value == shift.wanted_level(id.number, was.value)
      } else {
        now == was
      }
    }

    if moves[number] is some(change) { @set(tablet, change) }
  }
}

// This is how a tablet that doesn't watch learns a recall-safe value that someone else has changed.
pub fn Hub.read_for_tablet(self, tablet: ClientId, id: FieldId) -> i16 {
  proved require @is_own_field(tablet, id)

  claim result
    == @desk.mixes[@sessions[tablet].mix].blocks[id.number].parameters[Int(id.field)].value

  @desk.parameter(id).value
}

spec fn Hub.has_nothing_due(self) -> Bool {
  every _, session in @sessions { not session.is_due(@desk.mixes[session.mix]) }
}

// Starts every sync that's due. The caller has to send each one, or drop its tablet.
pub fn Hub.start_syncs(edit self) -> List<(ClientId, Sync)> {
  // Afterward, a tablet with no sync to acknowledge has acknowledged its whole mix as it is now.
  claim every _, session in @sessions {
    if session.phase is :idle {
      every number: BlockNumber { session.holds(@desk.mixes[session.mix], number) }
    }
  }

  claim @has_nothing_due()
  claim if (old self).has_nothing_due() { result.is_empty() }
  claim @desk == old @desk
  claim every tablet: ClientId { @sessions.has(tablet) == (old @sessions).has(tablet) }

  // Each tablet that's due gets one sync, and no other tablet gets any.
  claim every tablet, was in old @sessions {
    result.count(it => it.0 == tablet) == if was.is_due(@desk.mixes[was.mix]) { 1 } else { 0 }
  }

  // Each sync is the one that its tablet's session is now waiting on.
  claim every (tablet, sync) in result {
    @sessions.get(tablet) is some(now) and now.is_waiting_on(sync, @desk.mixes[now.mix])
  }

  claim every tablet, was in old @sessions {
    was.ends_round_as(@sessions[tablet], @desk.mixes[was.mix])
  }

  claim every tablet, was in old @sessions {
    was.carries_changes_to(@sessions[tablet], @desk.mixes[was.mix])
  }

  var syncs = List<(ClientId, Sync)>()
  for tablet, edit session in @sessions {
    invariant every id, was in old @sessions {
      syncs.count(it => it.0 == id)
        == if not _rest.has(id) and was.is_due(@desk.mixes[was.mix]) { 1 } else { 0 }
    }

    invariant every (id, sync) in syncs {
      not _rest.has(id)
        and @sessions.get(id) is some(now)
        and now.is_waiting_on(sync, @desk.mixes[now.mix])
    }

    if session.next_sync(@desk.mixes[session.mix]) is some(sync) { syncs.push((tablet, sync)) }
  }

  syncs
}

// ## Watchers

pub fn Hub.watch(edit self, client: ClientId, scope: Scope) fails OutOfTurn {
  claim succeeds == not (old @watchers).has(client)
  claim if fails { identical(self, old self) }
  claim only_one_watcher_differs(old self, self, client)
  claim if succeeds {
    @watchers.get(client) is some(watcher) and watcher.scope == scope and watcher.update_number == 0
  }

  if @watchers.has(client) { fail OutOfTurn {} }
  @watchers[client] = Watcher(scope)
}

fn Hub.corrections_for(self, client: ClientId) -> FieldSet {
  claim every id: FieldId {
    result.has(id)
      == (@sessions.get(client) is some(session)
        and session.needs_correction(@desk.mixes[session.mix], id))
  }

  session = @sessions.get(client) else return FieldSet()
  session.corrections(@desk.mixes[session.mix])
}

pub fn Hub.may_have_update_for(self, client: ClientId) -> Bool {
  claim result
    or not (@watchers.get(client) is some(watcher)
      and watcher.is_due(@desk, @corrections_for(client)))

  watcher = @watchers.get(client) else return false
  watcher.unanswered is none and watcher.may_be_due(@corrections_for(client))
}

// The caller has to send the update before the desk changes again, or drop its watcher.
pub fn Hub.start_update(edit self, client: ClientId) -> Update? {
  claim @desk == old @desk
  claim every other: ClientId {
    other == client
      or (identical(@watchers.get(other), (old @watchers).get(other))
        and identical(@sessions.get(other), (old @sessions).get(other)))
  }

  claim @watchers.get(client)?.scope == (old @watchers).get(client)?.scope
  claim (result is not none)
    == ((old @watchers).get(client) is some(was)
      and was.is_due(@desk, (old self).corrections_for(client)))
  claim if (old @watchers).get(client) is some(was) {
    if result is some(update) {
      was.is_sent(update, @desk, (old self).corrections_for(client), @watchers[client])
    } else {
      was.is_passed_over(@desk, @watchers[client])
    }
  }

  // A tablet's session only notes which of the update's fields are given as recall-safe.
  claim @sessions.has(client) == (old @sessions).has(client)
  claim if (old @sessions).get(client) is some(was) {
    now = @sessions[client]
    now.differs_only_in_stars(was) and every id: FieldId {
      now.starred.has(id)
        == if result is some(update) and update.fields.has(id) {
          @desk.block(was.mix, id.number).is_safe(id.field)
        } else {
          was.starred.has(id)
        }
    }
  }

  corrections = @corrections_for(client)
  edit watcher = @watchers.get(client) else return none
  update = try watcher.next_update(@desk, corrections)
  if edit @sessions.get(client) is some(session) {
    session.note_update(@desk.mixes[session.mix], update.fields)
  }

  update
}

pub fn Hub.answer_update(edit self, client: ClientId, update_number: Int) fails OutOfTurn {
  spec before = (old @watchers).get(client)
  claim succeeds
    == (before is some(was) and was.unanswered is not none and was.update_number == update_number)
  claim if fails { identical(self, old self) }
  claim only_one_watcher_differs(old self, self, client)
  claim if succeeds and before is some(was) {
    @watchers.get(client) is some(now)
      and now.scope == was.scope
      and identical(now.changed, was.changed)
      and now.unanswered is none
      and now.update_number == update_number
  }

  edit watcher = @watchers.get(client) else fail OutOfTurn {}
  watcher.answer(update_number)
}
