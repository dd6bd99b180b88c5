// What one connected tablet is known to hold, and so what it has to be sent.

import ./block { Block }
import ./desk { block_count, BlockNumber, FieldId, Mix, MixIndex }
import ./digest { Digest, digest_of, SessionKey }
import ./field_set { FieldSet }

// A digest for each block of a mix, or none for a block that the tablet doesn't hold.
pub type Digests = [Digest?; block_count]

// Only one sync is on its way at a time, so changes are merged while a slow tablet catches up.
pub type Phase =
  | awaiting_report
  | reported
  | awaiting_ack(Digests)  // what the tablet will hold once it has applied the sync
  | idle

// How far the latest recall has got on its way to the tablet.
pub type RecallProgress = unsent | sent | received

// `blocks` has none for each block that isn't sent.
pub data Sync { number: Int, blocks: [Block?; block_count] }

// The client reported or asked to watch twice, or answered a sync or an update that isn't the one
// on its way.
pub data OutOfTurn {}

pub type Session {
  pub readonly key: SessionKey,
  pub readonly mix: MixIndex,
  pub readonly phase: Phase = :awaiting_report,
  pub readonly acknowledged: Digests = [none; block_count],
  pub readonly sync_number: Int = 0,
  // A tablet that has just connected may have missed any number of recalls.
  pub readonly last_recall: RecallProgress = :unsent,
  // The fields that others have changed since the latest sync was made, and before it was.
  pub readonly unsent_changes: FieldSet = FieldSet(),
  pub readonly sent_changes: FieldSet = FieldSet(),
  // The fields that the tablet last heard of in an update, as recall-safe. No digest reflects that.
  pub readonly starred: FieldSet = FieldSet(),
}
  claim if @last_recall is :sent { @phase is :awaiting_ack(_) }
  claim every id: FieldId {
    if @sent_changes.has(id) { @phase is :awaiting_ack(_) }
  }

pub fn Session.new(key: SessionKey, mix: MixIndex) -> Session { Session { key, mix } }

pub spec fn Session.is_same_tablet_as(self, other: Session) -> Bool {
  @key == other.key and @mix == other.mix
}

// Only `unsent_changes` and `last_recall` may differ.
pub spec fn Session.differs_only_in_unsent_news(self, other: Session) -> Bool {
  @is_same_tablet_as(other)
    and @phase == other.phase
    and @acknowledged == other.acknowledged
    and @sync_number == other.sync_number
    and identical(@sent_changes, other.sent_changes)
    and identical(@starred, other.starred)
}

pub spec fn Session.differs_only_in_stars(self, other: Session) -> Bool {
  @is_same_tablet_as(other)
    and @phase == other.phase
    and @acknowledged == other.acknowledged
    and @sync_number == other.sync_number
    and @last_recall == other.last_recall
    and identical(@unsent_changes, other.unsent_changes)
    and identical(@sent_changes, other.sent_changes)
}

// Whether the tablet has acknowledged what `mix` now has in this block.
pub fn Session.holds(self, mix: Mix, number: BlockNumber) -> Bool {
  @acknowledged[number] == digest_of(@key, mix.blocks[number])
}

// Someone else has changed this field's value or mark.
pub fn Session.note_change(edit self, id: FieldId) {
  claim @differs_only_in_unsent_news(old self) and @last_recall == old @last_recall
  claim every other: FieldId {
    @unsent_changes.has(other)
      == ((old @unsent_changes).has(other) or (other == id and id.mix == @mix))
  }

  if id.mix == @mix { @unsent_changes.add(id) }
}

pub fn Session.note_recall(edit self, moved: FieldSet) {
  @last_recall = :unsent
  @unsent_changes.add_all(moved)
}

// What the tablet will have acknowledged for this block, once it has answered any sync on its way.
pub fn Session.latest_digest(self, number: BlockNumber) -> Digest? {
  if @phase is :awaiting_ack(sent) { sent[number] } else { @acknowledged[number] }
}

// The tablet shows this field as recall-safe, though it no longer is. Its block is back to the
// digest that the tablet has, so no sync will say so, and an update has to.
pub fn Session.needs_correction(self, mix: Mix, id: FieldId) -> Bool {
  @starred.has(id)
    and id.mix == @mix
    and not mix.blocks[id.number].is_safe(id.field)
    and @latest_digest(id.number) == digest_of(@key, mix.blocks[id.number])
}

pub fn Session.corrections(self, mix: Mix) -> FieldSet {
  claim every id: FieldId { result.has(id) == @needs_correction(mix, id) }

  @starred.filter(id => @needs_correction(mix, id))
}

// The tablet is being sent an update with these fields.
pub fn Session.note_update(edit self, mix: Mix, fields: FieldSet) {
  claim @differs_only_in_stars(old self)
  claim every id: FieldId {
    @starred.has(id)
      == if fields.has(id) {
        mix.blocks[id.number].is_safe(id.field)
      } else {
        (old @starred).has(id)
      }
  }

  @starred = @starred.filter(id => not fields.has(id))
  @starred.add_all(fields.filter(id => mix.blocks[id.number].is_safe(id.field)))
}

// A report counts as the tablet's first acknowledgment.
pub fn Session.report(edit self, held: Digests) fails OutOfTurn {
  claim succeeds == (old @phase is :awaiting_report)
  claim @last_recall == old @last_recall and @sync_number == old @sync_number
  claim identical(@unsent_changes, old @unsent_changes) and identical(@starred, old @starred)
  claim if succeeds {
    @acknowledged == held and @phase is :reported
  } else {
    identical(self, old self)
  }

  if @phase is not :awaiting_report { fail OutOfTurn {} }
  @acknowledged = held
  @phase = :reported
}

// The tablet has just reported, or has no sync on its way and differs from the mix.
pub spec fn Session.is_due(self, mix: Mix) -> Bool {
  opaque
  @phase is :reported or (@phase is :idle and not every number: BlockNumber { @holds(mix, number) })
}

// The sync has exactly the blocks that the tablet lacks, and acknowledging it will stand for the
// whole mix as it is now.
pub spec fn Session.is_waiting_on(self, sync: Sync, mix: Mix) -> Bool {
  opaque
  sync.number == @sync_number and @phase is :awaiting_ack(digests) and every number: BlockNumber {
    digest = digest_of(@key, mix.blocks[number])
    digests[number] == digest
      and if @acknowledged[number] == digest {
        sync.blocks[number] is none
      } else {
        sync.blocks[number] == mix.blocks[number]
      }
  }
}

// What a round's end may change in a session. A recall counts as sent once a sync is made after
// it, and as received if the tablet needs nothing from it.
pub spec fn Session.ends_round_as(self, after: Session, mix: Mix) -> Bool {
  opaque
  after.is_same_tablet_as(self)
    and after.acknowledged == @acknowledged
    and if @is_due(mix) {
      after.last_recall == if @last_recall is :unsent { RecallProgress.sent } else { @last_recall }
    } else {
      after.phase == @phase
        and after.sync_number == @sync_number
        and after.last_recall
          == if @phase is :idle { RecallProgress.received } else { @last_recall }
    }
}

// The same goes for other people's changes to each field. A block that's sent replaces what updates
// have said of its fields, and the tablet is behind on those until it acknowledges the sync.
pub spec fn Session.carries_changes_to(self, after: Session, mix: Mix) -> Bool {
  opaque
  every id: FieldId {
    if @is_due(mix) {
      is_replaced = @starred.has(id) and not @holds(mix, id.number)
      not after.unsent_changes.has(id)
        and after.sent_changes.has(id) == (@unsent_changes.has(id) or is_replaced)
        and after.starred.has(id) == (@starred.has(id) and not is_replaced)
    } else {
      after.unsent_changes.has(id) == (@unsent_changes.has(id) and @phase is not :idle)
        and after.sent_changes.has(id) == @sent_changes.has(id)
        and after.starred.has(id) == @starred.has(id)
    }
  }
}

// Starts a sync if one is due. The first is sent even if it's empty, so that the tablet knows
// that it's in step.
pub fn Session.next_sync(edit self, mix: Mix) -> Sync? {
  claim (result is not none) == (old self).is_due(mix)
  claim if result is some(sync) { @is_waiting_on(sync, mix) }
  claim (old self).ends_round_as(self, mix)
  claim (old self).carries_changes_to(self, mix)

  // No number is used twice, so an earlier acknowledgment can't pass for this sync's.
  claim if result is some(sync) { sync.number > old @sync_number }

  if @phase is :awaiting_report | :awaiting_ack(_) { return none }
  current = digests_of(@key, mix)
  if @phase is :idle and current == @acknowledged {
    @last_recall = :received
    @unsent_changes = FieldSet()
    return none
  }

  var blocks: [Block?; block_count] = [none; block_count]
  for number in 0..block_count {
    if current[number] != @acknowledged[number] { blocks[number] = mix.blocks[number] }
  }

  @phase = :awaiting_ack(current)
  if @last_recall is :unsent { @last_recall = :sent }
  @sent_changes = replace(edit @unsent_changes, FieldSet())
  @sent_changes.add_all(@starred.filter(id => blocks[id.number] is not none))
  @starred = @starred.filter(id => blocks[id.number] is none)
  @sync_number += 1
  Sync { number: @sync_number, blocks }
}

fn digests_of(key: SessionKey, mix: Mix) -> Digests {
  claim every number: BlockNumber { result[number] == digest_of(key, mix.blocks[number]) }

  var digests: Digests = [none; block_count]
  for number, block in mix.blocks { digests[number] = digest_of(key, block) }
  digests
}

pub fn Session.acknowledge(edit self, sync_number: Int) fails OutOfTurn {
  claim succeeds == (old @phase is :awaiting_ack(_) and sync_number == old @sync_number)
  claim @sync_number == old @sync_number
  claim if succeeds {
    old @phase == :awaiting_ack(@acknowledged) and @phase is :idle
  } else {
    identical(self, old self)
  }

  // Acknowledging a sync from before a recall doesn't count as receiving the recall.
  claim if succeeds {
    (@last_recall is :received) == (old @last_recall is not :unsent)
  }

  // Nor does it count for a change that came after the sync.
  claim identical(@unsent_changes, old @unsent_changes) and identical(@starred, old @starred)

  :awaiting_ack(sent) = @phase else fail OutOfTurn {}
  if sync_number != @sync_number { fail OutOfTurn {} }
  @acknowledged = sent
  @sent_changes = FieldSet()
  @phase = :idle
  if @last_recall is :sent { @last_recall = :received }
}
