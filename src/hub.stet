// The desk together with the tablets that follow it. Nothing here waits or uses the network.

import ./block { Edit, Field }
import ./desk { BlockNumber, Desk, MixIndex }
import ./digest { SessionKey }
import ./session { Digests, Session, Sync }

pub type ClientId = Int

pub type Hub { pub readonly desk: Desk, pub readonly sessions: Map<ClientId, Session> = Map() }

pub fn Hub.new(desk: Desk) -> Hub { Hub { desk } }

// ## Engineers

pub fn Hub.set(edit self, mix: MixIndex, number: BlockNumber, change: Edit) {
  @desk.apply(mix, number, change)
}

pub fn Hub.mark(edit self, mix: MixIndex, number: BlockNumber, field: Field, is_safe: Bool) {
  @desk.mark(mix, number, field, is_safe)
}

pub fn Hub.recall(edit self, scene: Desk) { @desk.recall(scene) }

// ## Tablets

pub fn Hub.join(edit self, tablet: ClientId, key: SessionKey, mix: MixIndex) {
  @sessions[tablet] = Session(key, mix)
}

pub fn Hub.leave(edit self, client: ClientId) { _ = @sessions.swap_remove(client) }

pub fn Hub.report(edit self, tablet: ClientId, held: Digests) {
  require @sessions.has(tablet)

  @sessions[tablet].report(held)
}

pub fn Hub.acknowledge(edit self, tablet: ClientId, sync_number: Int) {
  require @sessions.has(tablet)

  @sessions[tablet].acknowledge(sync_number)
}

// Starts every sync that's due. The caller has to send each one, or drop its tablet.
pub fn Hub.start_syncs(edit self) -> List<(ClientId, Sync)> {
  var syncs = List<(ClientId, Sync)>()
  for tablet, edit session in @sessions {
    if session.next_sync(@desk.mixes[session.mix]) is some(sync) { syncs.push((tablet, sync)) }
  }

  syncs
}
