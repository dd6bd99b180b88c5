// Who has to leave when the server is full.

import ./access { Role }
import ./hub { ClientId }

// This leaves room for the store's files under the usual limit of 1,024 descriptors.
pub const max_clients = 768

pub data Occupant { id: ClientId, role: Role, last_heard: MonotonicTime }

// Picks the longest silent client of the role that has the most, so that strangers or one
// performer's dead connections can't crowd out anybody else.
pub fn displaced(occupants: [Occupant]) -> ClientId? {
  var counts = Map<Role, Int>()
  for occupant in occupants { counts.increment(occupant.role) }
  occupants.min_by(
    it => (-(counts.get(it.role) else panic("every role was counted")), it.last_heard, it.id)
  )?.id
}
