// Who has to leave when the server is full.

import ./access { Role }
import ./hub { ClientId }

// This leaves room for the store's files under the usual limit of 1,024 descriptors.
pub const max_clients = 768

pub data Occupant { id: ClientId, role: Role, last_heard: MonotonicTime }

spec fn crowd_size(occupants: [Occupant], role: Role) -> Int {
  occupants.count(it => it.role == role)
}

// Picks the longest silent client of the role that has the most, so that strangers or one
// performer's dead connections can't crowd out anybody else.
pub fn displaced(occupants: [Occupant]) -> ClientId? {
  claim (result is none) == occupants.is_empty()
  claim if result is some(id) {
    any chosen in occupants {
      chosen.id == id and every other in occupants {
        crowd_size(occupants, other.role) <= crowd_size(occupants, chosen.role)
          and (other.role != chosen.role or chosen.last_heard <= other.last_heard)
      }
    }
  }

  var counts = Map<Role, Int>()
  for at, occupant in occupants {
    invariant every role: Role {
      (counts.get(role) else 0) == crowd_size(occupants[..at], role)
    }

    counts.increment(occupant.role)
  }

  occupants.min_by(
    it => (-(counts.get(it.role) else panic("every role was counted")), it.last_heard, it.id)
  )?.id
}
