// Keyed digests of blocks. Tablets compute the same ones, so this is part of the protocol.

import siphash { siphash }
import ./block { Block, field_count, match_apart_from_safe }

pub const key_size = 16

pub type SessionKey = [u8; key_size]
pub type Digest = u64

pub fn key_from(bytes: [u8]) -> SessionKey {
  require bytes.size == key_size

  var key: SessionKey = [0; key_size]
  for at, byte in bytes { key[at] = byte }
  key
}

// A safe field's value is left out, but its mark is covered. Otherwise a tablet wouldn't learn
// which fields to leave out of its own digests.
fn covered_bytes(block: Block) -> [u8; 3 * field_count] {
  var bytes = [u8(0); 3 * field_count]
  for at, parameter in block.parameters {
    if parameter.is_safe {
      bytes[3 * at] = 1
    } else {
      [high, low] = u16.wrap(parameter.value).be_bytes()
      bytes[3 * at + 1] = high
      bytes[3 * at + 2] = low
    }
  }

  bytes
}

pub fn digest_of(key: SessionKey, block: Block) -> Digest { siphash(key, covered_bytes(block)) }

// Two blocks that a performer could tell apart only share a digest if SipHash collides.
pub proof fn covers_exactly_the_other_fields(a: Block, b: Block) {
  claim (covered_bytes(a) == covered_bytes(b)) == match_apart_from_safe(a, b)
}

pub proof fn safe_values_are_left_out(key: SessionKey, a: Block, b: Block) {
  require match_apart_from_safe(a, b)

  claim digest_of(key, a) == digest_of(key, b)
}
