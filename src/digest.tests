import ./block { Field }
import ./desk { Edit }

// The expected digest comes from another implementation of SipHash-2-4.
test "the digest of README.md's example" {
  var block = Block()
  block.set(:level, -60)
  block.set(:pan, 20)
  block.set(:high, 150)
  block.mark(:pan, true)
  expect digest_of(key_from(List.filled_by(16, at => u8(at))), block) == 0xb29423dda7fc8896
}

test "an edit changes the digest unless its field is safe" (
  key: SessionKey,
  before: Block,
  change: Edit,
) {
  field = change.id.field
  var after = before
  after.set(field, change.value)
  is_hidden = before.is_safe(field) or before.value(field) == change.value
  expect (digest_of(key, after) == digest_of(key, before)) == is_hidden
}

test "changing a mark changes the digest" (key: SessionKey, before: Block, field: Field) {
  var after = before
  after.mark(field, not before.is_safe(field))
  expect digest_of(key, after) != digest_of(key, before)
}
