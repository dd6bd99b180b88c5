// The console's live state, called the desk: every monitor mix, and every block in each.

import ./block { Block, Edit, Field, is_recalled, Parameter }

pub const mix_count = 32
pub const block_count = 65  // Block 0 is a mix's master, and the rest are its 64 inputs.

// Mixes are numbered from 1 on the wire, and from 0 here.
pub type MixIndex = Int where 0 <= it < mix_count
pub type BlockNumber = Int where 0 <= it < block_count

pub data Mix { blocks: [Block; block_count] }

pub fn Mix.new() -> Mix { Mix { blocks: [Block(); block_count] } }

fn Mix.recall(edit self, stored: Mix) {
  claim every number in 0..block_count {
    is_recalled((old self).blocks[number], stored.blocks[number], @blocks[number])
  }

  for number in 0..block_count { @blocks[number].recall(stored.blocks[number]) }
}

pub data Desk { mixes: [Mix; mix_count] }

pub fn Desk.new() -> Desk { Desk { mixes: [Mix(); mix_count] } }

pub fn Desk.block(self, mix: MixIndex, number: BlockNumber) -> Block { @mixes[mix].blocks[number] }

// One field on the console.
pub data FieldId { mix: MixIndex, number: BlockNumber, field: Field }

pub fn Desk.parameter(self, id: FieldId) -> Parameter {
  @mixes[id.mix].blocks[id.number].parameters[Int(id.field)]
}

// Apart from this one field of one block, the desks have the same values and marks.
pub spec fn differ_only_in(
  a: Desk,
  b: Desk,
  mix: MixIndex,
  number: BlockNumber,
  field: Field,
) -> Bool {
  every any_mix: MixIndex, any_number: BlockNumber, any_field: Field {
    (any_mix == mix and any_number == number and any_field == field)
      or a.mixes[any_mix].blocks[any_number].parameters[Int(any_field)]
        == b.mixes[any_mix].blocks[any_number].parameters[Int(any_field)]
  }
}

// The field has its new value and keeps its mark, and nothing else has changed.
pub spec fn is_edited(
  before: Desk,
  mix: MixIndex,
  number: BlockNumber,
  change: Edit,
  after: Desk,
) -> Bool {
  was = before.block(mix, number)
  now = after.block(mix, number)
  now.value(change.field) == change.value
    and now.is_safe(change.field) == was.is_safe(change.field)
    and differ_only_in(before, after, mix, number, change.field)
}

pub fn Desk.apply(edit self, mix: MixIndex, number: BlockNumber, change: Edit) {
  @mixes[mix].blocks[number].apply(change)
}

pub fn Desk.mark(edit self, mix: MixIndex, number: BlockNumber, field: Field, is_safe: Bool) {
  @mixes[mix].blocks[number].mark(field, is_safe)
}

// A scene is the desk as it was when the scene was stored. Only its values are recalled.
pub fn Desk.recall(edit self, scene: Desk) {
  claim every mix: MixIndex, number: BlockNumber {
    is_recalled((old self).block(mix, number), scene.block(mix, number), @block(mix, number))
  }

  for mix in 0..mix_count { @mixes[mix].recall(scene.mixes[mix]) }
}
