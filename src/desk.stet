// The console's live state, called the desk: every monitor mix, and every block in each.

import ./block { Block, Field, is_recalled, Parameter }

pub const mix_count = 32
pub const block_count = 65  // Block 0 is a mix's master, and the rest are its 64 inputs.

// Mixes are numbered from 1 on the wire, and from 0 here.
pub type MixIndex = Int where 0 <= it < mix_count
pub type BlockNumber = Int where 0 <= it < block_count

pub data Mix { blocks: [Block; block_count] }

pub fn Mix.new() -> Mix { Mix { blocks: [Block(); block_count] } }

fn Mix.recall(edit self, stored: Mix) {
  claim every number in 0..block_count {
    is_recalled((old self).blocks[number], stored.blocks[number], @blocks[number])
  }

  for number in 0..block_count { @blocks[number].recall(stored.blocks[number]) }
}

pub data Desk { mixes: [Mix; mix_count] }

pub fn Desk.new() -> Desk { Desk { mixes: [Mix(); mix_count] } }

pub fn Desk.block(self, mix: MixIndex, number: BlockNumber) -> Block { @mixes[mix].blocks[number] }

// One field on the console.
pub data FieldId { mix: MixIndex, number: BlockNumber, field: Field }

pub fn Desk.parameter(self, id: FieldId) -> Parameter {
  claim result.value == @block(id.mix, id.number).value(id.field)
  claim result.is_safe == @block(id.mix, id.number).is_safe(id.field)

  @mixes[id.mix].blocks[id.number].parameters[Int(id.field)]
}

// A new value for one field.
pub data Edit { id: FieldId, value: i16 } where id.field.lowest <= value <= id.field.highest

pub fn Edit.checked(id: FieldId, value: Int) -> Edit? {
  claim (result is not none) == (id.field.lowest <= value <= id.field.highest)
  claim if result is some(change) { change.id == id and change.value == value }

  if id.field.lowest <= value <= id.field.highest { Edit { id, value: i16(value) } } else { none }
}

// Apart from this one field, the desks have the same values and marks.
pub spec fn differ_only_in(a: Desk, b: Desk, id: FieldId) -> Bool {
  every other: FieldId { other == id or a.parameter(other) == b.parameter(other) }
}

// The field has its new value and keeps its mark, and nothing else has changed.
pub spec fn is_edited(before: Desk, change: Edit, after: Desk) -> Bool {
  after.parameter(change.id).value == change.value
    and after.parameter(change.id).is_safe == before.parameter(change.id).is_safe
    and differ_only_in(before, after, change.id)
}

pub fn Desk.put(edit self, id: FieldId, parameter: Parameter) {
  claim @parameter(id) == parameter and differ_only_in(old self, self, id)

  edit block = @mixes[id.mix].blocks[id.number]
  block.set(id.field, parameter.value)
  block.mark(id.field, parameter.is_safe)
}

// A scene is the desk as it was when the scene was stored. Only its values are recalled.
pub fn Desk.recall(edit self, scene: Desk) {
  claim every mix: MixIndex, number: BlockNumber {
    is_recalled((old self).block(mix, number), scene.block(mix, number), @block(mix, number))
  }

  for mix in 0..mix_count { @mixes[mix].recall(scene.mixes[mix]) }
}
