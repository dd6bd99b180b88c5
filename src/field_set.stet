// A set of the console's fields. Its size is fixed, however many changes it has to remember.

import ./block { Field, field_count }
import ./desk { block_count, FieldId, mix_count }

type MixFields = [[Bool; field_count]; block_count]

// A mix has none until one of its fields is added, so that a small set is quick to go through.
pub type FieldSet { mixes: [MixFields?; mix_count] }

pub fn FieldSet.new() -> FieldSet { FieldSet { mixes: [none; mix_count] } }

pub fn FieldSet.everything() -> FieldSet {
  FieldSet { mixes: [some([[true; field_count]; block_count]); mix_count] }
}

pub fn FieldSet.has(self, id: FieldId) -> Bool {
  @mixes[id.mix] is some(blocks) and blocks[id.number][Int(id.field)]
}

pub fn FieldSet.is_empty(self) -> Bool { @mixes.all(blocks => blocks is none) }

pub fn FieldSet.add(edit self, id: FieldId) {
  if @mixes[id.mix] is none { @mixes[id.mix] = [[false; field_count]; block_count] }
  if edit @mixes[id.mix] is some(blocks) { blocks[id.number][Int(id.field)] = true }
}

pub fn FieldSet.add_all(edit self, other: FieldSet) { other.each(id => @add(id)) }

pub fn FieldSet.filter(self, keep: fn(FieldId) -> Bool) -> FieldSet {
  var kept = FieldSet()
  @each(id => if keep(id) { kept.add(id) })
  kept
}

// Visits the fields in order of mix, block and field.
pub fn FieldSet.each(self, visit: fn(FieldId)) {
  for mix in 0..mix_count {
    blocks = @mixes[mix] else continue
    for number in 0..block_count {
      for field in Field.all {
        if blocks[number][Int(field)] { visit(FieldId { mix, number, field }) }
      }
    }
  }
}
