// A set of the console's fields. It has a bit for each, however many changes it has to remember.

import bitset { BitSet }
import ./block { Field, field_count }
import ./desk { block_count, FieldId, mix_count }

const fields_per_mix = block_count * field_count
const fields_per_desk = mix_count * fields_per_mix

// Positions go in order of mix, block and field.
type Position = Int where 0 <= it < fields_per_desk

fn position_of(id: FieldId) -> Position {
  id.mix * fields_per_mix + id.number * field_count + Int(id.field)
}

fn field_at(position: Position) -> FieldId {
  FieldId {
    mix: position / fields_per_mix,
    number: position % fields_per_mix / field_count,
    field: Field.all[position % field_count],
  }
}

pub type FieldSet { positions: BitSet }
  claim every position: Int {
    if @positions.has(position) { 0 <= position < fields_per_desk }
  }

pub fn FieldSet.new() -> FieldSet { FieldSet { positions: BitSet() } }

pub fn FieldSet.everything() -> FieldSet {
  FieldSet { positions: BitSet().complement(fields_per_desk) }
}

pub fn FieldSet.has(self, id: FieldId) -> Bool { @positions.has(position_of(id)) }

pub fn FieldSet.is_empty(self) -> Bool { @positions.is_empty() }

pub fn FieldSet.add(edit self, id: FieldId) { @positions.add(position_of(id)) }

pub fn FieldSet.add_all(edit self, other: FieldSet) { @positions.add_all(other.positions) }

pub fn FieldSet.filter(self, keep: fn(FieldId) -> Bool) -> FieldSet {
  var kept = FieldSet()
  for id in @list() {
    if keep(id) { kept.add(id) }
  }

  kept
}

// The fields are in order of mix, block and field.
pub fn FieldSet.list(self) -> List<FieldId> {
  @positions.list().map(position => field_at(position))
}
